// Proves that the claims on the Lounge and its seatings add up to one conversation in a round.
part of lounge

pub proof fn nobody_is_in_two_chats(lounge: Lounge, name: Name, first: ChatId, second: ChatId) {
  claim if lounge.is_member(name, first) and lounge.is_member(name, second) { first == second }
}

// `start` is the lounge just after either seating, and `earlier` and `later` are any two moments
// from then until the next one. Whatever chats someone is in at those moments are the same chat.
pub proof fn one_chat_per_round(start: Lounge, earlier: Lounge, later: Lounge, name: Name) {
  require earlier.has_no_newcomers(start), later.has_no_newcomers(earlier)

  claim later.has_no_newcomers(start)  // so it holds after any number of steps
  claim every first: ChatId {
    every second: ChatId {
      if earlier.is_member(name, first) and later.is_member(name, second) { first == second }
    }
  }
}

// The same goes for a moment before a round's late seating and one after it. `start` is the lounge
// just after `start_round`, and `before` and `after` are on either side of `seat_latecomers`.
pub proof fn one_chat_across_seatings(
  start: Lounge,
  earlier: Lounge,
  before: Lounge,
  after: Lounge,
  later: Lounge,
  name: Name,
) {
  require start.remembers_the_seated(), identical(before.late, start.late)
  require earlier.has_no_newcomers(start), before.has_no_newcomers(earlier)
  require after.seats_nobody_again(before), later.has_no_newcomers(after)

  claim every first: ChatId {
    every second: ChatId {
      if earlier.is_member(name, first) and later.is_member(name, second) { first == second }
    }
  }
}
