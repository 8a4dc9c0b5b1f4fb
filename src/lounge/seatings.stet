// Seats the groups that the pairing proposes, as a round starts and again for its latecomers.
part of lounge

// Whoever isn't in a group goes on waiting.
pub fn Lounge.start_round(
  edit self,
  groups: [List<Name>],
  saved: State,
  now: Moment,
  length: Duration,
) -> List<Notice> {
  // Nobody in a new chat skips anyone else in it.
  claim @adds_only_compatible_chats(old self, saved)

  // Nobody who skips most of those who were waiting gets someone they met in the last 30 days.
  claim @adds_no_forced_repeats(old self, Seating.first(), saved, now)

  // Someone whose chat was extended stays in it, and only those who were waiting get a new one.
  claim @moves_only_the_waiting(old self)

  // Whoever is told of a new chat is in one with just those people.
  claim @has_chats_as_told(result)

  // Each group is told who is in it. The rest are all told the same, whatever the reason.
  claim result == @announcements(groups, length, Seating.first())

  // The late seating will know of everyone who's in a chat, whether it's new or extended.
  claim if @lists_each_chat_once() { @remembers_the_seated() }

  // Whoever the 30 days apply to now will get either no late seat, or one under the same rule.
  claim every name in (old self).waiting() {
    if repeats.is_choosy(name, (old self).waiting(), saved) {
      @late is some(late) and (late.seated.has(name) or late.choosy.has(name))
    }
  }

  @round += 1
  waiting = @waiting()
  notices = @seat(Seating.first(), groups, saved, now, length)
  seated = Set.of(@chatting())
  choosy = waiting.filter(name => not seated.has(name) and repeats.skips_most(name, waiting, saved))
  @late = Frozen.of(Seating { seated, choosy: Set.of(choosy) })
  notices
}

fn Lounge.chatting(self) -> List<Name> {
  claim every id in @chats.keys() {
    if @chats.get(id) is some(chat) {
      every member in chat.members { result.has(member) }
    }
  }

  @chats.keys().flat_map(id => @chats.at(id).members)
}

// Whether a late seating is due that could seat this person. It mustn't depend on skips.
pub fn Lounge.can_seat_late(self, name: Name) -> Bool {
  @late is some(late) and late.can_seat(name)
}

// A round has one late seating, and only if this lounge saw it start.
pub fn Lounge.seat_latecomers(
  edit self,
  groups: [List<Name>],
  saved: State,
  now: Moment,
  length: Duration,
) -> List<Notice> {
  spec before = old self

  // It follows the same rules as the round's start.
  claim @adds_only_compatible_chats(before, saved)
  claim @moves_only_the_waiting(before)
  claim @has_chats_as_told(result)

  // Those who are left out are all told the same, unless they've had their chat for this round.
  claim before.late is some(due) and result == @announcements(groups, length, due)
  claim every notice in result { before.can_seat_late(notice.to) }

  // The 30 days apply to whoever skips most of those waiting now, or did as the round started.
  claim before.late is some(due) and @adds_no_forced_repeats(before, due, saved, now)

  // Nobody gets a second conversation in the round, now or at another late seating.
  claim @seats_nobody_again(before) and @late is none

  // A chat that's under way doesn't change, and its members are told nothing.
  claim every id: ChatId {
    if before.chats.has(id) { @chats.get(id) == before.chats.get(id) }
  }

  claim every notice in result { before.chat_id(notice.to) is none }

  late = @late.take() else panic("no late seating is due")
  @seat(late.value, groups, saved, now, length)
}

// ## The steps of either seating

fn Lounge.seat(
  edit self,
  seating: Seating,
  groups: [List<Name>],
  saved: State,
  now: Moment,
  length: Duration,
) -> List<Notice> {
  spec before = old self

  claim @adds_only_compatible_chats(before, saved)
  claim @adds_no_forced_repeats(before, seating, saved, now)
  claim @moves_only_the_waiting(before)
  claim @has_chats_as_told(result)
  claim result == @announcements(groups, length, seating)
  claim @has_no_new_wishes(before) and identical(@late, before.late)
  claim every notice in result { before.is_waiting(notice.to) }
  claim every group in groups {
    every name in group { not seating.seated.has(name) }
  }

  claim every id: ChatId {
    if not before.chats.has(id) and @chats.get(id) is some(chat) { groups.has(chat.members) }
  }

  waiting = @waiting()  // This is taken first, since seating a group leaves fewer.
  var notices = List<Notice>()
  for group in groups {
    if not @may_seat(group, seating, waiting, saved, now) {
      panic("the pairing proposed a group that can't meet")
    }

    notices.append(@start_chat(group, length))
  }

  notices + to_each(seating.candidates(@waiting()), :unmatched)
}

// The lounge doesn't trust the pairing, so these are all the checks on a group that it proposes.
// `waiting` is everyone who was waiting as the seating began.
fn Lounge.may_seat(
  self,
  group: [Name],
  seating: Seating,
  waiting: [Name],
  saved: State,
  now: Moment,
) -> Bool {
  2 <= group.size <= 3
    and group.all(name => group.count(other => other == name) == 1)
    and group.all(name => @is_waiting(name) and seating.can_seat(name))
    and not has_skip(group, saved)
    and not repeats.has_forced_repeat(group, waiting, seating.choosy, saved, now)
}

fn has_skip(group: [Name], saved: State) -> Bool {
  claim result == not are_compatible(group, saved)

  group.any(name => saved.skips_of(name).any(skipped => group.has(skipped)))
}

// This is the only way into a chat.
fn Lounge.start_chat(edit self, group: [Name], length: Duration) -> List<Notice> {
  proved require every name in group { @is_waiting(name) }

  claim @chats.get(old @next_id) is some(chat) and chat.members == group
  claim @moves_only_the_waiting(old self)
  claim @has_chats_as_told(result)
  claim result == starting_notices(group, length)
  claim every name: Name { not @has_asked(name, old @next_id) }
  claim every id: ChatId {
    id == old @next_id or @chats.get(id) == (old self).chats.get(id)
  }

  id = @next_id
  chat = Chat(group)
  place_all(edit @places, group, :chatting(id))
  @chats.put(id, chat)
  @next_id += 1
  group.map(to => Notice { to, event: :started(chat.others(to), length) })
}

// ## Terms for the claims

spec fn are_compatible(group: [Name], saved: State) -> Bool {
  every a in group {
    every b in group { not saved.skips(a, b) }
  }
}

spec fn Lounge.adds_only_compatible_chats(self, before: Lounge, saved: State) -> Bool {
  every id: ChatId {
    @chats.get(id) == before.chats.get(id)
      or (not before.chats.has(id)
        and @chats.get(id) is some(chat)
        and are_compatible(chat.members, saved))
  }
}

spec fn Lounge.adds_no_forced_repeats(
  self,
  before: Lounge,
  seating: Seating,
  saved: State,
  now: Moment,
) -> Bool {
  every id: ChatId {
    if not before.chats.has(id) and @chats.get(id) is some(chat) {
      repeats.is_free_of_forced_repeats(chat.members, before.waiting(), seating.choosy, saved, now)
    }
  }
}

spec fn Lounge.moves_only_the_waiting(self, before: Lounge) -> Bool {
  every name: Name {
    @places.get(name) == before.places.get(name) or before.is_waiting(name)
  }
}

spec fn Lounge.announcements(
  self,
  groups: [List<Name>],
  length: Duration,
  seating: Seating,
) -> [Notice] {
  groups.flat_map(group => starting_notices(group, length))
    + to_each(seating.candidates(@waiting()), :unmatched)
}

spec fn starting_notices(group: [Name], length: Duration) -> [Notice] {
  group.map(to => Notice { to, event: :started(group.filter(member => member != to), length) })
}

spec fn Lounge.has_chats_as_told(self, notices: [Notice]) -> Bool {
  every notice in notices {
    if notice.event is :started(others, _) {
      @chat_id(notice.to) is some(id)
        and @chats.get(id) is some(chat)
        and chat.others(notice.to) == others
    }
  }
}

pub spec fn Lounge.remembers_the_seated(self) -> Bool {
  every id: ChatId {
    every name: Name {
      if @is_member(name, id) { @late is some(late) and late.seated.has(name) }
    }
  }
}

pub spec fn Lounge.seats_nobody_again(self, before: Lounge) -> Bool {
  every id: ChatId {
    every name: Name {
      if @is_member(name, id) and not before.is_member(name, id) {
        before.late is some(late) and not late.seated.has(name)
      }
    }
  }
}
