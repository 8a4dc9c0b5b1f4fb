import sim
import tasks

const next_bell = MonotonicTime.distant_future()

fn lounge_with(groups: [List<Name>]) -> Lounge {
  var lounge = Lounge()
  for name in groups.flat_map(group => group) { lounge.join(name) }
  _ = lounge.start_round(groups, State.new(), Moment.epoch(), 8m)
  lounge
}

fn told(notices: [Notice], name: Name) -> List<notice.Event> {
  notices.filter(notice => notice.to == name).map(notice => notice.event)
}

test "a round tells people who they're with, and the rest go on waiting" {
  var lounge = Lounge()
  for name in ["ann", "bo", "cy"] { lounge.join(name) }
  notices = lounge.start_round([["ann", "bo"]], State.new(), Moment.epoch(), 8m)
  expect told(notices, "ann") == [:started(["bo"], 8m)]
  expect told(notices, "bo") == [:started(["ann"], 8m)]
  expect told(notices, "cy") == [:unmatched] and lounge.waiting() == ["cy"]
}

fn Lounge.may_seat_first(self, group: [Name], saved: State) -> Bool {
  @may_seat(group, Seating.first(), @waiting(), saved, Moment.epoch())
}

test "a group is refused unless it's two or three who are waiting, with no skip between them" {
  var lounge = lounge_with([["busy", "too"]]), saved = State.new()
  for name in ["ann", "bo", "cy", "di", "ed"] { lounge.join(name) }
  saved.skip("cy", "ann")

  expect lounge.may_seat_first(["ann", "bo", "di"], saved)
  refused: List<List<Name>> = [
    ["ann"],
    ["ann", "ann"],
    ["ann", "bo", "di", "ed"],
    ["ann", "busy"],
    ["ann", "absent"],
    ["ann", "cy"],
    ["cy", "bo", "ann"],
  ]
  for group in refused { expect not lounge.may_seat_first(group, saved) }
}

test "a repeat is judged by who was waiting before any group was seated" {
  var saved = State.new()
  for other in ["cy", "di"] { saved.skip("bo", other) }
  saved.record_meetings("ann", ["bo"], Moment.epoch())

  days = each(29, 30)
  if days == 29 { sim.allow_panics(1) }
  has_started = tasks.isolated(() => {
    var lounge = Lounge()
    for name in ["ann", "bo", "cy", "di"] { lounge.join(name) }
    _ = lounge.start_round([["cy", "di"], ["ann", "bo"]], saved, Moment.epoch() + days * 24h, 8m)
    true
  }) catch _ {
    false
  }

  expect has_started == (days == 30)
}

test "a late seating refuses a second chat, and a repeat that the round's start ruled out" {
  var saved = State.new()
  for other in ["cy", "di"] { saved.skip("bo", other) }
  saved.record_meetings("ann", ["bo"], Moment.epoch())

  partner: Name = each("bo", "cy", "ed")
  if partner != "ed" { sim.allow_panics(1) }
  has_started = tasks.isolated(() => {
    var lounge = Lounge()
    for name in ["ann", "bo", "cy", "di"] { lounge.join(name) }
    _ = lounge.start_round([["cy", "di"]], saved, Moment.epoch(), 8m)
    _ = lounge.leave("cy")
    for name in ["cy", "ed"] { lounge.join(name) }
    _ = lounge.seat_latecomers([["ann", partner]], saved, Moment.epoch(), 7m)
    true
  }) catch _ {
    false
  }

  expect has_started == (partner == "ed")
}

test "what's said goes to the others in that chat" {
  var lounge = lounge_with([["ann", "bo", "cy"], ["di", "ed"]])
  expect lounge.say("bo", "hi").notices == to_each(["ann", "cy"], :said("bo", "hi"))
  expect lounge.say("absent", "hi") fails :not_in_chat
}

test "a trio goes on without one person, and ends without two" {
  var lounge = lounge_with([["ann", "bo", "cy"]])
  expect lounge.leave("bo") == to_each(["ann", "cy"], :left("bo"))
  expect lounge.say("ann", "hi").notices == to_each(["cy"], :said("ann", "hi"))
  expect told(lounge.leave("cy"), "ann") == [:left("cy"), :ended]
  expect lounge.say("ann", "hi") fails :not_in_chat
}

test "people can't wait while they chat, and have to join again afterward" {
  var lounge = lounge_with([["ann", "bo"]])
  expect lounge.join("ann") fails :in_chat
  expect lounge.end_round(State.new(), next_bell) == to_each(["ann", "bo"], :ended)
  expect lounge.waiting().is_empty()
  lounge.join("ann")
  expect lounge.waiting() == ["ann"]
  expect lounge.leave("ann").is_empty() and lounge.waiting().is_empty()
}

test "a trio is extended only if all three ask" {
  var lounge = lounge_with([["ann", "bo", "cy"]])
  members: List<Name> = ["ann", "bo", "cy"]
  askers = members.filter(_ => each(true, false))
  for name in askers + askers { lounge.ask_for_more(name) }

  expect lounge.remind(1m) == to_each(members, :ending(1m))
  expect lounge.end_round(State.new(), next_bell)
    == to_each(members, if askers.size == 3 { :extended(next_bell) } else { :ended })
}

test "someone who has left a trio has no say, whether or not they asked" {
  var lounge = lounge_with([["ann", "bo", "cy"]])
  other_asker: Name = each("bo", "cy")
  for name in ["ann", other_asker] { lounge.ask_for_more(name) }
  _ = lounge.leave("cy")
  expect told(lounge.end_round(State.new(), next_bell), "ann")
    == [if other_asker == "bo" { :extended(next_bell) } else { :ended }]
}

test "two people have met once both have spoken, while both are there" {
  var lounge = lounge_with([["ann", "bo", "cy"]])
  expect lounge.say("ann", "hi").newly_met.is_empty()
  expect lounge.say("ann", "anyone?").newly_met.is_empty()
  expect lounge.say("bo", "hi").newly_met == ["ann"]
  expect lounge.say("bo", "hi").newly_met.is_empty()
  _ = lounge.leave("ann")
  expect lounge.say("cy", "hi").newly_met == ["bo"]
}
