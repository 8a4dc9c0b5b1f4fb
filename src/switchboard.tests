import ./protocol { Command }
import ./roster { Roster }
import ./schedule { Schedule }
import ./setup { Setup }

with Board = new()

fn waiting() -> List<Name> { read_lounge(lounge => lounge.waiting()) }

fn Session.join(self) {
  setup = Setup { office: Roster([]), schedule: Schedule { chat: 8m, pause: 2m }, window: 1h }
  command = Command.join
  request = Request {
    sender: @name,
    command,
    setup,
    now: Moment.epoch(),
    monotonic_now: Clock.monotonic(),
  }

  _ = @carry_out(request, State.new())
}

fn tell_ann() {
  change_lounge(_ => [Notice { to: "ann", event: :unmatched }])
}

test "a notice goes to its person, once" {
  ann = dial_in("ann")
  bo = dial_in("bo")
  tell_ann()
  expect ann.has_news() and not bo.has_news()
  expect ann.take_outbox() == Outbox { events: [:unmatched] }
  expect not ann.has_news()
}

test "a client that falls too far behind is hung up on" {
  ann = dial_in("ann")
  for _ in 0..=max_unsent { tell_ann() }
  outbox = ann.take_outbox()
  expect outbox.events.size == max_unsent and outbox.hangup == :too_slow
}

test "a new session isn't hung up on because the old one fell behind" {
  first = dial_in("ann")
  for _ in 0..=max_unsent { tell_ann() }
  second = dial_in("ann")
  expect first.take_outbox().hangup == :replaced and second.take_outbox() == Outbox {}
}

test "a new session keeps the old one's place, and the old one can't act or give it up" {
  first = dial_in("ann")
  first.join()
  second = dial_in("ann")
  expect first.has_news() and first.take_outbox().hangup == :replaced
  expect first.join() fails :replaced

  hang_up("ann", first.id)
  expect waiting() == ["ann"]
  hang_up("ann", second.id)
  expect waiting().is_empty()
}

test "a recap comes once, even behind a full outbox and sessions that were sent nothing" {
  sessions = [dial_in("ann"), dial_in("bo")]
  for session in sessions { session.join() }
  change_lounge(lounge => lounge.start_round([["ann", "bo"]], State.new(), Moment.epoch(), 8m))
  for _ in 1..max_unsent {
    change_lounge(lounge => lounge.say("bo", "hi").notices catch _ { [] })
  }

  unused = dial_in("ann")
  ann = dial_in("ann")
  expect unused.take_outbox() == Outbox { hangup: :replaced }
  outbox = ann.take_outbox()
  expect outbox.events[max_unsent..]
    == [Event.resumed(["bo"])] + List.filled(20, Event.earlier("bo", "hi"))
  expect outbox.hangup is none and ann.take_outbox() == Outbox {}
}

type Who = ann | bo
type Step = tell(Text) | read_notices | sign_in_again
type Steps = List<(Who, Step)> where it.size <= max_unsent

test "someone who stays signed in gets each notice once, in order" (steps: Steps) {
  var sessions = Who.all.map(who => dial_in(Name(who.name)))
  var unread = Who.all.map(_ => List<Event>())
  for (who, step) in steps + Who.all.map(who => (who, Step.read_notices)) {
    name = Name(who.name)
    edit session = sessions[Int(who)]
    edit expected = unread[Int(who)]
    match step {
      :tell(text) => {
        change_lounge(_ => [Notice { to: name, event: :said("cy", text) }])
        expected.push(:said("cy", text))
      }
      :read_notices => expect session.take_outbox() == Outbox { events: replace(edit expected, []) }
      :sign_in_again => {
        earlier = replace(edit session, dial_in(name))
        expect earlier.take_outbox() == Outbox { hangup: :replaced }
      }
    }

    expect session.has_news() == not expected.is_empty()
  }
}
