with Board = new()

fn waiting() -> List<Name> { read_lounge(lounge => lounge.waiting()) }

fn Session.join(self) { _ = @carry_out(:join, State.new(), Roster([]), 1m) }

fn tell_ann() {
  change_lounge(_ => [Notice { to: "ann", event: :unmatched }])
}

test "a notice goes to its person, once" {
  ann = dial_in("ann")
  bo = dial_in("bo")
  tell_ann()
  expect ann.has_news() and not bo.has_news()
  expect ann.take_outbox() == Outbox { events: [:unmatched] }
  expect not ann.has_news()
}

test "a client that falls too far behind is hung up on" {
  ann = dial_in("ann")
  for _ in 0..=max_unsent { tell_ann() }
  outbox = ann.take_outbox()
  expect outbox.events.size == max_unsent and outbox.hangup == :too_slow
}

test "a new session keeps the old one's place, and the old one can't act or give it up" {
  first = dial_in("ann")
  first.join()
  second = dial_in("ann")
  expect first.has_news() and first.take_outbox().hangup == :replaced
  expect first.join() fails :replaced

  hang_up("ann", first.id)
  expect waiting() == ["ann"]
  hang_up("ann", second.id)
  expect waiting().is_empty()
}
