// Setting the clock, freezing the relay, and the times that people are then given.
import sim
import server/scenarios { move_clock, set_disk_fault, wait, write_bytes }
import ./steps {
  ann_and_bo_seated_late, ask_for_more, ended, ending, extended, freeze, get_seated, head, heads,
  join, receive, restart, send, sign_in, sign_in_on, start_chats, told_at, unmatched,
  wait_for_round, wait_until, with_five_people, with_four_people, with_server,
}

with scenarios

// Reads a time such as "1m12s".
fn parse_wait(text: Str) -> Duration {
  (minutes, rest) = if text.has('m') { text.cut('m') } else { ("0", some(text)) }
  seconds = (rest else "").trim_suffix("s")
  1m * (minutes.to_int() else panic("it's a time")) + 1s * (seconds.to_int() else 0)
}

// This is like `told_at`, but goes by the clock that can't be set.
fn told_by(time: MonotonicTime, name: Str) -> Text {
  expect write_bytes(name, "", time - 500ms - Clock.monotonic()).bytes() == ""
  write_bytes(name, "", 1s).bytes().utf8_lossy()
}

test "rounds go on after the clock is set back" {
  with_server(() => {
    sign_in(["ann", "bo"])
    wait_until(9m)
    move_clock(-1h)
    expect send("ann", "join") == "ok join: the next round starts in 1m\n"
    join(["bo"])
    wait(1m + 1s)
    expect receive("ann").starts_with("chat bo:")
  })
}

type SecondOfRound = Int where 0 <= it < 600
type ClockError = Int where -400 * 86_400 <= it <= 400 * 86_400  // in seconds

test "whenever and however the clock is set, the seating after is on time" (
  second: SecondOfRound,
  error: ClockError,
) {
  with_server(() => {
    sign_in(["ann", "bo"])
    wait_until(1s * second)
    move_clock(1s * error)
    wait(8m + 2s)  // Any round that was under way has ended.

    reply = send("ann", "join")
    promised = parse_wait(reply.cut_text(" starts in ").1?.trim() else panic("it gives a time"))
    join(["bo"])
    if promised > 2s {
      wait(promised - 2s)
      expect receive("ann") == ""
      wait(3s)
      expect receive("ann").starts_with("chat bo:")
    }
  })
}

test "setting the clock doesn't move a late seating, or the time that join gives for it" {
  with_five_people(() => {
    wait_for_round()
    move_clock(each(-1h, -30s, 3m, 24h))
    wait(14s)
    expect send("ann", "join") == "ok join: a late seating starts in 45s\n"
    join(["bo"])
    wait(44s)
    expect receive("ann") == ""
    wait(1s)
    expect [receive("ann"), receive("bo")] == ann_and_bo_seated_late
  })
}

test "after the clock is set during a round, join and extended give the true times" {
  (change, until_round, extension) = each((3, 15, 17), (-3, 11, 13), (0, 8, 10), (2, 16, 18))
  with_five_people(() => {
    get_seated(["ann", "bo"])
    ask_for_more(["ann", "bo"])
    wait_until(2m)
    move_clock(change * 1m)
    set_at = Clock.monotonic()
    for name in ["cy", "di"] {
      expect send(name, "join") == "ok join: the next round starts in {until_round}m\n"
    }

    expect told_by(set_at + 5m, "ann") == ending
    expect told_by(set_at + 6m, "ann")
      == "extended: you all asked, so you have another {extension}m\n"
    expect told_by(set_at + until_round * 1m, "cy").starts_with("chat di:")
    expect told_by(set_at + 5m + extension * 1m, "ann") == ending
    expect told_by(set_at + 6m + extension * 1m, "ann") == ended
  })
}

test "after a freeze over a round's start, join gives the true time" {
  with_five_people(() => {
    restart(["cy", "di"], "--chat 8s --pause 2s")
    wait_until(-1s)
    freeze(4s)
    wait(7s)
    for name in ["cy", "di"] {
      expect send(name, "join") == "ok join: the next round starts in 14s\n"
    }

    expect heads(told_at(20s, ["cy", "di"])) == ["chat di", "chat cy"]
  })
}

test "an extension's time is true when it's sent, even if it was held up" {
  with_server(() => {
    start_chats(["ann", "bo"])
    ask_for_more(["ann", "bo"])
    wait_until(8m - 2s)
    set_disk_fault(:slow(8s))
    expect send("ann", "skip cy") == ending
    wait_until(8m + 3s)
    expect sign_in_on("phone", "ann").contains("so you have another 9m57s\n")
  })
}

test "a chat's notice and its reminder give everyone the same time, even if they were held up" {
  (offset, notice) = each((10m, "chat bo: you have 8m with bo from sales\n"), (7m, ending))
  with_four_people(() => {
    if notice == ending { get_seated(["ann", "bo"]) } else { join(["ann", "bo"]) }
    wait_until(offset - 2s)
    set_disk_fault(:slow(8s))
    expect send("ann", "skip cy") == ""
    wait_until(offset + 3s)
    expect sign_in_on("phone", "ann").contains(notice)
  })
}

// ## Generated upsets

type Upset = set_forward | set_back | freeze
type Upsets = List<Upset> where it.size <= 3

// Rounds come each minute, so that an upset often falls in each part of one.
fn with_short_rounds(scene: fn()) {
  with_five_people(() => {
    restart(["ann", "bo"], "--chat 40s --pause 20s")
    wait(up_to(1m))
    scene()
  })
}

fn up_to(limit: Duration) -> Duration { Duration.from_ms(Sim.below(limit.ms())) }

// Returns how long the relay will stay frozen.
fn Upset.happen(self) -> Duration {
  size = up_to(sim.one_of([2s, 20s, 3m]))
  match self {
    :set_forward => move_clock(size)
    :set_back => move_clock(-size)
    :freeze => freeze(size)
  }

  if self is :freeze { size } else { 0s }
}

data Arrival { at: MonotonicTime, line: Text }

// Ann sends this, and listens until she has been told `last`.
fn arrivals(sent: Str, last: Str) -> List<Arrival> {
  var all = List<Arrival>()
  loop {
    told = write_bytes("ann", if all.is_empty() { sent } else { "" }, 10m).bytes().utf8_lossy()
    expect told != ""
    all.append(told.lines().map(line => Arrival { at: Clock.monotonic(), line }))
    if told.contains(last) { return all }
  }
}

// The relay rounds up to a second, and lines that arrive within 100 ms are read together.
fn expect_true_time(given: Str, from: Arrival, until: Arrival) {
  expect -1.3s < until.at - from.at - parse_wait(given) < 300ms
}

test "however the clock was set or the relay frozen, the seating comes when join said" (
  upsets: Upsets,
) {
  with_short_rounds(() => {
    var frozen_for = 0s
    for upset in upsets {
      wait(frozen_for + up_to(1m))
      frozen_for = upset.happen()
    }

    wait(sim.one_of([0s, frozen_for + up_to(2s), up_to(1m)]))
    told = arrivals("join\n", unmatched)
    expect told[0].line.starts_with("ok join: ") and "{told[1].line}\n" == unmatched
    expect_true_time(told[0].line.cut_last(' ').1 else "", told[0], told[1])
  })
}

test "however the clock was set or the relay frozen, the bell comes when a notice said" (
  upset: Upset,
  is_extended: Bool,
) {
  with_short_rounds(() => {
    if not is_extended { wait_until(1s) }  // so that the upset can come before their late seating
    join(["ann", "bo"])
    if is_extended {
      _ = arrivals("", "chat bo")
      expect head(receive("bo")) == "chat ann"
      ask_for_more(["ann", "bo"])
    }

    wait(up_to(if is_extended { 34s } else { 3s }))
    _ = receive("ann")  // An upset may spoil a time that was given before it.
    _ = upset.happen()
    told = arrivals("", ended)
    for index, arrival in told {
      given = arrival.line.words().first_where(word => word[0].is_digit()) else continue
      bell = told[index + 1..].first_where(later => head(later.line) is "extended" | "ended")
      expect_true_time(given, arrival, bell else panic("the chat has ended"))
    }
  })
}
