// Starts each round, seats its latecomers and ends it.
import random
import tasks
import server/saved_state
import ./fading { Window }
import ./lounge { Lounge }
import ./pairing
import ./prospects { Prospects }
import ./roster { Name, Roster }
import ./schedule { Schedule, Timetable }
import ./seating { Seating }
import ./setup { Setup }
import ./state { State, database }
import ./switchboard { change_lounge, read_lounge, set_phase }
import ./web { Web }

type SeatingKind = first | late

// Runs until it's canceled.
pub fn run(setup: Setup) {
  // A round starts once, and the next doesn't start until its bell has rung.
  claim before hold_seating(kind) {
    kind is :late or hold_seating(:first).calls.size <= end_round.calls.size
  }

  schedule = setup.schedule
  var paused_at = Clock.now()
  while wait_for_start(schedule, paused_at) {
    times = schedule.timetable(Clock.monotonic())
    attempt_seating(:first, setup, times, schedule.chat)

    if not sleep_until(times.late_seating) { return }
    attempt_seating(:late, setup, times, time_until(times.bell))

    if not sleep_until(times.reminder) { return }
    left = time_until(times.bell)
    change_lounge(lounge => lounge.remind(left))

    if not sleep_until(times.bell) { return }
    rang = Clock.monotonic()
    paused_at = Clock.now()
    without_waiting(() => end_round(schedule.next_bell(paused_at, rang)))
  }
}

// ## Waiting

fn time_until(time: MonotonicTime) -> Duration { time - Clock.monotonic() }

// Returns false if it's canceled.
fn sleep_until(time: MonotonicTime) -> Bool { tasks.sleep(time_until(time)) is :woke }

// Returns false if it's canceled. It works the start out again each second, since after the clock
// is set back, the one that it was waiting for could be any time away. Schedule.countdown has to
// foresee what this does.
fn wait_for_start(schedule: Schedule, paused_at: Moment) -> Bool {
  var now = paused_at
  loop {
    starts = schedule.next_start(now)
    delay = min(starts - now, 1s)
    set_phase(:before_start(starts, Clock.monotonic() + delay))
    if tasks.sleep(delay) is not :woke { return false }
    now = Clock.now()
    if now >= starts { return true }
  }
}

// ## Seatings and the bell

// The compiler refuses work that could wait. So nobody can leave or save a skip between the time
// that it reads the lounge and the skip lists, and the time that it acts on them.
fn without_waiting(work: nonblocking fn()) { work() }

// Holds a seating, and moves on to the next phase. If it panics, people go on waiting, and the
// chats that are under way aren't lost.
fn attempt_seating(kind: SeatingKind, setup: Setup, times: Timetable, length: Duration) {
  tasks.isolated(() => without_waiting(() => {
    hold_seating(kind, setup, length)
    set_phase(match kind {
      :first => :before_late_seating(times.late_seating, times.bell)
      :late => :before_bell(times.bell)
    })
  })) catch why {
    set_phase(:before_bell(times.bell))
    match kind {
      :first => Log.line("a round didn't start: {why}")
      :late => Log.line("a late seating wasn't held: {why}")
    }
  }
}

fn hold_seating(kind: SeatingKind, setup: Setup, length: Duration) {
  claim change_lounge.calls.size <= 1

  // Groups are checked against the saved data and the clock, and not against some other copy.
  claim before Lounge.start_round(_, _, checked, time) {
    kind is :first and is_latest(checked) and last Clock.now returned time
  }

  claim before Lounge.seat_latecomers(_, _, checked, time) {
    kind is :late and is_latest(checked) and last Clock.now returned time
  }

  seating = match kind {
    :first => Frozen.of(Seating.first())
    :late => read_lounge(lounge => lounge.late) else return  // The round didn't start.
  }

  waiting = shuffled_waiting()
  saved = database.state()
  now = Clock.now()
  groups = propose_groups(seating.value, waiting, saved, setup.office, now, setup.window)
  change_lounge(lounge => match kind {
    :first => lounge.start_round(groups, saved, now, length)
    :late => lounge.seat_latecomers(groups, saved, now, length)
  })
}

// Chance settles ties, so that the same person isn't always the one who's left over.
fn shuffled_waiting() -> List<Name> {
  var waiting = read_lounge(lounge => lounge.waiting())
  var rng = random.new(Random.below(Int.max_value()))
  rng.shuffle(edit waiting)
  waiting
}

fn propose_groups(
  seating: Seating,
  waiting: [Name],
  saved: State,
  office: Roster,
  now: Moment,
  window: Window,
) -> List<List<Name>> {
  if not waiting.any(name => seating.can_seat(name)) { return [] }  // A Web reads every meeting.

  web = Web(office, saved.meetings(), now, window)
  prospects = Prospects(seating, waiting, name => saved.skips_of(name), office, web, now)
  pairing.propose(prospects).map(group => group.map(number => prospects.names[number]).sorted())
}

fn end_round(next_bell: MonotonicTime) {
  claim Lounge.end_round called
  claim Lounge.expire_waits called
  claim before Lounge.end_round(_, checked) { is_latest(checked) }

  saved = database.state()
  change_lounge(lounge => lounge.end_round(saved, next_bell) + lounge.expire_waits())
}

spec fn is_latest(checked: State) -> Bool {
  last saved_state.Database<State>.state returned latest and identical(latest, checked)
}
