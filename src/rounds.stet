// Starts each round, seats its latecomers and ends it.
import random
import tasks
import server/saved_state
import ./fading { Window }
import ./lounge { Lounge }
import ./pairing
import ./prospects { Prospects }
import ./roster { Name, Roster }
import ./schedule { Schedule }
import ./state { State, database }
import ./switchboard { change_lounge, read_lounge }
import ./web { Web }

// Runs until it's canceled.
pub fn run(schedule: Schedule, office: Roster, window: Window) {
  // A round starts once, and the next doesn't start until its bell has rung.
  claim before start_round { start_round.calls.size <= end_round.calls.size }

  loop {
    if not wait_for_start(schedule) { return }
    began = Clock.monotonic()
    late_at = began + schedule.late_delay()
    ends = began + schedule.chat

    // If this panics, people go on waiting, and the chats that are under way aren't lost.
    tasks.isolated(() => without_waiting(() => start_round(office, window, late_at))) catch why {
      Log.line("a round didn't start: {why}")
    }

    if tasks.sleep(late_at - Clock.monotonic()) is not :woke { return }
    tasks.isolated(() => without_waiting(() => seat_latecomers(office, window))) catch why {
      Log.line("a late seating wasn't held: {why}")
    }

    if tasks.sleep(ends - schedule.warning() - Clock.monotonic()) is not :woke { return }
    change_lounge(lounge => lounge.last_call())

    if tasks.sleep(ends - Clock.monotonic()) is not :woke { return }
    without_waiting(() => end_round())
  }
}

// Returns false if it's canceled. It works the start out again each second, since after the clock
// is set back, the one that it was waiting for could be any time away.
fn wait_for_start(schedule: Schedule) -> Bool {
  var now = Clock.now()
  loop {
    starts = schedule.next_start(now)
    if tasks.sleep(min(starts - now, 1s)) is not :woke { return false }
    now = Clock.now()
    if now >= starts { return true }
  }
}

// The compiler refuses work that could wait. So nobody can leave or save a skip between the time
// that it reads the lounge and the skip lists, and the time that it acts on them.
fn without_waiting(work: nonblocking fn()) { work() }

fn start_round(office: Roster, window: Window, late_at: MonotonicTime) {
  claim change_lounge.calls.size <= 1

  // Groups are checked against the saved data and the clock, and not against some other copy.
  claim before Lounge.start_round(_, _, checked, time) {
    is_latest(checked) and last Clock.now returned time
  }

  waiting = shuffled_waiting()
  saved = database.state()
  now = Clock.now()
  groups = propose_groups(waiting, saved, office, now, window)
  change_lounge(lounge => lounge.start_round(groups, saved, now, late_at))
}

fn seat_latecomers(office: Roster, window: Window) {
  claim change_lounge.calls.size <= 1
  claim before Lounge.seat_latecomers(_, _, checked, time) {
    is_latest(checked) and last Clock.now returned time
  }

  late = read_lounge(lounge => lounge.late) else return  // The round didn't start.
  waiting = shuffled_waiting()
  saved = database.state()
  now = Clock.now()
  groups = propose_groups(waiting, saved, office, now, window, late.seated, late.choosy)
  change_lounge(lounge => lounge.seat_latecomers(groups, saved, now))
}

// Chance settles ties, so that the same person isn't always the one who's left over.
fn shuffled_waiting() -> List<Name> {
  var waiting = read_lounge(lounge => lounge.waiting())
  var rng = random.new(Random.below(Int.max_value()))
  rng.shuffle(edit waiting)
  waiting
}

fn end_round() {
  claim Lounge.end_round called
  claim Lounge.expire_waits called
  claim before Lounge.end_round(_, checked) { is_latest(checked) }

  saved = database.state()
  change_lounge(lounge => lounge.end_round(saved) + lounge.expire_waits())
}

spec fn is_latest(checked: State) -> Bool {
  last saved_state.Database<State>.state returned latest and identical(latest, checked)
}

fn propose_groups(
  waiting: [Name],
  saved: State,
  office: Roster,
  now: Moment,
  window: Window,
  seated: Set<Name> = Set(),
  choosy: Set<Name> = Set(),
) -> List<List<Name>> {
  free = waiting.filter(name => not seated.has(name))
  if free.is_empty() { return [] }

  sitting_out = Set.of(waiting.filter(name => seated.has(name)))
  web = Web(office, saved.meetings(), now, window)
  prospects = Prospects(free, name => saved.skips_of(name), office, web, now, sitting_out, choosy)
  pairing.propose(prospects).map(group => group.map(number => free[number]).sorted())
}
