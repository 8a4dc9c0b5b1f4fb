// When rounds start. They follow the clock and not the lounge, so that a round's time says nothing
// about who else is waiting.

pub type Length = Duration where 1s <= it <= 24h

pub data Schedule { chat: Length, pause: Length }

// The times in a round that has started. Setting the clock doesn't move them.
pub data Timetable { late_seating: MonotonicTime, reminder: MonotonicTime, bell: MonotonicTime }

// What the rounds are waiting for.
pub type Phase =
  | before_late_seating(at: MonotonicTime, bell: MonotonicTime)
  | before_bell(MonotonicTime)
  | before_start(starts: Moment, next_check: MonotonicTime)

// How long it is until each of the next seatings.
pub data Countdown { round: Duration, late_seating: Duration? = none }

pub fn Schedule.period(self) -> Duration { @chat + @pause }

pub fn Schedule.next_start(self, now: Moment) -> Moment { now.round_down(@period()) + @period() }

pub fn Schedule.timetable(self, began: MonotonicTime) -> Timetable {
  bell = began + @chat
  Timetable { late_seating: began + @chat / 8, reminder: bell - @chat / 8, bell }
}

// When the next round's bell will ring, if this one's is ringing now.
pub fn Schedule.next_bell(self, now: Moment, monotonic_now: MonotonicTime) -> MonotonicTime {
  @timetable(monotonic_now + (@next_start(now) - now)).bell
}

// The next round is chosen when the clock is next checked, which during a round is at its bell.
pub fn Schedule.countdown(
  self,
  phase: Phase,
  now: Moment,
  monotonic_now: MonotonicTime,
) -> Countdown {
  next_check = match phase {
    :before_late_seating(_, time) | :before_bell(time) | :before_start(_, time) => time
  }

  checked_at = now + max(next_check - monotonic_now, 0s)  // After a freeze, it may be overdue.
  is_due = phase is :before_start(starts, _) and starts <= checked_at
  Countdown {
    round: (if is_due { checked_at } else { @next_start(checked_at) }) - now,
    late_seating: if phase is :before_late_seating(at, _) { at - monotonic_now } else { none },
  }
}

const every_ten_minutes = Schedule { chat: 8m, pause: 2m }

expect every_ten_minutes.next_start(Moment.epoch() + 599s) == Moment.epoch() + 10m
expect every_ten_minutes.next_start(Moment.epoch() + 10m) == Moment.epoch() + 20m
