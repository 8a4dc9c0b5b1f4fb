// When rounds start. They follow the clock and not the lounge, so that a round's time says nothing
// about who else is waiting.

pub type Length = Duration where 1s <= it <= 24h

pub data Schedule { chat: Length, pause: Length }

// People are seated twice in a round, and all of its chats end at the same bell.
pub type Seating = first | late

pub fn Schedule.period(self) -> Duration { @chat + @pause }

// How long after a round's start its late seating comes.
pub fn Schedule.late_delay(self) -> Duration { @chat / 8 }

pub fn Schedule.chat_length(self, seating: Seating) -> Duration {
  if seating is :late { @chat - @late_delay() } else { @chat }
}

// How long before the bell people are reminded that they can ask for more.
pub fn Schedule.warning(self) -> Duration { @chat / 8 }

pub fn Schedule.next_start(self, now: Moment) -> Moment { now.round_down(@period()) + @period() }

const every_ten_minutes = Schedule { chat: 8m, pause: 2m }

expect every_ten_minutes.next_start(Moment.epoch() + 599s) == Moment.epoch() + 10m
expect every_ten_minutes.next_start(Moment.epoch() + 10m) == Moment.epoch() + 20m
