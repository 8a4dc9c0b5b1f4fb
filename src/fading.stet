// A meeting links two people for a while, and then fades. It stays saved, so that they aren't
// strangers again, and so that a longer window brings the link back.

pub type Window = Duration where 1s <= it <= 3_650 * 24h, "must be 1s to 3650d"

pub const default_window: Window = 60 * 24h

// A meeting is in the future if the clock was set back, and then counts as just now.
pub fn has_faded(met: Moment, now: Moment, window: Window) -> Bool {
  claim result == (max(now - met, 0s) >= window)

  now - met >= window
}

expect not has_faded(Moment.epoch(), Moment.epoch() + 1s - 1us, 1s)
expect has_faded(Moment.epoch(), Moment.epoch() + 1s, 1s)
expect not has_faded(Moment.epoch() + 24h, Moment.epoch(), 1s)
