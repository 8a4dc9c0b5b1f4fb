// Keeps skips from being used to choose a partner. A round places as many as it can, so someone who
// skipped all but one colleague would get that one every time. Instead, whoever skips most of the
// others who are waiting isn't placed with anyone whom they've met lately.

const cooling_off = 30 * 24h

// `skipped` is how many of the `others` who are waiting are on someone's own list.
pub fn is_most(skipped: Size, others: Int) -> Bool { 2 * skipped > others }

// A meeting is in the future if the clock was set back, and then counts as just now.
pub fn is_recent(met: Moment, now: Moment) -> Bool { now - met < cooling_off }
