// Keeps skips from being used to choose a partner. A round places as many as it can, so someone who
// skipped all but one colleague would get that one every time. Instead, whoever skips most of the
// others who are waiting isn't placed with anyone whom they've met lately.
import ./roster { Name }
import ./state { State }

const cooling_off = 30 * 24h

// `skipped` is how many of the `others` who are waiting are on someone's own list.
pub fn is_most(skipped: Size, others: Int) -> Bool { 2 * skipped > others }

// A meeting is in the future if the clock was set back, and then counts as just now.
pub fn is_cooling_off(met: Moment, now: Moment) -> Bool { now - met < cooling_off }

// Whether a seating at which these people are waiting has to refuse this group. The rule also holds
// for those who were `choosy` as the round started, or they could wait for the others to be seated.
pub fn has_forced_repeat(
  group: [Name],
  waiting: [Name],
  choosy: Set<Name>,
  saved: State,
  now: Moment,
) -> Bool {
  claim result == not is_free_of_forced_repeats(group, waiting, choosy, saved, now)

  group.any(
    name => group.any(
      other => saved.when_met(name, other) is some(met) and is_cooling_off(met, now)
    ) and (choosy.has(name) or skips_most(name, waiting, saved))
  )
}

pub spec fn is_free_of_forced_repeats(
  group: [Name],
  waiting: [Name],
  choosy: Set<Name>,
  saved: State,
  now: Moment,
) -> Bool {
  every name in group {
    if choosy.has(name) or is_choosy(name, waiting, saved) {
      every other in group {
        if saved.when_met(name, other) is some(met) { now - met >= 720h }
      }
    }
  }
}

pub fn skips_most(name: Name, waiting: [Name], saved: State) -> Bool {
  claim result == is_choosy(name, waiting, saved)

  skipped = Set.of(saved.skips_of(name))
  others = waiting.filter(other => other != name)
  is_most(others.count(other => skipped.has(other)), others.size)
}

pub spec fn is_choosy(name: Name, waiting: [Name], saved: State) -> Bool {
  others = waiting.filter(other => other != name)
  others.count(other => saved.skips(name, other)) > others.size / 2
}
