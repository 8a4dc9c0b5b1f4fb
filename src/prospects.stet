// How good a match each two of a seating's candidates would be.
import ./repeats
import ./roster { Name, Roster }
import ./seating { Seating }
import ./web { Web }

// What two people gain each time that the time since they met doubles. It's large enough to tell
// one day from the next for more than ten years.
const per_doubling = 4_096

// Two people from separate circles get the first of these on top of their score as strangers or
// acquaintances. It outweighs anything else that a swap could gain, and being strangers outweighs
// any time since a meeting.
const separate_circles = 10_000 * per_doubling
const strangers = 1_000 * per_doubling  // They also get `per_link` for each link between them.
const per_link = 100 * per_doubling
const farthest = 8  // Beyond this many links, further is no better.

// The best match of all.
pub const strangers_in_separate_circles = separate_circles + strangers + per_link * farthest

pub type Score = u32

pub data Prospects {
  names: List<Name>,  // People are numbered by their place in this list.
  circles: List<Size>,
  scores: List<List<Score?>>,  // It's symmetric, and none for two who can't be placed together.
}

// `skips_of` returns the people whom someone skips, each of them once. Everyone who is waiting
// counts toward who skips most of the others, even if this seating can't seat them.
pub fn Prospects.new(
  seating: Seating,
  waiting: [Name],
  skips_of: fn(Name) -> List<Name>,
  office: Roster,
  web: Web,
  now: Moment,
) -> Prospects {
  names = seating.candidates(waiting)
  positions =
    names.map(name => office.position(name) else panic("only the roster's people can sign in"))
  var scores = positions.map(position => {
    all_scores = scores_for(position, office, web, now)
    positions.map(other => all_scores[other])
  })

  numbers = Map.of_pairs(List.filled_by(names.size, number => (names[number], number)))
  waiting_again = Set.of(waiting.filter(name => not seating.can_seat(name)))
  for number, name in names {
    skips = skips_of(name)
    var ruled_out: List<Int> = skips.filter_map(skipped => numbers.get(skipped))
    skip_count = ruled_out.size + skips.count(skipped => waiting_again.has(skipped))
    if seating.choosy.has(name) or repeats.is_most(skip_count, waiting.size - 1) {
      for other in web.acquaintances[positions[number]] {
        if not repeats.is_cooling_off(other.last_met, now) { continue }
        ruled_out.push(numbers.get(office.people[other.person].name) else continue)
      }
    }

    for other in ruled_out {
      scores[number][other] = none
      scores[other][number] = none
    }
  }

  Prospects { names, circles: positions.map(position => web.circles[position]), scores }
}

pub fn Prospects.size(self) -> Size { @scores.size }

pub fn Prospects.can_meet(self, a: Size, b: Size) -> Bool { @scores[a][b] is not none }

// Scores one person against everyone on the roster.
fn scores_for(person: Size, office: Roster, web: Web, now: Moment) -> List<Score?> {
  var scores: List<Score?> = web.distances_from(person, farthest).map(distance => match distance {
    none => some(Score(strangers_in_separate_circles))
    some(0) => none
    some(1) => some(staleness(teammates_last_met))
    some(links) => some(Score(strangers + per_link * links))
  })

  team = web.teams[office.people[person].team]
  for other in web.acquaintances[person] {
    ago = now - other.last_met
    scores[other.person] = if team.has(other.person) {
      staleness(min(ago, teammates_last_met))
    } else if web.circles[other.person] == web.circles[person] {
      staleness(ago)
    } else {
      Score(separate_circles + staleness(ago))
    }
  }

  scores
}

// Teammates see each other at work, so they count as having met at least this lately.
const teammates_last_met = 24h

// The score of two people who know each other. A meeting is in the future if the clock was set
// back, and then counts as just now.
fn staleness(ago: Duration) -> Score {
  doublings = (1.0 + max(ago, 0s).float_seconds() / 60.0).log2()
  Score((doublings * F64(per_doubling)).to_int() else panic("a Duration is finite"))
}
