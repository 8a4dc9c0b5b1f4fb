import random
import ./exhaustive { most_placed }
import ./fading { Window, default_window }
import ./prospects { Score }
import ./roster { Name, Roster }
import ./seating { Seating }
import ./web { Meeting, Web }

type Count = Int where 0 <= it <= 10
type Percent = Int where 0 <= it <= 100

// A random office, in which everyone is waiting.
fn office_of(
  size: Size,
  skip_percent: Percent,
  seed: Int,
  window: Window = default_window,
) -> Prospects {
  var rng = random.new(seed)
  team_count = 1 + rng.below(size + 1)
  office = Roster(List.filled_by(size, i => "t{rng.below(team_count)}/p{i}"))
  names = office.people.map(person => person.name)

  var meetings = List<Meeting>()
  for _ in 0..rng.below(size + 1) {
    [a, b] = rng.sample(names, min(size, 2)) else continue
    meetings.push(Meeting { a, b, at: Moment.epoch() - 1h * rng.below(1_000) })
  }

  skips = Map.of(names, name => (name, names.filter(_ => rng.below(100) < skip_percent)))
  web = Web(office, meetings, Moment.epoch(), window)
  Prospects(Seating.first(), names, name => skips[name], office, web, Moment.epoch())
}

// Prospects in one circle, where only the listed pairs may meet, with these scores.
fn only(size: Size, pairs: [(Size, Size, Score)]) -> Prospects {
  var scores = List.filled(size, List<Score?>.filled(size, none))
  for (a, b, score) in pairs {
    scores[a][b] = score
    scores[b][a] = score
  }

  names = List.filled_by(size, i => Name("p{i}"))
  Prospects { names, circles: List.filled(size, 0), scores }
}

fn in_order(groups: [Group]) -> List<Group> { groups.map(group => group.sorted()).sorted() }

fn is_allowed(prospects: Prospects, group: [Size]) -> Bool {
  group.all(a => group.all(b => a == b or prospects.scores[a][b] is not none))
}

fn total_score(prospects: Prospects, groups: [Group]) -> Int {
  groups.sum(group => group.sum(a => group.sum(b => Int(prospects.scores[a][b] else 0))))
}

fn circles_after(prospects: Prospects, groups: [Group]) -> Size {
  var circles = copy prospects.circles
  for group in groups {
    merged = group.map(person => circles[person])
    circles = circles.map(circle => if merged.has(circle) { merged[0] } else { circle })
  }

  Set.of(circles).size
}

test "a person gets the best partner who is free" {
  expect in_order(propose(only(4, [(0, 1, 1), (0, 2, 5), (1, 3, 1), (2, 3, 1)])))
    == [[0, 2], [1, 3]]
}

test "groups honor skips, and nobody is in two" (size: Count, skips: Percent, seed: Int) {
  prospects = office_of(size, skips, seed)
  groups = propose(prospects)
  expect groups.all(group => 2 <= group.size <= 3 and is_allowed(prospects, group))
  expect groups.count(group => group.size == 3) <= 1

  placed = groups.flat_map(group => group)
  expect Set.of(placed).size == placed.size
}

test "without skips, a round joins as many circles as it has pairs for" (size: Percent, seed: Int) {
  prospects = office_of(size, 0, seed)
  before = circles_after(prospects, [])
  expect circles_after(prospects, propose(prospects)) <= max(before - size / 2, 1)
}

fn pairs_across_circles(prospects: Prospects, groups: [Group]) -> Size {
  groups.count(group => prospects.circles[group[0]] != prospects.circles[group[1]])
}

test "without skips, faded meetings don't cost a round any pairs from separate circles" (
  pairs: Count,
  seed: Int,
) {
  prospects = office_of(2 * pairs, 0, seed, window: 100h)
  largest =
    prospects.circles.group_by(circle => circle).map((_, people) => people.size).max() else 0
  expect pairs_across_circles(prospects, propose(prospects)) == min(pairs, 2 * pairs - largest)
}

test "of two people from other circles who can't meet, the stranger is chosen" {
  stranger: Size = each(1, 2)
  var prospects = only(3, [(0, stranger, strangers_in_separate_circles), (0, 3 - stranger, 9)])
  prospects.circles = [0, 1, 2]
  expect in_order(propose(prospects)) == [[0, stranger]]
}

test "a swap undoes a first choice that leaves the others a poor match" {
  prospects = only(4, [(0, 1, 10), (2, 3, 1), (0, 2, 8), (1, 3, 8)])
  expect in_order(propose(prospects)) == [[0, 2], [1, 3]]
}

test "no swap is left that would raise the score" (size: Count, skips: Percent, seed: Int) {
  prospects = office_of(size, skips, seed)
  groups = propose(prospects)
  placed = groups.flat_map(group => group)
  for a in placed {
    for b in placed {
      swapped =
        groups.map(group => group.map(it => if it == a { b } else if it == b { a } else { it }))
      if swapped.all(group => is_allowed(prospects, group)) {
        expect total_score(prospects, swapped) <= total_score(prospects, groups)
      }
    }
  }
}

test "as many are placed as any grouping could place" (size: Count, skips: Percent, seed: Int) {
  prospects = office_of(size, skips, seed)
  placed = propose(prospects).sum(group => group.size)
  expect placed == most_placed(everyone(prospects), group => is_allowed(prospects, group))
}

test "without skips, everyone is placed, in one trio if the count is odd" {
  size: Size = each(2..12)
  groups = propose(office_of(size, 0, size))
  expect groups.sum(group => group.size) == size
  expect groups.count(group => group.size == 3) == size % 2
}

test "the best pair is given up if it would strand two people" {
  expect in_order(propose(only(4, [(0, 1, 99), (0, 2, 1), (1, 3, 1)]))) == [[0, 2], [1, 3]]
}

test "someone who fits no pair gets a partner, and others form the trio" {
  prospects = only(5, [(0, 1, 9), (2, 3, 9), (0, 4, 1), (1, 2, 1), (1, 3, 1)])
  expect in_order(propose(prospects)) == [[0, 4], [1, 2, 3]]
}

test "making room for two stranded people leaves the other pairs alone" {
  var prospects = office_of(100, 0, 1)
  prospects.scores[0][99] = none
  prospects.scores[99][0] = none
  pairs: List<Group> = List.filled_by(49, i => [1 + i, 98 - i])
  after = in_order(most_pairs(prospects, pairs, excluded: []))
  expect after.size == 50 and pairs.count(pair => after.has(pair)) == 48
}
