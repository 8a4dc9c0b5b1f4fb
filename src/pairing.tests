import random
import ./roster { Roster }
import ./web { Meeting, Web }

type Count = Int where 0 <= it <= 10
type Percent = Int where 0 <= it <= 100

// A random office, in which everyone is waiting.
fn office_of(size: Size, skip_percent: Percent, seed: Int) -> Prospects {
  var rng = random.new(seed)
  team_count = 1 + rng.below(size + 1)
  office = Roster(List.filled_by(size, i => "t{rng.below(team_count)}/p{i}"))
  names = office.people.map(person => person.name)

  var meetings = List<Meeting>()
  for _ in 0..rng.below(size + 1) {
    [a, b] = rng.sample(names, min(size, 2)) else continue
    meetings.push(Meeting { a, b, at: Moment.epoch() - 1h * rng.below(1_000) })
  }

  skips = Map.of(names, name => (name, names.filter(_ => rng.below(100) < skip_percent)))
  Prospects(names, name => skips[name], office, Web(office, meetings), Moment.epoch())
}

// Prospects in one circle, where only the listed pairs may meet, with these scores.
fn only(size: Size, pairs: [(Size, Size, u16)]) -> Prospects {
  var scores = List.filled(size, List<u16?>.filled(size, none))
  for (a, b, score) in pairs {
    scores[a][b] = score
    scores[b][a] = score
  }

  Prospects { circles: List.filled(size, 0), scores }
}

fn in_order(groups: [Group]) -> List<Group> { groups.map(group => group.sorted()).sorted() }

fn is_allowed(prospects: Prospects, group: Group) -> Bool {
  group.all(a => group.all(b => a == b or prospects.scores[a][b] is not none))
}

fn total_score(prospects: Prospects, groups: [Group]) -> Int {
  groups.sum(group => group.sum(a => group.sum(b => Int(prospects.scores[a][b] else 0))))
}

fn circles_after(prospects: Prospects, groups: [Group]) -> Size {
  var circles = copy prospects.circles
  for group in groups {
    merged = group.map(person => circles[person])
    circles = circles.map(circle => if merged.has(circle) { merged[0] } else { circle })
  }

  Set.of(circles).size
}

test "a person gets the best partner who is free" {
  expect in_order(propose(only(4, [(0, 1, 1), (0, 2, 5), (1, 3, 1), (2, 3, 1)])))
    == [[0, 2], [1, 3]]
}

test "groups honor skips, and nobody is in two" (size: Count, skips: Percent, seed: Int) {
  prospects = office_of(size, skips, seed)
  groups = propose(prospects)
  expect groups.all(group => group.size == 2 and is_allowed(prospects, group))

  placed = groups.flat_map(group => group)
  expect Set.of(placed).size == placed.size
}

test "without skips, a round joins as many circles as it has pairs for" (size: Percent, seed: Int) {
  prospects = office_of(size, 0, seed)
  before = circles_after(prospects, [])
  expect circles_after(prospects, propose(prospects)) <= max(before - size / 2, 1)
}

test "a swap undoes a first choice that leaves the others a poor match" {
  prospects = only(4, [(0, 1, 10), (2, 3, 1), (0, 2, 8), (1, 3, 8)])
  expect in_order(propose(prospects)) == [[0, 2], [1, 3]]
}

test "no swap is left that would raise the score" (size: Count, skips: Percent, seed: Int) {
  prospects = office_of(size, skips, seed)
  groups = propose(prospects)
  placed = groups.flat_map(group => group)
  for a in placed {
    for b in placed {
      swapped =
        groups.map(group => group.map(it => if it == a { b } else if it == b { a } else { it }))
      if swapped.all(group => is_allowed(prospects, group)) {
        expect total_score(prospects, swapped) <= total_score(prospects, groups)
      }
    }
  }
}
