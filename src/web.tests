const size = 8
const now = Moment.epoch()
const window: Window = 1h

type Position = Int where 0 <= it < size

fn meeting(a: Name, b: Name) -> Meeting { Meeting { a, b, at: now } }

test "teammates are one link apart, and meetings lead on from there" {
  office = Roster(["design/ann", "design/al", "sales/bo", "sales/bea", "legal/cy"])
  expect Web(office, [meeting("al", "bo")], now, window).distances_from(0, size)
    == [0, 1, 2, 3, none]
}

test "someone who has left links nobody" {
  meetings = [meeting("ann", "gone"), meeting("bo", "gone")]
  web = Web(Roster(["design/ann", "sales/bo"]), meetings, now, window)
  expect web.distances_from(0, size) == [0, none] and web.circles[0] != web.circles[1]
}

test "distances and circles match Floyd and Warshall's, whatever meetings have faded" (
  teams: [Position; size],
  met: List<(Position, Position)>,
  faded: List<(Position, Position)>,
) {
  far = 99
  var plain = List.filled_by(size, a => List.filled_by(size, b => {
    is_linked = teams[a] == teams[b] or met.has((a, b)) or met.has((b, a))
    if a == b { 0 } else if is_linked { 1 } else { far }
  }))

  for via in 0..size {
    for a in 0..size {
      for b in 0..size {
        plain[a][b] = min(plain[a][b], plain[a][via] + plain[via][b])
      }
    }
  }

  office = Roster(List.filled_by(size, i => "t{teams[i]}/p{i}"))
  meetings = met.map(((a, b)) => meeting("p{a}", "p{b}"))
    + faded.map(((a, b)) => Meeting { a: "p{a}", b: "p{b}", at: now - window })
  web = Web(office, meetings, now, window)
  for a in 0..size {
    for farthest in 0..=size {
      expect web.distances_from(a, farthest)
        == plain[a].map(links => if links == far { none } else { some(Size(min(links, farthest))) })
    }

    for b in 0..size {
      expect (web.circles[a] == web.circles[b]) == (plain[a][b] < far)
      expect web.acquaintances[a].any(other => other.person == b)
        == (met + faded).any(pair => pair == (a, b) or pair == (b, a))
    }
  }
}
