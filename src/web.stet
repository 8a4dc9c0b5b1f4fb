// The web of who knows whom. Two people are linked if they share a team or their meeting hasn't
// faded, and a circle is all the people that a chain of links connects. People are numbered as in
// the roster.
import bitset { BitSet }
import graph
import ./fading { Window, has_faded }
import ./roster { Name, Roster }

// The latest time that two people met.
pub data Meeting { a: Name, b: Name, at: Moment }

pub data Acquaintance { person: Size, last_met: Moment }

pub type Web {
  pub readonly teams: Map<Name, BitSet>,
  pub readonly acquaintances: List<List<Acquaintance>>,  // whom each person has ever met
  pub readonly circles: List<Size>,  // a label that only a circle's people share
  links: List<BitSet>,
}

pub fn Web.new(office: Roster, meetings: [Meeting], now: Moment, window: Window) -> Web {
  size = office.people.size
  var teams = Map<Name, BitSet>(), circles = graph.UnionFind.new()
  for position, person in office.people {
    edit team = teams.get_or_insert(person.team, BitSet.new())
    if team.last() is some(teammate) { _ = circles.union(teammate, position) }
    team.add(position)
  }

  var links = office.people.map(person => copy teams[person.team])
  var acquaintances = List.filled(size, List<Acquaintance>())
  for meeting in meetings {
    // Someone who has left the office no longer links anyone.
    a = office.position(meeting.a) else continue
    b = office.position(meeting.b) else continue
    acquaintances[a].push(Acquaintance { person: b, last_met: meeting.at })
    acquaintances[b].push(Acquaintance { person: a, last_met: meeting.at })

    if has_faded(meeting.at, now, window) { continue }
    _ = circles.union(a, b)
    links[a].add(b)
    links[b].add(a)
  }

  Web { teams, acquaintances, circles: circles.labels(size), links }
}

// Returns the fewest links from `start` to each person, or none for those in other circles. Anyone
// beyond `farthest` counts as that far, since a short window can leave very long chains. The search
// works on bit sets, so that it gets no slower as the years add meetings.
pub fn Web.distances_from(self, start: Size, farthest: Size) -> List<Size?> {
  var distances =
    @circles.map(circle => if circle == @circles[start] { some(farthest) } else { none })
  var reached = BitSet.of([start]), frontier = BitSet.of([start]), distance: Size = 0
  while distance < farthest and not frontier.is_empty() {
    for person in frontier.iter() { distances[person] = distance }

    // It looks outward from the frontier or inward from the rest, whichever has fewer people.
    var next = BitSet.new()
    if frontier.count() <= @links.size - reached.count() {
      for person in frontier.iter() { next.add_all(@links[person]) }
      next.remove_all(reached)
    } else {
      for person in reached.complement(@links.size).iter() {
        if @links[person].has_any(frontier) { next.add(person) }
      }
    }

    reached.add_all(next)
    frontier = next
    distance += 1
  }

  distances
}
