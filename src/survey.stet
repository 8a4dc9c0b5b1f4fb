// All that the reports need to know about the meetings, at any time and for any window. So it only
// has to be made again when a meeting is saved, and not as each one fades. It doesn't build a Web,
// whose memory grows with the meetings.
import graph
import ./fading { Window, has_faded }
import ./roster { Name, Roster }
import ./state { Pairs }

// `last_outside` is their latest meeting with someone from another team.
pub data Member { name: Name, last_outside: Moment? }

pub data Team { name: Name, members: List<Member> }

// A meeting between two teams, which are numbered as in the Survey.
data Bridge { a: Size, b: Size, at: Moment }

pub type Survey {
  pub readonly teams: List<Team>,  // They're in the order of their names, and so are their members.
  bridges: List<Bridge>,
}

pub fn Survey.new(office: Roster, met: Pairs) -> Survey {
  team_names = Set.of(office.people.map(person => person.team)).keys().sorted()
  numbers = Map.of_pairs(List.filled_by(team_names.size, number => (team_names[number], number)))
  team_of = office.people.map(person => Size(numbers[person.team]))

  var last_outside = List<Moment?>.filled(team_of.size, none), bridges = List<Bridge>()
  for row in met.all() {
    (first, second) = row.key()

    // A meeting with someone who has left the office counts for nothing.
    a = office.position(first) else continue
    b = office.position(second) else continue
    if team_of[a] == team_of[b] { continue }

    at = row.value().at
    for person in [a, b] { last_outside[person] = max(last_outside[person] else at, at) }
    bridges.push(Bridge { a: team_of[a], b: team_of[b], at })
    if bridges.size >= 2 * team_of.size { drop_needless(edit bridges) }
  }

  drop_needless(edit bridges)

  var teams = team_names.map(name => Team { name, members: [] })
  for position, person in office.people {
    member = Member { name: person.name, last_outside: last_outside[position] }
    teams[team_of[position]].members.push(member)
  }

  for edit team in teams { team.members.sort_by(member => member.name[..]) }
  Survey { teams, bridges }
}

// A bridge is never needed if newer ones connect its teams, since it fades before they do. That
// leaves fewer bridges than teams (a maximum spanning forest).
fn drop_needless(edit bridges: List<Bridge>) {
  bridges.sort_by_int(bridge => -bridge.at.micros())
  var connected = graph.UnionFind.new()
  bridges.retain(bridge => connected.union(bridge.a, bridge.b))
}

// Returns a label for each team, which only its circle's teams share.
pub fn Survey.circles(self, now: Moment, window: Window) -> List<Size> {
  var circles = graph.UnionFind.new()
  for bridge in @bridges {
    if not has_faded(bridge.at, now, window) { _ = circles.union(bridge.a, bridge.b) }
  }

  circles.labels(@teams.size)
}

// How many of the meetings that it keeps have faded. They fade from the oldest, so at any two times
// with the same count, the same ones have.
pub fn Survey.faded_count(self, now: Moment, window: Window) -> Size {
  @bridges.count(bridge => has_faded(bridge.at, now, window)) + @teams.sum(
    team => team.members.count(
      member => member.last_outside is some(met) and has_faded(met, now, window)
    )
  )
}

// Whether they have a recent meeting with someone from another team.
pub fn Member.has_met_outside(self, now: Moment, window: Window) -> Bool {
  @last_outside is some(met) and not has_faded(met, now, window)
}
