// Says which teams remain cut off. It's made from the roster and the meetings, and sees no skips.
import graph
import ./roster { Name, Roster }
import ./state { Pairs }

data Standing {
  team: Name,
  people: Size,
  met_outside: Size,  // how many of them have met someone from another team
  circle: Size,       // a label that only its circle's teams share
}

// The sizes count people. A team is cut off until it's linked to another team and to most of the
// office, unless it's the only team there is.
fn is_cut_off(team_size: Size, circle_size: Size, office_size: Size) -> Bool {
  team_size < office_size and (circle_size == team_size or 2 * circle_size <= office_size)
}

// The latest report, for one roster. Making one reads every meeting, and everyone may ask at once.
pub type ReportCache { pair_count: Size? = none, text: Frozen<Text> = Frozen.of("") }

pub fn ReportCache.new() -> ReportCache { ReportCache {} }

// A report depends only on which pairs have met, and those change only by growing in number.
pub fn ReportCache.get(edit self, office: Roster, met: Pairs) -> Text {
  if @pair_count != some(met.size()) {
    self = ReportCache { pair_count: met.size(), text: Frozen.of(report(office, met)) }
  }

  @text.value
}

// Returns a line for each team, circle by circle from the largest, and then a summary.
fn report(office: Roster, met: Pairs) -> Text {
  all_teams = standings(office, met)
  var circles = all_teams.group_by(standing => standing.circle).values()
  circles.sort_by(teams => -teams.sum(standing => standing.people))

  var text = "", cut_off_count = 0
  for index, teams in circles {
    circle_size = teams.sum(standing => standing.people)
    for standing in teams {
      cut_off = is_cut_off(standing.people, circle_size, office.people.size)
      cut_off_count += Int(cut_off)
      text.add("team {standing.team} {if cut_off { "cut_off" } else { "linked" }} ")
      text.add("circle={index + 1} people={standing.people} met_outside={standing.met_outside}\n")
    }
  }

  text + "ok report teams={all_teams.size} circles={circles.size} cut_off={cut_off_count}\n"
}

// In the order of the teams' names. It doesn't build a Web, whose memory grows with the meetings.
fn standings(office: Roster, met: Pairs) -> List<Standing> {
  people = office.people
  teams = List.filled_by(people.size, person => person).group_by(person => people[person].team)
  var circles = graph.UnionFind.new(), has_met_outside = List.filled(people.size, false)
  for _, members in teams {
    for member in members { _ = circles.union(members[0], member) }
  }

  for row in met.all() {
    (first, second) = row.key()

    // Someone who has left the office no longer links anyone.
    a = office.position(first) else continue
    b = office.position(second) else continue
    if people[a].team == people[b].team { continue }
    _ = circles.union(a, b)
    has_met_outside[a] = true
    has_met_outside[b] = true
  }

  labels = circles.labels(people.size)
  teams.keys().sorted().map(team => {
    members = teams[team]
    met_outside = members.count(member => has_met_outside[member])
    Standing { team, people: members.size, met_outside, circle: labels[members[0]] }
  })
}
