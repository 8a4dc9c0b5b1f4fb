// Says which teams remain cut off. It's made from the web alone, which holds no skips.
import ./roster { Name }
import ./web { Web }

data Standing {
  team: Name,
  people: Size,
  met_outside: Size,  // how many of them have met someone from another team
  circle: Size,       // its label in the web
}

// The sizes count people. A team is cut off until it's linked to another team and to most of the
// office, unless it's the only team there is.
fn is_cut_off(team_size: Size, circle_size: Size, office_size: Size) -> Bool {
  team_size < office_size and (circle_size == team_size or 2 * circle_size <= office_size)
}

// Returns a line for each team, circle by circle from the largest, and then a summary.
pub fn report(web: Web) -> Text {
  var circles = standings(web).group_by(standing => standing.circle).values()
  circles.sort_by(teams => -teams.sum(standing => standing.people))

  var text = "", cut_off_count = 0
  for index, teams in circles {
    circle_size = teams.sum(standing => standing.people)
    for standing in teams {
      cut_off = is_cut_off(standing.people, circle_size, web.circles.size)
      cut_off_count += Int(cut_off)
      text.add("team {standing.team} {if cut_off { "cut_off" } else { "linked" }} ")
      text.add("circle={index + 1} people={standing.people} met_outside={standing.met_outside}\n")
    }
  }

  text + "ok report teams={web.teams.size} circles={circles.size} cut_off={cut_off_count}\n"
}

// In the order of the teams' names.
fn standings(web: Web) -> List<Standing> {
  web.teams.keys().sorted().map(team => {
    members = web.teams[team]
    people = members.list()
    met_outside =
      people.count(person => web.acquaintances[person].any(other => not members.has(other.person)))
    Standing { team, people: people.size, met_outside, circle: web.circles[people[0]] }
  })
}
