// Says which teams remain cut off. It's made from the roster and the meetings, and sees no skips.
import ./fading { Window }
import ./roster { Name, Roster }
import ./state { State }
import ./survey { Survey }

data Standing {
  team: Name,
  people: Size,
  met_outside: Size,  // how many of them have a recent meeting with someone from another team
  circle: Size,       // a label that only its circle's teams share
}

// The sizes count people. A team is cut off until it's linked to another team and to most of the
// office, unless it's the only team there is.
fn is_cut_off(team_size: Size, circle_size: Size, office_size: Size) -> Bool {
  team_size < office_size and (circle_size == team_size or 2 * circle_size <= office_size)
}

// The latest survey, for one roster. Making one reads every meeting, and everyone may ask at once.
pub type ReportCache { latest: (Int, Frozen<Survey>)? = none }

pub fn ReportCache.new() -> ReportCache { ReportCache {} }

pub fn ReportCache.get(
  edit self,
  office: Roster,
  saved: State,
  now: Moment,
  window: Window,
) -> Text {
  report(@survey(office, saved), now, window)
}

fn ReportCache.survey(edit self, office: Roster, saved: State) -> Frozen<Survey> {
  if @latest is some((version, survey)) and version == saved.meetings_version() { return survey }
  survey = Frozen.of(Survey(office, saved.last_met))
  @latest = (saved.meetings_version(), survey)
  survey
}

// Returns a line for each team, circle by circle from the largest, and then a summary.
fn report(survey: Survey, now: Moment, window: Window) -> Text {
  all_teams = standings(survey, now, window)
  office_size = all_teams.sum(standing => standing.people)
  var circles = all_teams.group_by(standing => standing.circle).values()
  circles.sort_by(teams => -teams.sum(standing => standing.people))

  var text = "", cut_off_count = 0
  for index, teams in circles {
    circle_size = teams.sum(standing => standing.people)
    for standing in teams {
      cut_off = is_cut_off(standing.people, circle_size, office_size)
      cut_off_count += Int(cut_off)
      text.add("team {standing.team} {if cut_off { "cut_off" } else { "linked" }} ")
      text.add("circle={index + 1} people={standing.people} met_outside={standing.met_outside}\n")
    }
  }

  text + "ok report teams={all_teams.size} circles={circles.size} cut_off={cut_off_count}\n"
}

// In the order of the teams' names.
fn standings(survey: Survey, now: Moment, window: Window) -> List<Standing> {
  circles = survey.circles(now, window)
  List.filled_by(survey.teams.size, number => {
    team = survey.teams[number]
    met_outside = team.members.count(member => member.has_met_outside(now, window))
    Standing { team: team.name, people: team.members.size, met_outside, circle: circles[number] }
  })
}
