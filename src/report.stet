// Says which teams are cut off or thin, and whom to invite. The reports are made from the roster
// and the meetings, and see neither the skips nor who has waited.
import ./fading { Window }
import ./roster { Name, Roster }
import ./state { State }
import ./survey { Survey }

pub type Subject = teams | people

data Standing {
  team: Name,
  people: Size,
  met_outside: Size,  // how many of them have a recent meeting with someone from another team
  circle: Size,       // a label that only its circle's teams share
}

type Verdict = cut_off | thin | linked

// The sizes count people. A team is cut off until it's linked to another team and to most of the
// office, and then thin until half of it has met someone outside. An office's only team is neither.
fn verdict_on(team: Standing, circle_size: Size, office_size: Size) -> Verdict {
  if team.people == office_size { return :linked }
  if circle_size == team.people or 2 * circle_size <= office_size { return :cut_off }
  if 2 * team.met_outside < team.people { :thin } else { :linked }
}

// The latest survey, for one roster. Making one reads every meeting, and everyone may ask at once.
pub type ReportCache { latest: Surveyed? = none }

data Surveyed {
  version: Int,  // of the meetings
  survey: Frozen<Survey>,
  teams_report: (Size, Frozen<Text>)? = none,  // It's good while that many meetings have faded.
}

pub fn ReportCache.new() -> ReportCache { ReportCache {} }

pub fn ReportCache.get(
  edit self,
  subject: Subject,
  office: Roster,
  saved: State,
  now: Moment,
  window: Window,
) -> Text {
  version = saved.meetings_version()
  if @latest?.version != some(version) {
    @latest = Surveyed { version, survey: Frozen.of(Survey(office, saved.last_met)) }
  }

  edit latest = @latest else panic("it was just made")
  match subject {
    :teams => latest.get_teams_report(now, window)
    :people => people_report(latest.survey, now, window)
  }
}

fn Surveyed.get_teams_report(edit self, now: Moment, window: Window) -> Text {
  faded = @survey.faded_count(now, window)
  if @teams_report is some((faded_then, text)) and faded_then == faded { return text.value }
  text = teams_report(@survey, now, window)
  @teams_report = (faded, Frozen.of(text))
  text
}

// Returns a line for each team, circle by circle from the largest, and then a summary.
fn teams_report(survey: Survey, now: Moment, window: Window) -> Text {
  all_teams = standings(survey, now, window)
  office_size = all_teams.sum(standing => standing.people)
  var circles = all_teams.group_by(standing => standing.circle).values()
  circles.sort_by(teams => -teams.sum(standing => standing.people))

  var text = "", cut_off = 0, thin = 0
  for index, teams in circles {
    circle_size = teams.sum(standing => standing.people)
    for standing in teams {
      verdict = verdict_on(standing, circle_size, office_size)
      cut_off += Int(verdict is :cut_off)
      thin += Int(verdict is :thin)
      text.add("team {standing.team} {verdict.name} ")
      text.add("circle={index + 1} people={standing.people} met_outside={standing.met_outside}\n")
    }
  }

  text + "ok report teams={all_teams.size} circles={circles.size} cut_off={cut_off} thin={thin}\n"
}

// In the order of the teams' names.
fn standings(survey: Survey, now: Moment, window: Window) -> List<Standing> {
  circles = survey.circles(now, window)
  List.filled_by(survey.teams.size, number => {
    team = survey.teams[number]
    met_outside = team.members.count(member => member.has_met_outside(now, window))
    Standing { team: team.name, people: team.members.size, met_outside, circle: circles[number] }
  })
}

// Returns a line for each person who has no recent meeting outside their team, and then a summary.
fn people_report(survey: Survey, now: Moment, window: Window) -> Text {
  var text = "", count = 0
  for team in survey.teams {
    if survey.teams.size == 1 { break }  // There's nobody outside to meet.
    for member in team.members {
      if member.has_met_outside(now, window) { continue }
      count += 1
      text.add("person {member.name} {team.name} last=")
      if member.last_outside is some(met) {
        text.add("{(now - met) / 24h}d\n")
      } else {
        text.add("never\n")
      }
    }
  }

  text + "ok report people={count}\n"
}
