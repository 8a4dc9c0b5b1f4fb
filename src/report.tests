import ./fading { default_window }
import ./web { Web }

fn report_on(entries: [Text], met: [(Name, Name)], subject: Subject = :teams) -> Text {
  var saved = State.new()
  for (a, b) in met { saved.record_meetings(a, [b], Moment.epoch()) }
  var cache = ReportCache()
  cache.get(subject, Roster(entries), saved, Moment.epoch(), default_window)
}

test "teams outside the main circle are cut off, even if they've met each other" {
  entries: List<Text> = ["art/a", "dev/b", "dev/c", "law/d", "ops/e", "ops/f", "web/g"]
  expect report_on(entries, [("b", "e"), ("b", "c"), ("a", "d")]) == """
    team dev linked circle=1 people=2 met_outside=1
    team ops linked circle=1 people=2 met_outside=1
    team art cut_off circle=2 people=1 met_outside=1
    team law cut_off circle=2 people=1 met_outside=1
    team web cut_off circle=3 people=1 met_outside=0
    ok report teams=5 circles=3 cut_off=3 thin=0

    """
}

test "a team that has met nobody is cut off, however large it is" {
  expect report_on(["dev/a", "dev/b", "dev/c", "law/d"], []).ends_with(" cut_off=2 thin=0\n")
}

test "two equal halves are both cut off, until they meet" {
  entries: List<Text> = ["art/a", "dev/b", "law/c", "ops/d"]
  expect report_on(entries, [("a", "b"), ("c", "d")]).ends_with(" circles=2 cut_off=4 thin=0\n")
  expect report_on(entries, [("a", "b"), ("c", "d"), ("b", "c")])
    .ends_with(" circles=1 cut_off=0 thin=0\n")
}

test "a team is thin if fewer than half of it have met someone outside" {
  entries: List<Text> = ["dev/a", "dev/b", "dev/c", "ops/d", "ops/e"]
  expect report_on(entries, [("a", "d"), ("a", "e"), ("b", "c")]) == """
    team dev thin circle=1 people=3 met_outside=1
    team ops linked circle=1 people=2 met_outside=2
    ok report teams=2 circles=1 cut_off=0 thin=1

    """
  expect report_on(entries, [("a", "d"), ("b", "d")]).ends_with(" cut_off=0 thin=0\n")
}

test "an office of one team, or of none, has nobody to be cut off from" {
  expect report_on(["dev/a", "dev/b"], []).ends_with(" teams=1 circles=1 cut_off=0 thin=0\n")
  expect report_on([], []) == "ok report teams=0 circles=0 cut_off=0 thin=0\n"
  expect report_on(["dev/a", "dev/b"], [], :people) == "ok report people=0\n"
  expect report_on([], [], :people) == "ok report people=0\n"
}

test "people are listed by team and then name, and one who has left counts for nothing" {
  entries: List<Text> = ["ops/b", "dev/z", "dev-2/a", "ops/a2", "dev/y", "dev/x"]
  expect report_on(entries, [("z", "gone"), ("y", "z"), ("x", "b")], :people) == """
    person y dev last=never
    person z dev last=never
    person a dev-2 last=never
    person a2 ops last=never
    ok report people=4

    """
}

// The last two have left the office.
type Number = Int where 0 <= it <= 9
type Team = Int where 0 <= it <= 4

// In half days, so that times often tie, and meetings are often just at the window's edge.
type Time = Int where -6 <= it <= 6

fn moment(time: Time) -> Moment { Moment.epoch() + 12h * time }

type Step = meet(Number, Number, Time) | set_clock(Time)

// `report people` as README.md describes it, worked out for each two people.
fn plain_list(office: Roster, saved: State, now: Moment, window: Window) -> Text {
  var lines = List<Text>()
  for person in office.people.sorted_by(person => (person.team[..], person.name[..])) {
    others = office.people.filter(other => other.team != person.team)
    ages = others.filter_map(other => saved.when_met(person.name, other.name).map(at => now - at))
    if others.is_empty() or ages.any(age => age < window) { continue }
    last = ages.min().map(age => "{age.seconds() / 86_400}d") else "never"
    lines.push("person {person.name} {person.team} last={last}\n")
  }

  lines.join("") + "ok report people={lines.size}\n"
}

test "after each meeting or change of time, the reports are fresh and agree with the pairing's web" (
  teams: [Team; 8],
  steps: List<Step>,
) {
  office = Roster(List.filled_by(teams.size, i => "t{teams[i]}/p{i}"))
  window: Window = each(12h, 36h)
  var saved = State.new(), cache = ReportCache(), now = moment(0)
  for step in steps {
    match step {
      :meet(a, b, time) => saved.record_meetings(Name("p{a}"), [Name("p{b}")], moment(time))
      :set_clock(time) => now = moment(time)
    }

    survey = Survey(office, saved.last_met)
    expect cache.get(:teams, office, saved, now, window) == teams_report(survey, now, window)
    expect cache.get(:people, office, saved, now, window) == plain_list(office, saved, now, window)

    // To this web, it's as if the faded meetings had never happened.
    web = Web(office, saved.meetings().filter(meeting => meeting.at > now - window), now, window)
    all_teams = standings(survey, now, window)
    expect all_teams.map(standing => standing.team) == web.teams.keys().sorted()
    for standing in all_teams {
      members = web.teams[standing.team].list()
      expect standing.people == members.size
      expect standing.met_outside == members.count(
        member => web.acquaintances[member].any(other => not members.has(other.person))
      )
      for other in all_teams {
        expect (standing.circle == other.circle)
          == (web.circles[members[0]] == web.circles[web.teams[other.team].list()[0]])
      }
    }
  }
}
