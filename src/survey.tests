import random
import ./state { State }
import ./web { Web }

// There are enough meetings that the needless bridges are dropped many times on the way.
test "at every time, the few bridges that are kept make the same circles as all the meetings" (
  seed: Int,
) {
  var rng = random.new(seed)
  office = Roster(List.filled_by(20, i => "t{rng.below(15)}/p{i}"))
  var saved = State.new()
  for _ in 0..rng.below(300) {
    [a, b] = rng.sample(office.people, 2) else panic("it has two")
    saved.record_meetings(a.name, [b.name], Moment.epoch() - 1h * rng.below(100))
  }

  survey = Survey(office, saved.last_met)
  expect survey.bridges.size < survey.teams.size

  for hours in 0..=100 by 4 {
    now = Moment.epoch() - 1h * hours
    web = Web(office, saved.meetings(), now, 1h)
    expected = survey.teams.map(team => web.circles[web.teams[team.name].list()[0]])
    circles = survey.circles(now, 1h)
    expect circles.map(circle => circles.find(circle))
      == expected.map(circle => expected.find(circle))
  }
}
