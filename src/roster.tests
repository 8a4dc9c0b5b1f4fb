expect Roster(["design/ann", "sales/bo"]).people
  == [Person { name: "ann", team: "design" }, Person { name: "bo", team: "sales" }]

test "an entry has to be a team and a name" {
  entry: Text =
    each("ann", "/ann", "design/", "design/Ann", "design/ann/b", "design/{"a".repeat(33)}")
  expect Roster([entry]) fails _
}

test "nobody is in two teams" { expect Roster(["design/ann", "sales/ann"]) fails _ }

test "the office has a largest size" {
  entries: List<Text> = List.filled_by(max_people + 1, i => "team/p{i}")
  expect Roster(entries[..max_people]).people.size == max_people
  expect Roster(entries) fails _
}
