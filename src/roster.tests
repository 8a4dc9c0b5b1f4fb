import io
import system { FakeDisk }

expect Roster(["design/ann", "sales/bo"]).people
  == [Person { name: "ann", team: "design" }, Person { name: "bo", team: "sales" }]

test "an entry has to be a team and a name" {
  entry: Text =
    each("ann", "/ann", "design/", "design/Ann", "design/ann/b", "design/{"a".repeat(33)}")
  expect Roster([entry]) fails _
}

test "nobody is in two teams" { expect Roster(["design/ann", "sales/ann"]) fails _ }

test "the office has a largest size" {
  entries: List<Text> = List.filled_by(max_people + 1, i => "team/p{i}")
  expect Roster(entries[..max_people]).people.size == max_people
  expect Roster(entries) fails _
}

test "an organizer has a role of 1 or more, on each of their lines"
    with Fs, Disk, FileInfo, FileControl = FakeDisk.new() {
  ann = each(0, 1, 2, 1 << 30)
  bo = [each(0, 1), each(0, 2)]
  io.save(
    "people.txt",
    """
      design/ann {ann} the-secret-token-of-ann
      sales/bo {bo[0]} the-first-token-of-bo
      sales/bo {bo[1]} the-second-token-of-bo

      """,
  )
  office = from_tokens(config.tokens_from_file("people.txt"))
  expect office.is_organizer("ann") == (ann >= 1)
  expect office.is_organizer("bo") == bo.all(role => role >= 1)
  expect office.has_organizer() == (office.is_organizer("ann") or office.is_organizer("bo"))
}
