// The two reports, and who may see them.
import tasks
import server/scenarios { checkpoint, move_clock, set_disk_fault, wait, write_file }
import ./steps {
  four, greet, have_met, join, not_allowed, pass_days, people_file, play_round, receive, restart,
  send, sign_in, skip, unmatched, wait_for_bell, wait_for_late_seating, wait_for_round, with_office,
  with_server,
}

with scenarios

test "every team starts out cut off, and reports are rationed" {
  with_server(() => {
    sign_in(["ann"])
    for _ in 0..6 {
      expect send("ann", "report").ends_with("teams=3 circles=3 cut_off=3 thin=0\n")
    }

    expect send("ann", "report").starts_with("error too_fast")
  })
}

test "the report follows a meeting as it fades, as the clock is set and as it's renewed" {
  with_office(["design/ann 1", "sales/bo 0"], () => {
    sign_in(["ann", "bo"])
    restart(["ann", "bo"], "--window 1h")
    _ = play_round(["ann", "bo"])  // They speak in the first few seconds of the round.
    wait(50m)
    wait_for_round()
    expect send("ann", "report").contains(" circles=1 ")
    wait(5s)
    expect send("ann", "report").contains(" circles=2 ")

    move_clock(-400 * 24h)
    expect send("ann", "report").contains(" circles=1 ")
    pass_days(400)
    expect send("ann", "report").contains(" circles=2 ")

    wait_for_late_seating()
    _ = play_round(["ann", "bo"])
    expect send("ann", "report").contains(" circles=1 ")
  })
}

// ## Organizers

const report_after_trio = """
  team design linked circle=1 people=1 met_outside=1
  team legal linked circle=1 people=1 met_outside=1
  team ops linked circle=1 people=1 met_outside=1
  team sales cut_off circle=2 people=1 met_outside=0
  ok report teams=4 circles=2 cut_off=1 thin=0

  """

// Bo's only possible match is Cy, who skips him, so the other three start a chat.
fn with_bo_left_out(scene: fn()) {
  with_office(["design/ann 0", "sales/bo 0", "legal/cy 0", "ops/di 1"], () => {
    names = ["ann", "bo", "cy", "di"]
    sign_in(names)
    skip("cy", ["bo"])
    skip("bo", ["ann", "di"])
    join(names)
    wait_for_round()
    expect receive("bo") == unmatched
    scene()
  })
}

test "someone who is left out can't learn from the report who was there" {
  with_bo_left_out(() => {
    expect send("bo", "report") == not_allowed
    greet(["ann", "cy", "di"])
    expect send("bo", "report") == not_allowed
    expect send("di", "report") == report_after_trio
  })
}

test "only an organizer's reports are rationed" {
  with_bo_left_out(() => {
    greet(["ann", "cy", "di"])
    replies = tasks.all(
      () => send("bo", "report\n".repeat(9) + "report"),
      () => send("di", "report\n".repeat(6) + "report"),
    )
    expect replies.0 == not_allowed.repeat(10)
    expect replies.1
      == report_after_trio.repeat(6) + "error too_fast: wait a moment, and try again\n"
  })
}

test "roles are read at each start, and the log says if there's no organizer" {
  with_bo_left_out(() => {
    greet(["ann", "cy", "di"])
    for (role, warnings) in [(0, 1), (2, 0)] {
      since = checkpoint()
      people = people_file(["design/ann {role}", "sales/bo 0", "legal/cy 0", "ops/di 0"])
      write_file("people.txt", people)
      restart(["ann", "di"])
      expect since.log_lines().count(line => line.contains("nobody can see the report")) == warnings
      expect send("di", "report") == not_allowed
    }

    expect send("ann", "report") == report_after_trio
  })
}

// ## Whom to invite

const drifters = ["ann", "al", "amy", "bo", "bea", "di"]

fn with_drifting_office(scene: fn()) {
  entries = ["design/ann 0", "design/al 0", "design/amy 0", "sales/bo 0", "sales/bea 0", "ops/di 1"]
  with_office(entries, () => {
    sign_in(drifters)
    have_met([("al", "bea", 61), ("di", "bo", 59), ("ann", "bo", 10), ("al", "amy", 1)])
    scene()
  })
}

fn both_reports() -> Text { send("di", "report") + send("di", "report people") }

test "both reports follow meetings as they fade and are renewed, and a change of window" {
  with_drifting_office(() => {
    expect both_reports() == """
      team design thin circle=1 people=3 met_outside=1
      team ops linked circle=1 people=1 met_outside=1
      team sales linked circle=1 people=2 met_outside=1
      ok report teams=3 circles=1 cut_off=0 thin=1
      person al design last=61d
      person amy design last=never
      person bea sales last=61d
      ok report people=3

      """

    pass_days(2)
    expect both_reports() == """
      team design thin circle=1 people=3 met_outside=1
      team sales linked circle=1 people=2 met_outside=1
      team ops cut_off circle=2 people=1 met_outside=0
      ok report teams=3 circles=2 cut_off=1 thin=1
      person al design last=63d
      person amy design last=never
      person di ops last=61d
      person bea sales last=63d
      ok report people=4

      """

    join(["al", "bea"])
    wait_for_round()
    expect receive("al").starts_with("chat bea:")
    greet(["al", "bea"])
    expect both_reports() == """
      team design linked circle=1 people=3 met_outside=2
      team sales linked circle=1 people=2 met_outside=2
      team ops cut_off circle=2 people=1 met_outside=0
      ok report teams=3 circles=2 cut_off=1 thin=0
      person amy design last=never
      person di ops last=61d
      ok report people=2

      """

    restart(["di"], "--window 5d")
    expect both_reports().ends_with("""
      ok report teams=3 circles=2 cut_off=1 thin=1
      person amy design last=never
      person ann design last=12d
      person di ops last=61d
      person bo sales last=12d
      ok report people=4

      """)

    restart(["di"], "--window 90d")
    expect both_reports().ends_with("""
      ok report teams=3 circles=1 cut_off=0 thin=0
      person amy design last=never
      ok report people=1

      """)
  })
}

test "the list is only for organizers, and shares the report's limit" {
  with_drifting_office(() => {
    expect send("bo", "report people\n".repeat(9) + "report people") == not_allowed.repeat(10)

    teams = send("di", "report")
    people = send("di", "report people")
    wait(1m)
    expect send("di", "report\n".repeat(3) + "report people\n".repeat(3) + "report people")
      == teams.repeat(3) + people.repeat(3) + "error too_fast: wait a moment, and try again\n"
    expect send("di", "report teams") == "error bad_command: try help\n"
  })
}

test "the reports are the same whether Bo got no match or stayed away" {
  with_drifting_office(() => {
    before = both_reports()
    expect play_round(["bo"])["bo"] == []
    expect both_reports() == before
  })
}

test "a report that races a meeting's save doesn't leave later ones stale" {
  with_drifting_office(() => {
    join(["al", "bea"])
    wait_for_round()
    greet(["al"])
    set_disk_fault(:slow(each(100ms, 2s)))
    _ = tasks.all(() => send("bea", "say hi"), both_reports)
    wait(10s)
    expect send("di", "report people") == "person amy design last=never\nok report people=1\n"
  })
}

test "a meeting that can't be saved leaves the reports as a restart would give them" {
  with_office(["design/ann 1", "sales/bo 0", "legal/cy 0", "ops/di 0"], () => {
    sign_in(four)
    _ = play_round(["ann", "bo"])
    expect send("ann", "report people").ends_with("people=2\n")

    join(["bo", "cy"])
    wait_for_round()
    greet(["bo"])
    set_disk_fault(each(:full, :error))
    expect send("cy", "say hi").ends_with("your meeting may not have been saved\n")
    set_disk_fault(:ok)
    wait_for_bell()

    _ = play_round(["ann", "di"])
    before = send("ann", "report people")
    expect not before.contains("person di ")
    restart(["ann"], "--window 60d")
    expect send("ann", "report people") == before
  })
}
