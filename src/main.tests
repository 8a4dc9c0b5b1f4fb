// These tests run the real main on a simulated network, disk and clock.
import sim
import tasks
import server/scenarios {
  checkpoint, close, count_writes_containing, move_clock, power_loss, send_sigterm, set_disk_fault,
  start, wait, write_bytes, write_file,
}
import ./scenes/steps {
  ann_and_bo_seated_late, ask_for_more, chat_sizes, ended, ending, expired, extended, five, four,
  freeze, get_seated, greet, have_met, head, heads, join, not_allowed, pass_days, people_file,
  play_round, receive, restart, send, sign_in, sign_in_on, six, skip, start_chats, start_with,
  told_at, too_long, unmatched, wait_for_bell, wait_for_late_seating, wait_for_round, wait_until,
  with_five_people, with_office, with_server, with_six_people,
}

with scenarios

// ## Signing in

test "a shutdown says goodbye, and doesn't wait for an idle client" {
  with_server(() => {
    sign_in(["ann"])
    if each(false, true) {
      expect write_bytes("ann", "x".repeat(3_000), 1s).bytes() == too_long
    }

    since = checkpoint()
    send_sigterm()
    expect since.exit_codes() == [0] and checkpoint().at - since.at < 1000
    expect write_bytes("ann", "", 1s).bytes() == "bye shutdown\n"
  })
}

// ## Meetings and reports

test "meetings outlast a power failure, and steer the next round" {
  with_server(() => {
    start_chats(["ann", "bo"])
    expect send("ann", "say hi") == "ok say\n"
    expect send("ann", "report").ends_with("circles=3 cut_off=3 thin=0\n")
    expect send("bo", "say hi") == "from ann: hi\nok say\n"

    power_loss()
    restart(["ann", "bo"])
    sign_in(["al", "bea"])
    expect send("bea", "report") == """
      team design linked circle=1 people=2 met_outside=1
      team sales linked circle=1 people=2 met_outside=1
      team legal cut_off circle=2 people=1 met_outside=0
      ok report teams=3 circles=2 cut_off=1 thin=0

      """

    // Al and Bea are the furthest apart, but pairing them would have Ann and Bo meet again.
    join(["ann", "al", "bo", "bea"])
    wait_for_round()
    expect receive("ann").starts_with("chat bea:") and receive("al").starts_with("chat bo:")
  })
}

test "a chat goes on when its meeting can't be saved" {
  with_server(() => {
    start_chats(["ann", "bo"])
    set_disk_fault(:full)
    expect send("ann", "say hi") == "ok say\n"
    expect send("bo", "say hi").ends_with("your meeting may not have been saved\n")
    expect receive("ann") == "from bo: hi\n"
    expect send("ann", "status") == "ok status chatting bo\n"
  })
}

test "every team starts out cut off, and reports are rationed" {
  with_server(() => {
    sign_in(["ann"])
    for _ in 0..6 {
      expect send("ann", "report").ends_with("teams=3 circles=3 cut_off=3 thin=0\n")
    }

    expect send("ann", "report").starts_with("error too_fast")
  })
}

// ## Organizers

const report_after_trio = """
  team design linked circle=1 people=1 met_outside=1
  team legal linked circle=1 people=1 met_outside=1
  team ops linked circle=1 people=1 met_outside=1
  team sales cut_off circle=2 people=1 met_outside=0
  ok report teams=4 circles=2 cut_off=1 thin=0

  """

// Bo's only possible match is Cy, who skips him, so the other three start a chat.
fn with_bo_left_out(scene: fn()) {
  with_office(["design/ann 0", "sales/bo 0", "legal/cy 0", "ops/di 1"], () => {
    names = ["ann", "bo", "cy", "di"]
    sign_in(names)
    skip("cy", ["bo"])
    skip("bo", ["ann", "di"])
    join(names)
    wait_for_round()
    expect receive("bo") == unmatched
    scene()
  })
}

test "someone who is left out can't learn from the report who was there" {
  with_bo_left_out(() => {
    expect send("bo", "report") == not_allowed
    greet(["ann", "cy", "di"])
    expect send("bo", "report") == not_allowed
    expect send("di", "report") == report_after_trio
  })
}

test "only an organizer's reports are rationed" {
  with_bo_left_out(() => {
    greet(["ann", "cy", "di"])
    replies = tasks.all(
      () => send("bo", "report\n".repeat(9) + "report"),
      () => send("di", "report\n".repeat(6) + "report"),
    )
    expect replies.0 == not_allowed.repeat(10)
    expect replies.1
      == report_after_trio.repeat(6) + "error too_fast: wait a moment, and try again\n"
  })
}

test "roles are read at each start, and the log says if there's no organizer" {
  with_bo_left_out(() => {
    greet(["ann", "cy", "di"])
    for (role, warnings) in [(0, 1), (2, 0)] {
      since = checkpoint()
      people = people_file(["design/ann {role}", "sales/bo 0", "legal/cy 0", "ops/di 0"])
      write_file("people.txt", people)
      restart(["ann", "di"])
      expect since.log_lines().count(line => line.contains("nobody can see the report")) == warnings
      expect send("di", "report") == not_allowed
    }

    expect send("ann", "report") == report_after_trio
  })
}

// ## Skipping most people

// Bo skips everyone but Ann, and gets her in the first round.
fn with_bo_having_met_ann(scene: fn()) {
  with_six_people(() => {
    skip("bo", ["cy", "di", "ed", "flo"])
    partners = play_round(six)
    expect partners["bo"] == ["ann"] and chat_sizes(partners) == [2, 2, 2, 2, 2, 2]
    scene()
  })
}

test "skipping everyone but Ann gets Bo one coffee with her, and not one in every round" {
  with_bo_having_met_ann(() => {
    for round in 2..=10 {
      if round % 4 == 0 {
        power_loss()
        restart(six)
      }

      partners = play_round(six)
      expect partners["bo"] == [] and chat_sizes(partners) == [1, 2, 2, 3, 3, 3]
      expect send("bo", "status") == "ok status waiting\n"
    }
  })
}

test "Bo can have Ann again after 30 days" {
  with_bo_having_met_ann(() => {
    pass_days(29)
    expect play_round(six)["bo"] == []
    expect send("bo", "leave") == "ok leave\n"
    pass_days(2)
    expect play_round(six)["bo"] == ["ann"]
  })
}

test "setting the clock back doesn't let Bo have Ann again" {
  with_bo_having_met_ann(() => {
    move_clock(-31 * 24h)
    expect play_round(six)["bo"] == []
  })
}

test "names on a list who aren't waiting don't count, and Ann can always skip Bo" {
  with_bo_having_met_ann(() => {
    expect play_round(["ann", "bo"])["bo"] == ["ann"]
    skip("ann", ["bo"])
    expect chat_sizes(play_round(["ann", "bo"])) == [1, 1]
  })
}

test "skipping exactly half of the others isn't skipping most" {
  with_six_people(() => {
    expect play_round(["ann", "bo", "ed"])["bo"] == ["ann", "ed"]
    pass_days(1)
    skip("bo", ["cy", "di"])
    expect chat_sizes(play_round(five)) == [2, 2, 3, 3, 3]

    skip("bo", ["ed"])
    partners = play_round(five)
    expect partners["bo"] == [] and chat_sizes(partners) == [1, 2, 2, 2, 2]
  })
}

test "someone who skips most people can still extend a chat" {
  with_six_people(() => {
    skip("bo", ["cy", "di", "ed", "flo"])
    join(six)
    wait_for_round()
    expect receive("bo").starts_with("chat ann:")
    greet(six)
    ask_for_more(["ann", "bo"])
    wait_for_bell()
    for name in ["ann", "bo"] { expect receive(name) == ending + extended }
  })
}

// ## Fading

test "the window is from a second to 3,650 days" {
  with_server(() => {
    sign_in(["ann"])
    for window in ["1s", "3650d"] { restart(["ann"], "--window {window}") }
    send_sigterm()

    since = checkpoint()
    start_with("--window {each("0s", "999ms", "3651d", "soon")}")
    expect since.exit_codes() == [2] and since.was_logged("error: --window")
  })
}

test "a faded meeting doesn't make two people strangers again" {
  with_six_people(() => {
    have_met([("ann", "bo", 70), ("cy", "di", 70)])
    partners = play_round(four)
    expect chat_sizes(partners) == [2, 2, 2, 2]
    expect partners["ann"] != ["bo"] and partners["cy"] != ["di"]
  })
}

test "people from separate circles meet again, longest ago first, unless the window links them" {
  with_six_people(() => {
    have_met([
      ("ann", "di", 300),
      ("bo", "cy", 300),
      ("ann", "bo", 70),
      ("cy", "di", 70),
      ("ed", "ann", 1),
      ("ed", "cy", 1),
      ("flo", "bo", 1),
      ("flo", "di", 1),
    ])

    is_long = each(false, true)
    if is_long { restart(four, "--window 400d") }
    partners = play_round(four)
    expect partners["ann"] == [if is_long { "cy" } else { "di" }]
    expect partners["bo"] == [if is_long { "di" } else { "cy" }]
  })
}

test "a short window doesn't let a long skip list get a repeat" {
  with_six_people(() => {
    restart(six, "--window 5d")
    have_met([("ann", "bo", 10)])
    skip("bo", ["cy", "di"])
    partners = play_round(four)
    expect partners["bo"] == [] and chat_sizes(partners) == [1, 3, 3, 3]
    expect send("flo", "report people") == """
      person bo bos-team last=10d
      person ed eds-team last=never
      person flo flos-team last=never
      ok report people=3

      """
  })
}

test "the report follows a meeting as it fades, as the clock is set and as it's renewed" {
  with_office(["design/ann 1", "sales/bo 0"], () => {
    sign_in(["ann", "bo"])
    restart(["ann", "bo"], "--window 1h")
    _ = play_round(["ann", "bo"])  // They speak in the first few seconds of the round.
    wait(50m)
    wait_for_round()
    expect send("ann", "report").contains(" circles=1 ")
    wait(5s)
    expect send("ann", "report").contains(" circles=2 ")

    move_clock(-400 * 24h)
    expect send("ann", "report").contains(" circles=1 ")
    pass_days(400)
    expect send("ann", "report").contains(" circles=2 ")

    wait_for_late_seating()
    _ = play_round(["ann", "bo"])
    expect send("ann", "report").contains(" circles=1 ")
  })
}

// ## Whom to invite

const drifters = ["ann", "al", "amy", "bo", "bea", "di"]

fn with_drifting_office(scene: fn()) {
  entries = ["design/ann 0", "design/al 0", "design/amy 0", "sales/bo 0", "sales/bea 0", "ops/di 1"]
  with_office(entries, () => {
    sign_in(drifters)
    have_met([("al", "bea", 61), ("di", "bo", 59), ("ann", "bo", 10), ("al", "amy", 1)])
    scene()
  })
}

fn both_reports() -> Text { send("di", "report") + send("di", "report people") }

test "both reports follow meetings as they fade and are renewed, and a change of window" {
  with_drifting_office(() => {
    expect both_reports() == """
      team design thin circle=1 people=3 met_outside=1
      team ops linked circle=1 people=1 met_outside=1
      team sales linked circle=1 people=2 met_outside=1
      ok report teams=3 circles=1 cut_off=0 thin=1
      person al design last=61d
      person amy design last=never
      person bea sales last=61d
      ok report people=3

      """

    pass_days(2)
    expect both_reports() == """
      team design thin circle=1 people=3 met_outside=1
      team sales linked circle=1 people=2 met_outside=1
      team ops cut_off circle=2 people=1 met_outside=0
      ok report teams=3 circles=2 cut_off=1 thin=1
      person al design last=63d
      person amy design last=never
      person di ops last=61d
      person bea sales last=63d
      ok report people=4

      """

    join(["al", "bea"])
    wait_for_round()
    expect receive("al").starts_with("chat bea:")
    greet(["al", "bea"])
    expect both_reports() == """
      team design linked circle=1 people=3 met_outside=2
      team sales linked circle=1 people=2 met_outside=2
      team ops cut_off circle=2 people=1 met_outside=0
      ok report teams=3 circles=2 cut_off=1 thin=0
      person amy design last=never
      person di ops last=61d
      ok report people=2

      """

    restart(["di"], "--window 5d")
    expect both_reports().ends_with("""
      ok report teams=3 circles=2 cut_off=1 thin=1
      person amy design last=never
      person ann design last=12d
      person di ops last=61d
      person bo sales last=12d
      ok report people=4

      """)

    restart(["di"], "--window 90d")
    expect both_reports().ends_with("""
      ok report teams=3 circles=1 cut_off=0 thin=0
      person amy design last=never
      ok report people=1

      """)
  })
}

test "the list is only for organizers, and shares the report's limit" {
  with_drifting_office(() => {
    expect send("bo", "report people\n".repeat(9) + "report people") == not_allowed.repeat(10)

    teams = send("di", "report")
    people = send("di", "report people")
    wait(1m)
    expect send("di", "report\n".repeat(3) + "report people\n".repeat(3) + "report people")
      == teams.repeat(3) + people.repeat(3) + "error too_fast: wait a moment, and try again\n"
    expect send("di", "report teams") == "error bad_command: try help\n"
  })
}

test "the reports are the same whether Bo got no match or stayed away" {
  with_drifting_office(() => {
    before = both_reports()
    expect play_round(["bo"])["bo"] == []
    expect both_reports() == before
  })
}

test "a report that races a meeting's save doesn't leave later ones stale" {
  with_drifting_office(() => {
    join(["al", "bea"])
    wait_for_round()
    greet(["al"])
    set_disk_fault(:slow(each(100ms, 2s)))
    _ = tasks.all(() => send("bea", "say hi"), both_reports)
    wait(10s)
    expect send("di", "report people") == "person amy design last=never\nok report people=1\n"
  })
}

test "a meeting that can't be saved leaves the reports as a restart would give them" {
  with_office(["design/ann 1", "sales/bo 0", "legal/cy 0", "ops/di 0"], () => {
    sign_in(four)
    _ = play_round(["ann", "bo"])
    expect send("ann", "report people").ends_with("people=2\n")

    join(["bo", "cy"])
    wait_for_round()
    greet(["bo"])
    set_disk_fault(each(:full, :error))
    expect send("cy", "say hi").ends_with("your meeting may not have been saved\n")
    set_disk_fault(:ok)
    wait_for_bell()

    _ = play_round(["ann", "di"])
    before = send("ann", "report people")
    expect not before.contains("person di ")
    restart(["ann"], "--window 60d")
    expect send("ann", "report people") == before
  })
}

// ## The late seating

test "two latecomers get a shorter chat, with the round's reminder and bell" {
  with_five_people(() => {
    wait_until(15s)
    expect send("ann", "join") == "ok join: a late seating starts in 45s\n"
    wait_until(40s)
    join(["bo"])
    expect told_at(1m, ["ann", "bo"]) == ann_and_bo_seated_late
    expect told_at(7m, ["ann", "bo"]) == [ending, ending]
    expect told_at(8m, ["ann", "bo"]) == [ended, ended]
  })
}

test "someone who was unmatched gets a late chat, which is a meeting and can be extended" {
  with_five_people(() => {
    join(["ann"])
    expect told_at(0s, ["ann"]) == [unmatched]
    wait_until(30s)
    join(["bo"])
    expect told_at(1m, ["ann", "bo"]) == ann_and_bo_seated_late

    greet(["ann", "bo"])
    expect send("di", "report people") == """
      person cy legal last=never
      person di ops last=never
      person ed web last=never
      ok report people=3

      """

    ask_for_more(["ann", "bo"])
    expect told_at(7m, ["ann", "bo"]) == [ending, ending]
    expect told_at(8m, ["ann", "bo"]) == [extended, extended]
    expect told_at(7m, ["ann", "bo"]) == [ending, ending]
    expect told_at(8m, ["ann", "bo"]) == [ended, ended]
  })
}

test "a lone latecomer isn't added to a chat, and waits for the next round" {
  with_five_people(() => {
    join(["ann", "bo"])
    expect told_at(0s, ["ann", "bo"]).all(told => told.starts_with("chat "))
    wait_until(20s)
    join(["cy"])
    expect told_at(1m, ["ann", "bo", "cy"]) == ["", "", unmatched]

    wait_until(1m + 5s)
    expect send("di", "join") == "ok join: the next round starts in 8m55s\n"
    expect told_at(0s, ["cy", "di"])
      == ["chat di: you have 8m with di from ops\n", "chat cy: you have 8m with cy from legal\n"]
  })
}

test "someone whose partner hung up is told of the next round, and nothing at the late seating" {
  with_five_people(() => {
    join(["ann", "bo"])
    _ = told_at(0s, ["ann", "bo"])
    close("bo")
    expect receive("ann") == "left bo\n{ended}"

    wait_until(20s)
    expect send("ann", "join") == "ok join: the next round starts in 9m40s\n"
    expect send("cy", "join") == "ok join: a late seating starts in 40s\n"
    expect told_at(1m, ["ann", "cy"]) == ["", unmatched]
    expect heads(told_at(0s, ["ann", "cy"])) == ["chat cy", "chat ann"]
  })
}

test "three latecomers make a trio, unless one skips the others" {
  with_five_people(() => {
    has_skips = each(false, true)
    if has_skips { skip("cy", ["di", "ed"]) }
    wait_until(30s)
    _ = tasks.map(["cy", "di", "ed"], name => send(name, "join"))

    told = told_at(1m, ["cy", "di", "ed"])
    if has_skips {
      expect told[0] == unmatched and heads(told[1..]) == ["chat ed", "chat di"]
    } else {
      expect heads(told) == ["chat di ed", "chat cy ed", "chat cy di"]
    }
  })
}

// Ann and Bo met yesterday, and each skips Cy and Di, who have just been placed together.
fn with_ann_and_bo_kept_apart(scene: fn()) {
  with_five_people(() => {
    have_met([("ann", "bo", 1)])
    for name in ["ann", "bo"] { skip(name, ["cy", "di"]) }
    join(four)
    expect heads(told_at(0s, four)) == ["unmatched", "unmatched", "chat di", "chat cy"]
    scene()
  })
}

test "the 30 days that applied as a round started apply at its late seating, and no later" {
  with_ann_and_bo_kept_apart(() => {
    expect told_at(1m, four) == [unmatched, unmatched, "", ""]
    expect heads(told_at(0s, ["ann", "bo"])) == ["chat bo", "chat ann"]
  })
}

test "neither emptying a list nor hanging up lifts the 30 days for the late seating" {
  with_ann_and_bo_kept_apart(() => {
    for name in ["ann", "bo"] {
      expect send(name, "unskip cy\nunskip di") == "ok unskip cy\nok unskip di\n"
      close(name)
    }

    sign_in(["ann", "bo"])
    join(["ann", "bo"])
    expect told_at(1m, ["ann", "bo"]) == [unmatched, unmatched]
  })
}

test "someone who skips most of the other latecomers gets no repeat" {
  with_five_people(() => {
    have_met([("ann", "bo", 1)])
    skip("bo", ["cy", "di"])
    wait_until(30s)
    join(four)
    expect heads(told_at(1m, four)) == ["chat cy di", "unmatched", "chat ann di", "chat ann cy"]
  })
}

test "the late seating comes an eighth of --chat into the round" {
  with_five_people(() => {
    restart(["ann", "bo"], "--chat 16s --pause 4s")
    wait_until(1s)
    join(["ann", "bo"])
    expect told_at(2s, ["ann", "bo"]).all(told => told.contains(": you have 14s with "))
    expect told_at(14s, ["ann", "bo"]).all(told => told.starts_with("ending: 2s left"))
    expect told_at(16s, ["ann", "bo"]) == [ended, ended]
  })
}

test "a join that races the late seating is in it just if its reply says so" {
  with_five_people(() => {
    wait_until(30s)
    join(["bo"])
    wait_until(1m + each(-1ms, 0s, 1ms))
    told = send("ann", "join") + receive("ann")
    expect told == "ok join: a late seating starts in 1s\n{ann_and_bo_seated_late[0]}"
      or told == "ok join: the next round starts in 9m\n"
  })
}

test "an extended chat is its members' conversation for the round that it runs into" {
  with_five_people(() => {
    get_seated(["ann", "bo"])
    ask_for_more(["ann", "bo"])
    wait_for_round()
    expect send("ann", "leave") == ending + extended + "ok leave\n"
    expect receive("bo").ends_with(ended)

    join(four)
    expect heads(told_at(1m, four)) == ["", "", "chat di", "chat cy"]

    // In the next round, they can be late like anyone.
    for name in ["ann", "bo"] { expect send(name, "leave") == "ok leave\n" }
    wait_for_round()
    join(["ann", "bo"])
    expect told_at(1m, ["ann", "bo"]) == ann_and_bo_seated_late
  })
}

// ## Signing in during a chat

// ## Waits expire

test "someone who walks away is idle after two rounds, and nobody is placed with them" {
  with_five_people(() => {
    variation = each("alone", "status", "signs in again", "skipped")
    wait_for_bell()
    join(["bo"])
    if variation == "skipped" {
      skip("cy", ["bo"])
      join(["cy"])
    }

    for offset in [0s, 1m, 0s, 1m] { expect told_at(offset, ["bo"]) == [unmatched] }
    wait_until(5m)
    if variation == "status" { expect send("bo", "status") == "ok status waiting\n" }
    bo = if variation == "signs in again" { "phone" } else { "bo" }
    if bo == "phone" { expect sign_in_on(bo, "bo") == "ok login bo sales\n" }

    expect told_at(8m, [bo]) == [expired]
    expect send(bo, "status") == "ok status idle\n"
    wait_until(9m)
    join(["ann"])
    expect told_at(0s, ["ann", bo]) == [unmatched, ""]
  })
}

test "joining again renews a wait" {
  with_five_people(() => {
    wait_for_bell()
    join(["bo"])
    for offset in [0s, 1m, 0s, 1m] { expect told_at(offset, ["bo"]) == [unmatched] }
    wait_until(5m)
    join(["bo"])
    for offset in [0s, 1m, 0s, 1m] { expect told_at(offset, ["bo"]) == [unmatched] }
    expect told_at(8m, ["bo"]) == [expired]
  })
}

test "a round that had started before the join isn't one of the two" {
  with_five_people(() => {
    wait_until(30s)
    join(["bo"])
    for offset in [1m, 0s, 1m, 0s, 1m] { expect told_at(offset, ["bo"]) == [unmatched] }
    expect told_at(8m, ["bo"]) == [expired]
  })
}

test "a wait that ends in a chat at its last seating doesn't expire too" {
  with_five_people(() => {
    wait_for_bell()
    join(["bo"])
    for offset in [0s, 1m, 0s] { expect told_at(offset, ["bo"]) == [unmatched] }
    join(["ann"])
    expect told_at(1m, ["ann", "bo"]) == ann_and_bo_seated_late

    both_ask = each(false, true)
    if both_ask { ask_for_more(["ann", "bo"]) }
    wait_for_bell()
    expect receive("bo") == ending + if both_ask { extended } else { ended }
  })
}
