// The second seating of a round, for those who came late or got no match.
import tasks
import server/scenarios { close }
import ./steps {
  ann_and_bo_seated_late, ask_for_more, ended, ending, extended, four, get_seated, greet, have_met,
  heads, join, receive, restart, send, sign_in, skip, told_at, unmatched, wait_for_round,
  wait_until, with_five_people,
}

with scenarios

test "two latecomers get a shorter chat, with the round's reminder and bell" {
  with_five_people(() => {
    wait_until(15s)
    expect send("ann", "join") == "ok join: a late seating starts in 45s\n"
    wait_until(40s)
    join(["bo"])
    expect told_at(1m, ["ann", "bo"]) == ann_and_bo_seated_late
    expect told_at(7m, ["ann", "bo"]) == [ending, ending]
    expect told_at(8m, ["ann", "bo"]) == [ended, ended]
  })
}

test "someone who was unmatched gets a late chat, which is a meeting and can be extended" {
  with_five_people(() => {
    join(["ann"])
    expect told_at(0s, ["ann"]) == [unmatched]
    wait_until(30s)
    join(["bo"])
    expect told_at(1m, ["ann", "bo"]) == ann_and_bo_seated_late

    greet(["ann", "bo"])
    expect send("di", "report people") == """
      person cy legal last=never
      person di ops last=never
      person ed web last=never
      ok report people=3

      """

    ask_for_more(["ann", "bo"])
    expect told_at(7m, ["ann", "bo"]) == [ending, ending]
    expect told_at(8m, ["ann", "bo"]) == [extended, extended]
    expect told_at(7m, ["ann", "bo"]) == [ending, ending]
    expect told_at(8m, ["ann", "bo"]) == [ended, ended]
  })
}

test "a lone latecomer isn't added to a chat, and waits for the next round" {
  with_five_people(() => {
    join(["ann", "bo"])
    expect told_at(0s, ["ann", "bo"]).all(told => told.starts_with("chat "))
    wait_until(20s)
    join(["cy"])
    expect told_at(1m, ["ann", "bo", "cy"]) == ["", "", unmatched]

    wait_until(1m + 5s)
    expect send("di", "join") == "ok join: the next round starts in 8m55s\n"
    expect told_at(0s, ["cy", "di"])
      == ["chat di: you have 8m with di from ops\n", "chat cy: you have 8m with cy from legal\n"]
  })
}

test "someone whose partner hung up is told of the next round, and nothing at the late seating" {
  with_five_people(() => {
    join(["ann", "bo"])
    _ = told_at(0s, ["ann", "bo"])
    close("bo")
    expect receive("ann") == "left bo\n{ended}"

    wait_until(20s)
    expect send("ann", "join") == "ok join: the next round starts in 9m40s\n"
    expect send("cy", "join") == "ok join: a late seating starts in 40s\n"
    expect told_at(1m, ["ann", "cy"]) == ["", unmatched]
    expect heads(told_at(0s, ["ann", "cy"])) == ["chat cy", "chat ann"]
  })
}

test "three latecomers make a trio, unless one skips the others" {
  with_five_people(() => {
    has_skips = each(false, true)
    if has_skips { skip("cy", ["di", "ed"]) }
    wait_until(30s)
    _ = tasks.map(["cy", "di", "ed"], name => send(name, "join"))

    told = told_at(1m, ["cy", "di", "ed"])
    if has_skips {
      expect told[0] == unmatched and heads(told[1..]) == ["chat ed", "chat di"]
    } else {
      expect heads(told) == ["chat di ed", "chat cy ed", "chat cy di"]
    }
  })
}

// Ann and Bo met yesterday, and each skips Cy and Di, who have just been placed together.
fn with_ann_and_bo_kept_apart(scene: fn()) {
  with_five_people(() => {
    have_met([("ann", "bo", 1)])
    for name in ["ann", "bo"] { skip(name, ["cy", "di"]) }
    join(four)
    expect heads(told_at(0s, four)) == ["unmatched", "unmatched", "chat di", "chat cy"]
    scene()
  })
}

test "the 30 days that applied as a round started apply at its late seating, and no later" {
  with_ann_and_bo_kept_apart(() => {
    expect told_at(1m, four) == [unmatched, unmatched, "", ""]
    expect heads(told_at(0s, ["ann", "bo"])) == ["chat bo", "chat ann"]
  })
}

test "neither emptying a list nor hanging up lifts the 30 days for the late seating" {
  with_ann_and_bo_kept_apart(() => {
    for name in ["ann", "bo"] {
      expect send(name, "unskip cy\nunskip di") == "ok unskip cy\nok unskip di\n"
      close(name)
    }

    sign_in(["ann", "bo"])
    join(["ann", "bo"])
    expect told_at(1m, ["ann", "bo"]) == [unmatched, unmatched]
  })
}

test "someone who skips most of the other latecomers gets no repeat" {
  with_five_people(() => {
    have_met([("ann", "bo", 1)])
    skip("bo", ["cy", "di"])
    wait_until(30s)
    join(four)
    expect heads(told_at(1m, four)) == ["chat cy di", "unmatched", "chat ann di", "chat ann cy"]
  })
}

test "the late seating comes an eighth of --chat into the round" {
  with_five_people(() => {
    restart(["ann", "bo"], "--chat 16s --pause 4s")
    wait_until(1s)
    join(["ann", "bo"])
    expect told_at(2s, ["ann", "bo"]).all(told => told.contains(": you have 14s with "))
    expect told_at(14s, ["ann", "bo"]).all(told => told.starts_with("ending: 2s left"))
    expect told_at(16s, ["ann", "bo"]) == [ended, ended]
  })
}

test "a join that races the late seating is in it just if its reply says so" {
  with_five_people(() => {
    wait_until(30s)
    join(["bo"])
    wait_until(1m + each(-1ms, 0s, 1ms))
    told = send("ann", "join") + receive("ann")
    expect told == "ok join: a late seating starts in 1s\n{ann_and_bo_seated_late[0]}"
      or told == "ok join: the next round starts in 9m\n"
  })
}

test "an extended chat is its members' conversation for the round that it runs into" {
  with_five_people(() => {
    get_seated(["ann", "bo"])
    ask_for_more(["ann", "bo"])
    wait_for_round()
    expect send("ann", "leave") == ending + extended + "ok leave\n"
    expect receive("bo").ends_with(ended)

    join(four)
    expect heads(told_at(1m, four)) == ["", "", "chat di", "chat cy"]

    // In the next round, they can be late like anyone.
    for name in ["ann", "bo"] { expect send(name, "leave") == "ok leave\n" }
    wait_for_round()
    join(["ann", "bo"])
    expect told_at(1m, ["ann", "bo"]) == ann_and_bo_seated_late
  })
}
