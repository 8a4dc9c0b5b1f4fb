// Saving meetings, and how they steer later rounds as they fade.
import server/scenarios { power_loss, set_disk_fault }
import ./steps {
  chat_sizes, four, have_met, join, play_round, receive, restart, send, sign_in, six, skip,
  start_chats, wait_for_round, with_server, with_six_people,
}

with scenarios

test "meetings outlast a power failure, and steer the next round" {
  with_server(() => {
    start_chats(["ann", "bo"])
    expect send("ann", "say hi") == "ok say\n"
    expect send("ann", "report").ends_with("circles=3 cut_off=3 thin=0\n")
    expect send("bo", "say hi") == "from ann: hi\nok say\n"

    power_loss()
    restart(["ann", "bo"])
    sign_in(["al", "bea"])
    expect send("bea", "report") == """
      team design linked circle=1 people=2 met_outside=1
      team sales linked circle=1 people=2 met_outside=1
      team legal cut_off circle=2 people=1 met_outside=0
      ok report teams=3 circles=2 cut_off=1 thin=0

      """

    // Al and Bea are the furthest apart, but pairing them would have Ann and Bo meet again.
    join(["ann", "al", "bo", "bea"])
    wait_for_round()
    expect receive("ann").starts_with("chat bea:") and receive("al").starts_with("chat bo:")
  })
}

test "a chat goes on when its meeting can't be saved" {
  with_server(() => {
    start_chats(["ann", "bo"])
    set_disk_fault(:full)
    expect send("ann", "say hi") == "ok say\n"
    expect send("bo", "say hi").ends_with("your meeting may not have been saved\n")
    expect receive("ann") == "from bo: hi\n"
    expect send("ann", "status") == "ok status chatting bo\n"
  })
}

test "a faded meeting doesn't make two people strangers again" {
  with_six_people(() => {
    have_met([("ann", "bo", 70), ("cy", "di", 70)])
    partners = play_round(four)
    expect chat_sizes(partners) == [2, 2, 2, 2]
    expect partners["ann"] != ["bo"] and partners["cy"] != ["di"]
  })
}

test "people from separate circles meet again, longest ago first, unless the window links them" {
  with_six_people(() => {
    have_met([
      ("ann", "di", 300),
      ("bo", "cy", 300),
      ("ann", "bo", 70),
      ("cy", "di", 70),
      ("ed", "ann", 1),
      ("ed", "cy", 1),
      ("flo", "bo", 1),
      ("flo", "di", 1),
    ])

    is_long = each(false, true)
    if is_long { restart(four, "--window 400d") }
    partners = play_round(four)
    expect partners["ann"] == [if is_long { "cy" } else { "di" }]
    expect partners["bo"] == [if is_long { "di" } else { "cy" }]
  })
}

test "a short window doesn't let a long skip list get a repeat" {
  with_six_people(() => {
    restart(six, "--window 5d")
    have_met([("ann", "bo", 10)])
    skip("bo", ["cy", "di"])
    partners = play_round(four)
    expect partners["bo"] == [] and chat_sizes(partners) == [1, 3, 3, 3]
    expect send("flo", "report people") == """
      person bo bos-team last=10d
      person ed eds-team last=never
      person flo flos-team last=never
      ok report people=3

      """
  })
}
