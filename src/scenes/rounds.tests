// A round, from joining it to its bell.
import server/scenarios { close, power_loss }
import ./steps {
  ended, head, join, receive, restart, send, sign_in, start_chats, wait_for_bell, wait_for_round,
  wait_until, with_server,
}

with scenarios

test "two people join, talk, and hear the bell" {
  with_server(() => {
    sign_in(["ann", "bo", "cy"])
    wait_until(9m)
    expect send("ann", "join") == "ok join: the next round starts in 1m\n"
    join(["bo"])
    expect send("ann", "status") == "ok status waiting\n"

    wait_for_round()
    expect receive("ann") == "chat bo: you have 8m with bo from sales\n"
    expect send("ann", "say hello") == "ok say\n"
    expect receive("bo") == "chat ann: you have 8m with ann from design\nfrom ann: hello\n"
    expect send("bo", "join").starts_with("error in_chat")

    wait_for_bell()
    expect receive("ann").ends_with(ended) and receive("bo").ends_with(ended)
    expect send("ann", "say bye").starts_with("error not_in_chat")
    expect send("cy", "status") == "ok status idle\n"
  })
}

test "three people make a trio, unless one skips another" {
  with_server(() => {
    start_chats(["ann", "bo", "cy"])
    expect send("ann", "status") == "ok status chatting bo cy\n"
    expect send("ann", "skip bo") == "ok skip bo\n"
    expect receive("bo") == ""

    wait_for_bell()
    for name in ["ann", "bo", "cy"] { expect receive(name).ends_with(ended) }
    join(["ann", "bo", "cy"])
    wait_for_round()
    told = ["ann", "bo"].map(name => copy head(receive(name)).trim_prefix("chat ")).sorted()
    expect told == ["cy", "unmatched"]
  })
}

test "it isn't always the same person who is left over" {
  with_server(() => {
    sign_in(["ann", "bo", "cy"])
    expect send("ann", "skip bo") == "ok skip bo\n"
    var statuses = Set<Text>()
    for _ in 0..30 {
      for name in ["ann", "bo", "cy"] { expect send(name, "join").contains("ok join") }
      wait_for_round()
      statuses.add(send("cy", "status").lines().last() else "")
      wait_for_bell()
    }

    expect statuses == Set.of(["ok status chatting ann", "ok status chatting bo"])
  })
}

test "someone who leaves or reconnects can't start a second chat in that round" {
  with_server(() => {
    start_chats(["ann", "bo"])
    close("ann")
    expect receive("bo") == "left ann\n{ended}"
    sign_in(["ann", "cy"])
    join(["ann", "bo", "cy"])
    expect send("cy", "leave") == "ok leave\n"

    wait_until(9m)
    expect receive("ann") == "" and receive("bo") == ""
    wait_for_round()
    expect receive("ann").starts_with("chat bo:") and receive("cy") == ""
  })
}

test "a restart doesn't give anyone a second chat in that round" {
  with_server(() => {
    start_chats(["ann", "bo"])
    power_loss()
    restart(["ann", "bo"])
    wait_until(30s)
    expect send("ann", "join") == "ok join: the next round starts in 9m30s\n"
    join(["bo"])

    wait_until(10m - 1s)
    expect receive("ann") == "" and receive("bo") == ""
    wait_for_round()
    expect receive("ann").starts_with("chat bo:")
  })
}
