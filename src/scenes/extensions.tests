// Asking for more time, and keeping that secret.
import tasks
import server/scenarios
import ./steps {
  ask_for_more, ended, ending, extended, join, receive, send, sign_in, start_chats, wait_for_bell,
  wait_for_round, with_server,
}

with scenarios

test "a chat that both extend runs through the next round, and then ends" {
  with_server(() => {
    start_chats(["ann", "bo"])
    ask_for_more(["ann", "bo"])
    wait_for_bell()
    for name in ["ann", "bo"] { expect receive(name) == ending + extended }

    sign_in(["cy"])
    join(["cy"])
    wait_for_round()
    expect receive("cy").starts_with("unmatched")
    ask_for_more(["ann"])
    wait_for_bell()
    for name in ["ann", "bo"] { expect receive(name) == ending + ended }
    expect send("ann", "more").starts_with("error not_in_chat")
  })
}

test "a skip that's added during a chat keeps it from going into another round" {
  with_server(() => {
    start_chats(["ann", "bo"])
    ask_for_more(["ann", "bo"])
    expect send("ann", "skip bo") == "ok skip bo\n"
    wait_for_bell()
    expect receive("bo") == ending + ended
  })
}

test "people who ask at the same time are all counted" {
  with_server(() => {
    names = ["ann", "bo", "cy"]
    start_chats(names)
    simulate(only: [], () => { _ = tasks.map(names, name => send(name, "more")) })
    wait_for_bell()
    for name in names { expect receive(name) == ending + extended }
  })
}

test "whoever else asks for more, someone who doesn't is told the same" {
  with_server(() => {
    start_chats(["ann", "bo", "cy"])
    ask_for_more(["ann", "bo"].filter(_ => each(true, false)))
    expect send("cy", "status") == "ok status chatting ann bo\n"
    wait_for_bell()
    expect receive("cy") == ending + ended
  })
}
