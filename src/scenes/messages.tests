// The limits on what people send, and where it mustn't go.
import server/scenarios { checkpoint, count_writes_containing, set_disk_fault, write_bytes }
import ./steps { receive, send, sign_in_on, start_chats, too_long, with_server }

with scenarios

test "once someone has signed in, a line that's too long gets one error, and the chat goes on" {
  with_server(() => {
    start_chats(["ann", "bo"])
    expect send("ann", "say {"あ".repeat(666)}") == too_long
    expect send("ann", " ".repeat(1_000_000) + "leave") == too_long
    expect send("ann", "say sorry") == "ok say\n"
    expect receive("bo") == "from ann: sorry\n"

    longest = "x".repeat(2_000 - "say ".size)
    line_end = each("", "\r")
    expect send("ann", "say {longest}x{line_end}\nsay {longest}{line_end}") == too_long + "ok say\n"
    expect receive("bo") == "from ann: {longest}\n"
    expect write_bytes("ann", "say {longest}x", 1s).bytes() == "" and send("ann", "") == too_long
    expect send("ann", "say {longest}x\nsay {longest}x\nquit") == too_long + too_long + "bye quit\n"
  })
}

test "a flood is refused, and costs the partner nothing" {
  with_server(() => {
    start_chats(["ann", "bo"])
    expect send("ann", "say x\n".repeat(299) + "say x").count("ok say") == 30
    expect send("bo", "status") == "from ann: x\n".repeat(30) + "ok status chatting ann\n"
  })
}

test "what people say isn't saved or logged, and a skip that can't be saved isn't logged" {
  with_server(() => {
    start_chats(["ann", "bo"])
    since = checkpoint()
    for name in ["ann", "bo"] { expect send(name, "say rhubarb").ends_with("ok say\n") }
    expect send("ann", "skip bea").ends_with("ok skip bea\n")
    expect sign_in_on("phone", "ann").ends_with("earlier bo: rhubarb\n")
    expect count_writes_containing("bea") > 0 and count_writes_containing("rhubarb") == 0

    set_disk_fault(:full)
    expect send("bo", "skip bea").starts_with("error not_saved")
    expect since.was_logged("can't save a change")
    expect not since.was_logged("bea") and not since.was_logged("rhubarb")
  })
}
