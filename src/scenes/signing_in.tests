// Signing in, and signing in again on a new connection.
import tasks
import server/scenarios { set_disk_fault, start, wait, write_bytes, write_file }
import ./steps {
  ask_for_more, ended, ending, extended, get_seated, head, heads, join, people_file, receive,
  restart, send, sign_in_on, start_chats, token_of, wait_for_bell, wait_for_round, with_four_people,
  with_server,
}

with scenarios

test "a token says who you are" {
  with_server(() => {
    expect sign_in_on("a", "ann") == "ok login ann design\n"
    expect send("a", "dance") == "error bad_command: try help\n"
    help = send("a", "help")
    expect help.contains("\nhelp report people ")
    expect help.contains("cut off (only for organizers)\n") and help.ends_with("\nok help\n")

    reply = write_bytes("a", "quit\nskips\n", 1s)
    expect reply.bytes() == "bye quit\n" and reply.is_closed()
  })
}

test "without a token, nothing is run" {
  with_server(() => {
    reply = write_bytes("stranger", "{each("login ann", "login", "skips", "")}\nskips\n", 1s)
    expect reply.bytes() == "error bad_login: begin with: login TOKEN\n" and reply.is_closed()
  })
}

test "a first line that's too long ends the connection" {
  with_server(() => {
    reply = write_bytes("stranger", "x".repeat(2_001) + "\n", 1s)
    expect reply.bytes() == "bye too_long\n" and reply.is_closed()
  })
}

// ## During a chat

const bo_resumes_with_ann = """
  ok login bo sales
  resumed ann: you're still in a chat with ann from design

  """

test "signing in again carries the chat over to the new connection" {
  with_server(() => {
    start_chats(["ann", "bo"])
    expect sign_in_on("phone", "ann")
      == "ok login ann design\nresumed bo: you're still in a chat with bo from sales\n"
    expect receive("ann") == "bye replaced\n"
    expect send("bo", "say still there?") == "ok say\n"
    expect receive("phone") == "from bo: still there?\n"
  })
}

test "signing in again doesn't lose what the old connection had yet to be sent" {
  with_server(() => {
    start_chats(["ann", "bo"])
    set_disk_fault(:slow(5s))
    expect send("ann", "skip cy") == ""
    expect send("bo", "say still there?") == "ok say\n"
    expect sign_in_on("phone", "ann") == """
      ok login ann design
      from bo: still there?
      resumed bo: you're still in a chat with bo from sales
      earlier bo: still there?

      """

    wait(20s)
    expect receive("ann") == "ok skip cy\nbye replaced\n"
  })
}

test "someone whose network dropped is told of their chat, and what was said in it" {
  with_server(() => {
    start_chats(["ann", "bo"])
    expect send("bo", "say hi") == "ok say\n"
    expect send("ann", "say one\nsay two") == "from bo: hi\nok say\nok say\n"
    expect sign_in_on("phone", "bo")
      == bo_resumes_with_ann + "earlier bo: hi\nearlier ann: one\nearlier ann: two\n"
    expect send("ann", "say three") == "ok say\n"
    expect receive("phone") == "from ann: three\n"
  })
}

test "a chat keeps its last 20 messages for those who are still in it, until it ends" {
  with_server(() => {
    start_chats(["ann", "bo", "cy"])
    expect sign_in_on("bo 2", "bo") == """
      ok login bo sales
      resumed ann cy: you're still in a chat with ann from design and cy from legal

      """

    for number in 1..=25 { expect send("cy", "say {number}") == "ok say\n" }
    expect send("cy", "leave") == "ok leave\n"
    recap = bo_resumes_with_ann + List.filled_by(20, i => "earlier cy: {i + 6}\n").join("")
    expect sign_in_on("bo 3", "bo") == recap
    expect send("ann", "more").contains("ok more")
    expect sign_in_on("bo 4", "bo") == recap
    ask_for_more(["bo 4"])
    wait_for_bell()
    expect sign_in_on("bo 5", "bo") == recap
    expect sign_in_on("cy 2", "cy") == "ok login cy legal\n"

    wait_for_round()
    wait_for_bell()
    expect sign_in_on("bo 6", "bo") == "ok login bo sales\n"
    expect receive("ann").ends_with(ended)
    join(["ann", "bo 6"])
    wait_for_round()
    expect sign_in_on("bo 7", "bo") == bo_resumes_with_ann
  })
}

test "a line that was refused isn't among the earlier messages" {
  with_four_people(() => {
    get_seated(["ann", "bo"])
    expect send("ann", "say one") == "ok say\n"
    refused: List<Text> = ["say a\tb", "say", "skpi cy", "say ".pad_end(2_001, 'x')]
    expect heads(refused.map(line => send("ann", line)))
      == ["error bad_text", "error bad_text", "error bad_command", "error too_long"]
    expect sign_in_on("phone", "bo") == bo_resumes_with_ann + "earlier ann: one\n"
  })
}

test "resuming a chat isn't speaking in it, and a restart leaves nothing to resume" {
  with_four_people(() => {
    get_seated(["ann", "bo"])
    expect send("ann", "say one") == "ok say\n"
    expect sign_in_on("phone", "bo") == bo_resumes_with_ann + "earlier ann: one\n"
    expect send("di", "report people") == """
      person ann design last=never
      person cy legal last=never
      person di ops last=never
      person bo sales last=never
      ok report people=4

      """

    expect send("phone", "say two") == "ok say\n"
    expect send("di", "report people")
      == "person cy legal last=never\nperson di ops last=never\nok report people=2\n"

    start([])
    expect sign_in_on("laptop", "bo") == "ok login bo sales\n"
    expect send("laptop", "status") == "ok status idle\n"
  })
}

test "a second token that's written as its hash resumes the chat, and keeps a request for more" {
  with_four_people(() => {
    token = token_of("bos-phone")
    hashed = "sha256:ec8689ef1d484d7d25e19e336a02b8cb769d2408a8ea9234a9f342d390710da6"
    people = people_file(["design/ann 0", "sales/bo 0", "legal/cy 0", "ops/di 1"])
    write_file("people.txt", "{people}sales/bo 0 {hashed}\n")
    restart(["ann", "bo"])
    get_seated(["ann", "bo"])
    ask_for_more(["bo"])

    expect head(send("stranger", "login {hashed}")) == "error bad_login"
    expect send("phone", "login {token}") == bo_resumes_with_ann
    expect receive("bo") == "bye replaced\n" and receive("ann") == ""

    ask_for_more(["ann"])
    wait_for_bell()
    for connection in ["ann", "phone"] { expect receive(connection) == ending + extended }
  })
}

test "a message that races a sign-in reaches the new connection, and isn't repeated after resumed" {
  with_server(() => {
    start_chats(["ann", "bo"])
    replies = simulate(only: [], () => {
      tasks.all(() => send("ann", "say one"), () => sign_in_on("phone", "bo"))
    })

    told = replies.1 + receive("phone")
    expect told.cut_text("with ann from design\n").1
      is some("earlier ann: one\n" | "from ann: one\n")
  })
}
