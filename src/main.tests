// These tests run the real main on a simulated network, disk and clock.
import tasks
import server/scenarios {
  checkpoint, power_loss, send_sigterm, set_disk_fault, start, wait, write_bytes,
}

with scenarios

const entries: List<Text> = ["design/ann", "design/al", "sales/bo", "sales/bea", "legal/cy"]

fn token_of(name: Str) -> Text { "the-secret-token-of-{name}" }

fn with_server(scene: fn()) {
  people = entries.map(entry => "{entry} 0 {token_of(entry.cut('/').1 else "")}\n").join("")
  scenarios.run(
    main,
    settings: ["--listen", "127.0.0.1:8090", "--people", "people.txt"],
    files: [("people.txt", people.bytes)],
    scene,
  )
}

// Sends a line on the named connection, which stays open, and returns all that has arrived.
fn send(connection: Str, line: Str) -> Text {
  write_bytes(connection, "{line}\n", 1s).bytes().utf8_lossy()
}

// Signs each person in, on a connection that has their name.
fn log_in(names: [Str]) {
  for name in names {
    expect send(name, "login {token_of(name)}").starts_with("ok login {name} ")
  }
}

// ## Signing in

test "a token says who you are" {
  with_server(() => {
    expect send("a", "login {token_of("ann")}") == "ok login ann design\n"
    expect send("a", "dance") == "error bad_command: try help\n"
    expect send("a", "help").ends_with("\nok help\n")

    reply = write_bytes("a", "quit\nskips\n", 1s)
    expect reply.bytes() == "bye quit\n" and reply.is_closed()
  })
}

test "without a token, nothing is run" {
  with_server(() => {
    reply = write_bytes("stranger", "{each("login ann", "login", "skips", "")}\nskips\n", 1s)
    expect reply.bytes() == "error bad_login: begin with: login TOKEN\n" and reply.is_closed()
  })
}

test "a line that's too long ends the connection" {
  with_server(() => {
    log_in(["ann"])
    expect send("ann", "x".repeat(2_001)) == "bye too_long\n"
  })
}

test "a shutdown says goodbye, and doesn't wait for an idle client" {
  with_server(() => {
    log_in(["ann"])
    since = checkpoint()
    send_sigterm()
    expect since.exit_codes() == [0] and checkpoint().at - since.at < 1000
    expect write_bytes("ann", "", 1s).bytes() == "bye shutdown\n"
  })
}

// ## Skip lists

test "each person has a skip list of their own" {
  with_server(() => {
    log_in(["ann", "bo"])
    for name in ["cy", "bo", "cy"] { expect send("ann", "skip {name}") == "ok skip {name}\n" }
    expect send("ann", "skips") == "ok skips bo cy\n"
    expect send("bo", "skips") == "ok skips\n"
    expect send("bo", "unskip cy") == "ok unskip cy\n"
    expect send("ann", "unskip bo") == "ok unskip bo\n"
    expect send("ann", "skips") == "ok skips cy\n"

    expect send("ann", "skip ann") == "error yourself: that's you\n"
    expect send("ann", "{each("skip", "unskip")} zed").starts_with("error no_such_person")
  })
}

test "a skip that can't be saved isn't confirmed" {
  with_server(() => {
    log_in(["ann"])
    set_disk_fault(:full)
    expect send("ann", "skip bo").starts_with("error not_saved")
    set_disk_fault(:ok)
    expect send("ann", "skips") == "ok skips\n"
  })
}

test "whatever fails, a confirmed skip is kept" {
  with_server(() => {
    log_in(["ann"])
    expect send("ann", "skip al") == "ok skip al\n"
    reply = simulate(() => send("ann", "skip bo"))

    power_loss()
    start([])
    _ = send("later", "login {token_of("ann")}")
    listing = send("later", "skips")
    expect listing == "ok skips al bo\n" or (listing == "ok skips al\n" and reply != "ok skip bo\n")
  })
}

// ## Reports

test "every team starts out cut off, and reports are rationed" {
  with_server(() => {
    log_in(["ann"])
    for _ in 0..6 {
      expect send("ann", "report").ends_with("teams=3 circles=3 cut_off=3\n")
    }

    expect send("ann", "report").starts_with("error too_fast")
  })
}
