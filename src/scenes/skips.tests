// Keeping skip lists, and keeping them secret.
import tasks
import server/scenarios { checkpoint, power_loss, set_disk_fault, wait, write_bytes, write_file }
import ./steps {
  head, join, people_file, receive, restart, send, sign_in, sign_in_on, skip, told_at, unmatched,
  wait_for_round, wait_until, with_four_people, with_server,
}

with scenarios

test "each person has a skip list of their own" {
  with_server(() => {
    sign_in(["ann", "bo"])
    for name in ["cy", "bo", "cy"] { expect send("ann", "skip {name}") == "ok skip {name}\n" }
    expect send("ann", "skips") == "ok skips bo cy\n"
    expect send("bo", "skips") == "ok skips\n"
    expect send("bo", "unskip cy") == "ok unskip cy\n"
    expect send("ann", "unskip bo") == "ok unskip bo\n"
    expect send("ann", "skips") == "ok skips cy\n"

    expect send("ann", "skip ann") == "error yourself: that's you\n"
    expect send("ann", "{each("skip", "unskip")} zed").starts_with("error no_such_person")
  })
}

test "a skip follows someone to a new team, and stays on the list when they leave the roster" {
  with_four_people(() => {
    skip("ann", ["bo", "cy"])
    write_file("people.txt", people_file(["design/ann 0", "legal/bo 0", "ops/di 1"]))
    restart(["ann", "bo"])

    no_such_person = "error no_such_person: nobody here has that name\n"
    expect send("ann", "skips") == "ok skips bo cy\n"
    expect send("ann", "skip cy") == no_such_person
    expect send("ann", "unskip cy") == "ok unskip cy\n"
    expect send("ann", "unskip cy") == no_such_person
    expect send("ann", "skips") == "ok skips bo\n"

    join(["ann", "bo"])
    expect told_at(0s, ["ann", "bo"]) == [unmatched, unmatched]
  })
}

test "a skip that can't be saved isn't confirmed" {
  with_server(() => {
    sign_in(["ann"])
    set_disk_fault(:full)
    expect send("ann", "skip bo").starts_with("error not_saved")
    set_disk_fault(:ok)
    expect send("ann", "skips") == "ok skips\n"
  })
}

test "whatever fails, a confirmed skip is kept" {
  with_server(() => {
    sign_in(["ann"])
    expect send("ann", "skip al") == "ok skip al\n"
    reply = simulate(() => send("ann", "skip bo"))

    power_loss()
    restart(["ann"])
    listing = send("ann", "skips")
    expect listing == "ok skips al bo\n" or (listing == "ok skips al\n" and reply != "ok skip bo\n")
  })
}

test "whatever fails as two people edit their lists at once, trying again makes it stick" {
  with_server(() => {
    sign_in(["ann", "bo"])
    for name in ["ann", "bo"] { expect send(name, "skip cy") == "ok skip cy\n" }
    edits = [("ann", "skip bo"), ("bo", "unskip cy")]
    simulate(() => { _ = tasks.map(edits, ((name, line)) => send(name, line)) })
    for (name, line) in edits {
      _ = sign_in_on("{name} again", name)
      expect send("{name} again", line) == "ok {line}\n"
    }

    power_loss()
    restart(["ann", "bo"])
    expect send("ann", "skips") == "ok skips bo cy\n"
    expect send("bo", "skips") == "ok skips\n"
  })
}

test "a skip that's repeated from a second connection isn't confirmed before it's on disk" {
  with_server(() => {
    sign_in(["ann"])
    set_disk_fault(:slow(5s))
    expect send("ann", "skip bo") == ""
    _ = sign_in_on("phone", "ann")
    expect send("phone", "skip bo") == ""
    expect write_bytes("phone", "", 1m).bytes() == "ok skip bo\n"

    power_loss()
    set_disk_fault(:ok)
    restart(["ann"])
    expect send("ann", "skips") == "ok skips bo\n"
  })
}

test "a skip that races the start of a round holds if it was confirmed first" {
  with_server(() => {
    sign_in(["ann", "bo"])
    join(["ann", "bo"])
    set_disk_fault(:slow(500ms))
    lead = each(100ms, 2s)
    wait_until(10m - lead)
    told = send("ann", "skip bo") + receive("ann")
    wait(3s)
    lines = (told + receive("ann")).lines().map(line => copy head(line))
    expect lines == if lead == 2s { ["ok skip bo", "unmatched"] } else { ["chat bo", "ok skip bo"] }
  })
}

test "being skipped looks the same as being the only one who came" {
  with_server(() => {
    since = checkpoint()
    if each(true, false) {
      sign_in(["ann"])
      expect send("ann", "skip bo") == "ok skip bo\n"
      join(["ann"])
    }

    sign_in(["bo"])
    wait_until(5m)
    expect send("bo", "join") == "ok join: the next round starts in 5m\n"
    expect send("bo", "unskip ann") == "ok unskip ann\n"
    expect send("bo", "skips") == "ok skips\n"
    wait_for_round()
    expect receive("bo") == unmatched
    expect send("bo", "status") == "ok status waiting\n"
    expect not since.was_logged("skip") and not since.was_logged("ann")
  })
}
