// Starting and stopping the relay. The tests of what it does as it runs are in scenes/.
import server/scenarios { checkpoint, send_sigterm, write_bytes }
import ./scenes/steps { restart, sign_in, start_with, too_long, with_four_people, with_server }

with scenarios

test "the window is from a second to 3,650 days" {
  with_server(() => {
    sign_in(["ann"])
    for window in ["1s", "3650d"] { restart(["ann"], "--window {window}") }
    send_sigterm()

    since = checkpoint()
    start_with("--window {each("0s", "999ms", "3651d", "soon")}")
    expect since.exit_codes() == [2] and since.was_logged("error: --window")
  })
}

test "a chat and a pause are each from a second to 24 hours" {
  with_four_people(() => {
    restart(["ann"], "--chat 24h --pause 1s")
    send_sigterm()

    since = checkpoint()
    option = each("--chat", "--pause")
    start_with("{option} {each("0s", "25h")}")
    expect since.exit_codes() == [2]
    expect since.log_lines()
      .any(line => line.contains(option) and line.contains("must be 1s to 24h"))
  })
}

test "a shutdown says goodbye, and doesn't wait for an idle client" {
  with_server(() => {
    sign_in(["ann"])
    if each(false, true) {
      expect write_bytes("ann", "x".repeat(3_000), 1s).bytes() == too_long
    }

    since = checkpoint()
    send_sigterm()
    expect since.exit_codes() == [0] and checkpoint().at - since.at < 1000
    expect write_bytes("ann", "", 1s).bytes() == "bye shutdown\n"
  })
}
