// Starting and stopping the relay. The tests of what it does as it runs are in scenes/.
import server/scenarios { checkpoint, send_sigterm, write_bytes }
import ./scenes/steps { restart, sign_in, start_with, too_long, with_server }

with scenarios

test "the window is from a second to 3,650 days" {
  with_server(() => {
    sign_in(["ann"])
    for window in ["1s", "3650d"] { restart(["ann"], "--window {window}") }
    send_sigterm()

    since = checkpoint()
    start_with("--window {each("0s", "999ms", "3651d", "soon")}")
    expect since.exit_codes() == [2] and since.was_logged("error: --window")
  })
}

test "a shutdown says goodbye, and doesn't wait for an idle client" {
  with_server(() => {
    sign_in(["ann"])
    if each(false, true) {
      expect write_bytes("ann", "x".repeat(3_000), 1s).bytes() == too_long
    }

    since = checkpoint()
    send_sigterm()
    expect since.exit_codes() == [0] and checkpoint().at - since.at < 1000
    expect write_bytes("ann", "", 1s).bytes() == "bye shutdown\n"
  })
}
