// Starts a second relay beside a running one, on the same data folder and then on its own, and
// checks who can read the folders. The test runner sets PORT.
import exec
import file_details
import io
import net
import settings
import ./support/office { ensure, expect_line, server_command, sign_in, start_server, stop_server }

fn expect_private(path: Path) {
  details = file_details.metadata(path, follow: false) else panic("{path} is missing")
  ensure((details.mode & 0o077) == 0, "only its owner to have access to {path}")
}

fn main() {
  port = settings.port("PORT") else panic("PORT isn't set")
  office.save_roster(organizers: 1)

  first = start_server(port)
  socket = net.connect("127.0.0.1", port)
  var client = sign_in(socket, 0)

  refused = exec.run(server_command(port + 1), timeout: 60s)
  ensure(refused.status is :exited(3), "exit code 3 for data that's in use")
  client.send("skip p1\n")
  expect_line(edit client, "ok skip p1")

  second = start_server(port + 1, "--data=other")
  expect_private("other")
  expect_private("data")
  files = io.list_names("data")
  ensure(not files.is_empty(), "the skip to be saved in the data folder")
  for name in files { expect_private("data/{name}") }

  stop_server(second)
  stop_server(first)
}
