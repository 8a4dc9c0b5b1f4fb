// Runs the built server with the largest office. The test runner sets PROGRAM.
import clock
import exec
import io
import net
import server/listener { Connection }

pub const people = 2_000
pub const team_size = 4

// The organizers come first.
pub fn save_roster(organizers: Size) {
  entries = List.filled_by(people, i => "t{i / team_size}/p{i} {Int(i < organizers)} {token(i)}\n")
  io.save("people.txt", entries.join(""))
}

fn token(person: Int) -> Text { "the-secret-token-of-{person}" }

pub fn ensure(holds: Bool, what: Str) {
  if not holds { panic("expected {what}") }
}

pub fn read_line(edit connection: Connection) -> Text { connection.read_line(4_000).utf8_lossy() }

pub fn expect_line(edit connection: Connection, start: Str) {
  line = read_line(edit connection)
  ensure(line.starts_with(start), "{start}, but got {line}")
}

pub fn server_command(port: net.Port, options: Str = "") -> exec.Command {
  program = Env.get("PROGRAM") else panic("PROGRAM isn't set")
  arguments = "--listen=127.0.0.1:{port} --people=people.txt {options}"
  exec.any_program(program, arguments.words().map(word => copy word))
}

pub fn start_server(port: net.Port, options: Str = "") -> exec.Child {
  command = server_command(port, options)
  :started(server) = exec.start(command, exec.Start { output: :pipe, error: :inherit })
    else panic("the server didn't start")
  ensure(Exec.stream(server, :output)?.next() is not none, "the server to start")
  server
}

pub fn stop_server(take server: exec.Child) {
  ensure(exec.stop(server, :term, 10s) is :exited(0), "a clean stop")
}

pub fn sign_in(socket: net.Conn, person: Int) -> Connection {
  var connection = listener.wrap_outgoing(socket.id(), 60s)
  connection.send("login {token(person)}\n")
  expect_line(edit connection, "ok login p{person} ")
  connection
}

// Signs everyone in for as long as `act` takes. Their connections are in the roster's order.
pub fn with_everyone<T: Owned, E>(
  port: net.Port,
  act: fn(edit List<Connection>) -> T fails E,
) -> T {
  sockets = List.filled_by(people, _ => net.connect("127.0.0.1", port))
  var clients = List.filled_by(people, person => sign_in(sockets[person], person))
  act(edit clients)
}

// Returns when the round starts.
pub fn join_next_round(edit clients: List<Connection>, period: Duration) -> Moment {
  // Joining just after a late seating leaves time for everyone to be in the next round.
  _ = clock.sleep_until(Clock.now().round_up(period) + period / 8 + 500ms)
  starts = Clock.now().round_up(period)
  for edit client in clients { client.send("join\n") }
  for edit client in clients { expect_line(edit client, "ok join") }
  starts
}
