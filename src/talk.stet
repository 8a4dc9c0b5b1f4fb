// Handles one connection: it signs the client in, and then answers each line.
import net
import server/auth_throttle
import server/config
import server/listener
import server/rate
import server/rules
import ./protocol { Command, max_line_size }
import ./refusal { Refusal }
import ./report { report }
import ./roster { Name, Person, Roster }
import ./state { State, database }
import ./web { Web }

// A report reads every meeting, so one person mustn't be able to ask for them without a pause.
const reports = rate.Rate { name: "reports", n: 6, per: 1m }

pub const options: listener.Options = listener.Options {
  files_per_connection: 0,
  shutdown_timeout: 4s,
}

pub fn handle_connection(
  edit connection: listener.Connection,
  tokens: config.Tokens,
  office: Roster,
) {
  person = sign_in(edit connection, tokens) catch Refusal(refusal) {
    return connection.send(refusal.line())
  }

  connection.send("ok login {person.name} {person.team}\n")
  loop {
    connection.mark_idle()  // A shutdown doesn't wait for a connection that is between requests.
    line = connection.read_line(max_line_size)
    command = protocol.parse_command(line) else {
      connection.send(Refusal.bad_command.line())
      continue
    }

    connection.send(run_command(command, person.name, office) catch refusal { refusal.line() })
    if command is :quit { return }
  }
}

fn sign_in(edit connection: listener.Connection, tokens: config.Tokens) -> Person {
  connection.mark_idle()
  token = protocol.parse_login(connection.read_line(max_line_size)) else fail Refusal.bad_login
  match auth_throttle.verify_token_text(connection.socket, token, tokens) {
    :valid(entry) => roster.parse_person(entry) else panic("the roster checked every entry")
    :invalid => fail Refusal.bad_login
    :try_later => fail Refusal.too_fast
  }
}

// Returns the reply.
fn run_command(command: Command, me: Name, office: Roster) -> Text fails Refusal {
  match command {
    :skip(other) => {
      if other == me { fail Refusal.yourself }
      if not office.has(other) { fail Refusal.no_such_person }
      save(state => state.skip(me, other))
      "ok skip {other}\n"
    }
    :unskip(other) => {
      // Someone who has left the roster can still be on the list.
      if not office.has(other) and not database.state().skips_of(me).has(other) {
        fail Refusal.no_such_person
      }

      save(state => state.unskip(me, other))
      "ok unskip {other}\n"
    }
    :skips => "ok skips{database.state().skips_of(me).sorted().map(name => " {name}").join("")}\n"
    :report => {
      if not rate.spend(reports, me, 1) { fail Refusal.too_fast }
      report(Web(office, database.state().meetings()))
    }
    :help => protocol.help
    :quit => "bye quit\n"
  }
}

// Returns once the edit is on disk.
fn save(make_edit: pure fn(edit State) uses nothing) fails Refusal {
  database.change(rules.no_caller(), (state, _) => make_edit(edit state)) catch e {
    Log.line("can't save a change: {e}")
    fail Refusal.not_saved
  }
}

// The listener calls this whenever a connection ends, unless handle_connection returned normally.
pub fn send_goodbye(socket: net.Conn, reason: listener.EndReason) {
  match reason {
    :full => _ = Net.write(socket, "bye full\n")
    :draining => _ = Net.write(socket, "bye shutdown\n")
    :too_long => _ = Net.write(socket, "bye too_long\n")
    :idle | :stopped(_) | :closed | :aborted => {}
  }
}
