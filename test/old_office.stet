// Runs the built server for the largest office, after a year of daily rounds. Everyone sends each
// command at once while meetings are fading, joins a round, and then is late for one. The test
// runner sets PORT.
import clock
import settings
import server/listener { Connection }
import server/rules
import server/saved_state
import /src/protocol
import /src/roster { Name }
import /src/state { database }
import ./support/office {
  ensure, expect_line, join_next_round, people, read_line, start_server, stop_server, with_everyone,
}

const rounds = 365

const summaries = [
  ("report", "ok report teams=500 circles=1 cut_off=0 thin=0"),
  ("report people", "ok report people=0"),
]

// Answering everyone takes under a second. This leaves room for a slow machine.
const patience = 20s

fn name_of(person: Int) -> Name { Name("p{person % people}") }

// In each round, everyone meets someone new. A round's meetings are spread over 20 seconds, so for
// that long, those of 60 days ago fade faster than all the meetings can be read.
fn save_meetings() {
  with saved_state.Store = database.open_in("data") {
    for round in reverse 0..rounds {
      database.change(rules.no_caller(), (state, tx) => {
        for person in 0..people by 2 {
          at = tx.now - round * 24h + person * 10ms
          state.record_meetings(name_of(person), [name_of(person + 2 * round + 1)], at)
        }
      })
    }

    database.close()
  }
}

// These come from the help, so that a new command is tried too.
fn commands() -> List<Text> {
  protocol.help.lines()
    .filter_map(line => line.strip_prefix("help "))
    .map(usage => usage.cut_text("  ").0.replace("NAME", "p0").replace("TEXT", "hello"))
}

// Returns the last line of the next reply.
fn read_reply(edit client: Connection) -> Text {
  loop {
    line = read_line(edit client)
    if line.cut(' ').0 is "ok" | "error" | "bye" { return line }
  }
}

fn try_each_command(edit clients: List<Connection>) {
  for command in commands() {
    began = Clock.monotonic()
    for edit client in clients { client.send("{command}\n") }
    for edit client in clients {
      reply = read_reply(edit client)
      for (report, summary) in summaries {
        ensure(command != report or reply == summary, "{summary}, but got {reply}")
      }

      ensure(Clock.monotonic() - began < patience, "{command} to be answered within {patience}")
    }

    Console.print("{command}: {Clock.monotonic() - began}")
  }
}

fn run_round(edit clients: List<Connection>, period: Duration) {
  starts = join_next_round(edit clients, period)
  for edit client in clients { expect_line(edit client, "chat ") }
  Console.print("a round: {Clock.now() - starts}")
  ensure(Clock.now() - starts < patience, "a round to start within {patience}")
}

fn run_late_seating(edit clients: List<Connection>, chat: Duration, pause: Duration) {
  starts = Clock.now().round_up(chat + pause)
  _ = clock.sleep_until(starts + 500ms)
  for edit client in clients { client.send("join\n") }
  for edit client in clients { expect_line(edit client, "ok join: a late seating") }
  for edit client in clients { expect_line(edit client, "chat ") }
  delay = Clock.now() - (starts + chat / 8)
  Console.print("a late seating: {delay}")
  ensure(0s <= delay < patience, "a late seating to be held within {patience}")
}

fn main() {
  port = settings.port("PORT") else panic("PORT isn't set")
  office.save_roster(organizers: people)
  save_meetings()

  first = start_server(port)
  with_everyone(port, try_each_command)
  stop_server(first)

  second = start_server(port, "--chat=4s --pause=1s")
  with_everyone(port, clients => run_round(edit clients, 5s))
  stop_server(second)

  third = start_server(port, "--chat=20s --pause=1s")
  with_everyone(port, clients => run_late_seating(edit clients, 20s, 1s))
  stop_server(third)
}
