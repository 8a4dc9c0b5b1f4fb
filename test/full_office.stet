// Runs a round on the built server with the largest office, and then kills and restarts it.
// The test runner sets PORT.
import clock
import exec
import net
import settings
import ./support/office { ensure, expect_line, log_in, people, read_line, start_server, team_size }

const chat = 10s
const pause = 1s

fn run_round(port: net.Port) {
  sockets = List.filled_by(people, _ => net.connect("127.0.0.1", port))
  var clients = List.filled_by(people, person => log_in(sockets[person], person))
  for person in 0..people {
    clients[person].send("skip p{(person + team_size) % people}\n")
  }

  for edit client in clients { expect_line(edit client, "ok skip") }

  // Joining just after a round has begun leaves time for everyone to be in the next one.
  _ = clock.sleep_until(Clock.now().round_up(chat + pause) + 500ms)
  starts = Clock.now().round_up(chat + pause)
  for edit client in clients { client.send("join\n") }
  for edit client in clients { expect_line(edit client, "ok join") }

  partners = List.filled_by(people, person => {
    line = read_line(edit clients[person])
    line.cut(':').0.trim_prefix("chat p").to_int() else panic("p{person} was told {line}")
  })

  Console.print("{people} people were paired in {Clock.now() - starts}")
  for person, partner in partners {
    ensure(partners[partner] == person, "partners to agree")
    ensure(partner != (person + team_size) % people, "no skipped partner")
    ensure(partner / team_size != person / team_size, "a partner from another team")
  }

  longest = "x".repeat(2_000 - "say ".size)
  for edit client in clients { client.send("say {longest}\n") }
  for person, partner in partners {
    lines = List.filled_by(2, _ => read_line(edit clients[person])).sorted()
    ensure(lines == ["from p{partner}: {longest}", "ok say"], "the partner's message")
  }
}

fn main() {
  port = settings.port("PORT") else panic("PORT isn't set")
  office.save_roster(organizers: 1)

  first = start_server(port, chat, pause)
  run_round(port)
  _ = exec.stop(first, :kill, 10s)

  second = start_server(port, chat, pause)
  socket = net.connect("127.0.0.1", port)
  var client = log_in(socket, 0)
  client.send("skips\nreport\n")
  expect_line(edit client, "ok skips p{team_size}")
  for _ in 0..people / team_size { expect_line(edit client, "team ") }
  expect_line(edit client, "ok report teams={people / team_size} circles=1 cut_off=0")
  ensure(exec.stop(second, :term, 10s) is :exited(0), "a clean stop")
}
