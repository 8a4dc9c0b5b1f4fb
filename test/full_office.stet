// Runs a round on the built server with the largest office, in which everyone signs in again. After
// a kill and a restart, it runs one in which someone tries to get the same partner again. Last, it
// sends a 200 MB line. The test runner sets PORT.
import exec
import net
import settings
import server/listener { Connection }
import ./support/office {
  ensure, expect_line, join_next_round, people, read_line, sign_in, start_server, stop_server,
  team_size, with_everyone,
}

const chat = 10s
const short_chat = 4s  // for the second round, in which nobody talks
const pause = 1s

// Returns each person's partner.
fn run_round(edit clients: List<Connection>, port: net.Port) -> List<Int> {
  for person in 0..people {
    clients[person].send("skip p{(person + team_size) % people}\n")
  }

  for edit client in clients { expect_line(edit client, "ok skip") }

  starts = join_next_round(edit clients, chat + pause)
  partners = List.filled_by(people, person => {
    line = read_line(edit clients[person])
    line.cut(':').0.trim_prefix("chat p").to_int() else panic("p{person} was told {line}")
  })

  Console.print("{people} people were paired in {Clock.now() - starts}")
  for person, partner in partners {
    ensure(partners[partner] == person, "partners to agree")
    ensure(partner != (person + team_size) % people, "no skipped partner")
    ensure(partner / team_size != person / team_size, "a partner from another team")
  }

  longest = "x".repeat(2_000 - "say ".size)
  for edit client in clients { client.send("say {longest}\n") }
  for person, partner in partners {
    lines = List.filled_by(2, _ => read_line(edit clients[person])).sorted()
    ensure(lines == ["from p{partner}: {longest}", "ok say"], "the partner's message")
  }

  fill_chats(edit clients, longest)
  with_everyone(port, again => expect_recaps(edit again, partners, longest))
  Console.print("they had all talked and signed in again after {Clock.now() - starts}")
  partners
}

// Each chat gets more messages than it keeps. It's extended, to leave time on a slow machine.
fn fill_chats(edit clients: List<Connection>, message: Str) {
  for edit client in clients { client.send("more\n") }
  for edit client in clients { client.send("say {message}\n".repeat(10) + "status\n") }
  for edit client in clients {
    while not read_line(edit client).starts_with("ok status") {}
  }
}

fn expect_recaps(edit clients: List<Connection>, partners: [Int], message: Str) {
  for person, partner in partners {
    expect_line(edit clients[person], "resumed p{partner}:")
    either = [person, partner].map(speaker => "earlier p{speaker}: {message}")
    for _ in 0..20 {
      ensure(either.has(read_line(edit clients[person])), "an earlier message")
    }
  }
}

// The first person skips everyone but the partner whom they've just met.
fn try_for_a_repeat(edit clients: List<Connection>, partner: Int) {
  for other in 1..people {
    if other == partner { continue }
    clients[0].send("skip p{other}\n")
    expect_line(edit clients[0], "ok skip")
  }

  starts = join_next_round(edit clients, short_chat + pause)
  for person in 0..people {
    expect_line(edit clients[person], if person == 0 { "unmatched" } else { "chat " })
  }

  Console.print("all but one were placed in {Clock.now() - starts}")
}

fn send_huge_line(port: net.Port) {
  socket = net.connect("127.0.0.1", port)
  var client = sign_in(socket, 0)
  megabyte = " ".repeat(1_000_000)
  for _ in 0..200 { client.send(megabyte) }
  client.send("quit\nstatus\n")
  expect_line(edit client, "error too_long")
  expect_line(edit client, "ok status")
}

fn main() {
  port = settings.port("PORT") else panic("PORT isn't set")
  office.save_roster(organizers: 1)

  first = start_server(port, "--chat={chat} --pause={pause}")
  partners = with_everyone(port, clients => run_round(edit clients, port))
  _ = exec.stop(first, :kill, 10s)

  second = start_server(port, "--chat={short_chat} --pause={pause}")
  socket = net.connect("127.0.0.1", port)
  var client = sign_in(socket, 0)
  client.send("skips\nreport\n")
  expect_line(edit client, "ok skips p{team_size}")
  for _ in 0..people / team_size { expect_line(edit client, "team ") }
  expect_line(edit client, "ok report teams={people / team_size} circles=1 cut_off=0 thin=0")

  with_everyone(port, clients => try_for_a_repeat(edit clients, partners[0]))
  stop_server(second)

  // This has its own server, since the listener then slows new connections from this address.
  third = start_server(port, "--chat={chat} --pause={pause}")
  send_huge_line(port)
  stop_server(third)
}
