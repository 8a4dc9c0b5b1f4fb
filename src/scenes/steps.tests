// What the scenes share. A scene is a test that runs the real main on a simulated network, disk and
// clock.
import tasks
import server/scenarios { checkpoint, close, move_clock, start, wait, write_bytes }
import ../main

// ## What the relay sends

pub const unmatched = "unmatched: nobody this time, so you're still waiting\n"
pub const ending = "ending: 1m left, or send more if you'd like to go on\n"
pub const extended = "extended: you all asked, so you have another 10m\n"
pub const ended = "ended: send join for another round\n"
pub const expired = "expired: send join if you'd still like a chat\n"
pub const too_long = "error too_long: a line may have 2,000 bytes\n"
pub const not_allowed = "error not_allowed: only organizers can see the report\n"

pub const ann_and_bo_seated_late: List<Text> = [
  "chat bo: you have 7m with bo from sales\n",
  "chat ann: you have 7m with ann from design\n",
]

// The part of a notice before its colon, as in "chat bo".
pub fn head(notice: Str) -> Str { notice.cut(':').0 }

pub fn heads(notices: [Text]) -> List<Text> { notices.map(notice => copy head(notice)) }

// ## Time

// Waits until the clock is this far into a round, which comes every ten minutes.
pub fn wait_until(offset: Duration) {
  wait(Duration.from_ms((offset.ms() - checkpoint().at).floor_mod(600_000)))
}

pub fn wait_for_round() {
  wait_until(0s)
  wait(1s)
}

pub fn wait_for_late_seating() { wait_until(1m + 1s) }

pub fn wait_for_bell() { wait_until(8m + 1s) }

// Setting the clock forward begins a round at once, so this waits that one out.
pub fn pass_days(days: Int) {
  move_clock(days * 24h)
  wait(10m)
}

pub fn freeze(time: Duration) { scenarios.main_host().pause(time) }

// ## Connections

// Sends a line on the named connection, which stays open, and returns all that has arrived.
pub fn send(connection: Str, line: Str) -> Text {
  write_bytes(connection, "{line}\n", 1s).bytes().utf8_lossy()
}

pub fn receive(connection: Str) -> Text { write_bytes(connection, "", 200ms).bytes().utf8_lossy() }

// Returns what each is told this far into the round. They must have been told nothing until then.
pub fn told_at(offset: Duration, names: [Str]) -> List<Text> {
  wait_until(offset - 500ms)
  expect tasks.map(names, name => receive(name)).all(told => told == "")
  wait_until(offset + 100ms)
  tasks.map(names, name => receive(name))
}

pub fn token_of(name: Str) -> Text { "the-secret-token-of-{name}" }

// Returns all that the new connection is sent. An old one isn't closed.
pub fn sign_in_on(connection: Str, name: Str) -> Text {
  told = send(connection, "login {token_of(name)}")
  expect told.starts_with("ok login {name} ")
  told
}

// Signs each person in, on a connection that has their name.
pub fn sign_in(names: [Str]) {
  for name in names { _ = sign_in_on(name, name) }
}

// ## Commands

pub fn join(names: [Str]) {
  for name in names { expect send(name, "join").starts_with("ok join") }
}

pub fn skip(owner: Str, names: [Str]) {
  for name in names { expect send(owner, "skip {name}") == "ok skip {name}\n" }
}

pub fn ask_for_more(names: [Str]) {
  for name in names { expect send(name, "more").starts_with("ok more") }
}

// Each of them says something, and then reads what the others said.
pub fn greet(names: [Str]) {
  for name in names { expect send(name, "say hi").ends_with("ok say\n") }
  for name in names { _ = receive(name) }
}

// ## Rounds

// These people join the next round, and all get a chat. It drops what they're told as it starts.
pub fn get_seated(names: [Str]) {
  join(names)
  wait_for_round()
  for name in names { expect receive(name).starts_with("chat ") }
}

// The same, for people who have yet to sign in.
pub fn start_chats(names: [Str]) {
  sign_in(names)
  get_seated(names)
}

// These people join, and greet whomever they get. It returns their partners once the bell has rung.
pub fn play_round(names: [Str]) -> Map<Text, List<Text>> {
  join(names)
  wait_for_round()
  var partners = Map<Text, List<Text>>()
  for name in names {
    told = receive(name)
    others = head(told).strip_prefix("chat ")
    expect others is not none or told == unmatched
    partners[name] = (others else "").words().map(other => copy other)
  }

  chatting = names.filter(name => not partners[name].is_empty())
  greet(chatting)
  wait_for_bell()
  for name in names {
    expect receive(name) == if chatting.has(name) { ending + ended } else { unmatched }
  }

  partners
}

// The size of each person's chat, from the smallest. It's 1 for someone who was left out.
pub fn chat_sizes(partners: Map<Text, List<Text>>) -> List<Int> {
  partners.map((_, others) => others.size + 1).sorted()
}

// Plays each pair's chat, from the earliest, so that it was this many days ago and a few hours.
pub fn have_met(meetings: [(Str, Str, Int)]) {
  for at, (a, b, days_ago) in meetings {
    expect play_round([a, b])[a] == [b]
    pass_days(days_ago - (meetings.get(at + 1)?.2 else 0))
  }
}

// ## Starting the relay

pub const arguments = ["--listen", "127.0.0.1:8090", "--people", "people.txt"]

// Each entry is written as TEAM/NAME ROLE.
pub fn people_file(entries: [Str]) -> Text {
  entries.map(entry => "{entry} {token_of(entry.cut(' ').0.cut('/').1 else "")}\n").join("")
}

pub fn with_office(entries: [Str], scene: fn()) {
  people = people_file(entries)
  scenarios.run(main.main, settings: arguments, files: [("people.txt", people.bytes)], scene)
}

pub fn with_server(scene: fn()) {
  with_office(["design/ann 1", "design/al 0", "sales/bo 0", "sales/bea 2", "legal/cy 0"], scene)
}

pub const four = ["ann", "bo", "cy", "di"]
pub const five = ["ann", "bo", "cy", "di", "ed"]
pub const six = ["ann", "bo", "cy", "di", "ed", "flo"]

// The scene begins five minutes before a round, and everyone has signed in.
pub fn with_four_people(scene: fn()) {
  with_office(["design/ann 0", "sales/bo 0", "legal/cy 0", "ops/di 1"], () => {
    sign_in(four)
    wait_until(5m)
    scene()
  })
}

// The same, with Ed.
pub fn with_five_people(scene: fn()) {
  with_office(["design/ann 0", "sales/bo 0", "legal/cy 0", "ops/di 1", "web/ed 0"], () => {
    sign_in(five)
    wait_until(5m)
    scene()
  })
}

// Each is a team of one, and has signed in. Flo is the organizer.
pub fn with_six_people(scene: fn()) {
  entries = six.map(name => "{name}s-team/{name} {Int(name == "flo")}")
  with_office(entries.map(entry => entry[..]), () => {
    sign_in(six)
    scene()
  })
}

// Stops the relay if it's running, and starts it with these options besides the usual arguments.
pub fn start_with(options: Str) {
  start(arguments.map(word => copy word) + options.words().map(word => copy word))
}

// Starts the relay again, and signs these people back in.
pub fn restart(names: [Str], options: Str = "") {
  start_with(options)
  for name in names { close(name) }
  sign_in(names)
}
