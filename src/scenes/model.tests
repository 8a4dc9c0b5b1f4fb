// Plays generated rounds on the relay and on a model of its rules, and compares all that people are
// sent. A new command needs an Action here.
import sim
import server/scenarios { checkpoint, close, move_clock, power_loss, start, wait, write_bytes }
import ../protocol
import ./steps {
  ended, ending, expired, extended, head, not_allowed, receive, send, sign_in_on, skip, too_long,
  unmatched, wait_for_bell, wait_for_late_seating, wait_for_round, with_server,
}

with scenarios

table Who | team: Str | is_organizer: Bool {
  ann     | "design"  | true
  al      | "design"  | false
  bo      | "sales"   | false
  bea     | "sales"   | true
  cy      | "legal"   | false
}

type Action =
  | join
  | say
  | more
  | leave
  | status
  | skip(Who)
  | unskip(Who)
  | skips
  | report
  | report_people
  | help
  | quit
  | hang_up
  | sign_in_again
  | start_long_line  // They finish it at their next command, so anything can happen in between.
  // These take several commands, which chance would seldom put together.
  | say_with_partners
  | more_with_partners
  | skip_partners
  | skip_all_but_partners

type Turns = List<(Who, Action)> where it.size <= 8
type Days = Int where 0 <= it <= 70

// What the rules say, worked out from what people did. It only learns the pairing from the relay.
// It knows every byte that anyone is sent, so a reply that gives away a secret can't match.
type Model {
  connections: Map<Who, Text> = Map(),
  logins: Int = 0,
  in_long_line: Set<Text> = Set(),  // connections
  skips: Set<(Who, Who)> = Set(),
  waiting: Set<Who> = Set(),
  rounds_since_join: Map<Who, Int> = Map(),
  chats: List<List<Who>> = [],
  is_late_seating_due: Bool = false,
  has_chatted: List<Who> = [],  // in this round
  skipped_most_at_start: List<Who> = [],
  asked: Set<Who> = Set(),
  spoken: Set<Who> = Set(),
  messages: Int = 0,
  heard: Map<Who, List<Text>> = Map(),  // all that was said with them there, in their latest chat
  days_since: Map<(Who, Who), Int> = Map(),  // their latest meeting, both ways round
  reports: List<Who> = [],  // who has asked for one in the last minute
}

// ## What the rules say

fn Model.partners(self, who: Who) -> List<Who> {
  @chats.filter(chat => chat.has(who)).flat_map(chat => chat.filter(other => other != who))
}

fn Model.has_skip(self, chat: [Who]) -> Bool { chat.any(a => chat.any(b => @skips.has((a, b)))) }

// A few minutes have passed as well as the days.
fn Model.met_within(self, days: Int) -> List<(Who, Who)> {
  @days_since.keys().filter(pair => @days_since[pair] < days)
}

fn Model.links(self) -> List<(Who, Who)> { @met_within(60) }

fn Model.skips_most(self, who: Who) -> Bool {
  @waiting.count(other => @skips.has((who, other))) > (@waiting.size - 1) / 2
}

fn by_name(people: [Who]) -> List<Who> { people.sorted_by(who => who.name) }

fn listed(people: [Who]) -> Text { by_name(people).map(who => " {who.name}").join("") }

fn introduced(people: [Who]) -> Text {
  by_name(people).map(who => "{who.name} from {who.team}").join(" and ")
}

// A new connection may have missed anything, so this doesn't depend on what the old one was sent.
fn Model.recap(self, who: Who) -> Text {
  partners = @partners(who)
  if partners.is_empty() { return "" }
  "resumed{listed(partners)}: you're still in a chat with {introduced(partners)}\n"
    + @heard[who].last_items(20).map(message => "earlier {message}\n").join("")
}

fn Model.status(self, who: Who) -> Text {
  partners = @partners(who)
  if not partners.is_empty() { return "chatting{listed(partners)}" }
  if @waiting.has(who) { "waiting" } else { "idle" }
}

// Everyone whom a chain of links connects to this team. With three teams, two steps reach them all.
fn Model.circle_of(self, team: Str) -> List<Who> {
  var circle = Who.all.filter(who => who.team == team)
  for _ in 0..2 {
    circle = Who.all.filter(
      who => circle.any(
        member => member.team == who.team
          or @links().any(pair => pair.0 == member and pair.1.team == who.team)
      )
    )
  }

  circle
}

fn Model.has_met_outside(self, who: Who) -> Bool {
  @links().any(pair => pair.0 == who and pair.1.team != who.team)
}

fn Model.report_people(self) -> Text {
  people = by_name(Who.all).sorted_by(who => who.team).filter(who => not @has_met_outside(who))
  lines = people.map(who => {
    outsiders = Who.all.filter(other => other.team != who.team)
    days = outsiders.filter_map(other => @days_since.get((who, other))).min()
    "person {who.name} {who.team} last={days.map(count => "{count}d") else "never"}\n"
  })

  lines.join("") + "ok report people={people.size}\n"
}

fn Model.report(self) -> Text {
  teams = ["design", "legal", "sales"]
  var circles = List<List<Who>>()
  for team in teams { circles.push_unique(@circle_of(team)) }
  circles.sort_by(circle => -circle.size)

  var text = "", cut_off = 0, thin = 0
  for index, circle in circles {
    for team in teams {
      people = circle.filter(who => who.team == team)
      if people.is_empty() { continue }
      is_linked = circle.size >= 3  // Any two teams are most of the office, and no one team is.
      cut_off += Int(not is_linked)
      met_outside = people.count(who => @has_met_outside(who))
      is_thin = is_linked and F64(met_outside) < F64(people.size) / 2.0
      thin += Int(is_thin)
      verdict = if is_thin { "thin" } else if is_linked { "linked" } else { "cut_off" }
      text.add("team {team} {verdict} circle={index + 1} ")
      text.add("people={people.size} met_outside={met_outside}\n")
    }
  }

  text + "ok report teams=3 circles={circles.size} cut_off={cut_off} thin={thin}\n"
}

// ## Taking a turn

// First waits for the middle of a second, so that the answer is the same when a command arrives.
fn time_until(offset: Duration) -> Text {
  wait(Duration.from_ms((500 - checkpoint().at).floor_mod(1_000)))
  left = offset.seconds() - checkpoint().at / 1_000 % 600
  match (left / 60, left % 60) {
    (0, seconds) => "{seconds}s"
    (minutes, 0) => "{minutes}m"
    (minutes, seconds) => "{minutes}m{seconds}s"
  }
}

fn Model.sign_in(edit self, who: Who) {
  @logins += 1
  connection = "{who.name} {@logins}"
  expect sign_in_on(connection, who.name) == "ok login {who.name} {who.team}\n{@recap(who)}"
  if @connections.put(who, connection) is some(earlier) {
    goodbye = write_bytes(earlier, "", 200ms)
    expect goodbye.bytes() == "bye replaced\n" and goodbye.is_closed()
  }
}

// Returns what the person's partners are told.
fn Model.leave(edit self, who: Who) -> Text {
  is_over = @partners(who).size == 1
  @waiting.swap_remove(who)
  for edit chat in @chats { chat.retain(member => member != who) }
  @chats.retain(chat => chat.size >= 2)
  "left {who.name}\n{if is_over { ended } else { "" }}"
}

fn spaces() -> Text { " ".repeat(sim.one_of([0, 1, 1_995, 2_000, 2_001, 20_000])) }

// Takes a turn, and checks the reply and all that anyone else is told.
fn Model.play(edit self, who: Who, action: Action) {
  // A turn takes a few seconds, and mustn't be under way as the late seating comes.
  if checkpoint().at % 600_000 > 55_000 { @seat_latecomers() }
  if not @connections.has(who) { @sign_in(who) }
  connection = copy @connections[who]
  partners = @partners(who)
  is_chatting = not partners.is_empty()
  not_in_chat = "error not_in_chat: you aren't in a chat\n"
  var partners_hear = ""
  if action is not (:hang_up | :sign_in_again) and @in_long_line.swap_remove(connection) {
    expect send(connection, spaces() + sim.one_of(["", "leave", "more", "say hi", "quit"])) == ""
  }

  match action {
    :join => if is_chatting {
      expect send(connection, "join") == "error in_chat: you're in a chat already\n"
    } else {
      promise = if @is_late_seating_due and not @has_chatted.has(who) {
        "a late seating starts in {time_until(1m)}"
      } else {
        "the next round starts in {time_until(10m)}"
      }

      expect send(connection, "join") == "ok join: {promise}\n"
      @waiting.add(who)
      @rounds_since_join[who] = 0
    }
    :say => {
      @messages += 1
      reply = send(connection, "say {@messages}")
      expect reply == if is_chatting { "ok say\n" } else { not_in_chat }
      message = "{who.name}: {@messages}"
      partners_hear = "from {message}\n"
      if is_chatting {
        for member in [who] + partners { @heard[member].push(message) }
      }

      is_first_word = @spoken.add(who)
      for other in partners {
        if not (is_first_word and @spoken.has(other)) { continue }
        for pair in [(who, other), (other, who)] { @days_since[pair] = 0 }
      }
    }
    :more => {
      noted = "ok more: the chat goes on if everyone asks before the bell\n"
      expect send(connection, "more") == if is_chatting { noted } else { not_in_chat }
      if is_chatting { @asked.add(who) }
    }
    :leave => {
      expect send(connection, "leave") == "ok leave\n"
      partners_hear = @leave(who)
    }
    :status => expect send(connection, "status") == "ok status {@status(who)}\n"
    :skip(other) => if other == who {
      expect send(connection, "skip {other.name}") == "error yourself: that's you\n"
    } else {
      expect send(connection, "skip {other.name}") == "ok skip {other.name}\n"
      @skips.add((who, other))
    }
    :unskip(other) => {
      expect send(connection, "unskip {other.name}") == "ok unskip {other.name}\n"
      @skips.swap_remove((who, other))
    }
    :skips => {
      skipped = Who.all.filter(other => @skips.has((who, other)))
      expect send(connection, "skips") == "ok skips{listed(skipped)}\n"
    }
    :report | :report_people => {
      reply = send(connection, if action is :report { "report" } else { "report people" })
      if not who.is_organizer {
        expect reply == not_allowed
      } else if @reports.count(asker => asker == who) == 6 {
        expect reply == "error too_fast: wait a moment, and try again\n"
      } else {
        expect reply == if action is :report { @report() } else { @report_people() }
        @reports.push(who)
      }
    }
    :help => expect send(connection, "help") == protocol.help
    :quit | :hang_up => {
      if action is :quit { expect send(connection, "quit") == "bye quit\n" }
      close(connection)
      @connections.swap_remove(who)
      partners_hear = @leave(who)
    }
    :sign_in_again => @sign_in(who)
    :start_long_line => {
      // Until a line ends, the listener leaves room for a CR after its 2,000 bytes.
      line = sim.one_of(["", "join", "leave", "say hi"]).pad_end(2_002) + spaces()
      expect write_bytes(connection, line, 1s).bytes() == too_long
      @in_long_line.add(connection)
    }
    :say_with_partners => for member in [who] + partners { @play(member, :say) }
    :more_with_partners => for member in [who] + partners { @play(member, :more) }
    :skip_partners => for other in partners { @play(who, :skip(other)) }
    :skip_all_but_partners => for other in Who.all {
      if not partners.has(other) { @play(who, :skip(other)) }
    }
  }

  for other in Who.all {
    expect @news(other) == if partners.has(other) { copy partners_hear } else { "" }
  }
}

fn Model.news(self, who: Who) -> Text { receive(@connections.get(who) else return "") }

fn Model.everyone_plays(edit self, actions: [Action]) {
  for who in Who.all {
    for action in actions { @play(who, action) }
  }
}

// ## Rounds

fn Model.start_round(edit self) {
  wait_for_round()
  @reports.clear()
  @has_chatted.clear()
  for who in Who.all { @rounds_since_join.increment(who) }
  @skipped_most_at_start = Who.all.filter(who => @waiting.has(who) and @skips_most(who))
  @seat("8m")
  @has_chatted = @chats.flat_map(chat => chat)
  @is_late_seating_due = true
}

fn Model.seat_latecomers(edit self) {
  if not replace(edit @is_late_seating_due, false) { return }
  wait_for_late_seating()
  @seat("7m")
}

fn Model.seat(edit self, length: Str) {
  var groups = Map<Who, List<Who>>()
  for who in Who.all {
    told = @news(who)
    may_be_seated = @waiting.has(who) and not @has_chatted.has(who)
    names = head(told).strip_prefix("chat ") else {
      expect told == if may_be_seated { unmatched } else { "" }
      continue
    }

    others = by_name(Who.all.filter(other => other != who and names.words().has(other.name)))
    expect may_be_seated
    expect told == "chat{listed(others)}: you have {length} with {introduced(others)}\n"
    groups[who] = by_name(others + [who])
  }

  limited = Who.all.filter(who => @skips_most(who)) + @skipped_most_at_start
  repeats = @met_within(30).filter(pair => limited.has(pair.0) or limited.has(pair.1))
  for who, group in groups {
    expect group.size >= 2 and not @has_skip(group)
    expect group.all(member => not repeats.has((who, member)))
    expect group.all(member => groups.get(member) == group)
    @waiting.swap_remove(who)
    @asked.swap_remove(who)
    @spoken.swap_remove(who)
    @heard[who] = []
    @chats.push_unique(group)
  }

  // Those who are left over couldn't have been placed together.
  free = @waiting.filter(who => not @has_chatted.has(who))
  expect free.all(a => free.all(b => a == b or @has_skip([a, b]) or repeats.has((a, b))))
}

fn Model.ring_bell(edit self) {
  @seat_latecomers()
  wait_for_bell()
  @reports.clear()
  chatting = @chats.flat_map(chat => chat)
  @chats = @chats.filter(chat => chat.all(member => @asked.has(member)) and not @has_skip(chat))
  @asked.clear()
  for who in Who.all {
    verdict = if @partners(who).is_empty() { ended } else { extended }
    if @waiting.has(who) and @rounds_since_join[who] == 2 {
      expect @news(who) == expired
      @waiting.swap_remove(who)
    } else {
      expect @news(who) == if chatting.has(who) { ending + verdict } else { "" }
    }
  }
}

// This is only done during a round, which runs its full length however the clock is set.
fn Model.pass_days(edit self, days: Days) {
  move_clock(days * 24h)
  for pair in @days_since.keys() { @days_since[pair] += days }
}

// Only the skips and the meetings are kept.
fn Model.lose_power(edit self) {
  power_loss()
  start([])
  self = Model { logins: @logins, skips: @skips, days_since: @days_since }
}

// ## Tests

test "whatever people do for three rounds, they're told what the rules say" (
  rounds: [(Turns, Turns, Days); 3],
) {
  set_time_limit(120s)
  with_server(() => {
    var model = Model {}
    for (before, during, days) in rounds {
      model.everyone_plays([:join])
      for (who, action) in before { model.play(who, action) }
      model.start_round()
      for (who, action) in during { model.play(who, action) }
      model.everyone_plays([:status, :report])
      model.pass_days(days)
      model.everyone_plays([:report, :report_people])
      model.ring_bell()
    }

    model.lose_power()
    model.everyone_plays([:status, :skips, :report, :report_people])
  })
}

test "whoever comes late, and whatever they do, they're told what the rules say" (
  rounds: [([Bool; 5], Turns, Turns); 2],
) {
  set_time_limit(120s)
  with_server(() => {
    var model = Model {}
    for (is_on_time, before, after) in rounds {
      for who in Who.all {
        model.play(who, if is_on_time[Int(who)] { :join } else { :status })
      }

      model.start_round()
      for (who, action) in before { model.play(who, action) }
      model.everyone_plays([:join])
      model.seat_latecomers()
      model.everyone_plays([:say])
      for (who, action) in after { model.play(who, action) }
      model.everyone_plays([:status, :report_people])
      model.ring_bell()
    }
  })
}

test "whatever people do as they wait, it ends at the second round's bell unless they join again" (
  rounds: [(Turns, Turns); 4],
) {
  set_time_limit(120s)
  with_server(() => {
    var model = Model {}
    model.everyone_plays([:skip_all_but_partners, :join])  // so that most of them get no match
    for (before, during) in rounds {
      for (who, action) in before { model.play(who, action) }
      model.start_round()
      for (who, action) in during { model.play(who, action) }
      model.ring_bell()
      model.everyone_plays([:status])
    }
  })
}

// Generated rounds seldom have several secrets at once, so these two try every mix in a trio.

const trio: List<Who> = [:ann, :bo, :cy]

fn model_of_trio() -> Model {
  var model = Model {}
  for who in trio { model.play(who, :join) }
  model.start_round()
  model
}

test "whoever skips whom, nobody else can tell from any command" {
  set_time_limit(120s)
  with_server(() => {
    var model = model_of_trio()
    model.play(:ann, :say_with_partners)
    for owner in trio {
      for other in model.partners(owner) {
        if each(false, true) { model.play(owner, :skip(other)) }
      }
    }

    model.everyone_plays([:say, :more, :status, :skips, :report, :help, :sign_in_again])
    model.everyone_plays([:report_people])
    model.ring_bell()
    model.everyone_plays([:join, :skip(:ann), :unskip(:bo), :status, :report, :leave])
  })
}

test "whoever asks for more, nobody else can tell from any command" {
  set_time_limit(120s)
  with_server(() => {
    var model = model_of_trio()
    for who in trio {
      if each(false, true) { model.play(who, :more) }
    }

    // None of these counts as asking, or takes a request back.
    model.everyone_plays([:say, :status, :skips, :report, :help, :skip(:al), :unskip(:al)])
    for who in trio { model.play(who, :join) }
    model.everyone_plays([:report_people, :sign_in_again])

    model.play(:cy, each(Action.status, :more, :leave, :quit, :hang_up))
    model.ring_bell()
  })
}

test "however much was said, signing in again shows the last 20 messages that one was there for" (
  turns: Turns,
) {
  set_time_limit(120s)
  with_server(() => {
    var model = model_of_trio()
    for _ in 0..Sim.below(30) { model.play(trio[Sim.below(3)], :say) }
    for (who, action) in turns { model.play(who, action) }
    model.everyone_plays([:sign_in_again, :more])
    model.ring_bell()
    model.everyone_plays([:sign_in_again, :join])
    model.start_round()
    model.everyone_plays([:say, :sign_in_again])
  })
}

test "a line that's too long changes nothing, whatever happens before it ends" (turns: Turns) {
  set_time_limit(120s)
  with_server(() => {
    var model = model_of_trio()
    model.everyone_plays([:join, :start_long_line])
    for (who, action) in turns { model.play(who, action) }
    model.ring_bell()
    model.everyone_plays([:status])
  })
}
