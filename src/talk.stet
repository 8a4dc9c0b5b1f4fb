// Handles one connection: it signs the client in, and then answers each line and passes on notices.
import net
import server/auth_throttle
import server/config
import server/listener
import server/rate
import server/rules
import server/saved_state
import ./commands { Entry, Request }
import ./line_reader { LineReader }
import ./protocol { Command, max_line_size }
import ./refusal { Refusal }
import ./roster { Name, Person }
import ./setup { Setup }
import ./state { State, database }
import ./switchboard { Board, Session }

// A report may read every meeting, so one person mustn't be able to ask for them without a pause.
// The two kinds share this limit.
const reports = rate.Rate { name: "reports", n: 6, per: 1m }

// This keeps one person from flooding a partner's outbox, which would disconnect the partner.
const messages = rate.Rate { name: "messages", n: 2, per: 1s, burst: 30 }

const meeting_not_saved = "ok say: that was sent, but your meeting may not have been saved\n"

pub const options: listener.Options = listener.Options {
  files_per_connection: 0,
  memory_per_connection: 64 << 10,
  shutdown_timeout: 4s,
}

pub fn handle_connection(
  edit connection: listener.Connection,
  tokens: config.Tokens,
  setup: Setup,
) {
  // Each command is the one that was just read, and is run for the person who signed in.
  claim before run_command(command, session) {
    last protocol.parse_command returned parsed
      and parsed == command
      and last sign_in returned person
      and person.name == session.name
  }

  // Apart from commands, a connection only signs in, takes its own notices and hangs up.
  claim never uses saved_state.Store except [run_command]
  claim never uses Board except [
    run_command,
    switchboard.dial_in,
    switchboard.hang_up,
    Session.take_outbox,
    Session.has_news,
  ]

  person = sign_in(edit connection, tokens) catch Refusal(refusal) {
    return connection.send(refusal.line())
  }

  session = switchboard.dial_in(person.name)
  connection.idle_timeout = forever  // A person may only listen. TCP keepalive drops a dead client.
  connection.send("ok login {person.name} {person.team}\n")
  var reply = "", reader = LineReader()
  loop {
    // Whatever happened before a command took effect is sent before its reply.
    outbox = session.take_outbox()
    lines = outbox.events.map(event => protocol.event_line(event, setup.office, Clock.monotonic()))
    connection.send(lines.join("") + replace(edit reply, ""))
    if outbox.hangup is some(reason) { return connection.send("bye {reason.name}\n") }

    connection.mark_idle()  // A shutdown doesn't wait for a connection that is between requests.
    command = {
      line = reader.next_line(edit connection, session) else continue
      protocol.parse_command(line)
    } catch Refusal(refusal) {
      reply = refusal.line()
      continue
    }

    reply = run_command(command, session, setup) catch refusal { refusal.line() }
    if command is :quit { return connection.send(reply) }
  }
}

fn sign_in(edit connection: listener.Connection, tokens: config.Tokens) -> Person {
  connection.mark_idle()
  token = protocol.parse_login(connection.read_line(max_line_size)) else fail Refusal.bad_login
  match auth_throttle.verify_token_text(connection.socket, token, tokens) {
    :valid(entry) => roster.parse_person(entry) else panic("the roster checked every entry")
    :invalid => fail Refusal.bad_login
    :try_later => fail Refusal.too_fast
  }
}

// Returns the reply.
fn run_command(command: Command, session: Session, setup: Setup) -> Text fails Refusal {
  claim before commands.carry_out(_, request) {
    request.sender == session.name and request.command == command
  }

  claim never uses Board except [Session.carry_out]
  claim never uses State.skips_of except [commands.carry_out, Entry.apply]

  // Nothing is added to the answer that privacy.stet covers, except that a limit or a save failed.
  claim if succeeds {
    last Session.carry_out returned outcome
      and (result == outcome.reply or (result == meeting_not_saved and save failed _))
  }

  claim if fails refusal {
    Session.carry_out failed refusal
      or (refusal is :too_fast and rate.spend returned false)
      or (refusal is :not_saved and save failed _)
  }

  // It saves only what the command said to, in the sender's name.
  claim before save(entry, owner) {
    owner == session.name
      and last Session.carry_out returned outcome
      and outcome.to_save == some(entry)
  }

  // A skip isn't confirmed until it has been saved.
  claim if succeeds and command is :skip(other) { save(:skip(other)) returned _ }

  // However often they ask for a report, anyone but an organizer is refused, and not rationed.
  claim if command is :report(_) and not setup.office.is_organizer(session.name) {
    fails refusal and refusal is :not_allowed | :replaced
  }

  me = session.name
  if command is :say(_) and not rate.spend(messages, me, 1) { fail Refusal.too_fast }
  if command is :report(_) and setup.office.is_organizer(me) and not rate.spend(reports, me, 1) {
    fail Refusal.too_fast
  }

  // In this order, a bell that's just after a round's start never seems to be just before it.
  monotonic_now = Clock.monotonic()
  now = Clock.now()
  outcome = {
    saved = database.state()  // It's dropped with this block, and isn't held while a save waits.
    session.carry_out(Request { sender: me, command, setup, now, monotonic_now }, saved)
  }

  if outcome.to_save is some(entry) {
    save(entry, me, now) catch refusal {
      if entry is :met(_) { return meeting_not_saved }
      fail refusal
    }
  }

  outcome.reply
}

// Returns once the entry is on disk.
fn save(entry: Entry, me: Name, now: Moment) fails Refusal {
  claim if succeeds {
    Entry.apply called and saved_state.Database.change returned _
  }

  claim before Entry.apply(applied, _, owner) { applied == entry and owner == me }

  database.change(rules.no_caller(), (state, _) => entry.apply(edit state, me, now)) catch e {
    Log.line("can't save a change: {e}")
    fail Refusal.not_saved
  }
}

// The listener calls this whenever a connection ends, unless handle_connection returned normally.
pub fn send_goodbye(socket: net.Conn, reason: listener.EndReason) {
  match reason {
    :full => _ = Net.write(socket, "bye full\n")
    :draining => _ = Net.write(socket, "bye shutdown\n")
    :too_long => _ = Net.write(socket, "bye too_long\n")
    :idle | :stopped(_) | :closed | :aborted => {}
  }
}
