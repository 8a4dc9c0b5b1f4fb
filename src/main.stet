// A chat relay that pairs colleagues for short rounds. README.md describes its protocol.
import cli
import net
import system
import tasks
import server/config
import server/listener
import server/saved_state
import ./commands
import ./fading { Window, default_window }
import ./lounge { Lounge }
import ./privacy
import ./roster
import ./rounds
import ./schedule { Length, Schedule }
import ./setup { Setup }
import ./state { State, database }
import ./switchboard { Board }
import ./talk

// Only the clock starts a round, seats its latecomers and ends it.
claim never uses Lounge.start_round except [rounds.hold_seating]
claim never uses Lounge.seat_latecomers except [rounds.hold_seating]
claim never uses Lounge.end_round except [rounds.end_round]
claim never uses Lounge.expire_waits except [rounds.end_round]
claim never uses rounds.hold_seating except [rounds.run]
claim never uses rounds.end_round except [rounds.run]

// Only a command asks for more time, and every command takes the path that talk.stet's claims
// cover.
claim never uses Lounge.ask_for_more except [commands.carry_out]
claim never uses commands.carry_out except [talk.run_command]

// A skip list is only edited by saving an Entry.
claim never uses saved_state.Database.change except [talk.save]
claim never uses State.skip except [commands.Entry.apply]
claim never uses State.unskip except [commands.Entry.apply]

data Options is cli.Cli {
  listen: net.Address,              // where people dial in
  people: cli.File,                 // a line for each person: TEAM/NAME ROLE TOKEN
  data: cli.File?,                  // the folder for what's saved (data by default)
  chat: Length = 8m,                // how long a chat lasts
  pause: Length = 2m,               // the time from then until the next round
  window: Window = default_window,  // how long a meeting links two people (1s to 3650d)
}

// README.md gives the exit codes.
fn main() {
  system.private_file_modes()  // so that this machine's other users can't read the skip lists
  options = cli.read<Options>("coffee")
  tokens = config.tokens_from_file(options.people.path())
  setup = Setup {
    office: roster.from_tokens(tokens),
    schedule: Schedule { chat: options.chat, pause: options.pause },
    window: options.window,
  }

  if not setup.office.has_organizer() {
    Log.line("nobody can see the report, since no one in the people file is an organizer")
  }

  data: Path = options.data?.path() else "data"
  with saved_state.Store = database.open_in(data, saved_state.Options {}),
      Board = switchboard.new() {
    database.upkeep().run(() => serve(options.listen, tokens, setup))
  }
}

fn serve(address: net.Address, tokens: config.Tokens, setup: Setup) {
  has_listened = listener.serve(
    address.host,
    address.port,
    talk.options,
    port => Console.line("listening on {address.line_with_port(port)}"),
    connection => talk.handle_connection(edit connection, tokens, setup),
    talk.send_goodbye,
    background: () => rounds.run(setup),
  )
  if not has_listened { tasks.quit(1) }
}
