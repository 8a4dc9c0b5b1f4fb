// A chat relay that pairs colleagues for short rounds. README.md describes its protocol.
import cli
import net
import system
import tasks
import server/config
import server/listener
import server/saved_state
import ./roster { Roster }
import ./state { database }
import ./talk

data Options is cli.Cli {
  listen: net.Address,  // where people dial in
  people: cli.File,     // a line for each person: TEAM/NAME 0 TOKEN
  data: cli.File?,      // the folder for what's saved (data by default)
}

// The exit code is 2 for a bad setting, 3 if the data is in use, 4 if it's damaged, and 1 for any
// other failure.
fn main() {
  system.private_file_modes()  // so that this machine's other users can't read the skip lists
  options = cli.read<Options>("coffee")
  tokens = config.tokens_from_file(options.people.path())
  office = Roster(tokens.names())
  data: Path = options.data?.path() else "data"
  with saved_state.Store = database.open_in(data, saved_state.Options {}) {
    database.upkeep().run(() => {
      has_listened = listener.serve(
        options.listen.host,
        options.listen.port,
        talk.options,
        port => Console.line("listening on {options.listen.line_with_port(port)}"),
        connection => talk.handle_connection(edit connection, tokens, office),
        talk.send_goodbye,
      )
      if not has_listened { tasks.quit(1) }
    })
  }
}
