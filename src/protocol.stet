// The lines that clients send. README.md describes them.
import ./roster { Name }

pub const max_line_size = 2_000

pub type Command = skip(Name) | unskip(Name) | skips | report | help | quit

pub const help = """
  help skip NAME    never be placed with someone (they aren't told)
  help unskip NAME  take someone off your skip list
  help skips        show your skip list
  help report       show which teams are still cut off
  help quit         hang up
  ok help

  """

// Returns the token of a client's first line.
pub fn parse_login(line: [u8]) -> Text? {
  ["login", token] = (try line.utf8()).words().list() else return none
  token
}

pub fn parse_command(line: [u8]) -> Command? {
  match (try line.utf8()).words().list() {
    ["skip", name] => :skip(try Name.of(name.lower_ascii()))
    ["unskip", name] => :unskip(try Name.of(name.lower_ascii()))
    ["skips"] => :skips
    ["report"] => :report
    ["help"] => :help
    ["quit"] => :quit
    else => none
  }
}

expect parse_login("login abc") == "abc"
expect parse_login("login") is none
expect parse_command(" skip  Bo ") == :skip("bo")
expect parse_command("skip bo cy") is none
expect parse_command([0xff]) is none
