// The lines that clients send, and the notices that they get. README.md describes them.
import ./notice { Event }
import ./refusal { Refusal }
import ./report { Subject }
import ./roster { Name, Roster }

pub const max_line_size = 2_000

pub type Command =
  | join
  | say(Text)
  | more
  | leave
  | status
  | skip(Name)
  | unskip(Name)
  | skips
  | report(Subject)
  | help
  | quit

pub const help = """
  help join           wait for the next round or a late seating (a wait expires after two rounds)
  help say TEXT       talk to the people in your chat
  help more           ask for more time (nobody is told unless everyone asks)
  help leave          leave your chat, or stop waiting
  help status         show whether you're waiting or chatting
  help skip NAME      never be placed with someone (they aren't told)
  help unskip NAME    take someone off your skip list
  help skips          show your skip list
  help report         show thin teams, and those still cut off (only for organizers)
  help report people  list who has met nobody outside their team lately (only for organizers)
  help quit           hang up
  ok help

  """

// Returns the token of a client's first line.
pub fn parse_login(line: [u8]) -> Text? {
  ["login", token] = (try line.utf8()).words().list() else return none
  token
}

// Only `say` reaches other people, so a mistyped `skip` is never passed on as chat.
pub fn parse_command(line: [u8]) -> Command fails Refusal {
  // No other line is taken as a request for more time.
  claim if succeeds and result is :more {
    line.utf8() is some(text) and text.trim().word_list() == ["more"]
  }

  text = (line.utf8() else fail Refusal.bad_command).trim()
  match text.words().list() {
    ["join"] => :join
    ["say", ..] => :say(parse_message(text.trim_prefix("say").trim()))
    ["more"] => :more
    ["leave"] => :leave
    ["status"] => :status
    ["skip", name] => :skip(parse_name(name))
    ["unskip", name] => :unskip(parse_name(name))
    ["skips"] => :skips
    ["report"] => :report(:teams)
    ["report", "people"] => :report(:people)
    ["help"] => :help
    ["quit"] => :quit
    else => fail Refusal.bad_command
  }
}

fn parse_name(word: Str) -> Name { Name.of(word.lower_ascii()) else fail Refusal.no_such_person }

// With a control character, a message could pass for a notice, or take over a terminal.
fn parse_message(text: Str) -> Text {
  if text.is_empty() or text.char_list().any(c => c.is_unsafe_to_print()) { fail Refusal.bad_text }
  text
}

pub fn event_line(event: Event, office: Roster, now: MonotonicTime) -> Text {
  match event {
    :started(others, length) => {
      "chat {others.join(" ")}: you have {time_text(length)} with {names_with_teams(others, office)}\n"
    }
    :unmatched => "unmatched: nobody this time, so you're still waiting\n"
    :expired => "expired: send join if you'd still like a chat\n"
    :said(speaker, text) => "from {speaker}: {text}\n"
    :resumed(others) => {
      "resumed {others.join(" ")}: you're still in a chat with {names_with_teams(others, office)}\n"
    }
    :earlier(speaker, text) => "earlier {speaker}: {text}\n"
    :left(name) => "left {name}\n"
    :ending(left) => "ending: {time_text(left)} left, or send more if you'd like to go on\n"
    :extended(bell) => "extended: you all asked, so you have another {time_text(bell - now)}\n"
    :ended => "ended: send join for another round\n"
  }
}

fn names_with_teams(names: [Name], office: Roster) -> Text {
  names.map(name => "{name} from {office.team_of(name)}").join(" and ")
}

// Rounds up to a whole second. What's overdue is about to happen, so it's given as 1s.
pub fn time_text(time: Duration) -> Text {
  seconds = max(time, 1s).round_up(1s).seconds()
  match (seconds / 60, seconds % 60) {
    (0, rest) => "{rest}s"
    (minutes, 0) => "{minutes}m"
    (minutes, rest) => "{minutes}m{rest}s"
  }
}
