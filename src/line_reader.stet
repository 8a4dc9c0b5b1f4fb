// Reads the lines of someone who has signed in. One that's too long is refused at once, and then
// dropped a piece at a time. `skip_line` would hold the person's notices back until it ended.
import server/listener
import ./protocol { max_line_size }
import ./refusal { Refusal }
import ./switchboard { Session }

pub type LineReader { is_in_long_line: Bool = false }

pub fn LineReader.new() -> LineReader { LineReader {} }

// Waits for a line, or for news for the session. Returns none if there's no line to answer yet.
pub fn LineReader.next_line(
  edit self,
  edit connection: listener.Connection,
  session: Session,
) -> List<u8>? {
  was_refused = @is_in_long_line
  arrived = connection.read_line_or(
    max_line_size,
    session.news_key(),
    () => session.has_news(),
  ) catch :too_long {
    connection.skip(connection.buffered().find_or_end('\n'))  // A later call reads the newline.
    @is_in_long_line = true
    if was_refused { return none }
    fail Refusal.too_long
  }

  line = try arrived
  @is_in_long_line = false
  if was_refused { none } else { line }
}
