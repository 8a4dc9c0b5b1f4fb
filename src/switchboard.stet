// The state that connections share: the commands' memory, and what each person has yet to be sent.
// Only a connection's own task writes to its socket, so a slow client delays nobody else.
import shared_state { SharedState, Table, Tx, Visitor }
import tasks
import ./commands { Memory, Outcome, Request }
import ./lounge { Lounge }
import ./notice { Event, Notice }
import ./refusal { Refusal }
import ./roster { Name }
import ./schedule { Phase }
import ./state { State }

const max_unsent = 200  // A client that falls further behind than this is disconnected.
const news = tasks.Notify.new()

pub shared port Board = SharedState<Switchboard>

pub type Hangup = replaced | too_slow

// If it has a hangup, the connection ends after the events.
pub data Outbox { events: List<Event> = [], hangup: Hangup? = none }

// A person has one line, which belongs to their newest session.
data Line { session_id: Int, outbox: Outbox = Outbox {}, needs_recap: Bool = false }

pub type Switchboard {
  memory: Memory = Memory {},
  lines: Table<Name, Line> = Table(),
  next_session_id: Int = 0,
}

pub fn new() -> SharedState<Switchboard> {
  shared_state.new(Switchboard {}, Switchboard.visit_tables)
}

fn Switchboard.visit_tables(edit self, edit visitor: Visitor) {
  @memory.lounge.visit_tables(edit visitor)
  @lines.visit(edit visitor)
}

fn Switchboard.is_current(self, name: Name, session_id: Int) -> Bool {
  @lines.get(name)?.session_id == session_id
}

// Everyone in the lounge has a line, since `hang_up` takes both away.
fn Switchboard.deliver(edit self, edit tx: Tx, notices: [Notice]) {
  // An outbox only gains events that are addressed to its person.
  claim @adds_only(notices, old self)

  // None is lost, unless its person is being disconnected for falling behind.
  claim @has_all(notices)

  // They go behind what was there, in order and even if they repeat, for as long as there's room.
  claim @appends(notices, old self)

  for done, notice in notices {
    invariant @adds_only(notices[..done], old self) and @has_all(notices[..done])
    invariant @appends(notices[..done], old self)

    edit outbox = @lines.at_to_edit(notice.to).outbox
    if outbox.events.size < max_unsent {
      outbox.events.push(notice.event)
    } else {
      outbox.hangup = :too_slow
    }

    tx.wake_all(news.derive_from_text(notice.to))
  }
}

spec fn Switchboard.has_event(self, name: Name, event: Event) -> Bool {
  @lines.get(name) is some(line) and line.outbox.events.has(event)
}

spec fn Switchboard.adds_only(self, notices: [Notice], before: Switchboard) -> Bool {
  every to: Name {
    every event: Event {
      if @has_event(to, event) {
        before.has_event(to, event) or notices.has(Notice { to, event })
      }
    }
  }
}

spec fn Switchboard.has_all(self, notices: [Notice]) -> Bool {
  every notice in notices {
    @lines.get(notice.to) is some(line)
      and (line.outbox.events.has(notice.event) or line.outbox.hangup is some(:too_slow))
  }
}

spec fn Switchboard.appends(self, notices: [Notice], before: Switchboard) -> Bool {
  every name: Name {
    if before.lines.get(name) is some(line) {
      due = line.outbox.events
        + notices.filter(notice => notice.to == name).map(notice => notice.event)
      due.size > max_unsent
        or @lines.get(name)?.outbox == some(Outbox { events: due, hangup: line.outbox.hangup })
    } else {
      true
    }
  }
}

// Changes the lounge and delivers the notices that the change returns, as one step.
pub fn change_lounge(action: pure fn(edit Lounge) -> List<Notice> uses nothing) {
  shared_state.change(Board, (board, tx) => {
    notices = action(edit board.memory.lounge)
    board.deliver(edit tx, notices)
  })
}

pub fn read_lounge<T: Owned>(look: pure fn(Lounge) -> T uses nothing) -> T {
  shared_state.read(Board, board => look(board.memory.lounge))
}

pub fn set_phase(phase: Phase) {
  shared_state.change(Board, (board, _) => { board.memory.phase = phase })
}

// ## Sessions

// However a connection ends, even in a panic, its Session is dropped, and that runs the cleanup.
pub unique type Session { pub readonly name: Name, id: Int } cleanup hang_up(name, id)

// A new session takes over from an old one, and keeps its place and its unsent notices, since a
// laptop that went to sleep leaves a connection that looks alive.
pub fn dial_in(name: Name) -> Session {
  id = shared_state.change(Board, (board, tx) => {
    session_id = board.next_session_id
    board.next_session_id += 1
    edit line = board.lines.get_or_insert(name, Line { session_id })
    line.session_id = session_id
    line.needs_recap = true

    // An outbox that overflowed has lost its newest notices, so the rest could mislead.
    if line.outbox.hangup is some(:too_slow) { line.outbox = Outbox {} }
    tx.wake_all(news.derive_from_text(name))
    session_id
  })

  Session { name, id }
}

fn hang_up(name: Name, id: Int) {
  shared_state.change(Board, (board, tx) => {
    if not board.is_current(name, id) { return }
    notices = board.memory.lounge.leave(name)
    board.deliver(edit tx, notices)
    board.lines.remove(name)
  })
}

// Carries out a command and delivers its notices, as one step.
pub fn Session.carry_out(self, request: Request, saved: State) -> Outcome fails Refusal {
  proved require request.sender == @name

  claim if succeeds { commands.carry_out returned result }
  claim if fails refusal { commands.carry_out failed refusal or refusal is :replaced }

  // It delivers the command's notices, and no others.
  claim if succeeds { Switchboard.deliver called }
  claim before Switchboard.deliver(_, _, notices) {
    last commands.carry_out returned outcome and notices == outcome.notices
  }

  shared_state.change(Board, (board, tx) => {
    // A session may have been replaced since it read its command.
    if not board.is_current(@name, @id) { fail Refusal.replaced }
    outcome = commands.carry_out(edit board.memory, request, saved)
    board.deliver(edit tx, outcome.notices)
    outcome
  })
}

// A session's first outbox ends with the recap of its chat. That's never queued, so it can't fill
// the outbox, or be carried over to a later session.
pub fn Session.take_outbox(self) -> Outbox {
  shared_state.change(Board, (board, _) => {
    if not board.is_current(@name, @id) { return Outbox { hangup: :replaced } }
    edit line = board.lines.at_to_edit(@name)
    var outbox = replace(edit line.outbox, Outbox {})
    if replace(edit line.needs_recap, false) {
      outbox.events.append(board.memory.lounge.recap(@name))
    }

    outbox
  })
}

// This is woken when `has_news` may have become true.
pub fn Session.news_key(self) -> tasks.Notify { news.derive_from_text(@name) }

pub fn Session.has_news(self) -> Bool {
  shared_state.read(Board, board => {
    not board.is_current(@name, @id) or not board.lines.at(@name).outbox.events.is_empty()
  })
}
