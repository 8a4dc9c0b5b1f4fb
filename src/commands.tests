import tasks
import ./roster { Roster }
import ./schedule { Schedule }

const people = 300
const now = Moment.epoch()

fn name_of(person: Int) -> Name { Name("p{person}") }

// A connection holds on to the most memory that it has ever needed, and 2,000 can be open.
test "no command needs memory for every meeting" {
  entries: List<Text> = List.filled_by(people, i => "t{i / 10}/{name_of(i)}")
  office = Roster(entries, organizers: entries)
  setup = Setup { office, schedule: Schedule { chat: 8m, pause: 2m }, window: 1h }
  var saved = State.new()
  for person in 0..people {
    saved.record_meetings(name_of(person), List.filled_by(person, i => name_of(i)), now)
  }

  for usage in protocol.help.lines().filter_map(line => line.strip_prefix("help ")) {
    command = protocol.parse_command(usage.cut_text("  ").0.replace("NAME", "p1"))
    has_fit = tasks.isolated(limits: tasks.Limits { memory: 1 << 20 }, () => {
      var memory = Memory {}
      for name in [name_of(0), name_of(2)] { memory.lounge.join(name) }
      _ = memory.lounge.start_round([[name_of(0), name_of(2)]], saved, now, 8m)
      sender = name_of(0)
      request = Request { sender, command, setup, now, monotonic_now: Clock.monotonic() }
      _ = carry_out(edit memory, request, saved) catch _ {}
      true
    }) catch _ {
      false
    }

    expect has_fit
  }
}
