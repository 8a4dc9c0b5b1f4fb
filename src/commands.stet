// What each command does and answers, as a function of the lounge and the saved data.
import ./lounge { ChatId, Lounge }
import ./notice { Notice, to_each }
import ./protocol { Command, time_text }
import ./refusal { Refusal }
import ./report { ReportCache }
import ./roster { Name }
import ./schedule { Phase }
import ./setup { Setup }
import ./state { State }

// A command and its circumstances. It borrows them, or each command would copy the roster.
pub data Request {
  sender: read Name,
  command: read Command,
  setup: read Setup,
  now: Moment,
  monotonic_now: MonotonicTime,
}

// All that a command can change in memory, and so all that could carry a secret to a later one.
pub data Memory {
  lounge: Lounge = Lounge(),
  reports: ReportCache = ReportCache(),
  phase: Phase = :before_bell(MonotonicTime.distant_past()),  // as if a round had just ended
}

// An edit of the saved data, which is made in the sender's name.
pub type Entry = skip(Name) | unskip(Name) | met(List<Name>)

// The reply isn't sent until the entry has been saved.
pub data Outcome { reply: Text, notices: List<Notice> = [], to_save: Entry? = none }

pub fn carry_out(edit memory: Memory, request: Request, saved: State) -> Outcome fails Refusal {
  spec before = old memory.lounge
  spec sender = request.sender

  // No command puts anyone in a chat, or moves a round on.
  claim memory.lounge.has_no_newcomers(before)
  claim memory.phase == old memory.phase

  // Only `more` counts as asking, and only for its sender. It's accepted from anyone in a chat.
  claim every id: ChatId {
    every name: Name {
      if memory.lounge.is_member(name, id) {
        memory.lounge.has_asked(name, id)
          == (before.has_asked(name, id) or (request.command is :more and name == sender))
      }
    }
  }

  // A message goes, as it was written, to the others in the sender's chat and to nobody else.
  claim if request.command is :say(text) {
    if before.partners(sender) is some(others) {
      succeeds and result.notices == to_each(others, :said(sender, text))
    } else {
      fails
    }
  }

  // Any colleague can be skipped. Only `skip` and `unskip` edit a list, and just as they say.
  claim if request.command is :skip(other) {
    succeeds == (other != sender and request.setup.office.has(other))
  }

  claim if succeeds {
    match request.command {
      :skip(other) => result.to_save == some(:skip(other))
      :unskip(other) => result.to_save == some(:unskip(other))
      else => result.to_save is none | some(:met(_))
    }
  }

  // Every organizer can have either report, and nobody else can.
  claim if request.command is :report(_) {
    if request.setup.office.is_organizer(sender) {
      succeeds
    } else {
      fails refusal and refusal is :not_allowed
    }
  }

  me = request.sender
  office = request.setup.office
  match request.command {
    :join => {
      memory.lounge.join(me)
      Outcome { reply: join_reply(memory, request) }
    }
    :say(text) => {
      spoken = memory.lounge.say(me, text)
      Outcome {
        reply: "ok say\n",
        notices: spoken.notices,
        to_save: if spoken.newly_met.is_empty() { none } else { :met(spoken.newly_met) },
      }
    }
    :more => {
      memory.lounge.ask_for_more(me)
      Outcome { reply: "ok more: the chat goes on if everyone asks before the bell\n" }
    }
    :leave => Outcome { reply: "ok leave\n", notices: memory.lounge.leave(me) }
    :status => Outcome { reply: "ok status {status(memory.lounge, me)}\n" }
    :skip(other) => {
      if other == me { fail Refusal.yourself }
      if not office.has(other) { fail Refusal.no_such_person }
      Outcome { reply: "ok skip {other}\n", to_save: :skip(other) }
    }
    :unskip(other) => {
      // Someone who has left the roster can still be on the list.
      if not office.has(other) and not saved.skips_of(me).has(other) { fail Refusal.no_such_person }
      Outcome { reply: "ok unskip {other}\n", to_save: :unskip(other) }
    }
    :skips => Outcome { reply: skips_reply(saved.skips_of(me)) }
    :report(subject) => {
      if not office.is_organizer(me) { fail Refusal.not_allowed }
      reply = memory.reports.get(subject, office, saved, request.now, request.setup.window)
      Outcome { reply }
    }
    :help => Outcome { reply: protocol.help }
    :quit => Outcome { reply: "bye quit\n" }
  }
}

pub fn Entry.apply(self, edit saved: State, me: Name, now: Moment) {
  // Nobody else's list changes, and a meeting changes none.
  claim every owner: Name {
    every other: Name {
      saved.skips(owner, other)
        == if owner == me and self == :skip(other) {
          true
        } else if owner == me and self == :unskip(other) {
          false
        } else {
          (old saved).skips(owner, other)
        }
    }
  }

  match self {
    :skip(other) => saved.skip(me, other)
    :unskip(other) => saved.unskip(me, other)
    :met(others) => saved.record_meetings(me, others, now)
  }
}

fn join_reply(memory: Memory, request: Request) -> Text {
  countdown = request.setup.schedule.countdown(memory.phase, request.now, request.monotonic_now)
  if memory.lounge.can_seat_late(request.sender) and countdown.late_seating is some(time) {
    "ok join: a late seating starts in {time_text(time)}\n"
  } else {
    "ok join: the next round starts in {time_text(countdown.round)}\n"
  }
}

fn status(lounge: Lounge, name: Name) -> Text {
  if lounge.partners(name) is some(others) { return "chatting {others.join(" ")}" }
  if lounge.is_waiting(name) { "waiting" } else { "idle" }
}

fn skips_reply(names: [Name]) -> Text {
  "ok skips{names.sorted().map(name => " {name}").join("")}\n"
}
