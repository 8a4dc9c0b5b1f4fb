// What each command does and answers, as a function of the lounge and the saved data.
import ./fading { Window }
import ./lounge { ChatId, Lounge }
import ./notice { Notice, to_each }
import ./protocol { Command, time_text }
import ./refusal { Refusal }
import ./report { ReportCache }
import ./roster { Name, Roster }
import ./schedule { Countdown }
import ./state { State }

// An edit of the saved data, which is made in the sender's name.
pub type Entry = skip(Name) | unskip(Name) | met(List<Name>)

// The reply isn't sent until the entry has been saved.
pub data Outcome { reply: Text, notices: List<Notice> = [], to_save: Entry? = none }

pub fn carry_out(
  edit lounge: Lounge,
  edit reports: ReportCache,
  me: Name,
  command: Command,
  saved: State,
  office: Roster,
  countdown: Countdown,
  now: Moment,
  window: Window,
) -> Outcome fails Refusal {
  spec before = old lounge

  // No command puts anyone in a chat.
  claim lounge.has_no_newcomers(before)

  // Only `more` counts as asking, and only for its sender. It's accepted from anyone in a chat.
  claim every id: ChatId {
    every name: Name {
      if lounge.is_member(name, id) {
        lounge.has_asked(name, id)
          == (before.has_asked(name, id) or (command is :more and name == me))
      }
    }
  }

  // A message goes, as it was written, to the others in the sender's chat and to nobody else.
  claim if command is :say(text) {
    if before.partners(me) is some(others) {
      succeeds and result.notices == to_each(others, :said(me, text))
    } else {
      fails
    }
  }

  // Any colleague can be skipped. Only `skip` and `unskip` edit a list, and just as they say.
  claim if command is :skip(other) { succeeds == (other != me and office.has(other)) }
  claim if succeeds {
    match command {
      :skip(other) => result.to_save == some(:skip(other))
      :unskip(other) => result.to_save == some(:unskip(other))
      else => result.to_save is none | some(:met(_))
    }
  }

  // Every organizer can have either report, and nobody else can.
  claim if command is :report(_) {
    if office.is_organizer(me) { succeeds } else { fails refusal and refusal is :not_allowed }
  }

  match command {
    :join => {
      lounge.join(me)
      if lounge.can_seat_late(me) and countdown.late_seating is some(time) {
        Outcome { reply: "ok join: a late seating starts in {time_text(time)}\n" }
      } else {
        Outcome { reply: "ok join: the next round starts in {time_text(countdown.round)}\n" }
      }
    }
    :say(text) => {
      spoken = lounge.say(me, text)
      Outcome {
        reply: "ok say\n",
        notices: spoken.notices,
        to_save: if spoken.newly_met.is_empty() { none } else { :met(spoken.newly_met) },
      }
    }
    :more => {
      lounge.ask_for_more(me)
      Outcome { reply: "ok more: the chat goes on if everyone asks before the bell\n" }
    }
    :leave => Outcome { reply: "ok leave\n", notices: lounge.leave(me) }
    :status => Outcome { reply: "ok status {status(lounge, me)}\n" }
    :skip(other) => {
      if other == me { fail Refusal.yourself }
      if not office.has(other) { fail Refusal.no_such_person }
      Outcome { reply: "ok skip {other}\n", to_save: :skip(other) }
    }
    :unskip(other) => {
      // Someone who has left the roster can still be on the list.
      if not office.has(other) and not saved.skips_of(me).has(other) { fail Refusal.no_such_person }
      Outcome { reply: "ok unskip {other}\n", to_save: :unskip(other) }
    }
    :skips => Outcome { reply: skips_reply(saved.skips_of(me)) }
    :report(subject) => {
      if not office.is_organizer(me) { fail Refusal.not_allowed }
      Outcome { reply: reports.get(subject, office, saved, now, window) }
    }
    :help => Outcome { reply: protocol.help }
    :quit => Outcome { reply: "bye quit\n" }
  }
}

pub fn Entry.apply(self, edit saved: State, me: Name, now: Moment) {
  // Nobody else's list changes, and a meeting changes none.
  claim every owner: Name {
    every other: Name {
      saved.skips(owner, other)
        == if owner == me and self == :skip(other) {
          true
        } else if owner == me and self == :unskip(other) {
          false
        } else {
          (old saved).skips(owner, other)
        }
    }
  }

  match self {
    :skip(other) => saved.skip(me, other)
    :unskip(other) => saved.unskip(me, other)
    :met(others) => saved.record_meetings(me, others, now)
  }
}

fn status(lounge: Lounge, name: Name) -> Text {
  if lounge.partners(name) is some(others) { return "chatting {others.join(" ")}" }
  if lounge.is_waiting(name) { "waiting" } else { "idle" }
}

fn skips_reply(names: [Name]) -> Text {
  "ok skips{names.sorted().map(name => " {name}").join("")}\n"
}
