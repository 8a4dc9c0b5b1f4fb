// Proves that no command gives a secret away, by carrying it out with the secret and without it.
// Nothing calls this code. It covers every Command, so a new one is covered as it's added.
import ./commands { Memory, Outcome, Request }
import ./lounge { Lounge }
import ./refusal { Refusal }
import ./report { ReportCache }
import ./roster { Name }
import ./state { State }

// A refusal can give a secret away too, so it's compared like any other answer.
type Answer = accepted(Outcome) | refused(Refusal)

pub spec fn look_alike(first: Memory, second: Memory) -> Bool {
  first.lounge.looks_like(second.lounge)
    and identical(first.reports, second.reports)
    and first.phase == second.phase
}

fn answer(edit memory: Memory, request: Request, saved: State) -> Answer {
  outcome = commands.carry_out(edit memory, request, saved) catch refusal {
    return :refused(refusal)
  }

  :accepted(outcome)
}

// ## Skips

// Adding or removing a skip makes no difference to a command's reply, its notices, what it saves or
// the memory that it leaves, unless it's the owner who is editing or reading their own list.
pub fn no_command_shows_a_skip(
  memory: Memory,
  request: Request,
  edit saved: State,
  owner: Name,
  other: Name,
  is_added: Bool,
) -> ProofOnly<Bool> fails nothing {
  claim result

  if request.sender == owner and request.command is :skip(_) | :unskip(_) | :skips {
    return proof_only(true)
  }

  var first = copy memory, second = copy memory
  before = answer(edit first, request, saved)
  if is_added { saved.skip(owner, other) } else { saved.unskip(owner, other) }
  after = answer(edit second, request, saved)
  proof_only(identical(before, after) and identical(first, second))
}

// Those commands that it leaves out tell nobody else anything, and leave the memory alone.
pub fn skipping_is_silent(edit memory: Memory, request: Request, saved: State) -> ProofOnly<Bool>
    fails nothing {
  claim result

  if request.command is not (:skip(_) | :unskip(_) | :skips) { return proof_only(true) }
  before = copy memory
  given = answer(edit memory, request, saved)
  proof_only(identical(memory, before) and is_private(given))
}

spec fn is_private(given: Answer) -> Bool {
  given is not :accepted(outcome)
    or (outcome.notices.is_empty() and outcome.to_save is not some(:met(_)))
}

// ## Meetings

// Who has met can give a skip away, and it's all that the reports add to the roster. Unless the
// sender is an organizer, neither a new meeting nor what's cached for them makes any difference
// to a command's reply, its notices, what it saves or the lounge that it leaves.
pub fn only_organizers_see_meetings(
  memory: Memory,
  other_reports: ReportCache,
  request: Request,
  edit saved: State,
  name: Name,
  others: [Name],
  at: Moment,
) -> ProofOnly<Bool> fails nothing {
  claim result

  if request.setup.office.is_organizer(request.sender) { return proof_only(true) }

  var first = copy memory, second = Memory { ..memory, reports: other_reports }
  before = answer(edit first, request, saved)
  saved.record_meetings(name, others, at)
  after = answer(edit second, request, saved)
  proof_only(identical(before, after) and identical(first.lounge, second.lounge))
}

// The lounge is all that knows who is waiting, or was left out. Either report is the same whatever
// the lounge holds, and so is what it caches.
pub fn no_report_shows_who_waited(
  memory: Memory,
  other_lounge: Lounge,
  request: Request,
  saved: State,
) -> ProofOnly<Bool> fails nothing {
  claim result

  if request.command is not :report(_) { return proof_only(true) }

  var first = copy memory, second = Memory { ..memory, lounge: other_lounge }
  in_first = answer(edit first, request, saved)
  in_second = answer(edit second, request, saved)
  proof_only(identical(in_first, in_second) and identical(first.reports, second.reports))
}

// Nor does waiting leave a trace in what a report reads. Only speaking in a chat saves a meeting.
pub fn only_a_chat_saves_a_meeting(
  edit memory: Memory,
  request: Request,
  saved: State,
) -> ProofOnly<Bool> fails nothing {
  claim result

  was_chatting = memory.lounge.partners(request.sender) is not none
  given = answer(edit memory, request, saved)
  is_meeting = given is :accepted(outcome) and outcome.to_save is some(:met(_))
  proof_only(not is_meeting or (was_chatting and request.command is :say(_)))
}

// ## Requests for more time

// In two lounges that differ only in who has asked, a command has the same reply and notices, and
// saves the same. They still differ only in that afterward, so no later command can tell either.
// They may also differ in whom a late seating holds to the 30 days, so no command shows that.
pub fn no_command_shows_who_asked(
  edit first: Memory,
  edit second: Memory,
  request: Request,
  saved: State,
) -> ProofOnly<Bool> fails nothing {
  proved require look_alike(first, second)
  claim result

  in_first = answer(edit first, request, saved)
  in_second = answer(edit second, request, saved)
  prove identical(in_first, in_second) by { cases request.command }
  prove if request.command is :more { look_alike(first, second) }
  prove if request.command is :say(_) { look_alike(first, second) }
  prove if request.command is :leave { look_alike(first, second) }
  proof_only(identical(in_first, in_second) and look_alike(first, second))
}

// Nor do `resumed` and `earlier`. They aren't given the saved data, so they can't show a skip.
pub proof fn no_recap_shows_who_asked(first: Lounge, second: Lounge, name: Name) {
  require first.looks_like(second)
  claim first.recap(name) == second.recap(name)
}

// Asking tells nobody anything, saves nothing, and changes only who has asked.
pub fn asking_is_silent(edit memory: Memory, request: Request, saved: State) -> ProofOnly<Bool>
    fails nothing {
  claim result

  if request.command is not :more { return proof_only(true) }
  before = copy memory
  given = answer(edit memory, request, saved)
  proof_only(look_alike(memory, before) and is_private(given))
}
