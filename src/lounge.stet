// Who is waiting, and who is talking to whom. Each action returns the notices that it causes.
import shared_state { Table, Visitor }
import ./chat { Chat }
import ./notice { Event, Notice, to_each }
import ./refusal { Refusal }
import ./repeats
import ./roster { Name }
import ./seating { Seating }
import ./state { State }

const rounds_per_wait = 2

pub type ChatId = Int
type Place = waiting(last_round: Int) | chatting(ChatId)

pub data Spoken { notices: List<Notice>, newly_met: List<Name> }

pub type Lounge {
  places: Table<Name, Place> = Table(),
  chats: Table<ChatId, Chat> = Table(),
  next_id: ChatId = 0,
  round: Int = 0,                              // how many have started
  pub readonly late: Frozen<Seating>? = none,  // It's frozen, since each command copies it.
}
  claim every id: ChatId {
    if @chats.has(id) { id < @next_id }
  }

  // A person has one place, so they can't be a member of two chats.
  claim every id: ChatId {
    if @chats.get(id) is some(chat) {
      every member in chat.members { @places.get(member) == some(:chatting(id)) }
    }
  }

  // Nobody is left in a chat that has ended, or that they aren't a member of.
  claim every name: Name {
    if @places.get(name) is some(:chatting(id)) { @is_member(name, id) }
  }

  // Nobody gets into a chat except at a seating.
  claim every pub method except [start_round, seat_latecomers] { @has_no_newcomers(old self) }

  // Nothing that people do makes a late seating forget how its round started.
  claim every pub method except [start_round, seat_latecomers] { identical(@late, old @late) }

  // Nothing else counts as asking for more.
  claim every pub method except [ask_for_more] { @has_no_new_wishes(old self) }

  // Only the bell uses a request up.
  claim every pub method except [end_round] { @keeps_wishes(old self) }

pub spec fn Lounge.is_member(self, name: Name, id: ChatId) -> Bool {
  @chats.get(id) is some(chat) and chat.members.has(name)
}

pub spec fn Lounge.has_asked(self, name: Name, id: ChatId) -> Bool {
  @chats.get(id) is some(chat) and chat.has_asked(name)
}

pub spec fn Lounge.has_no_newcomers(self, before: Lounge) -> Bool {
  every id: ChatId {
    every name: Name {
      if @is_member(name, id) { before.is_member(name, id) }
    }
  }
}

spec fn Lounge.has_no_new_wishes(self, before: Lounge) -> Bool {
  every id: ChatId {
    every name: Name {
      if @has_asked(name, id) { before.has_asked(name, id) }
    }
  }
}

spec fn Lounge.keeps_wishes(self, before: Lounge) -> Bool {
  every id: ChatId {
    every name: Name {
      if before.has_asked(name, id) and @is_member(name, id) { @has_asked(name, id) }
    }
  }
}

// Whether the two are the same, apart from who has asked for more, and whom a late seating holds to
// the 30 days, which depends on skips.
pub spec fn Lounge.looks_like(self, other: Lounge) -> Bool {
  @next_id == other.next_id
    and @round == other.round
    and every name: Name { @can_seat_late(name) == other.can_seat_late(name) }
    and every name: Name { @places.get(name) == other.places.get(name) }
    and every id: ChatId { are_alike(@chats.get(id), other.chats.get(id)) }
}

spec fn are_alike(first: Chat?, second: Chat?) -> Bool {
  if first is some(a) { second is some(b) and a.looks_like(b) } else { second is none }
}

pub proof fn nobody_is_in_two_chats(lounge: Lounge, name: Name, first: ChatId, second: ChatId) {
  claim if lounge.is_member(name, first) and lounge.is_member(name, second) { first == second }
}

// `start` is the lounge just after either seating, and `earlier` and `later` are any two moments
// from then until the next one. Whatever chats someone is in at those moments are the same chat.
pub proof fn one_chat_per_round(start: Lounge, earlier: Lounge, later: Lounge, name: Name) {
  require earlier.has_no_newcomers(start), later.has_no_newcomers(earlier)

  claim later.has_no_newcomers(start)  // so it holds after any number of steps
  claim every first: ChatId {
    every second: ChatId {
      if earlier.is_member(name, first) and later.is_member(name, second) { first == second }
    }
  }
}

// The same goes for a moment before a round's late seating and one after it. `start` is the lounge
// just after `start_round`, and `before` and `after` are on either side of `seat_latecomers`.
pub proof fn one_chat_across_seatings(
  start: Lounge,
  earlier: Lounge,
  before: Lounge,
  after: Lounge,
  later: Lounge,
  name: Name,
) {
  require start.remembers_the_seated(), identical(before.late, start.late)
  require earlier.has_no_newcomers(start), before.has_no_newcomers(earlier)
  require after.seats_nobody_again(before), later.has_no_newcomers(after)

  claim every first: ChatId {
    every second: ChatId {
      if earlier.is_member(name, first) and later.is_member(name, second) { first == second }
    }
  }
}

pub spec fn Lounge.remembers_the_seated(self) -> Bool {
  every id: ChatId {
    every name: Name {
      if @is_member(name, id) { @late is some(late) and late.seated.has(name) }
    }
  }
}

pub spec fn Lounge.seats_nobody_again(self, before: Lounge) -> Bool {
  every id: ChatId {
    every name: Name {
      if @is_member(name, id) and not before.is_member(name, id) {
        before.late is some(late) and not late.seated.has(name)
      }
    }
  }
}

pub fn Lounge.new() -> Lounge { Lounge {} }

pub fn Lounge.visit_tables(edit self, edit visitor: Visitor) {
  @places.visit(edit visitor)
  @chats.visit(edit visitor)
}

pub fn Lounge.is_waiting(self, name: Name) -> Bool { @places.get(name) is some(:waiting(_)) }

// Whether a late seating is due that could seat this person. It mustn't depend on skips.
pub fn Lounge.can_seat_late(self, name: Name) -> Bool {
  @late is some(late) and late.can_seat(name)
}

pub fn Lounge.waiting(self) -> List<Name> {
  claim every name in result { @is_waiting(name) }

  @places.keys_where((_, place) => place is :waiting(_)).sorted()
}

fn Lounge.chatting(self) -> List<Name> {
  claim every id in @chats.keys() {
    if @chats.get(id) is some(chat) {
      every member in chat.members { result.has(member) }
    }
  }

  @chats.keys().flat_map(id => @chats.at(id).members)
}

fn Lounge.chat_id(self, name: Name) -> ChatId? {
  if @places.get(name) is some(:chatting(id)) { id } else { none }
}

// Returns none unless the person is in a chat.
pub fn Lounge.partners(self, name: Name) -> List<Name>? {
  @chats.at(try @chat_id(name)).others(name)
}

// What someone is told of their chat as they sign in.
pub fn Lounge.recap(self, name: Name) -> List<Event> {
  @chats.at(@chat_id(name) else return []).recap(name)
}

// ## What people do

pub fn Lounge.join(edit self, name: Name) {
  if @chat_id(name) is not none { fail Refusal.in_chat }
  @places.put(name, :waiting(@round + rounds_per_wait))
}

// Leaves the chat or stops waiting. A chat ends when one person is left in it.
pub fn Lounge.leave(edit self, name: Name) -> List<Notice> {
  spec before = old self
  spec partners = before.partners(name) else []

  // Only their partners are told. Neither that nor who stays depends on who has asked for more.
  claim result == parting_notices(name, partners)
  claim every other: Name {
    @places.get(other)
      == if other == name or partners == [other] { none } else { before.places.get(other) }
  }

  claim every id: ChatId {
    if before.chat_id(name) != some(id) {
      @chats.get(id) == before.chats.get(id)
    } else if partners.size < 2 {
      not @chats.has(id)
    } else {
      @chats.get(id) is some(chat) and chat.is_without(name, before.chats.at(id))
    }
  }

  id = @chat_id(name) else {
    @places.remove(name)
    return []
  }

  var chat = copy @chats.at(id)
  chat.remove(name)
  notices = to_each(chat.members, :left(name))
  is_over = chat.members.size < 2
  @chats.put(id, chat)
  @places.remove(name)
  if is_over { notices + @end_chat(id) } else { notices }
}

spec fn parting_notices(leaver: Name, partners: [Name]) -> [Notice] {
  partners.map(to => Notice { to, event: :left(leaver) })
    + if partners.size < 2 { partners.map(to => Notice { to, event: :ended }) } else { [] }
}

pub fn Lounge.say(edit self, speaker: Name, text: Str) -> Spoken {
  // It's addressed to the others in the speaker's chat, and to nobody else.
  claim succeeds == ((old self).chat_id(speaker) is not none)
  claim if succeeds and (old self).chat_id(speaker) is some(id) {
    every name: Name {
      result.notices.any(notice => notice.to == name)
        == (name != speaker and (old self).is_member(name, id))
    }
  }

  id = @chat_id(speaker) else fail Refusal.not_in_chat
  var chat = copy @chats.at(id)
  newly_met = chat.note_speaker(speaker)
  chat.keep_message(speaker, text)
  @chats.put(id, chat)
  Spoken { notices: to_each(chat.others(speaker), :said(speaker, text)), newly_met }
}

// This has no notices. A wish has no effect that anyone can see until the bell.
pub fn Lounge.ask_for_more(edit self, name: Name) {
  claim succeeds == ((old self).chat_id(name) is not none)
  claim every other: Name { @partners(other) == (old self).partners(other) }
  claim @looks_like(old self)

  // It counts for the asker in their own chat, and for nobody else in any chat.
  claim every id: ChatId {
    every other: Name {
      @has_asked(other, id)
        == ((old self).has_asked(other, id) or (other == name and @is_member(name, id)))
    }
  }

  id = @chat_id(name) else fail Refusal.not_in_chat
  var chat = copy @chats.at(id)
  chat.ask_for_more(name)
  @chats.put(id, chat)
}

// ## Rounds

// Whoever isn't in a group goes on waiting.
pub fn Lounge.start_round(
  edit self,
  groups: [List<Name>],
  saved: State,
  now: Moment,
  length: Duration,
) -> List<Notice> {
  // Nobody in a new chat skips anyone else in it.
  claim @adds_only_compatible_chats(old self, saved)

  // Nobody who skips most of those who were waiting gets someone they met in the last 30 days.
  claim @adds_no_forced_repeats(old self, Seating.first(), saved, now)

  // Someone whose chat was extended stays in it, and only those who were waiting get a new one.
  claim @moves_only_the_waiting(old self)

  // Whoever is told of a new chat is in one with just those people.
  claim @has_chats_as_told(result)

  // Each group is told who is in it. The rest are all told the same, whatever the reason.
  claim result == @announcements(groups, length, Seating.first())

  // The late seating will know of everyone who's in a chat, whether it's new or extended.
  claim if @lists_each_chat_once() { @remembers_the_seated() }

  // Whoever the 30 days apply to now will get either no late seat, or one under the same rule.
  claim every name in (old self).waiting() {
    if repeats.is_choosy(name, (old self).waiting(), saved) {
      @late is some(late) and (late.seated.has(name) or late.choosy.has(name))
    }
  }

  @round += 1
  waiting = @waiting()
  notices = @seat(Seating.first(), groups, saved, now, length)
  seated = Set.of(@chatting())
  choosy = waiting.filter(name => not seated.has(name) and repeats.skips_most(name, waiting, saved))
  @late = Frozen.of(Seating { seated, choosy: Set.of(choosy) })
  notices
}

// A round has one late seating, and only if this lounge saw it start.
pub fn Lounge.seat_latecomers(
  edit self,
  groups: [List<Name>],
  saved: State,
  now: Moment,
  length: Duration,
) -> List<Notice> {
  spec before = old self

  // It follows the same rules as the round's start.
  claim @adds_only_compatible_chats(before, saved)
  claim @moves_only_the_waiting(before)
  claim @has_chats_as_told(result)

  // Those who are left out are all told the same, unless they've had their chat for this round.
  claim before.late is some(due) and result == @announcements(groups, length, due)
  claim every notice in result { before.can_seat_late(notice.to) }

  // The 30 days apply to whoever skips most of those waiting now, or did as the round started.
  claim before.late is some(due) and @adds_no_forced_repeats(before, due, saved, now)

  // Nobody gets a second conversation in the round, now or at another late seating.
  claim @seats_nobody_again(before) and @late is none

  // A chat that's under way doesn't change, and its members are told nothing.
  claim every id: ChatId {
    if before.chats.has(id) { @chats.get(id) == before.chats.get(id) }
  }

  claim every notice in result { before.chat_id(notice.to) is none }

  late = @late.take() else panic("no late seating is due")
  @seat(late.value, groups, saved, now, length)
}

fn Lounge.seat(
  edit self,
  seating: Seating,
  groups: [List<Name>],
  saved: State,
  now: Moment,
  length: Duration,
) -> List<Notice> {
  spec before = old self

  claim @adds_only_compatible_chats(before, saved)
  claim @adds_no_forced_repeats(before, seating, saved, now)
  claim @moves_only_the_waiting(before)
  claim @has_chats_as_told(result)
  claim result == @announcements(groups, length, seating)
  claim @has_no_new_wishes(before) and identical(@late, before.late)
  claim every notice in result { before.is_waiting(notice.to) }
  claim every group in groups {
    every name in group { not seating.seated.has(name) }
  }

  claim every id: ChatId {
    if not before.chats.has(id) and @chats.get(id) is some(chat) { groups.has(chat.members) }
  }

  waiting = @waiting()  // This is taken first, since seating a group leaves fewer.
  var notices = List<Notice>()
  for group in groups {
    if not @may_seat(group, seating, waiting, saved, now) {
      panic("the pairing proposed a group that can't meet")
    }

    notices.append(@start_chat(group, length))
  }

  notices + to_each(seating.candidates(@waiting()), :unmatched)
}

// The lounge doesn't trust the pairing, so these are all the checks on a group that it proposes.
// `waiting` is everyone who was waiting as the seating began.
fn Lounge.may_seat(
  self,
  group: [Name],
  seating: Seating,
  waiting: [Name],
  saved: State,
  now: Moment,
) -> Bool {
  2 <= group.size <= 3
    and group.all(name => group.count(other => other == name) == 1)
    and group.all(name => @is_waiting(name) and seating.can_seat(name))
    and not has_skip(group, saved)
    and not repeats.has_forced_repeat(group, waiting, seating.choosy, saved, now)
}

spec fn Lounge.adds_only_compatible_chats(self, before: Lounge, saved: State) -> Bool {
  every id: ChatId {
    @chats.get(id) == before.chats.get(id)
      or (not before.chats.has(id)
        and @chats.get(id) is some(chat)
        and are_compatible(chat.members, saved))
  }
}

spec fn Lounge.adds_no_forced_repeats(
  self,
  before: Lounge,
  seating: Seating,
  saved: State,
  now: Moment,
) -> Bool {
  every id: ChatId {
    if not before.chats.has(id) and @chats.get(id) is some(chat) {
      repeats.is_free_of_forced_repeats(chat.members, before.waiting(), seating.choosy, saved, now)
    }
  }
}

spec fn Lounge.moves_only_the_waiting(self, before: Lounge) -> Bool {
  every name: Name {
    @places.get(name) == before.places.get(name) or before.is_waiting(name)
  }
}

spec fn Lounge.announcements(
  self,
  groups: [List<Name>],
  length: Duration,
  seating: Seating,
) -> [Notice] {
  groups.flat_map(group => introductions(group, length))
    + to_each(seating.candidates(@waiting()), :unmatched)
}

spec fn introductions(group: [Name], length: Duration) -> [Notice] {
  group.map(to => Notice { to, event: :started(group.filter(member => member != to), length) })
}

spec fn Lounge.has_chats_as_told(self, notices: [Notice]) -> Bool {
  every notice in notices {
    if notice.event is :started(others, _) {
      @chat_id(notice.to) is some(id)
        and @chats.get(id) is some(chat)
        and chat.others(notice.to) == others
    }
  }
}

// This is the only way into a chat.
fn Lounge.start_chat(edit self, group: [Name], length: Duration) -> List<Notice> {
  proved require every name in group { @is_waiting(name) }

  claim @chats.get(old @next_id) is some(chat) and chat.members == group
  claim @moves_only_the_waiting(old self)
  claim @has_chats_as_told(result)
  claim result == introductions(group, length)
  claim every name: Name { not @has_asked(name, old @next_id) }
  claim every id: ChatId {
    id == old @next_id or @chats.get(id) == (old self).chats.get(id)
  }

  id = @next_id
  chat = Chat(group)
  place_all(edit @places, group, :chatting(id))
  @chats.put(id, chat)
  @next_id += 1
  group.map(to => Notice { to, event: :started(chat.others(to), length) })
}

fn place_all(edit places: Table<Name, Place>, names: [Name], place: Place?) {
  claim every name: Name {
    places.get(name) == if names.has(name) { place } else { (old places).get(name) }
  }

  for done, name in names {
    invariant every other: Name {
      places.get(other) == if names[..done].has(other) { place } else { (old places).get(other) }
    }

    if place is some(it) { places.put(name, it) } else { places.remove(name) }
  }
}

fn has_skip(group: [Name], saved: State) -> Bool {
  claim result == not are_compatible(group, saved)

  group.any(name => saved.skips_of(name).any(skipped => group.has(skipped)))
}

spec fn are_compatible(group: [Name], saved: State) -> Bool {
  every a in group {
    every b in group { not saved.skips(a, b) }
  }
}

spec fn Lounge.told_to_chat(self, id: ChatId, event: Event) -> [Notice] {
  chat = @chats.get(id) else return []
  chat.members.map(to => Notice { to, event })
}

pub fn Lounge.last_call(self, left: Duration) -> List<Notice> {
  // Everyone in a chat gets the same reminder, whoever has asked.
  claim if @lists_each_chat_once() {
    result == @chats.keys().flat_map(id => @told_to_chat(id, :ending(left)))
  }

  @chats.keys().flat_map(id => to_each(@chats.at(id).members, :ending(left)))
}

// An extended chat lasts until the next round's bell, and its members sit out that round's pairing.
// So a skip that was added during the chat stops it too, and looks as if its owner hadn't asked.
spec fn Lounge.goes_on(self, id: ChatId, saved: State) -> Bool {
  @chats.get(id) is some(chat)
    and chat.members.all(member => chat.has_asked(member))
    and are_compatible(chat.members, saved)
}

// Unless a chat goes on, its members are told just what they would be if nobody had asked.
spec fn Lounge.verdict(self, id: ChatId, saved: State, next_bell: MonotonicTime) -> [Notice] {
  @told_to_chat(id, if @goes_on(id, saved) { :extended(next_bell) } else { :ended })
}

// A Table's `keys` has no claims, so the claims about every chat take this on trust.
spec fn Lounge.lists_each_chat_once(self) -> Bool {
  every id: ChatId { @chats.keys().count_of(id) == Int(@chats.has(id)) }
}

pub fn Lounge.end_round(edit self, saved: State, next_bell: MonotonicTime) -> List<Notice> {
  spec before = old self

  // Every chat goes on exactly if everyone in it asked and none skips another. It keeps its
  // members, and they have to ask again next time.
  claim if before.lists_each_chat_once() {
    every id: ChatId {
      every name: Name {
        @is_member(name, id) == (before.is_member(name, id) and before.goes_on(id, saved))
          and not @has_asked(name, id)
      }
    }
  }

  // Each chat is told its own verdict, and nothing else.
  claim if before.lists_each_chat_once() {
    result == before.chats.keys().flat_map(id => before.verdict(id, saved, next_bell))
  }

  claim every name: Name { @is_waiting(name) == before.is_waiting(name) }

  var notices = List<Notice>()
  ids = @chats.keys()
  for done, id in ids {
    invariant every name: Name { @is_waiting(name) == before.is_waiting(name) }
    invariant if before.lists_each_chat_once() {
      every other: ChatId {
        if ids[..done].has(other) {
          every name: Name {
            @is_member(name, other)
                == (before.is_member(name, other) and before.goes_on(other, saved))
              and not @has_asked(name, other)
          }
        } else {
          @chats.get(other) == before.chats.get(other)
        }
      }
    }

    invariant if before.lists_each_chat_once() {
      notices == ids[..done].flat_map(other => before.verdict(other, saved, next_bell))
    }

    notices.append(@ring_bell(id, saved, next_bell))
  }

  notices
}

fn Lounge.ring_bell(edit self, id: ChatId, saved: State, next_bell: MonotonicTime) -> List<Notice> {
  require @chats.has(id)
  spec before = old self

  claim @chats.has(id) == before.goes_on(id, saved)
  claim if @chats.get(id) is some(chat) { chat.members == before.chats.at(id).members }
  claim every name: Name { not @has_asked(name, id) }
  claim every other: ChatId { other == id or @chats.get(other) == before.chats.get(other) }
  claim result == before.verdict(id, saved, next_bell)
  claim every name: Name { @is_waiting(name) == before.is_waiting(name) }

  var chat = copy @chats.at(id)
  if has_skip(chat.members, saved) or not chat.extend() { return @end_chat(id) }
  @chats.put(id, chat)
  to_each(chat.members, :extended(next_bell))
}

// Its members have to join again for another round, so nobody is paired with an empty chair.
fn Lounge.end_chat(edit self, id: ChatId) -> List<Notice> {
  members = copy @chats.at(id).members
  @chats.remove(id)
  place_all(edit @places, members, none)
  to_each(members, :ended)
}

// This is done at each bell, since someone who has waited this long has probably walked away.
pub fn Lounge.expire_waits(edit self) -> List<Notice> {
  spec before = old self

  // It tells only people who were waiting. They're then idle, and nobody else is moved.
  claim every notice in result { notice.event is :expired and before.is_waiting(notice.to) }
  claim every name: Name {
    is_told = result.any(notice => notice.to == name)
    @places.get(name) == if is_told { none } else { before.places.get(name) }
  }

  names = @waiting().filter(name => @places.at(name) is :waiting(last) and last <= @round)
  place_all(edit @places, names, none)
  to_each(names, :expired)
}
