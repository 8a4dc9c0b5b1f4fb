// Who is waiting, and who is talking to whom. Each action returns the notices that it causes.
import shared_state { Table, Visitor }
import ./chat { Chat }
import ./notice { Event, Notice, to_each }
import ./refusal { Refusal }
import ./repeats
import ./roster { Name }
import ./seating { Seating }
import ./state { State }

part lounge/seatings, lounge/proofs

const rounds_per_wait = 2

pub type ChatId = Int
type Place = waiting(last_round: Int) | chatting(ChatId)

pub data Spoken { notices: List<Notice>, newly_met: List<Name> }

pub type Lounge {
  places: Table<Name, Place> = Table(),
  chats: Table<ChatId, Chat> = Table(),
  next_id: ChatId = 0,
  round: Int = 0,                              // how many have started
  pub readonly late: Frozen<Seating>? = none,  // It's frozen, since each command copies it.
}
  claim every id: ChatId {
    if @chats.has(id) { id < @next_id }
  }

  // A person has one place, so they can't be a member of two chats.
  claim every id: ChatId {
    if @chats.get(id) is some(chat) {
      every member in chat.members { @places.get(member) == some(:chatting(id)) }
    }
  }

  // Nobody is left in a chat that has ended, or that they aren't a member of.
  claim every name: Name {
    if @places.get(name) is some(:chatting(id)) { @is_member(name, id) }
  }

  // Nobody gets into a chat except at a seating.
  claim every pub method except [start_round, seat_latecomers] { @has_no_newcomers(old self) }

  // Nothing that people do makes a late seating forget how its round started.
  claim every pub method except [start_round, seat_latecomers] { identical(@late, old @late) }

  // Nothing else counts as asking for more.
  claim every pub method except [ask_for_more] { @has_no_new_wishes(old self) }

  // Only the bell uses a request up.
  claim every pub method except [end_round] { @keeps_wishes(old self) }

pub spec fn Lounge.is_member(self, name: Name, id: ChatId) -> Bool {
  @chats.get(id) is some(chat) and chat.members.has(name)
}

pub spec fn Lounge.has_asked(self, name: Name, id: ChatId) -> Bool {
  @chats.get(id) is some(chat) and chat.has_asked(name)
}

pub spec fn Lounge.has_no_newcomers(self, before: Lounge) -> Bool {
  every id: ChatId {
    every name: Name {
      if @is_member(name, id) { before.is_member(name, id) }
    }
  }
}

spec fn Lounge.has_no_new_wishes(self, before: Lounge) -> Bool {
  every id: ChatId {
    every name: Name {
      if @has_asked(name, id) { before.has_asked(name, id) }
    }
  }
}

spec fn Lounge.keeps_wishes(self, before: Lounge) -> Bool {
  every id: ChatId {
    every name: Name {
      if before.has_asked(name, id) and @is_member(name, id) { @has_asked(name, id) }
    }
  }
}

// Whether the two are the same, apart from who has asked for more, and whom a late seating holds to
// the 30 days, which depends on skips.
pub spec fn Lounge.looks_like(self, other: Lounge) -> Bool {
  @next_id == other.next_id
    and @round == other.round
    and every name: Name { @can_seat_late(name) == other.can_seat_late(name) }
    and every name: Name { @places.get(name) == other.places.get(name) }
    and every id: ChatId { are_alike(@chats.get(id), other.chats.get(id)) }
}

spec fn are_alike(first: Chat?, second: Chat?) -> Bool {
  if first is some(a) { second is some(b) and a.looks_like(b) } else { second is none }
}

pub fn Lounge.new() -> Lounge { Lounge {} }

pub fn Lounge.visit_tables(edit self, edit visitor: Visitor) {
  @places.visit(edit visitor)
  @chats.visit(edit visitor)
}

pub fn Lounge.is_waiting(self, name: Name) -> Bool { @places.get(name) is some(:waiting(_)) }

pub fn Lounge.waiting(self) -> List<Name> {
  claim every name in result { @is_waiting(name) }

  @places.keys_where((_, place) => place is :waiting(_)).sorted()
}

fn Lounge.chat_id(self, name: Name) -> ChatId? {
  if @places.get(name) is some(:chatting(id)) { id } else { none }
}

// Returns none unless the person is in a chat.
pub fn Lounge.partners(self, name: Name) -> List<Name>? {
  @chats.at(try @chat_id(name)).others(name)
}

// What someone is told of their chat as they sign in.
pub fn Lounge.recap(self, name: Name) -> List<Event> {
  @chats.at(@chat_id(name) else return []).recap(name)
}

// ## What people do

pub fn Lounge.join(edit self, name: Name) {
  if @chat_id(name) is not none { fail Refusal.in_chat }
  @places.put(name, :waiting(@round + rounds_per_wait))
}

// Leaves the chat or stops waiting. A chat ends when one person is left in it.
pub fn Lounge.leave(edit self, name: Name) -> List<Notice> {
  spec before = old self
  spec partners = before.partners(name) else []

  // Only their partners are told. Neither that nor who stays depends on who has asked for more.
  claim result == parting_notices(name, partners)
  claim every other: Name {
    @places.get(other)
      == if other == name or partners == [other] { none } else { before.places.get(other) }
  }

  claim every id: ChatId {
    if before.chat_id(name) != some(id) {
      @chats.get(id) == before.chats.get(id)
    } else if partners.size < 2 {
      not @chats.has(id)
    } else {
      @chats.get(id) is some(chat) and chat.is_without(name, before.chats.at(id))
    }
  }

  id = @chat_id(name) else {
    @places.remove(name)
    return []
  }

  var chat = copy @chats.at(id)
  chat.remove(name)
  notices = to_each(chat.members, :left(name))
  is_over = chat.members.size < 2
  @chats.put(id, chat)
  @places.remove(name)
  if is_over { notices + @end_chat(id) } else { notices }
}

spec fn parting_notices(leaver: Name, partners: [Name]) -> [Notice] {
  partners.map(to => Notice { to, event: :left(leaver) })
    + if partners.size < 2 { partners.map(to => Notice { to, event: :ended }) } else { [] }
}

pub fn Lounge.say(edit self, speaker: Name, text: Str) -> Spoken {
  // It's addressed to the others in the speaker's chat, and to nobody else.
  claim succeeds == ((old self).chat_id(speaker) is not none)
  claim if succeeds and (old self).chat_id(speaker) is some(id) {
    every name: Name {
      result.notices.any(notice => notice.to == name)
        == (name != speaker and (old self).is_member(name, id))
    }
  }

  id = @chat_id(speaker) else fail Refusal.not_in_chat
  var chat = copy @chats.at(id)
  newly_met = chat.note_speaker(speaker)
  chat.keep_message(speaker, text)
  @chats.put(id, chat)
  Spoken { notices: to_each(chat.others(speaker), :said(speaker, text)), newly_met }
}

// This has no notices. A wish has no effect that anyone can see until the bell.
pub fn Lounge.ask_for_more(edit self, name: Name) {
  claim succeeds == ((old self).chat_id(name) is not none)
  claim every other: Name { @partners(other) == (old self).partners(other) }
  claim @looks_like(old self)

  // It counts for the asker in their own chat, and for nobody else in any chat.
  claim every id: ChatId {
    every other: Name {
      @has_asked(other, id)
        == ((old self).has_asked(other, id) or (other == name and @is_member(name, id)))
    }
  }

  id = @chat_id(name) else fail Refusal.not_in_chat
  var chat = copy @chats.at(id)
  chat.ask_for_more(name)
  @chats.put(id, chat)
}

// ## Rounds

fn place_all(edit places: Table<Name, Place>, names: [Name], place: Place?) {
  claim every name: Name {
    places.get(name) == if names.has(name) { place } else { (old places).get(name) }
  }

  for done, name in names {
    invariant every other: Name {
      places.get(other) == if names[..done].has(other) { place } else { (old places).get(other) }
    }

    if place is some(it) { places.put(name, it) } else { places.remove(name) }
  }
}

spec fn Lounge.told_to_chat(self, id: ChatId, event: Event) -> [Notice] {
  chat = @chats.get(id) else return []
  chat.members.map(to => Notice { to, event })
}

pub fn Lounge.last_call(self, left: Duration) -> List<Notice> {
  // Everyone in a chat gets the same reminder, whoever has asked.
  claim if @lists_each_chat_once() {
    result == @chats.keys().flat_map(id => @told_to_chat(id, :ending(left)))
  }

  @chats.keys().flat_map(id => to_each(@chats.at(id).members, :ending(left)))
}

// An extended chat lasts until the next round's bell, and its members sit out that round's pairing.
// So a skip that was added during the chat stops it too, and looks as if its owner hadn't asked.
spec fn Lounge.goes_on(self, id: ChatId, saved: State) -> Bool {
  @chats.get(id) is some(chat)
    and chat.members.all(member => chat.has_asked(member))
    and are_compatible(chat.members, saved)
}

// Unless a chat goes on, its members are told just what they would be if nobody had asked.
spec fn Lounge.verdict(self, id: ChatId, saved: State, next_bell: MonotonicTime) -> [Notice] {
  @told_to_chat(id, if @goes_on(id, saved) { :extended(next_bell) } else { :ended })
}

// A Table's `keys` has no claims, so the claims about every chat take this on trust.
spec fn Lounge.lists_each_chat_once(self) -> Bool {
  every id: ChatId { @chats.keys().count_of(id) == Int(@chats.has(id)) }
}

pub fn Lounge.end_round(edit self, saved: State, next_bell: MonotonicTime) -> List<Notice> {
  spec before = old self

  // Every chat goes on exactly if everyone in it asked and none skips another. It keeps its
  // members, and they have to ask again next time.
  claim if before.lists_each_chat_once() {
    every id: ChatId {
      every name: Name {
        @is_member(name, id) == (before.is_member(name, id) and before.goes_on(id, saved))
          and not @has_asked(name, id)
      }
    }
  }

  // Each chat is told its own verdict, and nothing else.
  claim if before.lists_each_chat_once() {
    result == before.chats.keys().flat_map(id => before.verdict(id, saved, next_bell))
  }

  claim every name: Name { @is_waiting(name) == before.is_waiting(name) }

  var notices = List<Notice>()
  ids = @chats.keys()
  for done, id in ids {
    invariant every name: Name { @is_waiting(name) == before.is_waiting(name) }
    invariant if before.lists_each_chat_once() {
      every other: ChatId {
        if ids[..done].has(other) {
          every name: Name {
            @is_member(name, other)
                == (before.is_member(name, other) and before.goes_on(other, saved))
              and not @has_asked(name, other)
          }
        } else {
          @chats.get(other) == before.chats.get(other)
        }
      }
    }

    invariant if before.lists_each_chat_once() {
      notices == ids[..done].flat_map(other => before.verdict(other, saved, next_bell))
    }

    notices.append(@ring_bell(id, saved, next_bell))
  }

  notices
}

fn Lounge.ring_bell(edit self, id: ChatId, saved: State, next_bell: MonotonicTime) -> List<Notice> {
  require @chats.has(id)
  spec before = old self

  claim @chats.has(id) == before.goes_on(id, saved)
  claim if @chats.get(id) is some(chat) { chat.members == before.chats.at(id).members }
  claim every name: Name { not @has_asked(name, id) }
  claim every other: ChatId { other == id or @chats.get(other) == before.chats.get(other) }
  claim result == before.verdict(id, saved, next_bell)
  claim every name: Name { @is_waiting(name) == before.is_waiting(name) }

  var chat = copy @chats.at(id)
  if has_skip(chat.members, saved) or not chat.extend() { return @end_chat(id) }
  @chats.put(id, chat)
  to_each(chat.members, :extended(next_bell))
}

// Its members have to join again for another round, so nobody is paired with an empty chair.
fn Lounge.end_chat(edit self, id: ChatId) -> List<Notice> {
  members = copy @chats.at(id).members
  @chats.remove(id)
  place_all(edit @places, members, none)
  to_each(members, :ended)
}

// This is done at each bell, since someone who has waited this long has probably walked away.
pub fn Lounge.expire_waits(edit self) -> List<Notice> {
  spec before = old self

  // It tells only people who were waiting. They're then idle, and nobody else is moved.
  claim every notice in result { notice.event is :expired and before.is_waiting(notice.to) }
  claim every name: Name {
    is_told = result.any(notice => notice.to == name)
    @places.get(name) == if is_told { none } else { before.places.get(name) }
  }

  names = @waiting().filter(name => @places.at(name) is :waiting(last) and last <= @round)
  place_all(edit @places, names, none)
  to_each(names, :expired)
}
