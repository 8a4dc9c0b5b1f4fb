// Who is waiting, and who is talking to whom. This file has what always holds of that, and the
// helpers that its parts share. The actions are in the parts, and return the notices they cause.
import shared_state { Table, Visitor }
import ./chat { Chat }
import ./notice { Event, Notice, to_each }
import ./refusal { Refusal }
import ./repeats
import ./roster { Name }
import ./seating { Seating }
import ./state { State }

part lounge/waits, lounge/chats, lounge/seatings, lounge/bells, lounge/proofs

pub type ChatId = Int
type Place = waiting(last_round: Int) | chatting(ChatId)

pub data Spoken { notices: List<Notice>, newly_met: List<Name> }

pub type Lounge {
  places: Table<Name, Place> = Table(),
  chats: Table<ChatId, Chat> = Table(),
  next_id: ChatId = 0,
  round: Int = 0,                              // how many have started
  pub readonly late: Frozen<Seating>? = none,  // It's frozen, since each command copies it.
}
  claim every id: ChatId {
    if @chats.has(id) { id < @next_id }
  }

  // A person has one place, so they can't be a member of two chats.
  claim every id: ChatId {
    if @chats.get(id) is some(chat) {
      every member in chat.members { @places.get(member) == some(:chatting(id)) }
    }
  }

  // Nobody is left in a chat that has ended, or that they aren't a member of.
  claim every name: Name {
    if @places.get(name) is some(:chatting(id)) { @is_member(name, id) }
  }

  // Nobody gets into a chat except at a seating.
  claim every pub method except [start_round, seat_latecomers] { @has_no_newcomers(old self) }

  // Nothing that people do makes a late seating forget how its round started.
  claim every pub method except [start_round, seat_latecomers] { identical(@late, old @late) }

  // Nothing else counts as asking for more.
  claim every pub method except [ask_for_more] { @has_no_new_wishes(old self) }

  // Only the bell uses a request up.
  claim every pub method except [end_round] { @keeps_wishes(old self) }

pub fn Lounge.new() -> Lounge { Lounge {} }

pub fn Lounge.visit_tables(edit self, edit visitor: Visitor) {
  @places.visit(edit visitor)
  @chats.visit(edit visitor)
}

fn Lounge.chat_id(self, name: Name) -> ChatId? {
  if @places.get(name) is some(:chatting(id)) { id } else { none }
}

// Its members have to join again for another round, so nobody is paired with an empty chair.
fn Lounge.end_chat(edit self, id: ChatId) -> List<Notice> {
  members = copy @chats.at(id).members
  @chats.remove(id)
  place_all(edit @places, members, none)
  to_each(members, :ended)
}

fn place_all(edit places: Table<Name, Place>, names: [Name], place: Place?) {
  claim every name: Name {
    places.get(name) == if names.has(name) { place } else { (old places).get(name) }
  }

  for done, name in names {
    invariant every other: Name {
      places.get(other) == if names[..done].has(other) { place } else { (old places).get(other) }
    }

    if place is some(it) { places.put(name, it) } else { places.remove(name) }
  }
}

// ## Terms for the claims

pub spec fn Lounge.is_member(self, name: Name, id: ChatId) -> Bool {
  @chats.get(id) is some(chat) and chat.members.has(name)
}

pub spec fn Lounge.has_asked(self, name: Name, id: ChatId) -> Bool {
  @chats.get(id) is some(chat) and chat.has_asked(name)
}

pub spec fn Lounge.has_no_newcomers(self, before: Lounge) -> Bool {
  every id: ChatId {
    every name: Name {
      if @is_member(name, id) { before.is_member(name, id) }
    }
  }
}

spec fn Lounge.has_no_new_wishes(self, before: Lounge) -> Bool {
  every id: ChatId {
    every name: Name {
      if @has_asked(name, id) { before.has_asked(name, id) }
    }
  }
}

spec fn Lounge.keeps_wishes(self, before: Lounge) -> Bool {
  every id: ChatId {
    every name: Name {
      if before.has_asked(name, id) and @is_member(name, id) { @has_asked(name, id) }
    }
  }
}

// Whether the two are the same, apart from who has asked for more, and whom a late seating holds to
// the 30 days, which depends on skips.
pub spec fn Lounge.looks_like(self, other: Lounge) -> Bool {
  @next_id == other.next_id
    and @round == other.round
    and every name: Name { @can_seat_late(name) == other.can_seat_late(name) }
    and every name: Name { @places.get(name) == other.places.get(name) }
    and every id: ChatId { are_alike(@chats.get(id), other.chats.get(id)) }
}

spec fn are_alike(first: Chat?, second: Chat?) -> Bool {
  if first is some(a) { second is some(b) and a.looks_like(b) } else { second is none }
}

// A Table's `keys` has no claims, so the claims about every chat take this on trust.
spec fn Lounge.lists_each_chat_once(self) -> Bool {
  every id: ChatId { @chats.keys().count_of(id) == Int(@chats.has(id)) }
}
