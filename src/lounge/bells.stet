// The end of a round: its reminder, and the bell that extends or ends each chat.
part of lounge

pub fn Lounge.remind(self, left: Duration) -> List<Notice> {
  // Everyone in a chat gets the same reminder, whoever has asked.
  claim if @lists_each_chat_once() {
    result == @chats.keys().flat_map(id => @told_to_chat(id, :ending(left)))
  }

  @chats.keys().flat_map(id => to_each(@chats.at(id).members, :ending(left)))
}

pub fn Lounge.end_round(edit self, saved: State, next_bell: MonotonicTime) -> List<Notice> {
  spec before = old self

  // Every chat goes on exactly if everyone in it asked and none skips another. It keeps its
  // members, and they have to ask again next time.
  claim if before.lists_each_chat_once() {
    every id: ChatId {
      every name: Name {
        @is_member(name, id) == (before.is_member(name, id) and before.goes_on(id, saved))
          and not @has_asked(name, id)
      }
    }
  }

  // Each chat is told its own verdict, and nothing else.
  claim if before.lists_each_chat_once() {
    result == before.chats.keys().flat_map(id => before.verdict(id, saved, next_bell))
  }

  claim every name: Name { @is_waiting(name) == before.is_waiting(name) }

  var notices = List<Notice>()
  ids = @chats.keys()
  for done, id in ids {
    invariant every name: Name { @is_waiting(name) == before.is_waiting(name) }
    invariant if before.lists_each_chat_once() {
      every other: ChatId {
        if ids[..done].has(other) {
          every name: Name {
            @is_member(name, other)
                == (before.is_member(name, other) and before.goes_on(other, saved))
              and not @has_asked(name, other)
          }
        } else {
          @chats.get(other) == before.chats.get(other)
        }
      }
    }

    invariant if before.lists_each_chat_once() {
      notices == ids[..done].flat_map(other => before.verdict(other, saved, next_bell))
    }

    notices.append(@ring_bell(id, saved, next_bell))
  }

  notices
}

fn Lounge.ring_bell(edit self, id: ChatId, saved: State, next_bell: MonotonicTime) -> List<Notice> {
  require @chats.has(id)
  spec before = old self

  claim @chats.has(id) == before.goes_on(id, saved)
  claim if @chats.get(id) is some(chat) { chat.members == before.chats.at(id).members }
  claim every name: Name { not @has_asked(name, id) }
  claim every other: ChatId { other == id or @chats.get(other) == before.chats.get(other) }
  claim result == before.verdict(id, saved, next_bell)
  claim every name: Name { @is_waiting(name) == before.is_waiting(name) }

  var chat = copy @chats.at(id)
  if has_skip(chat.members, saved) or not chat.extend() { return @end_chat(id) }
  @chats.put(id, chat)
  to_each(chat.members, :extended(next_bell))
}

// ## Terms for the claims

spec fn Lounge.told_to_chat(self, id: ChatId, event: Event) -> [Notice] {
  chat = @chats.get(id) else return []
  chat.members.map(to => Notice { to, event })
}

// An extended chat lasts until the next round's bell, and its members sit out that round's pairing.
// So a skip that was added during the chat stops it too, and looks as if its owner hadn't asked.
spec fn Lounge.goes_on(self, id: ChatId, saved: State) -> Bool {
  @chats.get(id) is some(chat)
    and chat.members.all(member => chat.has_asked(member))
    and are_compatible(chat.members, saved)
}

// Unless a chat goes on, its members are told just what they would be if nobody had asked.
spec fn Lounge.verdict(self, id: ChatId, saved: State, next_bell: MonotonicTime) -> [Notice] {
  @told_to_chat(id, if @goes_on(id, saved) { :extended(next_bell) } else { :ended })
}
