// What people can do in a chat.
part of lounge

// Returns none unless the person is in a chat.
pub fn Lounge.partners(self, name: Name) -> List<Name>? {
  @chats.at(try @chat_id(name)).others(name)
}

// What someone is told of their chat as they sign in.
pub fn Lounge.recap(self, name: Name) -> List<Event> {
  @chats.at(@chat_id(name) else return []).recap(name)
}

pub fn Lounge.say(edit self, speaker: Name, text: Str) -> Spoken {
  // It's addressed to the others in the speaker's chat, and to nobody else.
  claim succeeds == ((old self).chat_id(speaker) is not none)
  claim if succeeds and (old self).chat_id(speaker) is some(id) {
    every name: Name {
      result.notices.any(notice => notice.to == name)
        == (name != speaker and (old self).is_member(name, id))
    }
  }

  id = @chat_id(speaker) else fail Refusal.not_in_chat
  var chat = copy @chats.at(id)
  newly_met = chat.note_speaker(speaker)
  chat.keep_message(speaker, text)
  @chats.put(id, chat)
  Spoken { notices: to_each(chat.others(speaker), :said(speaker, text)), newly_met }
}

// This has no notices. A wish has no effect that anyone can see until the bell.
pub fn Lounge.ask_for_more(edit self, name: Name) {
  claim succeeds == ((old self).chat_id(name) is not none)
  claim every other: Name { @partners(other) == (old self).partners(other) }
  claim @looks_like(old self)

  // It counts for the asker in their own chat, and for nobody else in any chat.
  claim every id: ChatId {
    every other: Name {
      @has_asked(other, id)
        == ((old self).has_asked(other, id) or (other == name and @is_member(name, id)))
    }
  }

  id = @chat_id(name) else fail Refusal.not_in_chat
  var chat = copy @chats.at(id)
  chat.ask_for_more(name)
  @chats.put(id, chat)
}

// Leaves the chat or stops waiting. A chat ends when one person is left in it.
pub fn Lounge.leave(edit self, name: Name) -> List<Notice> {
  spec before = old self
  spec partners = before.partners(name) else []

  // Only their partners are told. Neither that nor who stays depends on who has asked for more.
  claim result == parting_notices(name, partners)
  claim every other: Name {
    @places.get(other)
      == if other == name or partners == [other] { none } else { before.places.get(other) }
  }

  claim every id: ChatId {
    if before.chat_id(name) != some(id) {
      @chats.get(id) == before.chats.get(id)
    } else if partners.size < 2 {
      not @chats.has(id)
    } else {
      @chats.get(id) is some(chat) and chat.is_without(name, before.chats.at(id))
    }
  }

  id = @chat_id(name) else {
    @places.remove(name)
    return []
  }

  var chat = copy @chats.at(id)
  chat.remove(name)
  notices = to_each(chat.members, :left(name))
  is_over = chat.members.size < 2
  @chats.put(id, chat)
  @places.remove(name)
  if is_over { notices + @end_chat(id) } else { notices }
}

// ## Terms for the claims

spec fn parting_notices(leaver: Name, partners: [Name]) -> [Notice] {
  partners.map(to => Notice { to, event: :left(leaver) })
    + if partners.size < 2 { partners.map(to => Notice { to, event: :ended }) } else { [] }
}
