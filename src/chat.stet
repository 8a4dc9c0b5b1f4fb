// One conversation. Who has asked for more time is private to this module, and the only thing that
// other code can learn about it is whether everyone has.
import ./notice { Event }
import ./roster { Name }

const messages_kept = 20

// `audience` is everyone who was in the chat when it was said.
data Message { speaker: Name, text: Text, audience: ProofOnly<List<Name>> }

pub type Chat {
  pub readonly members: List<Name>,
  wishes: List<Name> = [],
  speakers: List<Name> = [],
  messages: List<Frozen<Message>> = [],  // They're frozen, since a change copies them.
}
  // It keeps no message that any of its members wasn't there for.
  claim every message in @messages {
    every member in @members { message.audience.has(member) }
  }

// Whether this person has asked for more time since the chat began or was last extended.
pub spec fn Chat.has_asked(self, name: Name) -> Bool { @wishes.has(name) }

// Whether the two are the same, apart from who has asked.
pub spec fn Chat.looks_like(self, other: Chat) -> Bool {
  @members == other.members and @speakers == other.speakers and identical(@messages, other.messages)
}

pub fn Chat.new(members: [Name]) -> Chat {
  claim every name: Name { not result.has_asked(name) }

  Chat { members: copy members }
}

pub fn Chat.others(self, name: Name) -> List<Name> { @members.filter(member => member != name) }

pub spec fn Chat.is_without(self, name: Name, before: Chat) -> Bool {
  @members == before.others(name)
    and @speakers == before.speakers
    and identical(@messages, before.messages)
}

pub fn Chat.remove(edit self, name: Name) {
  claim every other: Name { @has_asked(other) == (old self).has_asked(other) }

  @members = @others(name)
}

// Returns the people whom the speaker has now met. Two have met once both have spoken, so that a
// greeting to an empty chair doesn't count.
pub fn Chat.note_speaker(edit self, speaker: Name) -> List<Name> {
  claim every name: Name { @has_asked(name) == (old self).has_asked(name) }

  if @speakers.has(speaker) { return [] }
  met = @speakers.filter(name => @members.has(name))
  @speakers.push(speaker)
  met
}

pub fn Chat.keep_message(edit self, speaker: Name, text: Str) {
  @messages.push(Frozen.of(Message { speaker, text, audience: proof_only(@members) }))
  if @messages.size > messages_kept { _ = @messages.remove(0) }
}

// This is the only way to read the messages. The relay can't know what reached someone's old
// connection, so it repeats those that they've been sent.
pub fn Chat.recap(self, name: Name) -> List<Event> {
  proved require @members.has(name)

  // It gives them only messages that they were there for.
  claim every event in result {
    if event is :earlier(speaker, text) {
      any message in @messages {
        message.speaker == speaker and message.text == text and message.audience.has(name)
      }
    }
  }

  earlier = @messages.map(message => Event.earlier(message.speaker, message.text))
  [Event.resumed(@others(name))] + earlier
}

pub fn Chat.ask_for_more(edit self, asker: Name) {
  claim @looks_like(old self)

  // Nobody can ask on someone else's behalf.
  claim every name: Name {
    @has_asked(name) == (name == asker or (old self).has_asked(name))
  }

  @wishes.push_unique(asker)
}

// Returns whether the chat goes on. Everyone has to ask again for the next extension.
pub fn Chat.extend(edit self) -> Bool {
  claim result == every member in @members { (old self).has_asked(member) }
  claim every name: Name { not @has_asked(name) }

  is_mutual = @members.all(member => @wishes.has(member))
  @wishes.clear()
  is_mutual
}
