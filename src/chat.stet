// One conversation.
import ./roster { Name }

pub type Chat { pub readonly members: List<Name> }

pub fn Chat.new(members: [Name]) -> Chat { Chat { members: copy members } }

pub fn Chat.others(self, name: Name) -> List<Name> { @members.filter(member => member != name) }

pub fn Chat.remove(edit self, name: Name) { @members = @others(name) }
