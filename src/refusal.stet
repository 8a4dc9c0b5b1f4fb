// Why a command was refused. The client gets "error", the case's name and its explanation.
pub table Refusal | explanation: Str {
  bad_command     | "try help"
  bad_login       | "begin with: login TOKEN"
  bad_text        | "a message can't be empty, or hold control characters"
  too_long        | "a line may have 2,000 bytes"
  no_such_person  | "nobody here has that name"
  yourself        | "that's you"
  in_chat         | "you're in a chat already"
  not_in_chat     | "you aren't in a chat"
  not_allowed     | "only organizers can see the report"
  replaced        | "you have signed in again somewhere else"
  not_saved       | "that may not have been saved, so try it again"
  too_fast        | "wait a moment, and try again"
}

pub fn Refusal.line(self) -> Text { "error {@name}: {@explanation}\n" }
