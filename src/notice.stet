// What the relay tells people without being asked.
import ./roster { Name }

// `started` and `ending` have the time that was left at the seating or the reminder, so everyone is
// given the same figure, however long the pairing or the sending takes. `extended` has the bell
// itself, since it moves the chat's end, and its figure has to be true even if it's sent late.
pub type Event =
  | started(others: List<Name>, length: Duration)
  | unmatched  // It gives no reason, since the reason may be a skip.
  | expired
  | said(speaker: Name, text: Text)
  | resumed(others: List<Name>)
  | earlier(speaker: Name, text: Text)
  | left(Name)
  | ending(left: Duration)  // Everyone gets the same reminder, whoever has asked for more.
  | extended(bell: MonotonicTime)
  | ended

pub data Notice { to: Name, event: Event }

pub fn to_each(names: [Name], event: Event) -> List<Notice> {
  names.map(to => Notice { to, event })
}
