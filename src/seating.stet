// A round has two seatings: the first as it starts, and a late one. They follow the same rules, and
// differ only in what has happened earlier in the round.
import ./roster { Name }

// It goes by name, so hanging up doesn't undo it.
pub data Seating {
  seated: Set<Name>,  // They've had their conversation for this round, even if it has ended.
  choosy: Set<Name>,  // They weren't seated as the round started, and skipped most of the others.
}

pub fn Seating.first() -> Seating {
  claim result.seated.is_empty() and result.choosy.is_empty()

  Seating { seated: Set(), choosy: Set() }
}

pub fn Seating.can_seat(self, name: Name) -> Bool { not @seated.has(name) }

// Those of the waiting who get either a chat or `unmatched`, in the order given.
pub fn Seating.candidates(self, waiting: [Name]) -> List<Name> {
  // Nobody else is passed over, since a missing `unmatched` could give a skip away.
  claim every name in waiting { result.has(name) == not @seated.has(name) }

  waiting.filter(name => @can_seat(name))
}
