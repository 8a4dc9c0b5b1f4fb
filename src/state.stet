// What the relay keeps on disk.
import server/saved_state
import server/store
import ./roster { Name }
import ./web { Meeting }

// A list is only as long as the roster, so it needs no quota.
data SkipList { names: List<Name> = [] }

pub data LastMet { at: Moment }

// A row for each two people who have met, with the lesser name first. None is ever removed.
pub type Pairs = store.Table<(Name, Name), LastMet>

pub type State {
  skip_lists: store.Table<Name, SkipList> = store.Table(),
  pub readonly last_met: Pairs = store.Table(),
  version: store.Table<Int, Int, store.Unsaved> = store.Table(),  // Its only row has the key 0.
}

pub State is store.Tables

pub const database = saved_state.Database<State>.new()

pub fn State.new() -> State { State {} }

pub State is saved_state.Stored {
  fn rules(_before: State, _after: State, edit _tx: saved_state.Tx) {}
}

// ## Skip lists

pub spec fn State.skips(self, owner: Name, other: Name) -> Bool {
  @skip_lists.row(owner) is some(list) and list.names.has(other)
}

// The people whom `owner` skips. Only `owner` may be shown this.
pub fn State.skips_of(self, owner: Name) -> List<Name> {
  claim every other: Name { result.has(other) == @skips(owner, other) }

  @skip_lists.get(owner)?.names else []
}

pub fn State.skip(edit self, owner: Name, other: Name) {
  claim every a: Name {
    every b: Name {
      @skips(a, b) == ((old self).skips(a, b) or (a == owner and b == other))
    }
  }

  var names = @skips_of(owner)
  names.push_unique(other)
  @skip_lists.put(owner, SkipList { names })
}

pub fn State.unskip(edit self, owner: Name, other: Name) {
  claim every a: Name {
    every b: Name {
      @skips(a, b) == ((old self).skips(a, b) and not (a == owner and b == other))
    }
  }

  @skip_lists.put(owner, SkipList { names: @skips_of(owner).filter(name => name != other) })
}

// ## Meetings

pub fn State.meetings(self) -> List<Meeting> {
  @last_met.all().to_list().map((((a, b), last)) => Meeting { a, b, at: last.at })
}

// The latest time that these two met, if they have.
pub fn State.when_met(self, a: Name, b: Name) -> Moment? { @last_met.get(pair_of(a, b))?.at }

// While the relay runs, this goes up whenever a meeting is saved, even between two who had met.
pub fn State.meetings_version(self) -> Int { @version.get(0) else 0 }

pub fn State.record_meetings(edit self, name: Name, others: [Name], at: Moment) {
  // It counts for both people, whichever of them spoke last, and no other meeting changes.
  claim every a: Name {
    every b: Name {
      is_new = (a == name and others.has(b)) or (b == name and others.has(a))
      @when_met(a, b) == if is_new { some(at) } else { (old self).when_met(a, b) }
    }
  }

  claim @meetings_version() > (old self).meetings_version()

  for other in others { @last_met.put(pair_of(name, other), LastMet { at }) }
  @version.put(0, @meetings_version() + 1)
}

fn pair_of(a: Name, b: Name) -> (Name, Name) {
  if a < b { (a, b) } else { (b, a) }
}
