// What the relay keeps on disk.
import server/saved_state
import server/store
import ./roster { Name }

// A list is only as long as the roster, so it needs no quota.
data SkipList { names: List<Name> = [] }

pub type State { skip_lists: store.Table<Name, SkipList> = store.Table() }

pub State is store.Tables

pub const database = saved_state.Database<State>.new()

pub State is saved_state.Stored {
  fn rules(_before: State, _after: State, edit _tx: saved_state.Tx) {}
}

// The people whom `owner` skips. Only `owner` may be shown this.
pub fn State.skips_of(self, owner: Name) -> List<Name> { @skip_lists.get(owner)?.names else [] }

pub fn State.skip(edit self, owner: Name, other: Name) {
  var names = @skips_of(owner)
  names.push_unique(other)
  @skip_lists.put(owner, SkipList { names })
}

pub fn State.unskip(edit self, owner: Name, other: Name) {
  @skip_lists.put(owner, SkipList { names: @skips_of(owner).filter(name => name != other) })
}
