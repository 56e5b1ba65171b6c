// The stored data, and the rules that every change to it has to pass.
import server/saved_state { Tx }
import server/store

pub const manager_role = 1

// Each guide looks after one visitor.
pub type Guides = Int where 0 <= it <= 100

// A time at which tours are given.
pub data Slot { starts: Moment, guides: Guides }

pub data SlotIndexes { starts: store.Index<Moment> }

pub SlotIndexes is store.Indexes<Text, Slot> {
  // Two slots at one time would count the same guides twice.
  fn add_keys(edit self, _id: Text, slot: Slot) { @starts.add_unique(slot.starts) }
}

pub type State { pub slots: store.Table<Text, Slot, store.InMemory, SlotIndexes> = store.Table() }
pub State is store.Tables

pub const database = saved_state.Database<State>.new()

pub State is saved_state.Stored {
  keeps_members = true

  fn rules(_before: State, after: State, edit _tx: Tx) {
    // A new table won't compile until it's listed here.
    State { slots: _ } = after
  }
}
