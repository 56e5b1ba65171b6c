// The stored data, and the rules that every change to it has to pass.
import server/saved_state { Tx }
import server/store
import ./risk { Chance }
import ./turnout { MinHistory }

pub const manager_role = 1

// The manager's choices. Nothing is overbooked until they've said what risk they accept.
pub data Policy { max_risk: Chance = 0, min_history: MinHistory = 20 }

// Each guide looks after one visitor.
pub type Guides = Int where 0 <= it <= 100

// A time at which tours are given.
pub data Slot { starts: Moment, guides: Guides }

pub data SlotIndexes { starts: store.Index<Moment> }

pub SlotIndexes is store.Indexes<Text, Slot> {
  // Two slots at one time would count the same guides twice.
  fn add_keys(edit self, _id: Text, slot: Slot) { @starts.add_unique(slot.starts) }
}

pub type State {
  pub policy: Policy = Policy {},
  pub slots: store.Table<Text, Slot, store.InMemory, SlotIndexes> = store.Table(),
}

pub State is store.Tables

pub const database = saved_state.Database<State>.new()

pub State is saved_state.Stored {
  keeps_members = true

  // If a change breaks one of these, nothing is saved, whichever route made it.
  fn rules(before: State, after: State, edit tx: Tx) {
    // A new table won't compile until it's listed here.
    State { policy, slots: _ } = after

    policy_is_managers = policy == before.policy or tx.role >= manager_role
    tx.guard_rule("only the manager changes the policy", policy_is_managers)
  }
}
