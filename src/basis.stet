// Keeps the figures and the policy that each tour began with, until it's predicted from them.
//
// Nothing happens as a tour begins, when the server may be stopped. Instead, the first change that
// would alter its basis saves that in `State.bases`. A row there doesn't make a tour count as
// begun, so it can be dropped if the clock turns out to have been fast.
import ./state { Basis, State }
import ./turnout { Category }

spec fn is_up_to_date(basis: Basis, state: State) -> Bool {
  basis.policy == state.policy
    and every category: Category { basis.tallies.get(category) == state.tally(category) }
}

fn current(state: State) -> Basis {
  claim is_up_to_date(result, state)

  Basis {
    policy: state.policy,
    tallies: Map.of(turnout.categories, category => (category, state.tally(category))),
  }
}

// Returns the key of the row that covers this start.
fn key_for(state: State, starts: Moment) -> Moment? {
  claim if result is some(found) { found >= starts and state.bases.row(found) is not none }
  claim every key: Moment {
    if key >= starts and state.bases.row(key) is not none { result is some(first) and first <= key }
  }

  state.bases.all().from(starts).limit(1).keys().first()
}

// Returns the basis of the tour that starts at this time.
pub fn at(state: State, starts: Moment) -> Basis {
  key = key_for(state, starts) else return current(state)
  state.bases.get(key) else panic("that key came from the table")
}

fn latest_start(state: State, until: Moment) -> Moment? {
  claim if result is some(found) { found <= until }
  claim every id: Text {
    if state.slots.row(id) is some(slot) and slot.starts <= until {
      result is some(latest) and slot.starts <= latest
    }
  }

  state.slots.all_by(it => it.starts).through(until).reversed().limit(1).values().first()?.starts
}

fn drop_after(edit state: State, last: Moment) {
  claim identical(state, State { ..old state, bases: state.bases })
  claim every key: Moment {
    identical(state.bases.row(key), if key <= last { (old state).bases.row(key) } else { none })
  }

  too_late = state.bases.all().after(last).keys()
  for key in too_late {
    invariant every other: Moment {
      identical(state.bases.row(other), (old state).bases.row(other))
        or (other > last and state.bases.row(other) is none)
    }

    state.bases.remove(key)
  }
}

// Adds to a change whatever keeps it from the tours that have begun, and from no others.
pub fn keep(before: State, edit after: State, now: Moment) {
  // Whatever a change does to the other tables, a tour that has begun keeps its basis.
  claim if identical((old after).bases, before.bases) {
    every id: Text {
      if before.slots.row(id) is some(slot) and slot.starts - now < 1ms {
        at(after, slot.starts) == at(before, slot.starts)
      }
    }
  }

  // Any later tour gets the figures and the policy that the change leaves.
  claim every starts: Moment {
    if at(after, starts) returns upcoming { starts - now < 1ms or is_up_to_date(upcoming, after) }
  }

  // The store rounds a change's time down to a millisecond. Taking the end of that one means that a
  // change made as a tour starts never counts as before it.
  changed_at = now + 999us

  // There are only rows this late if the clock was set back, so their tours are upcoming again.
  drop_after(edit after, changed_at)

  latest = latest_start(before, changed_at) else return
  began_with = at(before, latest)
  if at(after, latest) != began_with { after.bases.put(latest, began_with) }
}
