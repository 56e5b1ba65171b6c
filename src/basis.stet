// Keeps the figures and the policy that each tour began with, until it's predicted from them.
//
// Nothing happens as a tour begins, when the server may be stopped. Instead, the first change that
// would alter its basis saves that in `State.bases`. A row there doesn't make a tour count as
// begun, so it can be dropped if the clock turns out to have been fast.
import ./state { Basis, State }
import ./turnout

fn current(state: State) -> Basis {
  Basis {
    policy: state.policy,
    tallies: Map.of(turnout.categories, category => (category, state.tally(category))),
  }
}

// Returns the basis of the tour that starts at this time.
pub fn at(state: State, starts: Moment) -> Basis {
  state.bases.all().from(starts).limit(1).values().first() else current(state)
}

// The store rounds a change's time down to a millisecond. This takes it as the end of that one, so
// that a change made as a tour starts never counts as before it.
pub fn time_of_change(now: Moment) -> Moment { now + 999us }

fn latest_start(state: State, until: Moment) -> Moment? {
  state.slots.all_by(it => it.starts).through(until).reversed().limit(1).values().first()?.starts
}

// Adds to a change whatever keeps it from the tours that have begun, and from no others.
pub fn keep(before: State, edit after: State, now: Moment) {
  changed_at = time_of_change(now)

  // There are only rows this late if the clock was set back, so their tours are upcoming again.
  for starts in after.bases.all().after(changed_at).keys() { after.bases.remove(starts) }

  latest = latest_start(before, changed_at) else return
  began_with = at(before, latest)
  if at(after, latest) != began_with { after.bases.put(latest, began_with) }
}
