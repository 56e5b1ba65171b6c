// Each visitor's chance of coming, from the stored figures. Which one to use depends on whether
// their tour has begun.
import ./overbooking_spec { has_too_little_history, upcoming_turnout, own_turnout, begun_turnout }
import ./risk { Chance }
import ./state { Basis, State }
import ./turnout { Category }

// This goes by today's figures, and allows for a reconfirmation that may still come.
pub fn for_upcoming_tour(state: State, category: Category) -> Chance {
  claim result == upcoming_turnout(state, category)
  claim if has_too_little_history(state, category) { result == 1 }
  claim result >= for_figures(state, category)

  min_history = state.policy.min_history
  reconfirmed = state.tally(Category { ..category, reconfirmed: true })
  if category.reconfirmed { return turnout.estimate(reconfirmed, min_history) }
  turnout.estimate_undecided(state.tally(category), reconfirmed, min_history)
}

// This goes by the figures that the tour began with. Nobody can reconfirm any more, so each visitor
// has their own category's turnout.
pub fn for_begun_tour(began_with: Basis, category: Category) -> Chance {
  claim result == begun_turnout(began_with, category)

  tally = began_with.tallies.get(category) else panic("a basis has every category")
  turnout.estimate(tally, began_with.policy.min_history)
}

// Returns the category's own turnout today, which the figures show. It isn't for a slot's risk.
pub fn for_figures(state: State, category: Category) -> Chance {
  claim result == own_turnout(state, category)
  claim if has_too_little_history(state, category) { result == 1 }

  turnout.estimate(state.tally(category), state.policy.min_history)
}
