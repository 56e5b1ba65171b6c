// What was expected of a tour that has begun, which the report compares with what happened.
import ./basis
import ./estimates
import ./overbooking_spec { begun_turnout, begun_turnouts }
import ./risk
import ./state { Prediction, Slot, State }

// Returns the prediction that was saved with the tour's first attendance, or else makes it from the
// figures and the policy that the tour began with.
pub fn for_tour(state: State, slot_id: Str, slot: Slot) -> Prediction {
  claim if slot.prediction is some(earlier) { result == earlier }
  claim if slot.prediction is none {
    known = basis.at(state, slot.starts)
    risk.is_risk_of(result.risk, begun_turnouts(known, state, slot_id), slot.guides)
      and result.max_risk == known.policy.max_risk
      and every booking in state.stored_bookings(slot_id) {
        result.turnout.get(booking.category) == begun_turnout(known, booking.category)
      }
  }

  if slot.prediction is some(saved) { return saved }
  began_with = basis.at(state, slot.starts)
  categories = state.bookings_in(slot_id).map(booking => booking.category)
  chances = categories.map(category => estimates.for_begun_tour(began_with, category))
  prove identical(chances, begun_turnouts(began_with, state, slot_id))
  proof risk.is_exact_but_for_rounding_up(chances, slot.guides)
  Prediction {
    risk: risk.of_too_many(chances, slot.guides),
    max_risk: began_with.policy.max_risk,
    turnout: Map.of(
      categories,
      category => (category, estimates.for_begun_tour(began_with, category)),
    ),
  }
}
