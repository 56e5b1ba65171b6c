// Works out an upcoming slot's risk, and how much room that leaves it. Nothing here edits the data.
import error
import ./estimates
import ./overbooking_spec {
  category_if_booked, has_room, has_room_after, has_too_little_history, is_acceptable, is_upcoming,
  upcoming_turnout, upcoming_turnouts, with_newcomers,
}
import ./risk { Chance }
import ./state { Booking, Guides, Slot, State }
import ./turnout { Category }

// A quota on the server's work. Only a limit near 100% or a very low turnout could reach it.
pub const max_bookings = 500

pub type Refusal = tour_begun | no_guides | too_many_bookings | too_risky

pub fn Refusal.to_error(self) -> error.Error {
  match self {
    :tour_begun => error.conflict("That tour has already begun.", code: "tour_begun")
    :no_guides => error.conflict("That slot has no guides.", code: "no_guides")
    :too_many_bookings =>
      error.conflict("A slot holds at most {max_bookings} bookings.", code: "too_many_bookings")
    :too_risky =>
      error.conflict("That would take the slot's risk over the limit.", code: "too_risky")
  }
}

fn chances_of(state: State, bookings: [Booking]) -> List<Chance> {
  claim result.size == bookings.size
  claim every i, booking in bookings {
    result[i] == estimates.for_upcoming_tour(state, booking.category)
  }

  bookings.map(booking => estimates.for_upcoming_tour(state, booking.category))
}

// Returns the risk of a slot that hasn't begun.
pub fn risk_of(state: State, slot_id: Str, slot: Slot) -> Chance {
  claim result.units == risk.rounded(upcoming_turnouts(state, slot_id), slot.guides + 1)
  claim risk.is_risk_of(result, upcoming_turnouts(state, slot_id), slot.guides)

  proof risk.is_exact_but_for_rounding_up(
    chances_of(state, state.bookings_in(slot_id)),
    slot.guides,
  )
  risk.of_too_many(chances_of(state, state.bookings_in(slot_id)), slot.guides)
}

// Without history to go on, overbooking counts as sure to leave someone unattended. So no limit
// below 100% allows it.
pub proof fn overbooking_needs_history(state: State, slot_id: Str, slot: Slot) {
  require state.bookings_in(slot_id).size > slot.guides
  require every booking in state.bookings_in(slot_id) {
    has_too_little_history(state, booking.category)
  }

  claim if risk_of(state, slot_id, slot) returns slot_risk { slot_risk == 1 }

  risk.is_certain_if_too_many_always_come(
    chances_of(state, state.bookings_in(slot_id)),
    slot.guides,
  )
}

// Returns a slot whose guides and bookings can still be changed, or refuses.
pub fn upcoming_slot(state: State, slot_id: Str, now: Moment) -> Slot {
  slot = error.found(state.slots.get(slot_id))
  if slot.has_begun(now) { fail Refusal.tour_begun.to_error() }
  slot
}

// Returns the category of a booking that's made now.
pub fn newcomer(slot: Slot, now: Moment) -> Category {
  Category { lead: turnout.lead_of(slot.starts - now), reconfirmed: false }
}

// Returns why the slot can't take a booking, whatever its risk.
pub fn obstacle(state: State, slot_id: Str, slot: Slot, now: Moment) -> Refusal? {
  if slot.has_begun(now) {
    :tour_begun
  } else if slot.guides == 0 {
    :no_guides
  } else if state.bookings.count_under(slot_id) >= max_bookings {
    :too_many_bookings
  } else {
    none
  }
}

pub fn is_within_limit(state: State, slot_risk: Chance) -> Bool {
  slot_risk <= state.policy.max_risk
}

// Returns how many bookings in a row the slot would accept now, counting no further than `wanted`.
pub fn places_left(state: State, slot_id: Str, slot: Slot, now: Moment, wanted: Size) -> Size {
  claim result <= wanted
  claim every earlier in 0..result { has_room_after(state, slot_id, slot, now, earlier) }
  claim result == wanted or not has_room_after(state, slot_id, slot, now, result)

  if obstacle(state, slot_id, slot, now) is not none { return 0 }
  next = estimates.for_upcoming_tour(state, newcomer(slot, now))
  var chances = chances_of(state, state.bookings_in(slot_id)), places = 0
  while places < wanted and chances.size < max_bookings {
    invariant identical(chances, with_newcomers(state, slot_id, slot, now, places))

    chances.push(next)
    if not is_within_limit(state, risk.of_too_many(chances, slot.guides)) { break }
    places += 1
  }

  places
}

// Returns the fewest guides that would hold an upcoming slot's bookings within the limit.
pub fn guides_needed(state: State, slot_id: Str) -> Guides? {
  spec booked = upcoming_turnouts(state, slot_id)
  claim if result is some(enough) {
    risk.rounded(booked, enough + 1) <= state.policy.max_risk.units
  }

  claim every fewer: Guides {
    if fewer < (result else 101) {
      risk.rounded(booked, fewer + 1) > state.policy.max_risk.units
    }
  }

  chances = chances_of(state, state.bookings_in(slot_id))
  for guides in 0..=100 {
    if is_within_limit(state, risk.of_too_many(chances, guides)) { return guides }
  }

  none
}

// `closed` means that the next booking would be refused. A slot is `over_limit` if something other
// than a booking has raised its risk past the limit, such as a reconfirmation.
pub type Status = open | closed | over_limit | awaiting_attendance | completed

pub fn status(state: State, slot_id: Str, slot: Slot, now: Moment) -> Status {
  spec is_over_limit = not is_acceptable(state, upcoming_turnouts(state, slot_id), slot)
  spec is_awaited = any booking in state.stored_bookings(slot_id) { booking.attended is none }
  claim (result is :over_limit) == (is_upcoming(slot, now) and is_over_limit)
  claim (result is :open) == has_room(state, slot_id, slot, now)
  claim (result is :awaiting_attendance) == (not is_upcoming(slot, now) and is_awaited)
  claim (result is :completed) == (not is_upcoming(slot, now) and not is_awaited)

  proof risk.another_visitor_never_lowers_it(
    upcoming_turnouts(state, slot_id),
    upcoming_turnout(state, category_if_booked(slot, now)),
    slot.guides + 1,
  )
  if slot.has_begun(now) {
    is_recorded = state.bookings_in(slot_id).all(booking => booking.attended is not none)
    return if is_recorded { :completed } else { :awaiting_attendance }
  }

  if not is_within_limit(state, risk_of(state, slot_id, slot)) { return :over_limit }
  if places_left(state, slot_id, slot, now, wanted: 1) == 1 { :open } else { :closed }
}
