// Works out a slot's risk from the stored bookings and figures, and decides who else it can take.
import error
import ./estimates
import ./overbooking_spec {
  category_if_booked, has_room, has_room_after, has_too_little_history, is_acceptable, is_upcoming,
  upcoming_turnout, upcoming_turnouts, with_newcomers,
}
import ./risk { Chance }
import ./state {
  Booking, Guides, newest_booking_is_last, other_slots_keep_their_bookings, Slot, State, Visitor,
}
import ./turnout { Category }

// A quota on the server's work. Only a limit near 100% or a very low turnout could reach it.
pub const max_bookings = 500

pub type Refusal = tour_begun | no_guides | too_many_bookings | too_risky

pub fn Refusal.to_error(self) -> error.Error {
  match self {
    :tour_begun => error.conflict("That tour has already begun.", code: "tour_begun")
    :no_guides => error.conflict("That slot has no guides.", code: "no_guides")
    :too_many_bookings =>
      error.conflict("A slot holds at most {max_bookings} bookings.", code: "too_many_bookings")
    :too_risky =>
      error.conflict("That would take the slot's risk over the limit.", code: "too_risky")
  }
}

fn chances_of(state: State, bookings: [Booking]) -> List<Chance> {
  claim result.size == bookings.size
  claim every i, booking in bookings {
    result[i] == estimates.for_upcoming_tour(state, booking.category)
  }

  bookings.map(booking => estimates.for_upcoming_tour(state, booking.category))
}

// Returns the risk of a slot that hasn't begun.
pub fn risk_of(state: State, slot_id: Str, slot: Slot) -> Chance {
  claim result.units == risk.rounded(upcoming_turnouts(state, slot_id), slot.guides + 1)
  claim risk.is_risk_of(result, upcoming_turnouts(state, slot_id), slot.guides)

  proof risk.is_exact_but_for_rounding_up(
    chances_of(state, state.bookings_in(slot_id)),
    slot.guides,
  )
  risk.of_too_many(chances_of(state, state.bookings_in(slot_id)), slot.guides)
}

// Without history to go on, overbooking counts as sure to leave someone unattended. So no limit
// below 100% allows it.
pub proof fn overbooking_needs_history(state: State, slot_id: Str, slot: Slot) {
  require state.bookings_in(slot_id).size > slot.guides
  require every booking in state.bookings_in(slot_id) {
    has_too_little_history(state, booking.category)
  }

  claim if risk_of(state, slot_id, slot) returns slot_risk { slot_risk == 1 }

  risk.is_certain_if_too_many_always_come(
    chances_of(state, state.bookings_in(slot_id)),
    slot.guides,
  )
}

// Returns a slot whose guides and bookings can still be changed, or refuses.
pub fn upcoming_slot(state: State, slot_id: Str, now: Moment) -> Slot {
  slot = error.found(state.slots.get(slot_id))
  if slot.has_begun(now) { fail Refusal.tour_begun.to_error() }
  slot
}

fn newcomer(slot: Slot, now: Moment) -> Category {
  Category { lead: turnout.lead_of(slot.starts - now), reconfirmed: false }
}

// Returns the risk that the slot would have if one more booking were made now.
fn risk_with_one_more(state: State, slot_id: Str, slot: Slot, now: Moment) -> Chance {
  spec next = upcoming_turnout(state, category_if_booked(slot, now))
  claim result.units == risk.rounded(upcoming_turnouts(state, slot_id) + [next], slot.guides + 1)

  chances = chances_of(state, state.bookings_in(slot_id))
    + [estimates.for_upcoming_tour(state, newcomer(slot, now))]
  risk.of_too_many(chances, slot.guides)
}

// Returns why the slot can't take a booking, whatever its risk.
fn obstacle(state: State, slot_id: Str, slot: Slot, now: Moment) -> Refusal? {
  if slot.has_begun(now) {
    :tour_begun
  } else if slot.guides == 0 {
    :no_guides
  } else if state.bookings.count_under(slot_id) >= max_bookings {
    :too_many_bookings
  } else {
    none
  }
}

fn is_within_limit(state: State, slot_risk: Chance) -> Bool { slot_risk <= state.policy.max_risk }

// Returns how many bookings in a row the slot would accept now, counting no further than `wanted`.
pub fn places_left(state: State, slot_id: Str, slot: Slot, now: Moment, wanted: Size) -> Size {
  claim result <= wanted
  claim every earlier in 0..result { has_room_after(state, slot_id, slot, now, earlier) }
  claim result == wanted or not has_room_after(state, slot_id, slot, now, result)

  if obstacle(state, slot_id, slot, now) is not none { return 0 }
  next = estimates.for_upcoming_tour(state, newcomer(slot, now))
  var chances = chances_of(state, state.bookings_in(slot_id)), places = 0
  while places < wanted and chances.size < max_bookings {
    invariant identical(chances, with_newcomers(state, slot_id, slot, now, places))

    chances.push(next)
    if not is_within_limit(state, risk.of_too_many(chances, slot.guides)) { break }
    places += 1
  }

  places
}

// Returns the fewest guides that would hold an upcoming slot's bookings within the limit.
pub fn guides_needed(state: State, slot_id: Str) -> Guides? {
  spec booked = upcoming_turnouts(state, slot_id)
  claim if result is some(enough) {
    risk.rounded(booked, enough + 1) <= state.policy.max_risk.units
  }

  claim every fewer: Guides {
    if fewer < (result else 101) {
      risk.rounded(booked, fewer + 1) > state.policy.max_risk.units
    }
  }

  chances = chances_of(state, state.bookings_in(slot_id))
  for guides in 0..=100 {
    if is_within_limit(state, risk.of_too_many(chances, guides)) { return guides }
  }

  none
}

// `closed` means that the next booking would be refused. A slot is `over_limit` if something other
// than a booking has raised its risk past the limit, such as a reconfirmation.
pub type Status = open | closed | over_limit | awaiting_attendance | completed

pub fn status(state: State, slot_id: Str, slot: Slot, now: Moment) -> Status {
  spec is_over_limit = not is_acceptable(state, upcoming_turnouts(state, slot_id), slot)
  spec is_awaited = any booking in state.stored_bookings(slot_id) { booking.attended is none }
  claim (result is :over_limit) == (is_upcoming(slot, now) and is_over_limit)
  claim (result is :open) == has_room(state, slot_id, slot, now)
  claim (result is :awaiting_attendance) == (not is_upcoming(slot, now) and is_awaited)
  claim (result is :completed) == (not is_upcoming(slot, now) and not is_awaited)

  proof risk.another_visitor_never_lowers_it(
    upcoming_turnouts(state, slot_id),
    upcoming_turnout(state, category_if_booked(slot, now)),
    slot.guides + 1,
  )
  if slot.has_begun(now) {
    is_recorded = state.bookings_in(slot_id).all(booking => booking.attended is not none)
    return if is_recorded { :completed } else { :awaiting_attendance }
  }

  if not is_within_limit(state, risk_of(state, slot_id, slot)) { return :over_limit }
  is_open = obstacle(state, slot_id, slot, now) is none
    and is_within_limit(state, risk_with_one_more(state, slot_id, slot, now))
  if is_open { :open } else { :closed }
}

// Adds a booking, or refuses it. It judges the slot as it would be saved, with the booking
// in it, so the caller has to discard the state after a failure, as a change to the store does.
pub fn book(edit state: State, slot_id: Str, id: Str, visitor: Visitor, now: Moment) -> Booking {
  // Rounding depends on the visitors' order, so this is exact only if the newcomer goes last.
  claim if (old state).is_newest_id(slot_id, id) {
    succeeds
      == ((old state).slots.row(slot_id) is some(wanted)
        and has_room(old state, slot_id, wanted, now))
  }

  claim if succeeds {
    state.slots.row(slot_id) is some(booked)
      and result == Booking {
        visitor,
        booked_at: now,
        category: category_if_booked(booked, now),
        attended: none,
      }
      and state.bookings.row((slot_id, id)) == result
      and state.bookings.differs_only_at(old state.bookings, (slot_id, id))
  }

  slot = error.found(state.slots.get(slot_id))
  if obstacle(state, slot_id, slot, now) is some(refusal) { fail refusal.to_error() }
  booking = Booking { visitor, booked_at: now, category: newcomer(slot, now) }
  state.bookings.insert((slot_id, id), booking)
  prove if (old state).is_newest_id(slot_id, id) {
    identical(
      upcoming_turnouts(state, slot_id),
      upcoming_turnouts(old state, slot_id) + [upcoming_turnout(old state, booking.category)],
    )
  } by {
    newest_booking_is_last(old state, state, slot_id, id, booking)
  }

  if not is_within_limit(state, risk_of(state, slot_id, slot)) { fail Refusal.too_risky.to_error() }
  booking
}

// Cancels a booking and books its visitor in another slot, or refuses. As with `book`, the caller
// has to discard the state after a failure.
pub fn move(
  edit state: State,
  slot_id: Str,
  id: Str,
  to: Str,
  new_id: Str,
  now: Moment,
) -> Booking {
  claim if (old state).is_newest_id(to, new_id) {
    succeeds
      == ((old state).bookings.row((slot_id, id)) is not none
        and to != slot_id
        and (old state).slots.row(slot_id) is some(own)
        and is_upcoming(own, now)
        and (old state).slots.row(to) is some(wanted)
        and has_room(old state, to, wanted, now))
  }

  // The old booking has gone, the new one is there, and no other has changed.
  claim if succeeds {
    (old state).bookings.row((slot_id, id)) is some(was)
      and state.slots.row(to) is some(booked)
      and result == Booking {
        visitor: was.visitor,
        booked_at: now,
        category: category_if_booked(booked, now),
        attended: none,
      }
      and state.bookings.row((slot_id, id)) is none
      and (old state).bookings.row((to, new_id)) is none
      and state.bookings.row((to, new_id)) == result
      and every key: (Text, Text) {
        key == (slot_id, id)
          or key == (to, new_id)
          or identical(state.bookings.row(key), (old state).bookings.row(key))
      }
  }

  booking = error.found(state.bookings.get((slot_id, id)))
  _ = error.found(state.slots.get(to))
  if to == slot_id {
    fail error.bad_request("That booking is already in that slot.", code: "same_slot")
  }

  _ = upcoming_slot(state, slot_id, now)
  if booking.attended is not none { panic("a tour that has attendance has begun") }
  state.bookings.remove((slot_id, id))
  proof other_slots_keep_their_bookings(old state, state, (slot_id, id), to)
  book(edit state, to, new_id, booking.visitor, now)
}
