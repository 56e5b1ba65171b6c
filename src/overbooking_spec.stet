// What turnouts and risks should be, and when a slot has room, for the other modules' claims. It's
// written from the stored rows, apart from the code that it judges, so that one slip can't change
// both. The two share only `tally_key` and `lead_of`, which have claims of their own.
import ./risk { Chance }
import ./state { Basis, Slot, State, tally_key }
import ./turnout { Category, Tally }

spec fn history(state: State, category: Category) -> Tally {
  state.tallies.row(tally_key(category)) else Tally { attended: 0, missed: 0 }
}

pub spec fn has_too_little_history(state: State, category: Category) -> Bool {
  tally = state.tallies.row(tally_key(category)) else return true
  tally.attended + tally.missed < state.policy.min_history
}

pub spec fn own_turnout(state: State, category: Category) -> Chance {
  own = history(state, category)
  turnout.share_who_came(own.attended, own.missed, state.policy.min_history)
}

pub spec fn upcoming_turnout(state: State, category: Category) -> Chance {
  if category.reconfirmed { return own_turnout(state, category) }
  own = history(state, category)
  others = history(state, Category { lead: category.lead, reconfirmed: true })
  (attended, missed) = (own.attended + others.attended, own.missed + others.missed)
  max(
    own_turnout(state, category),
    turnout.share_who_came(attended, missed, state.policy.min_history),
  )
}

// The chance that each of a slot's visitors comes, while they may still reconfirm.
pub spec fn upcoming_turnouts(state: State, slot_id: Str) -> [Chance] {
  state.stored_bookings(slot_id).map(booking => upcoming_turnout(state, booking.category))
}

pub spec fn begun_turnout(began_with: Basis, category: Category) -> Chance {
  own = began_with.tallies.get(category) else return 1
  turnout.share_who_came(own.attended, own.missed, began_with.policy.min_history)
}

// The chance that each of a slot's visitors comes, once its tour has begun.
pub spec fn begun_turnouts(began_with: Basis, state: State, slot_id: Str) -> [Chance] {
  state.stored_bookings(slot_id).map(booking => begun_turnout(began_with, booking.category))
}

pub spec fn is_upcoming(slot: Slot, now: Moment) -> Bool {
  now < slot.starts and slot.prediction is none
}

pub spec fn is_acceptable(state: State, turnouts: [Chance], slot: Slot) -> Bool {
  risk.rounded(turnouts, slot.guides + 1) <= state.policy.max_risk.units
}

pub spec fn category_if_booked(slot: Slot, now: Moment) -> Category {
  Category { lead: turnout.lead_of(slot.starts - now), reconfirmed: false }
}

// Whether the slot should take one more booking.
pub spec fn has_room(state: State, slot_id: Str, slot: Slot, now: Moment) -> Bool {
  booked = upcoming_turnouts(state, slot_id)
  is_upcoming(slot, now)
    and slot.guides > 0
    and state.bookings.count_in(:under(slot_id)) < 500
    and is_acceptable(
      state,
      booked + [upcoming_turnout(state, category_if_booked(slot, now))],
      slot,
    )
}

// The slot's turnouts once it has taken `count` more bookings.
pub spec fn with_newcomers(
  state: State,
  slot_id: Str,
  slot: Slot,
  now: Moment,
  count: Int,
) -> [Chance] {
  if count <= 0 { return upcoming_turnouts(state, slot_id) }
  with_newcomers(state, slot_id, slot, now, count - 1)
    + [upcoming_turnout(state, category_if_booked(slot, now))]
}

// Whether the slot should take one more booking, once it has taken `earlier` others.
pub spec fn has_room_after(
  state: State,
  slot_id: Str,
  slot: Slot,
  now: Moment,
  earlier: Int,
) -> Bool {
  is_upcoming(slot, now)
    and slot.guides > 0
    and state.bookings.count_in(:under(slot_id)) + earlier < 500
    and is_acceptable(state, with_newcomers(state, slot_id, slot, now, earlier + 1), slot)
}
