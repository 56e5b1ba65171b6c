// What a slot's risk should be and when it has room, for the claims in overbooking.stet. It's
// written from the stored rows, apart from the code that it judges, so that one slip can't change
// both. The two share only `tally_key` and `lead_of`, which have claims of their own.
part of overbooking

spec fn history(state: State, category: Category) -> Tally {
  state.tallies.row(tally_key(category)) else Tally { attended: 0, missed: 0 }
}

spec fn has_too_little_history(state: State, category: Category) -> Bool {
  tally = state.tallies.row(tally_key(category)) else return true
  tally.attended + tally.missed < state.policy.min_history
}

spec fn turnout_at_tour(state: State, category: Category) -> Chance {
  own = history(state, category)
  turnout.share_who_came(own.attended, own.missed, state.policy.min_history)
}

spec fn turnout_ahead(state: State, category: Category) -> Chance {
  if category.reconfirmed { return turnout_at_tour(state, category) }
  own = history(state, category)
  others = history(state, Category { lead: category.lead, reconfirmed: true })
  (attended, missed) = (own.attended + others.attended, own.missed + others.missed)
  max(
    turnout_at_tour(state, category),
    turnout.share_who_came(attended, missed, state.policy.min_history),
  )
}

// The chance that each of a slot's visitors comes, while they may still reconfirm.
spec fn turnouts_ahead(state: State, slot_id: Str) -> [Chance] {
  state.stored_bookings(slot_id).map(booking => turnout_ahead(state, booking.category))
}

spec fn turnout_on(began_with: Basis, category: Category) -> Chance {
  own = began_with.tallies.get(category) else return 1
  turnout.share_who_came(own.attended, own.missed, began_with.policy.min_history)
}

// The chance that each of a slot's visitors comes, once its tour has begun.
spec fn turnouts_on(began_with: Basis, state: State, slot_id: Str) -> [Chance] {
  state.stored_bookings(slot_id).map(booking => turnout_on(began_with, booking.category))
}

spec fn is_upcoming(slot: Slot, now: Moment) -> Bool {
  now < slot.starts and slot.prediction is none
}

spec fn is_acceptable(state: State, turnouts: [Chance], slot: Slot) -> Bool {
  risk.rounded(turnouts, slot.guides + 1) <= state.policy.max_risk.units
}

spec fn category_if_booked(slot: Slot, now: Moment) -> Category {
  Category { lead: turnout.lead_of(slot.starts - now), reconfirmed: false }
}

// Whether the slot should take one more booking.
spec fn has_room(state: State, slot_id: Str, slot: Slot, now: Moment) -> Bool {
  booked = turnouts_ahead(state, slot_id)
  is_upcoming(slot, now)
    and slot.guides > 0
    and state.bookings.count_in(:under(slot_id)) < 500
    and is_acceptable(state, booked + [turnout_ahead(state, category_if_booked(slot, now))], slot)
}

// The slot's turnouts once it has taken `count` more bookings.
spec fn with_newcomers(
  state: State,
  slot_id: Str,
  slot: Slot,
  now: Moment,
  count: Int,
) -> [Chance] {
  if count <= 0 { return turnouts_ahead(state, slot_id) }
  with_newcomers(state, slot_id, slot, now, count - 1)
    + [turnout_ahead(state, category_if_booked(slot, now))]
}

// Whether the slot should take one more booking, once it has taken `earlier` others.
spec fn has_room_after(state: State, slot_id: Str, slot: Slot, now: Moment, earlier: Int) -> Bool {
  is_upcoming(slot, now)
    and slot.guides > 0
    and state.bookings.count_in(:under(slot_id)) + earlier < 500
    and is_acceptable(state, with_newcomers(state, slot_id, slot, now, earlier + 1), slot)
}
