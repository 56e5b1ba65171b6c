// What each rule in `State.rules` tests of a change, given the data before and after it. They're in
// the order of that list, in state.stet, which says which rule in NOTES.md each one keeps.
import ./overbooking
import ./predictions
import ./state { manager_role, State, tally_key }
import ./turnout

pub fn policy_is_managers(before: State, after: State, role: Int) -> Bool {
  after.policy == before.policy or role >= manager_role
}

// Whoever can add guides can get round the limit. Staff only give a slot its prediction.
pub fn schedule_is_managers(before: State, after: State, role: Int) -> Bool {
  after.slots.all_changes(before.slots, (_, old_slot, slot) => {
    role >= manager_role or (slot?.starts == old_slot?.starts and slot?.guides == old_slot?.guides)
  })
}

pub fn new_booking_is_within_limit(before: State, after: State) -> Bool {
  after.bookings.all_changes(before.bookings, ((slot_id, _), old_booking, _) => {
    old_booking is not none
      or (after.slots.get(slot_id) is some(slot)
        and overbooking.risk_of(after, slot_id, slot) <= after.policy.max_risk)
  })
}

pub fn booked_slot_stays(before: State, after: State) -> Bool {
  after.slots.all_changes(before.slots, (id, _, _) => {
    after.slots.has(id) or after.bookings.count_under(id) == 0
  })
}

pub fn attended_add_up(before: State, after: State) -> Bool {
  after.bookings.totals_match(
    before.bookings,
    key: booking => tally_key(booking.category),
    amount: booking => if booking.attended == true { 1 } else { 0 },
    totals: after.tallies,
    totals_before: before.tallies,
    total: tally => tally.attended,
  )
}

pub fn missed_add_up(before: State, after: State) -> Bool {
  after.bookings.totals_match(
    before.bookings,
    key: booking => tally_key(booking.category),
    amount: booking => if booking.attended == false { 1 } else { 0 },
    totals: after.tallies,
    totals_before: before.tallies,
    total: tally => tally.missed,
  )
}

// The totals above would still match if an appointment were dropped along with its count.
pub fn completed_stay_completed(before: State, after: State) -> Bool {
  after.bookings.all_changes(before.bookings, (_, old_booking, booking) => {
    old_booking?.attended is none
      or (booking?.attended is not none and booking?.category == old_booking?.category)
  })
}

// Otherwise a no-show could be kept out of its category's figures before it's recorded.
pub fn begun_tour_keeps_bookings(before: State, after: State, now: Moment) -> Bool {
  after.bookings.all_changes(before.bookings, ((slot_id, _), old_booking, booking) => {
    booking?.category == old_booking?.category
      or not (before.slots.get(slot_id) is some(slot) and slot.has_begun(now))
  })
}

// A later start would reopen the tour, and other guides would change whether it overflowed.
pub fn begun_tour_keeps_schedule(before: State, after: State, now: Moment) -> Bool {
  after.slots.all_changes(before.slots, (_, old_slot, new_slot) => {
    (some(earlier), some(slot)) = (old_slot, new_slot) else return true
    not earlier.has_begun(now) or (slot.starts, slot.guides) == (earlier.starts, earlier.guides)
  })
}

pub fn lead_is_fixed(before: State, after: State, now: Moment) -> Bool {
  after.bookings.all_changes(before.bookings, ((slot_id, _), old_booking, new_booking) => {
    booking = new_booking else return true
    if old_booking is some(earlier) { return booking.category.lead == earlier.category.lead }
    after.slots.get(slot_id) is some(slot)
      and booking.category.lead == turnout.lead_of(slot.starts - now)
  })
}

// Otherwise its bookings' leads would no longer be how far ahead of it they were made.
pub fn booked_slot_keeps_time(before: State, after: State) -> Bool {
  after.slots.all_changes(before.slots, (id, old_slot, new_slot) => {
    (some(earlier), some(slot)) = (old_slot, new_slot) else return true
    slot.starts == earlier.starts or before.bookings.count_under(id) == 0
  })
}

pub fn attendance_has_prediction(before: State, after: State) -> Bool {
  after.bookings.all_changes(before.bookings, ((slot_id, _), _, booking) => {
    booking?.attended is none or after.slots.get(slot_id)?.prediction is not none
  })
}

pub fn prediction_is_final(before: State, after: State) -> Bool {
  after.slots.all_old_rows(before.slots, slot => slot.prediction is none)
}

// `before` has none of this change's attendance, so no tour is predicted from its own outcome.
pub fn prediction_is_blind(before: State, after: State, now: Moment) -> Bool {
  after.slots.all_changes(before.slots, (id, old_slot, new_slot) => {
    saved = new_slot?.prediction else return true
    old_slot is some(slot)
      and slot.has_begun(now)
      and saved == predictions.for_tour(before, id, slot)
  })
}
