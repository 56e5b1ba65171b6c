// Why a walk over a slot's rows finds just its bookings, and where a new one goes among them.
part of state

type BookingRow = ((Text, Text), Booking)

// Whether these are some of the slot's rows, in the order of their keys.
spec fn are_in_order(state: State, slot_id: Str, rows: [BookingRow]) -> Bool {
  (every j in 0..rows.size {
    every i in 0..j { rows[i].0 < rows[j].0 }
  })
    and every (key, booking) in rows {
      key.0 == slot_id and identical(state.bookings.row(key), some(booking))
    }
}

// There's only one way to list all of a slot's rows in order.
proof fn rows_in_order_are_unique(state: State, slot_id: Str, rows: [BookingRow]) {
  require are_in_order(state, slot_id, rows)
  require every (key, _) in state.bookings.entries() {
    key.0 != slot_id or any row in rows { row.0 == key }
  }

  claim identical(rows.map(row => row.1), state.stored_bookings(slot_id))

  stored = state.bookings.entries().filter(row => row.0.0 == slot_id)
  same_members_sorted(rows, stored, (a, b) => a.0 < b.0)
}

// Whether `id` sorts after those of all the slot's bookings, as one from `tx.new_id()` does.
pub spec fn State.is_newest_id(self, slot_id: Str, id: Str) -> Bool {
  every (key, _) in @bookings.entries() { key.0 != slot_id or key.1 < id }
}

pub proof fn newest_booking_is_last(
  before: State,
  after: State,
  slot_id: Str,
  id: Str,
  booking: Booking,
) {
  require before.is_newest_id(slot_id, id)
  require after.bookings.differs_only_at(before.bookings, (slot_id, id))
  require identical(after.bookings.row((slot_id, id)), some(booking))
  claim identical(after.stored_bookings(slot_id), before.stored_bookings(slot_id) + [booking])

  earlier = before.bookings.entries().filter(row => row.0.0 == slot_id)
  newest: BookingRow = ((slot_id, id), booking)
  rows_in_order_are_unique(after, slot_id, earlier + [newest])
}

pub proof fn other_slots_keep_their_bookings(
  before: State,
  after: State,
  changed: (Text, Text),
  slot_id: Str,
) {
  require after.bookings.differs_only_at(before.bookings, changed) and changed.0 != slot_id
  claim identical(after.stored_bookings(slot_id), before.stored_bookings(slot_id))

  rows_in_order_are_unique(
    after,
    slot_id,
    before.bookings.entries().filter(row => row.0.0 == slot_id),
  )
}
