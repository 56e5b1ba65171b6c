// The lookups that several features share, of the slots in a period and of a slot's bookings. The
// lemmas below them show that a walk finds just those bookings, and where a new one goes.
part of state

pub type SlotsByTime = store.Iter<Text, Slot, store.InMemory, store.ByIndex<Moment>>

// Returns the slots that start in a period, earliest first. Either end may be left open.
pub fn State.slots_between(self, from: Moment?, before: Moment?) -> SlotsByTime {
  earlier = @slots.all_by(it => it.starts).before(before)
  if from is some(first) { earlier.from(first) } else { earlier }
}

// Every booking whose key has this slot's id, in the order of their own ids.
pub spec fn State.stored_bookings(self, slot_id: Str) -> [Booking] {
  @bookings.entries().filter(row => row.0.0 == slot_id).map(row => row.1)
}

pub fn State.bookings_in(self, slot_id: Str) -> List<Booking> {
  claim result.size == @bookings.count_under(slot_id)
  claim identical(result, @stored_bookings(slot_id))

  // This is the walk's `values()`, written out so that the proof can see each row's key.
  var found = List<Booking>()
  spec var rows: [BookingRow] = []
  for row in @bookings.all().under(slot_id) {
    invariant identical(found, rows.map(it => it.1))
    invariant are_in_order(self, slot_id, rows)
    invariant every (key, _) in @bookings.entries() {
      key.0 != slot_id or _rest.rows_left().has(key) or any it in rows { it.0 == key }
    }

    invariant every (key, _) in rows {
      every left, _ in _rest.rows_left() { key < left }
    }

    found.push(row.value())
    spec rows = rows + [(row.key(), row.value())]
  }

  proof rows_in_order_are_unique(self, slot_id, rows)
  found
}

type BookingRow = ((Text, Text), Booking)

// Whether these are some of the slot's rows, in the order of their keys.
spec fn are_in_order(state: State, slot_id: Str, rows: [BookingRow]) -> Bool {
  (every j in 0..rows.size {
    every i in 0..j { rows[i].0 < rows[j].0 }
  })
    and every (key, booking) in rows {
      key.0 == slot_id and identical(state.bookings.row(key), some(booking))
    }
}

// There's only one way to list all of a slot's rows in order.
proof fn rows_in_order_are_unique(state: State, slot_id: Str, rows: [BookingRow]) {
  require are_in_order(state, slot_id, rows)
  require every (key, _) in state.bookings.entries() {
    key.0 != slot_id or any row in rows { row.0 == key }
  }

  claim identical(rows.map(row => row.1), state.stored_bookings(slot_id))

  stored = state.bookings.entries().filter(row => row.0.0 == slot_id)
  same_members_sorted(rows, stored, (a, b) => a.0 < b.0)
}

// Whether `id` sorts after those of all the slot's bookings, as one from `tx.new_id()` does.
pub spec fn State.is_newest_id(self, slot_id: Str, id: Str) -> Bool {
  every (key, _) in @bookings.entries() { key.0 != slot_id or key.1 < id }
}

pub proof fn newest_booking_is_last(
  before: State,
  after: State,
  slot_id: Str,
  id: Str,
  booking: Booking,
) {
  require before.is_newest_id(slot_id, id)
  require after.bookings.differs_only_at(before.bookings, (slot_id, id))
  require identical(after.bookings.row((slot_id, id)), some(booking))
  claim identical(after.stored_bookings(slot_id), before.stored_bookings(slot_id) + [booking])

  earlier = before.bookings.entries().filter(row => row.0.0 == slot_id)
  newest: BookingRow = ((slot_id, id), booking)
  rows_in_order_are_unique(after, slot_id, earlier + [newest])
}

pub proof fn other_slots_keep_their_bookings(
  before: State,
  after: State,
  changed: (Text, Text),
  slot_id: Str,
) {
  require after.bookings.differs_only_at(before.bookings, changed) and changed.0 != slot_id
  claim identical(after.stored_bookings(slot_id), before.stored_bookings(slot_id))

  rows_in_order_are_unique(
    after,
    slot_id,
    before.bookings.entries().filter(row => row.0.0 == slot_id),
  )
}
