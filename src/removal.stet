// Staff take a visitor off the books, by their contact.
import json { Json }
import server/http { Request, Response }
import server/verbs { Verbs }
import ./accounts { Employee }
import ./spelling
import ./state { Booking, Contact, database, State, Visitor }

pub fn add_routes(edit router: http.Router<Text>) {
  // A removal is one change, however many bookings share the contact.
  router.with(http.Options { cpu: 30s }, group => group.write("POST /bookings/remove", remove))
}

spec fn has_contact(booking: Booking?, contact: Str) -> Bool {
  booking is some(it)
    and spelling.comparable(contact) != ""
    and spelling.comparable(it.visitor.contact) == spelling.comparable(contact)
}

// Returns the keys of the bookings that have this whole contact, in any slot.
pub fn keys_with_contact(state: State, contact: Str) -> List<(Text, Text)> {
  claim every key: (Text, Text) {
    result.has(key) == has_contact(state.bookings.row(key), contact)
  }

  claim every j, key in result {
    every i in 0..j { result[i] < key }
  }

  claim result.size == state.bookings.entries().count(row => has_contact(row.1, contact))

  keys = state.bookings.all_with_key(it => it.contact, spelling.comparable(contact)).keys()
  spec stored = state.bookings.entries().filter(row => has_contact(row.1, contact))
  prove every key: (Text, Text) {
    keys.has(key) == has_contact(state.bookings.row(key), contact)
  }

  // Without this step, the lemma's condition takes a long search.
  prove every key in keys {
    state.bookings.row(key) is some(booking) and stored.has((key, booking))
  }

  proof same_members_sorted(keys, stored.map(row => row.0), (a, b) => a < b)
  keys
}

// Every booking has a name, so this stands in for one that has been erased.
const nobody = Visitor { name: "(removed)", contact: "" }

// Cancels a booking, unless its tour has begun. Then the figures, the prediction and the report
// rest on it, so it only loses its visitor.
fn remove_booking(edit state: State, key: (Text, Text), now: Moment) {
  booking = state.bookings.get(key) else panic("that key came from the table")
  slot = state.slots.get(key.0) else panic("a slot that has bookings isn't removed")

  // No route saves attendance without a prediction, but the proofs of `State.rules` start from any
  // stored rows. Without this, they can't show that a completed appointment is never deleted.
  if booking.attended is not none and slot.prediction is none {
    panic("a tour that has attendance has a prediction")
  }

  if slot.has_begun(now) {
    state.bookings.put(key, Booking { ..booking, visitor: nobody })
  } else {
    state.bookings.remove(key)
  }
}

// What should be left of a booking whose visitor is taken off the books.
spec fn remains(state: State, key: (Text, Text), now: Moment) -> Booking? {
  (some(booking), some(slot)) = (state.bookings.row(key), state.slots.row(key.0)) else return none
  if now < slot.starts and slot.prediction is none { return none }
  Booking { ..booking, visitor: Visitor { name: "(removed)", contact: "" } }
}

// Returns how many bookings had the contact.
fn remove_contact(edit state: State, contact: Str, now: Moment) -> Size {
  claim result == (old state).bookings.entries().count(row => has_contact(row.1, contact))
  claim every key: (Text, Text) {
    if has_contact((old state).bookings.row(key), contact) {
      state.bookings.row(key) == remains(old state, key, now)
    } else {
      state.bookings.row(key) == (old state).bookings.row(key)
    }
  }

  // No booking is left with the contact, and nothing but bookings has changed.
  claim every key: (Text, Text) { not has_contact(state.bookings.row(key), contact) }
  claim identical(state, State { ..old state, bookings: state.bookings })

  keys = keys_with_contact(state, contact)
  for done, key in keys {
    invariant every other: (Text, Text) {
      if keys[..done].has(other) {
        state.bookings.row(other) == remains(old state, other, now)
      } else {
        state.bookings.row(other) == (old state).bookings.row(other)
      }
    }

    remove_booking(edit state, key, now)
  }

  keys.size
}

type GivenContact = Contact where spelling.has_content(it)

data Wanted is Json { contact: GivenContact }
data Removal is Json { removed: Int }

fn remove(caller: Employee, request: Request, wanted: Wanted) -> Response {
  database.write(request, caller, (state, tx) => {
    http.json_of(200, Removal { removed: remove_contact(edit state, wanted.contact, tx.now) })
  })
}
