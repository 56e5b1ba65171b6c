// Staff take a visitor off the books, by their contact.
import json { Json }
import server/http { Request, Response }
import server/verbs { Verbs }
import ./accounts { Employee }
import ./state { Booking, Contact, database, State, Visitor }

pub fn add_routes(edit router: http.Router<Text>) {
  // A removal is one change, however many bookings share the contact.
  router.with(http.Options { cpu: 30s }, group => group.write("POST /bookings/remove", remove))
}

// Every booking has a name, so this stands in for one that has been erased.
const nobody = Visitor { name: "(removed)", contact: "" }

// Cancels a booking, unless its tour has begun. Then the figures, the prediction and the report
// rest on it, so it only loses its visitor.
fn remove_booking(edit state: State, key: (Text, Text), now: Moment) {
  booking = state.bookings.get(key) else panic("that key came from the table")
  slot = state.slots.get(key.0) else panic("a slot that has bookings isn't removed")
  if booking.attended is not none and slot.prediction is none {
    panic("a tour that has attendance has a prediction")
  }

  if slot.has_begun(now) {
    state.bookings.put(key, Booking { ..booking, visitor: nobody })
  } else {
    state.bookings.remove(key)
  }
}

// Returns how many bookings had the contact.
fn remove_contact(edit state: State, contact: Str, now: Moment) -> Size {
  keys = state.keys_with_contact(contact)
  for key in keys { remove_booking(edit state, key, now) }
  keys.size
}

type GivenContact = Contact where not it.is_blank()

data Wanted is Json { contact: GivenContact }
data Removal is Json { removed: Int }

fn remove(caller: Employee, request: Request, wanted: Wanted) -> Response {
  database.write(request, caller, (state, tx) => {
    http.json_of(200, Removal { removed: remove_contact(edit state, wanted.contact, tx.now) })
  })
}
