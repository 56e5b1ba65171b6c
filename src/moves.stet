// Staff move a visitor to another slot, in one step.
import error
import json { Json }
import server/http { Created, Reply, Request, Response }
import server/verbs { Verbs }
import ./accounts { Employee }
import ./bookings
import ./overbooking_spec { category_if_booked, has_room, is_upcoming }
import ./state { Booking, database, other_slots_keep_their_bookings, State }

pub fn add_routes(edit router: http.Router<Text>) {
  router.write("POST /slots/:slot_id/bookings/:id/move", create)
}

// Cancels a booking and books its visitor in another slot, or refuses. As with `bookings.book`, the
// caller has to discard the state after a failure.
pub fn move(
  edit state: State,
  slot_id: Str,
  id: Str,
  to: Str,
  new_id: Str,
  now: Moment,
) -> Booking {
  claim if (old state).is_newest_id(to, new_id) {
    succeeds
      == ((old state).bookings.row((slot_id, id)) is not none
        and to != slot_id
        and (old state).slots.row(slot_id) is some(own)
        and is_upcoming(own, now)
        and (old state).slots.row(to) is some(wanted)
        and has_room(old state, to, wanted, now))
  }

  // The old booking has gone, the new one is there, and no other has changed.
  claim if succeeds {
    (old state).bookings.row((slot_id, id)) is some(was)
      and state.slots.row(to) is some(booked)
      and result == Booking {
        visitor: was.visitor,
        booked_at: now,
        category: category_if_booked(booked, now),
        attended: none,
      }
      and state.bookings.row((slot_id, id)) is none
      and (old state).bookings.row((to, new_id)) is none
      and state.bookings.row((to, new_id)) == result
      and every key: (Text, Text) {
        key == (slot_id, id)
          or key == (to, new_id)
          or identical(state.bookings.row(key), (old state).bookings.row(key))
      }
  }

  // The order of these refusals is part of the API, and README.md gives it.
  _ = error.found(state.bookings.get((slot_id, id)))
  _ = error.found(state.slots.get(to))
  if to == slot_id {
    fail error.bad_request("That booking is already in that slot.", code: "same_slot")
  }

  booking = bookings.upcoming_booking(state, slot_id, id, now)
  state.bookings.remove((slot_id, id))
  proof other_slots_keep_their_bookings(old state, state, (slot_id, id), to)
  bookings.book(edit state, to, new_id, booking.visitor, now)
}

data Destination is Json { to: Text }

fn create(
  caller: Employee,
  request: Request,
  slot_id: Str,
  id: Str,
  wanted: Destination,
) -> Response {
  database.write(request, caller, (state, tx) => {
    new_id = tx.new_id()
    booking = move(edit state, slot_id, id, wanted.to, new_id, tx.now)
    slot = state.slots.get(wanted.to) else panic("that slot has just taken a booking")
    Created(bookings.placed(wanted.to, slot, new_id, booking)).respond()
  })
}
