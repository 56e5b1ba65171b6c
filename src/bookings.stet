// Staff take, reconfirm and cancel bookings for visitors.
import error
import format
import json { Json }
import server/http { Created, Reply, Request, Response }
import server/verbs { Verbs }
import ./accounts { Employee }
import ./overbooking { Refusal }
import ./overbooking_spec { category_if_booked, has_room, upcoming_turnout, upcoming_turnouts }
import ./state { Booking, Contact, database, Name, newest_booking_is_last, Slot, State, Visitor }
import ./turnout { Lead }

pub fn add_routes(edit router: http.Router<Text>) {
  router.read("GET /slots/:slot_id/bookings", list)
  router.write("POST /slots/:slot_id/bookings", create)
  router.write("PATCH /slots/:slot_id/bookings/:id", set_reconfirmed)
  router.write("DELETE /slots/:slot_id/bookings/:id", cancel)
}

pub data BookingView {
  id: Text,
  name: Text,
  contact: Text,
  booked_at: Moment,
  lead: Lead,
  reconfirmed: Bool,
  attended: Bool?,
}

pub BookingView is Json { writes_null = true }

pub fn view(id: Str, booking: Booking) -> BookingView {
  BookingView {
    id,
    name: booking.visitor.name,
    contact: booking.visitor.contact,
    booked_at: booking.booked_at,
    lead: booking.category.lead,
    reconfirmed: booking.category.reconfirmed,
    attended: booking.attended,
  }
}

// A booking along with its slot, for a caller who didn't name that in the path.
pub data PlacedBooking { booking: format.Flat<BookingView>, slot: Text, starts: Moment }
pub PlacedBooking is Json { writes_null = true }

pub fn placed(slot_id: Str, slot: Slot, id: Str, booking: Booking) -> PlacedBooking {
  PlacedBooking { booking: format.Flat(view(id, booking)), slot: slot_id, starts: slot.starts }
}

data BookingList is Json { bookings: List<BookingView> }

fn list(_: Employee, request: Request, slot_id: Str) -> BookingList {
  database.read(request, state => {
    _ = error.found(state.slots.get(slot_id))
    rows = state.bookings.all().under(slot_id).to_list()
    BookingList { bookings: rows.map((((_, id), booking)) => view(id, booking)) }
  })
}

// Adds a booking, or refuses it. It judges the slot as it would be saved, with the booking
// in it, so the caller has to discard the state after a failure, as a change to the store does.
pub fn book(edit state: State, slot_id: Str, id: Str, visitor: Visitor, now: Moment) -> Booking {
  // Rounding depends on the visitors' order, so this is exact only if the newcomer goes last.
  claim if (old state).is_newest_id(slot_id, id) {
    succeeds
      == ((old state).slots.row(slot_id) is some(wanted)
        and has_room(old state, slot_id, wanted, now))
  }

  claim if succeeds {
    state.slots.row(slot_id) is some(booked)
      and result == Booking {
        visitor,
        booked_at: now,
        category: category_if_booked(booked, now),
        attended: none,
      }
      and state.bookings.row((slot_id, id)) == result
      and state.bookings.differs_only_at(old state.bookings, (slot_id, id))
  }

  slot = error.found(state.slots.get(slot_id))
  if overbooking.obstacle(state, slot_id, slot, now) is some(refusal) { fail refusal.to_error() }
  booking = Booking { visitor, booked_at: now, category: overbooking.newcomer(slot, now) }
  state.bookings.insert((slot_id, id), booking)
  prove if (old state).is_newest_id(slot_id, id) {
    identical(
      upcoming_turnouts(state, slot_id),
      upcoming_turnouts(old state, slot_id) + [upcoming_turnout(old state, booking.category)],
    )
  } by {
    newest_booking_is_last(old state, state, slot_id, id, booking)
  }

  slot_risk = overbooking.risk_of(state, slot_id, slot)
  if not overbooking.is_within_limit(state, slot_risk) { fail Refusal.too_risky.to_error() }
  booking
}

data NewBooking is Json { name: Name, contact: Contact = "" }

fn create(caller: Employee, request: Request, slot_id: Str, new: NewBooking) -> Response {
  database.write(request, caller, (state, tx) => {
    id = tx.new_id()
    visitor = Visitor { name: new.name, contact: new.contact }
    Created(view(id, book(edit state, slot_id, id, visitor, tx.now))).respond()
  })
}

// Returns a booking that can still be reconfirmed, moved or canceled, or refuses. Once the tour has
// begun it's too late, or a no-show could be kept out of its category's figures.
pub fn upcoming_booking(state: State, slot_id: Str, id: Str, now: Moment) -> Booking {
  booking = error.found(state.bookings.get((slot_id, id)))
  _ = overbooking.upcoming_slot(state, slot_id, now)

  // No route saves attendance for an upcoming tour, but the proofs of `State.rules` start from any
  // stored rows. Without this, they can't show that a completed appointment is left alone.
  if booking.attended is not none { panic("a tour that has attendance has begun") }
  booking
}

data Reconfirmation is Json { reconfirmed: Bool }

// This is saved even if it puts the slot over the limit, since refusing it would only hide the
// risk.
fn set_reconfirmed(
  caller: Employee,
  request: Request,
  slot_id: Str,
  id: Str,
  answer: Reconfirmation,
) -> Response {
  database.write(request, caller, (state, tx) => {
    var booking = upcoming_booking(state, slot_id, id, tx.now)
    booking.category.reconfirmed = answer.reconfirmed
    state.bookings.put((slot_id, id), booking)
    http.json_of(200, view(id, booking))
  })
}

fn cancel(caller: Employee, request: Request, slot_id: Str, id: Str) -> Response {
  database.write(request, caller, (state, tx) => {
    _ = upcoming_booking(state, slot_id, id, tx.now)
    state.bookings.remove((slot_id, id))
    http.empty(204)
  })
}
