// Staff take, reconfirm, move and cancel bookings for visitors.
import error
import format
import json { Json }
import server/http { Created, Reply, Request, Response }
import server/verbs { Verbs }
import ./accounts { Employee }
import ./overbooking
import ./state { Booking, Contact, database, Name, Slot, State, Visitor }
import ./turnout { Lead }

pub fn add_routes(edit router: http.Router<Text>) {
  router.read("GET /slots/:slot_id/bookings", list)
  router.write("POST /slots/:slot_id/bookings", create)
  router.write("PATCH /slots/:slot_id/bookings/:id", set_reconfirmed)
  router.write("DELETE /slots/:slot_id/bookings/:id", cancel)
  router.write("POST /slots/:slot_id/bookings/:id/move", move)
}

pub data BookingView {
  id: Text,
  name: Text,
  contact: Text,
  booked_at: Moment,
  lead: Lead,
  reconfirmed: Bool,
  attended: Bool?,
}

pub BookingView is Json { writes_null = true }

pub fn view(id: Str, booking: Booking) -> BookingView {
  BookingView {
    id,
    name: booking.visitor.name,
    contact: booking.visitor.contact,
    booked_at: booking.booked_at,
    lead: booking.category.lead,
    reconfirmed: booking.category.reconfirmed,
    attended: booking.attended,
  }
}

// A booking along with its slot, for a caller who didn't name that in the path.
pub data PlacedBooking { booking: format.Flat<BookingView>, slot: Text, starts: Moment }
pub PlacedBooking is Json { writes_null = true }

pub fn placed(slot_id: Str, slot: Slot, id: Str, booking: Booking) -> PlacedBooking {
  PlacedBooking { booking: format.Flat(view(id, booking)), slot: slot_id, starts: slot.starts }
}

data BookingList is Json { bookings: List<BookingView> }

fn list(_: Employee, request: Request, slot_id: Str) -> BookingList {
  database.read(request, state => {
    _ = error.found(state.slots.get(slot_id))
    rows = state.bookings.all().under(slot_id).to_list()
    BookingList { bookings: rows.map((((_, id), booking)) => view(id, booking)) }
  })
}

data NewBooking is Json { name: Name, contact: Contact = "" }

fn create(caller: Employee, request: Request, slot_id: Str, new: NewBooking) -> Response {
  database.write(request, caller, (state, tx) => {
    id = tx.new_id()
    visitor = Visitor { name: new.name, contact: new.contact }
    Created(view(id, overbooking.book(edit state, slot_id, id, visitor, tx.now))).respond()
  })
}

// Returns a booking that can still be reconfirmed or canceled, or refuses. Once the tour has begun
// it's too late, or a no-show could be kept out of its category's figures.
fn upcoming_booking(state: State, slot_id: Str, id: Str, now: Moment) -> Booking {
  booking = error.found(state.bookings.get((slot_id, id)))
  _ = overbooking.upcoming_slot(state, slot_id, now)
  if booking.attended is not none { panic("a tour that has attendance has begun") }
  booking
}

data Reconfirmation is Json { reconfirmed: Bool }

// This is saved even if it puts the slot over the limit, since refusing it would only hide the
// risk.
fn set_reconfirmed(
  caller: Employee,
  request: Request,
  slot_id: Str,
  id: Str,
  answer: Reconfirmation,
) -> Response {
  database.write(request, caller, (state, tx) => {
    var booking = upcoming_booking(state, slot_id, id, tx.now)
    booking.category.reconfirmed = answer.reconfirmed
    state.bookings.put((slot_id, id), booking)
    http.json_of(200, view(id, booking))
  })
}

fn cancel(caller: Employee, request: Request, slot_id: Str, id: Str) -> Response {
  database.write(request, caller, (state, tx) => {
    _ = upcoming_booking(state, slot_id, id, tx.now)
    state.bookings.remove((slot_id, id))
    http.empty(204)
  })
}

data Destination is Json { to: Text }

fn move(
  caller: Employee,
  request: Request,
  slot_id: Str,
  id: Str,
  wanted: Destination,
) -> Response {
  database.write(request, caller, (state, tx) => {
    new_id = tx.new_id()
    booking = overbooking.move(edit state, slot_id, id, wanted.to, new_id, tx.now)
    slot = state.slots.get(wanted.to) else panic("that slot has just taken a booking")
    Created(placed(wanted.to, slot, new_id, booking)).respond()
  })
}
