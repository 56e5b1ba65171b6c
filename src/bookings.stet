// Staff take bookings for visitors.
import json { Json }
import server/http { Created, Reply, Request, Response }
import server/verbs { Verbs }
import ./accounts { Employee }
import ./overbooking
import ./state { Booking, Contact, database, Name, Visitor }
import ./turnout { Lead }

pub fn add_routes(edit router: http.Router<Text>) {
  router.write("POST /slots/:slot_id/bookings", create)
}

pub data BookingView is Json {
  id: Text,
  name: Text,
  contact: Text,
  booked_at: Moment,
  lead: Lead,
  reconfirmed: Bool,
}

pub fn view(id: Str, booking: Booking) -> BookingView {
  BookingView {
    id,
    name: booking.visitor.name,
    contact: booking.visitor.contact,
    booked_at: booking.booked_at,
    lead: booking.category.lead,
    reconfirmed: booking.category.reconfirmed,
  }
}

data NewBooking is Json { name: Name, contact: Contact = "" }

fn create(caller: Employee, request: Request, slot_id: Str, new: NewBooking) -> Response {
  database.write(request, caller, (state, tx) => {
    id = tx.new_id()
    visitor = Visitor { name: new.name, contact: new.contact }
    Created(view(id, overbooking.book(edit state, slot_id, id, visitor, tx.now))).respond()
  })
}
