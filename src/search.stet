// Staff find a visitor's upcoming bookings, without knowing their slots.
import json { Json }
import server/http { Request }
import server/verbs { Verbs }
import ./accounts { Employee }
import ./bookings { PlacedBooking }
import ./slots { PageSize }
import ./spelling { searchable }
import ./state { database, State, Visitor }

pub fn add_routes(edit router: http.Router<Text>) { router.read("GET /bookings", list) }

// `search` is already in its searchable form.
fn matches(visitor: Visitor, search: Str) -> Bool {
  searchable(visitor.name).contains(search) or searchable(visitor.contact).contains(search)
}

// Where a page ended. It doesn't need that booking or its slot to be there still.
data Cursor { starts: Moment, booking_id: Text }

fn Cursor.text(self) -> Text { "{@starts.micros()}_{@booking_id}" }

fn parse_cursor(text: Str) -> Cursor? {
  (micros, rest) = text.cut('_')
  booking_id = try rest
  if booking_id.size != 32 or booking_id.bytes.any(c => c.to_digit(16) is none) { return none }
  Cursor { starts: try Moment.checked_from_micros(try micros.to_int()), booking_id }
}

type SearchText = Text where spelling.has_content(it)

data Wanted is http.Query { search: SearchText, cursor: Text = "", limit: PageSize = 50 }

data Found { bookings: List<PlacedBooking>, next: Text? }
Found is Json { writes_null = true }

fn find(state: State, wanted: Wanted, now: Moment) -> Found {
  search = searchable(wanted.search)
  after = parse_cursor(wanted.cursor) else Cursor { starts: now, booking_id: "" }
  var found = List<PlacedBooking>(), last = ""
  for slot_row in state.slots_between(max(after.starts, now), none) {
    (slot_id, slot) = (slot_row.key(), slot_row.value())
    if slot.has_begun(now) { continue }
    for row in state.bookings.all().under(slot_id) {
      ((_, id), booking) = (row.key(), row.value())
      is_on_earlier_page = slot.starts == after.starts and id <= after.booking_id
      if is_on_earlier_page or not matches(booking.visitor, search) { continue }
      if found.size == wanted.limit { return Found { bookings: found, next: last } }
      found.push(bookings.placed(slot_id, slot, id, booking))
      last = Cursor { starts: slot.starts, booking_id: id }.text()
    }
  }

  Found { bookings: found, next: none }
}

fn list(_: Employee, request: Request, wanted: Wanted) -> Found {
  now = Clock.now()
  database.read(request, state => find(state, wanted, now))
}
