// Staff record who came, and that keeps the figures that turnout is estimated from.
import error
import json { Json }
import server/http { Request, Response }
import server/verbs { Verbs }
import ./accounts { Employee }
import ./bookings
import ./estimates
import ./predictions
import ./risk { Chance }
import ./state { Booking, database, Slot, State, tally_key }
import ./turnout { Category, Lead }

pub fn add_routes(edit router: http.Router<Text>) {
  router.write("PUT /slots/:slot_id/bookings/:id/attendance", set_attendance)
  router.read("GET /figures", show_figures)
}

// Recording a booking again replaces what was recorded before, in the figures too.
pub fn record(edit state: State, slot_id: Str, id: Str, attended: Bool, now: Moment) -> Booking {
  spec earlier_booking = (old state).bookings.row((slot_id, id))
  spec has_begun = (old state).slots.row(slot_id) is some(tour)
    and (now >= tour.starts or tour.prediction is not none)
  claim succeeds == (earlier_booking is not none and has_begun)
  claim if succeeds and earlier_booking is some(was) {
    result == Booking { ..was, attended }
      and state.bookings.row((slot_id, id)) == result
      and state.bookings.differs_only_at(old state.bookings, (slot_id, id))
  }

  var booking = error.found(state.bookings.get((slot_id, id)))
  slot = state.slots.get(slot_id) else panic("a slot that has bookings isn't removed")
  if not slot.has_begun(now) {
    fail error.conflict("That tour hasn't begun yet.", code: "tour_not_begun")
  }

  // This comes before the figures change, so that a tour is never predicted from its own outcome.
  if slot.prediction is none {
    state.slots.put(slot_id, Slot {
      ..slot,
      prediction: predictions.for_tour(state, slot_id, slot),
    })
  }

  var tally = state.tally(booking.category)
  if booking.attended is some(earlier) { tally.remove(earlier) }
  tally.add(attended)
  state.tallies.put(tally_key(booking.category), tally)

  booking.attended = attended
  state.bookings.put((slot_id, id), booking)
  booking
}

data Attendance is Json { attended: Bool }

fn set_attendance(
  caller: Employee,
  request: Request,
  slot_id: Str,
  id: Str,
  attendance: Attendance,
) -> Response {
  database.write(request, caller, (state, tx) => {
    booking = record(edit state, slot_id, id, attendance.attended, tx.now)
    http.json_of(200, bookings.view(id, booking))
  })
}

data CategoryFigures is Json {
  lead: Lead,
  reconfirmed: Bool,
  attended: Int,
  missed: Int,
  has_enough_history: Bool,
  turnout: Chance,
  turnout_before_tour: Chance,
}

data Figures is Json { categories: List<CategoryFigures> }

fn figures_of(state: State, category: Category) -> CategoryFigures {
  tally = state.tally(category)
  CategoryFigures {
    lead: category.lead,
    reconfirmed: category.reconfirmed,
    attended: tally.attended,
    missed: tally.missed,
    has_enough_history: tally.is_enough(state.policy.min_history),
    turnout: estimates.for_figures(state, category),
    turnout_before_tour: estimates.for_upcoming_tour(state, category),
  }
}

fn show_figures(_: Employee, request: Request) -> Figures {
  database.read(request, state => {
    Figures { categories: turnout.categories.map(category => figures_of(state, category)) }
  })
}
