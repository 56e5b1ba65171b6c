// Compares what was predicted with what happened.
import json { Json }
import server/http { Request }
import server/verbs { Verbs }
import ./accounts { Manager }
import ./risk { Fraction }
import ./state { Booking, database, Slot }
import ./turnout { Category, Lead }

pub fn add_routes(edit router: http.Router<Text>) { router.read("GET /report", show) }

data CategoryReport is Json {
  lead: Lead,
  reconfirmed: Bool,
  appointments: Int = 0,
  predicted_arrivals: Fraction = 0,
  actual_arrivals: Int = 0,
}

// An overflow is a tour to which more visitors came than there were guides.
data Report is Json {
  tours: Int = 0,
  tours_awaiting_attendance: Int = 0,
  tours_over_limit: Int = 0,
  predicted_overflows: Fraction = 0,
  actual_overflows: Int = 0,
  unattended_visitors: Int = 0,
  idle_guides: Int = 0,
  categories: List<CategoryReport>,
}

fn Report.new() -> Report {
  Report {
    categories: turnout.categories.map(it => CategoryReport {
      lead: it.lead,
      reconfirmed: it.reconfirmed,
    }),
  }
}

// Adds a tour that has begun. One that's only partly recorded isn't compared, since staff record
// those who came first, and it would look as if everyone had.
fn Report.add_tour(edit self, slot: Slot, bookings: [Booking]) {
  if bookings.is_empty() { return }
  if bookings.any(booking => booking.attended is none) {
    @tours_awaiting_attendance += 1
    return
  }

  prediction = slot.prediction else panic("a tour that has attendance has a prediction")
  arrived = bookings.count(booking => booking.attended == true)
  @tours += 1
  @predicted_overflows += prediction.risk
  if prediction.risk > prediction.max_risk { @tours_over_limit += 1 }
  if arrived > slot.guides {
    @actual_overflows += 1
    @unattended_visitors += arrived - slot.guides
  } else {
    @idle_guides += slot.guides - arrived
  }

  for booking in bookings {
    chance =
      prediction.turnout.get(booking.category) else panic("a prediction covers every booking")
    edit row = @categories.first_where(it => it.category() == booking.category)
      else panic("a report has every category")
    row.appointments += 1
    row.predicted_arrivals += chance
    if booking.attended == true { row.actual_arrivals += 1 }
  }
}

fn CategoryReport.category(self) -> Category { Category { lead: @lead, reconfirmed: @reconfirmed } }

data Period is http.Query { from: Moment?, before: Moment? }

fn show(_: Manager, request: Request, period: Period) -> Report {
  now = Clock.now()
  database.read(request, state => {
    var report = Report()
    for row in state.slots_between(period.from, period.before) {
      slot = row.value()
      if slot.has_begun(now) { report.add_tour(slot, state.bookings_in(row.key())) }
    }

    report
  })
}
