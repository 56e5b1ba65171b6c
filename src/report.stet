// Compares what was predicted with what happened.
import json { Json }
import server/http { Request }
import server/verbs { Verbs }
import ./accounts { Manager }
import ./risk { Fraction }
import ./state { Booking, database, Prediction, Slot }
import ./turnout { Category, Lead }

pub fn add_routes(edit router: http.Router<Text>) { router.read("GET /report", show) }

data CategoryReport is Json {
  lead: Lead,
  reconfirmed: Bool,
  appointments: Int = 0,
  predicted_arrivals: Fraction = 0,
  actual_arrivals: Int = 0,
}

fn CategoryReport.category(self) -> Category { Category { lead: @lead, reconfirmed: @reconfirmed } }

// An overflow is a tour to which more visitors came than there were guides.
type Report {
  tours: Int = 0,
  tours_awaiting_attendance: Int = 0,
  overflows_awaiting_attendance: Int = 0,
  unattended_awaiting_attendance: Int = 0,
  tours_over_limit: Int = 0,
  predicted_overflows: Fraction = 0,
  actual_overflows: Int = 0,
  unattended_visitors: Int = 0,
  idle_guides: Int = 0,
  categories: List<CategoryReport>,
}
  // No category has two rows.
  // allow(slow-guard): there are eight rows, and the server never reads a report in.
  claim every i, row in @categories {
    every j in 0..i { @categories[j].category() != row.category() }
  }

Report is Json

fn Report.new() -> Report {
  Report {
    categories: turnout.categories.map(it => CategoryReport {
      lead: it.lead,
      reconfirmed: it.reconfirmed,
    }),
  }
}

// Adds a tour that has begun. One that's only partly recorded isn't compared, since staff record
// those who came first, and it would look as if everyone had.
fn Report.add_tour(edit self, slot: Slot, bookings: [Booking]) {
  spec is_awaited = any booking in bookings { booking.attended is none }
  claim if bookings.size == 0 { self == old self }
  claim if is_awaited { @has_counted_waiting(old self, slot, bookings) }
  claim if bookings.size > 0 and not is_awaited {
    slot.prediction is some(saved)
      and @has_compared(old self, slot, bookings, saved)
      and @has_filled_categories(old self, bookings, saved)
  }

  // Whatever is still unrecorded, a known overflow counts exactly once, as does each visitor that
  // it left unattended.
  claim @actual_overflows + @overflows_awaiting_attendance
    == old @actual_overflows
      + old @overflows_awaiting_attendance
      + one_if(came(bookings) > slot.guides)
  claim @unattended_visitors + @unattended_awaiting_attendance
    == old @unattended_visitors
      + old @unattended_awaiting_attendance
      + came(bookings)
      - looked_after(slot, bookings)

  if bookings.is_empty() { return }
  if bookings.any(booking => booking.attended is none) { return @count_waiting(slot, bookings) }
  prediction = slot.prediction else panic("a tour that has attendance has a prediction")
  @compare(slot, bookings, prediction)
  @fill_categories(bookings, prediction)
}

// What the attendance that's been recorded for one tour adds to the totals.
data Outcome { overflows: Int, unattended: Int, idle_guides: Int }

fn outcome_of(slot: Slot, bookings: [Booking]) -> Outcome {
  excess = bookings.count(booking => booking.attended == true) - slot.guides
  if excess > 0 {
    return Outcome { overflows: 1, unattended: excess, idle_guides: 0 }
  }

  Outcome { overflows: 0, unattended: 0, idle_guides: -excess }
}

// Each of the three jobs below comes after the spec function that says what it should do. Those
// count by these, and not by `outcome_of`, so that one slip can't change both.
spec fn came(bookings: [Booking]) -> Int { bookings.count(booking => booking.attended == true) }

// Each guide looks after one visitor, and whoever is left on either side is counted.
spec fn looked_after(slot: Slot, bookings: [Booking]) -> Int { min(came(bookings), slot.guides) }

spec fn one_if(condition: Bool) -> Int {
  if condition { 1 } else { 0 }
}

// Whether this is `earlier` with the tour in the three totals that await attendance, and no others.
spec fn Report.has_counted_waiting(self, earlier: Report, slot: Slot, bookings: [Booking]) -> Bool {
  @tours_awaiting_attendance == earlier.tours_awaiting_attendance + 1
    and @overflows_awaiting_attendance
      == earlier.overflows_awaiting_attendance + one_if(came(bookings) > slot.guides)
    and @unattended_awaiting_attendance
      == earlier.unattended_awaiting_attendance + came(bookings) - looked_after(slot, bookings)
    and self == Report {
      ..earlier,
      tours_awaiting_attendance: @tours_awaiting_attendance,
      overflows_awaiting_attendance: @overflows_awaiting_attendance,
      unattended_awaiting_attendance: @unattended_awaiting_attendance,
    }
}

fn Report.count_waiting(edit self, slot: Slot, bookings: [Booking]) {
  claim @has_counted_waiting(old self, slot, bookings)

  so_far = outcome_of(slot, bookings)
  @tours_awaiting_attendance += 1
  @overflows_awaiting_attendance += so_far.overflows
  @unattended_awaiting_attendance += so_far.unattended
}

// Whether the totals are those of `earlier` with this tour added, as one that's fully recorded.
spec fn Report.has_compared(
  self,
  earlier: Report,
  slot: Slot,
  bookings: [Booking],
  prediction: Prediction,
) -> Bool {
  @tours == earlier.tours + 1
    and @tours_over_limit
      == earlier.tours_over_limit + one_if(prediction.risk > prediction.max_risk)
    and @predicted_overflows.units == earlier.predicted_overflows.units + prediction.risk.units
    and @actual_overflows == earlier.actual_overflows + one_if(came(bookings) > slot.guides)
    and @unattended_visitors
      == earlier.unattended_visitors + came(bookings) - looked_after(slot, bookings)
    and @idle_guides == earlier.idle_guides + slot.guides - looked_after(slot, bookings)
    and @tours_awaiting_attendance == earlier.tours_awaiting_attendance
    and @overflows_awaiting_attendance == earlier.overflows_awaiting_attendance
    and @unattended_awaiting_attendance == earlier.unattended_awaiting_attendance
}

fn Report.compare(edit self, slot: Slot, bookings: [Booking], prediction: Prediction) {
  claim @has_compared(old self, slot, bookings, prediction)

  outcome = outcome_of(slot, bookings)
  @tours += 1
  if prediction.risk > prediction.max_risk { @tours_over_limit += 1 }
  @predicted_overflows += prediction.risk
  @actual_overflows += outcome.overflows
  @unattended_visitors += outcome.unattended
  @idle_guides += outcome.idle_guides
}

// Whether each row is that of `earlier`, with those of these appointments that are in its category.
spec fn Report.has_filled_categories(
  self,
  earlier: Report,
  bookings: [Booking],
  prediction: Prediction,
) -> Bool {
  @categories.size == earlier.categories.size
    and every i, row in @categories { row.adds(earlier.categories[i], bookings, prediction) }
}

spec fn CategoryReport.adds(
  self,
  earlier: CategoryReport,
  bookings: [Booking],
  prediction: Prediction,
) -> Bool {
  category = Category { lead: earlier.lead, reconfirmed: earlier.reconfirmed }
  booked = bookings.count(it => it.category == category)
  arrived = bookings.count(it => it.category == category and it.attended == true)
  chance = prediction.turnout.get(category)?.units else 0
  (@lead, @reconfirmed) == (earlier.lead, earlier.reconfirmed)
    and @appointments == earlier.appointments + booked
    and @predicted_arrivals.units == earlier.predicted_arrivals.units + booked * chance
    and @actual_arrivals == earlier.actual_arrivals + arrived
}

fn Report.fill_categories(edit self, bookings: [Booking], prediction: Prediction) {
  claim @has_filled_categories(old self, bookings, prediction)

  for booking in bookings {
    chance =
      prediction.turnout.get(booking.category) else panic("a prediction covers every booking")
    edit row = @categories.first_where(it => it.category() == booking.category)
      else panic("a report has every category")
    row.appointments += 1
    row.predicted_arrivals += chance
    if booking.attended == true { row.actual_arrivals += 1 }
  }
}

data Period is http.Query { from: Moment?, before: Moment? }

fn show(_: Manager, request: Request, period: Period) -> Report {
  now = Clock.now()
  database.read(request, state => {
    var report = Report()
    for row in state.slots_between(period.from, period.before) {
      slot = row.value()
      if slot.has_begun(now) { report.add_tour(slot, state.bookings_in(row.key())) }
    }

    report
  })
}
