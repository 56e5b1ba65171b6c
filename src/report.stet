// Compares what was predicted with what happened.
import json { Json }
import server/http { Request }
import server/verbs { Verbs }
import ./accounts { Manager }
import ./risk { Fraction }
import ./state { Booking, database, Prediction, Slot }
import ./turnout { Category, Lead }

pub fn add_routes(edit router: http.Router<Text>) { router.read("GET /report", show) }

data CategoryReport is Json {
  lead: Lead,
  reconfirmed: Bool,
  appointments: Int = 0,
  predicted_arrivals: Fraction = 0,
  actual_arrivals: Int = 0,
}

// An overflow is a tour to which more visitors came than there were guides.
type Report {
  tours: Int = 0,
  tours_awaiting_attendance: Int = 0,
  overflows_awaiting_attendance: Int = 0,
  unattended_awaiting_attendance: Int = 0,
  tours_over_limit: Int = 0,
  predicted_overflows: Fraction = 0,
  actual_overflows: Int = 0,
  unattended_visitors: Int = 0,
  idle_guides: Int = 0,
  categories: List<CategoryReport>,
}
  // No category has two rows.
  // allow(slow-guard): there are eight rows, and the server never reads a report in.
  claim every i, row in @categories {
    every j in 0..i { @categories[j].category() != row.category() }
  }

Report is Json

fn Report.new() -> Report {
  Report {
    categories: turnout.categories.map(it => CategoryReport {
      lead: it.lead,
      reconfirmed: it.reconfirmed,
    }),
  }
}

spec fn one_if(condition: Bool) -> Int {
  if condition { 1 } else { 0 }
}

// Whether this row is `earlier` with these appointments added, if they're in its category.
spec fn CategoryReport.adds(
  self,
  earlier: CategoryReport,
  bookings: [Booking],
  prediction: Prediction,
) -> Bool {
  category = Category { lead: earlier.lead, reconfirmed: earlier.reconfirmed }
  booked = bookings.count(it => it.category == category)
  came = bookings.count(it => it.category == category and it.attended == true)
  chance = prediction.turnout.get(category)?.units else 0
  (@lead, @reconfirmed) == (earlier.lead, earlier.reconfirmed)
    and @appointments == earlier.appointments + booked
    and @predicted_arrivals.units == earlier.predicted_arrivals.units + booked * chance
    and @actual_arrivals == earlier.actual_arrivals + came
}

// Adds a tour that has begun. One that's only partly recorded isn't compared, since staff record
// those who came first, and it would look as if everyone had.
fn Report.add_tour(edit self, slot: Slot, bookings: [Booking]) {
  spec is_awaited = any booking in bookings { booking.attended is none }
  spec is_compared = bookings.size > 0 and not is_awaited
  spec came = bookings.count(booking => booking.attended == true)
  claim @tours_awaiting_attendance == old @tours_awaiting_attendance + one_if(is_awaited)
  claim if not is_compared {
    self == Report {
      ..old self,
      tours_awaiting_attendance: @tours_awaiting_attendance,
      overflows_awaiting_attendance: @overflows_awaiting_attendance,
      unattended_awaiting_attendance: @unattended_awaiting_attendance,
    }
  }

  claim if is_compared {
    slot.prediction is some(saved)
      and @tours == old @tours + 1
      and @tours_over_limit == old @tours_over_limit + one_if(saved.risk > saved.max_risk)
      and @predicted_overflows.units == old @predicted_overflows.units + saved.risk.units
      and @actual_overflows == old @actual_overflows + one_if(came > slot.guides)
  }

  // Each guide looks after one visitor, and whoever is left on either side is counted.
  spec looked_after = min(came, slot.guides)
  claim if is_compared {
    @unattended_visitors == old @unattended_visitors + came - looked_after
      and @idle_guides == old @idle_guides + slot.guides - looked_after
  }

  // Whatever is still unrecorded, a known overflow counts exactly once, as does each visitor that
  // it left unattended.
  claim @actual_overflows + @overflows_awaiting_attendance
    == old @actual_overflows + old @overflows_awaiting_attendance + one_if(came > slot.guides)
  claim @unattended_visitors + @unattended_awaiting_attendance
    == old @unattended_visitors + old @unattended_awaiting_attendance + came - looked_after

  claim @categories.size == old @categories.size
  claim if is_compared and slot.prediction is some(saved) {
    every i, row in @categories { row.adds((old @categories)[i], bookings, saved) }
  }

  if bookings.is_empty() { return }
  arrived = bookings.count(booking => booking.attended == true)
  if bookings.any(booking => booking.attended is none) {
    @tours_awaiting_attendance += 1
    if arrived > slot.guides {
      @overflows_awaiting_attendance += 1
      @unattended_awaiting_attendance += arrived - slot.guides
    }

    return
  }

  prediction = slot.prediction else panic("a tour that has attendance has a prediction")
  @tours += 1
  @predicted_overflows += prediction.risk
  if prediction.risk > prediction.max_risk { @tours_over_limit += 1 }
  if arrived > slot.guides {
    @actual_overflows += 1
    @unattended_visitors += arrived - slot.guides
  } else {
    @idle_guides += slot.guides - arrived
  }

  for done, booking in bookings {
    invariant every i, it in @categories {
      it.adds((old @categories)[i], bookings[..done], prediction)
    }

    chance =
      prediction.turnout.get(booking.category) else panic("a prediction covers every booking")
    edit row = @categories.first_where(it => it.category() == booking.category)
      else panic("a report has every category")
    row.appointments += 1
    row.predicted_arrivals += chance
    if booking.attended == true { row.actual_arrivals += 1 }
  }
}

fn CategoryReport.category(self) -> Category { Category { lead: @lead, reconfirmed: @reconfirmed } }

data Period is http.Query { from: Moment?, before: Moment? }

fn show(_: Manager, request: Request, period: Period) -> Report {
  now = Clock.now()
  database.read(request, state => {
    var report = Report()
    for row in state.slots_between(period.from, period.before) {
      slot = row.value()
      if slot.has_begun(now) { report.add_tour(slot, state.bookings_in(row.key())) }
    }

    report
  })
}
