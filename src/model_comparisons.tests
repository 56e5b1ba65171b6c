// Compares what the server shows with what the plain model says that it should.
import random
import time
import server/scenarios { Reply, TestClient }
import ./gym { id_of, texts_at }
import ./model { Model, Visit }

fn is_near(reply: Reply, field: Str, expected: F64) -> Bool {
  reply.json_at(field).to_float() is some(shown) and (shown - expected).abs() < 1e-7
}

fn expect_same_figures(model: Model, meg: TestClient) {
  figures = meg.get("/figures")
  for row in 0..8 {
    alike = model.visits.filter(visit => visit.row() == row)
    expect figures.int_at("categories.{row}.attended") == alike.count(visit => visit.came == true)
    expect figures.int_at("categories.{row}.missed") == alike.count(visit => visit.came == false)
    is_enough = alike.count(visit => visit.came is not none) >= model.min_history
    expect figures.json_at("categories.{row}.has_enough_history") == "{is_enough}"

    sample = Visit { path: "", tour: 0, lead: row / 2, reconfirmed: row % 2 == 1 }
    expect is_near(figures, "categories.{row}.turnout", model.own_chance(sample))
    expect is_near(figures, "categories.{row}.turnout_before_tour", model.chance(sample))
  }
}

fn expect_same_tour(model: Model, meg: TestClient, tour: Int) {
  shown = meg.get(model.tours[tour].path)
  expect shown.int_at("guides") == model.tours[tour].guides
  expect shown.int_at("booked") == model.visits_to(tour).size
  expect shown.int_at("arrived") == model.arrivals(tour)
  if model.is_upcoming(tour) {
    expect is_near(shown, "risk", model.risk(tour))
    expect (shown.text_at("status") == "over_limit") == (model.risk(tour) > model.limit)
  } else {
    expect is_near(shown, "risk", model.forecast(tour).risk)
    expect shown.text_at("status")
      == if model.is_recorded(tour) { "completed" } else { "awaiting_attendance" }
  }
}

// Compares the report on the tours that start in a period.
fn expect_same_report(model: Model, meg: TestClient, from: Moment, before: Moment) {
  report = meg.get("/report?from={time.format(from)}&before={time.format(before)}")
  begun = List.filled_by(model.tours.size, tour => tour).filter(tour => {
    from <= model.tours[tour].starts < before
      and not model.is_upcoming(tour)
      and model.visits_to(tour).size > 0
  })

  compared = begun.filter(tour => model.is_recorded(tour))
  expect report.int_at("tours") == compared.size
  expect report.int_at("tours_awaiting_attendance") == begun.size - compared.size

  forecasts = compared.map(tour => model.forecast(tour))
  expect report.int_at("tours_over_limit") == forecasts.count(it => it.risk > it.limit)
  expect is_near(report, "predicted_overflows", forecasts.sum(it => it.risk))

  excesses = compared.map(tour => model.arrivals(tour) - model.tours[tour].guides)
  expect report.int_at("actual_overflows") == excesses.count(excess => excess > 0)
  expect report.int_at("unattended_visitors") == excesses.sum(excess => max(excess, 0))
  expect report.int_at("idle_guides") == excesses.sum(excess => max(-excess, 0))

  awaited = begun.filter(tour => not model.is_recorded(tour))
  so_far = awaited.map(tour => model.arrivals(tour) - model.tours[tour].guides)
  expect report.int_at("overflows_awaiting_attendance") == so_far.count(excess => excess > 0)
  expect report.int_at("unattended_awaiting_attendance") == so_far.sum(excess => max(excess, 0))

  for row in 0..8 {
    alike = model.visits.filter(visit => visit.row() == row and compared.has(visit.tour))
    came = alike.count(visit => visit.came == true)
    predicted = alike.sum(visit => visit.forecast_chance)
    expect report.int_at("categories.{row}.appointments") == alike.size
    expect report.int_at("categories.{row}.actual_arrivals") == came
    expect is_near(report, "categories.{row}.predicted_arrivals", predicted)
  }
}

// Compares the figures, every tour and the report.
pub fn expect_same(model: Model, meg: TestClient, edit rng: random.Rng) {
  expect_same_figures(model, meg)
  for tour in 0..model.tours.size { expect_same_tour(model, meg, tour) }

  // Between them these cover every tour, and one starts exactly where they meet.
  split = model.tours[rng.below(model.tours.size)].starts
  expect_same_report(model, meg, Moment.epoch(), split)
  expect_same_report(model, meg, split, split + 24h * 365)
}

// Compares who is listed in every tour.
pub fn expect_same_visitors(model: Model, meg: TestClient) {
  for at, tour in model.tours {
    (listed, visits) = (meg.get("{tour.path}/bookings"), model.visits_to(at))
    expect texts_at(listed, "bookings", "id") == visits.map(it => id_of(it.path))
    expect texts_at(listed, "bookings", "name") == visits.map(it => copy it.person.typed.name)
    expect texts_at(listed, "bookings", "contact") == visits.map(it => copy it.person.typed.contact)
  }
}
