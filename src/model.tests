// Sends the server long runs of random requests, and compares it with a plain model that keeps one
// list of bookings and counts everything afresh. The model calls none of the server's code.
import json
import random
import time
import server/scenarios { Reply, TestClient, move_clock }
import ./gym {
  add_slot_at, id_of, log_in, patch_guides, post_move, post_removal, put_attendance, set_policy,
  texts_at, with_server,
}
import ./typing { retyped_contact }

data Forecast { risk: F64, limit: F64 }
data Tour { path: Text, starts: Moment, guides: Int, forecast: Forecast? = none }

data Details { name: Text = "", contact: Text = "" }

// The model matches people by what was meant. The server only hears and shows what was typed.
data Person { meant: Details = Details {}, typed: Details = Details {} }

fn typed_exactly(details: Details) -> Person { Person { meant: details, typed: details } }

data Visit {
  path: Text,
  tour: Int,
  lead: Int,
  person: Person = Person {},
  reconfirmed: Bool = false,
  forecast_chance: F64 = 0.0,
  came: Bool? = none,
}

// The figures and the report list the categories in this order.
fn Visit.row(self) -> Int {
  @lead * 2 + if @reconfirmed { 1 } else { 0 }
}

type Model {
  limit: F64 = 0.0,
  min_history: Int = 20,
  tours: List<Tour> = [],
  visits: List<Visit> = [],
  overbooked: Int = 0,
  reopened: Int = 0,
  moved: Int = 0,
  unplaced: Int = 0,
  passed_over: Int = 0,
  deleted: Int = 0,
  erased: Int = 0,
}

fn lead_at(tour: Tour) -> Int {
  [1, 3, 7].count(days => tour.starts - Clock.now() >= 24h * days)
}

fn Model.share_who_came(self, visits: [Visit]) -> F64 {
  completed = visits.count(visit => visit.came is not none)
  if completed < @min_history { return 1.0 }
  F64(max(visits.count(visit => visit.came == true), 1)) / F64(completed)
}

fn Model.own_chance(self, visit: Visit) -> F64 {
  @share_who_came(@visits.filter(other => other.row() == visit.row()))
}

fn Model.chance(self, visit: Visit) -> F64 {
  same_lead = @visits.filter(other => other.lead == visit.lead)
  own = @own_chance(visit)
  if visit.reconfirmed { own } else { max(own, @share_who_came(same_lead)) }
}

fn more_than(guides: Int, chances: [F64]) -> F64 {
  if guides < 0 { return 1.0 }
  first = chances.first() else return 0.0
  first * more_than(guides - 1, chances[1..]) + (1.0 - first) * more_than(guides, chances[1..])
}

fn Model.visits_to(self, tour: Int) -> List<Visit> { @visits.filter(visit => visit.tour == tour) }

fn Model.arrivals(self, tour: Int) -> Int { @visits_to(tour).count(visit => visit.came == true) }

fn Model.is_recorded(self, tour: Int) -> Bool {
  @visits_to(tour).all(visit => visit.came is not none)
}

fn Model.risk(self, tour: Int, newcomers: [Visit] = []) -> F64 {
  visits = @visits_to(tour) + newcomers
  more_than(@tours[tour].guides, visits.map(visit => @chance(visit)))
}

fn Model.forecast(self, tour: Int) -> Forecast {
  @tours[tour].forecast else panic("a tour gets its forecast as it begins")
}

fn Model.is_upcoming(self, tour: Int) -> Bool {
  Clock.now() < @tours[tour].starts and @visits_to(tour).all(visit => visit.came is none)
}

// Unlike the server, the model is there as each tour begins, and writes its forecast down then.
fn Model.pass_time(edit self, duration: Duration) {
  move_clock(duration)
  for tour in 0..@tours.size {
    if @is_upcoming(tour) {
      if @tours[tour].forecast is not none { @reopened += 1 }
      @tours[tour].forecast = none
    } else if @tours[tour].forecast is none {
      @begin(tour)
    }
  }
}

fn Model.begin(edit self, tour: Int) {
  for i in 0..@visits.size {
    if @visits[i].tour == tour { @visits[i].forecast_chance = @own_chance(@visits[i]) }
  }

  chances = @visits_to(tour).map(visit => visit.forecast_chance)
  @tours[tour].forecast = Forecast { risk: more_than(@tours[tour].guides, chances), limit: @limit }
}

fn is_done(reply: Reply, is_allowed: Bool) -> Bool {
  expect if is_allowed { reply.status() is 200 | 201 | 204 } else { reply.status() == 409 }
  is_allowed
}

fn Model.change_policy(edit self, meg: TestClient, edit rng: random.Rng) {
  // No share of a few visitors is this close to one of these limits, so floats are enough.
  @limit = [0.0, 0.1234, 0.3456, 0.5678, 0.8765][rng.below(5)]
  @min_history = [1, 3, 3, 10][rng.below(4)]
  set_policy(meg, "\{\"max_risk\":{@limit},\"min_history\":{@min_history}}")
}

fn Model.add_tour(edit self, meg: TestClient, hours_ahead: Int, guides: Int) {
  // The odd minutes keep tours apart, and away from the boundaries between leads.
  starts = Clock.now() + 1h * hours_ahead + 30m + 1s * @tours.size
  path = add_slot_at(meg, starts, guides)
  @tours.push(Tour { path, starts, guides })
}

fn Model.set_guides(edit self, meg: TestClient, tour: Int, guides: Int) {
  reply = patch_guides(meg, @tours[tour].path, guides)
  if is_done(reply, @is_upcoming(tour)) { @tours[tour].guides = guides }
}

fn Model.newcomer(self, tour: Int) -> Visit {
  Visit { path: "", tour, lead: lead_at(@tours[tour]) }
}

fn Model.has_room(self, tour: Int) -> Bool {
  @is_upcoming(tour) and @tours[tour].guides > 0 and @risk(tour, [@newcomer(tour)]) <= @limit
}

// Several of these visitors share each contact, and some contacts contain others.
fn numbered_visitor(number: Int) -> Person {
  typed_exactly(Details { name: "Vic", contact: "{number % 13}@example.com" })
}

// Draws one of a few people who keep coming back, and whose details are never typed the same way.
fn draw_regular(edit rng: random.Rng) -> Person {
  name: Text = if rng.below(2) == 0 { "Ann Lee" } else { "Zoë" }
  contact: Text = ["", "555 0100", "555 0100", "zoë@example.com"][rng.below(4)]
  typed = Details {
    name: retyped_contact(name, edit rng),
    contact: retyped_contact(contact, edit rng),
  }

  Person { meant: Details { name, contact }, typed }
}

fn Model.book(edit self, meg: TestClient, tour: Int, person: Person) {
  path = copy @tours[tour].path
  (visit, has_room) = (@newcomer(tour), @has_room(tour))
  expect (meg.get(path).text_at("status") == "open") == has_room

  body = json.object().put("name", person.typed.name).put("contact", person.typed.contact).finish()
  reply = meg.post("{path}/bookings", body)
  if is_done(reply, has_room) {
    @visits.push(Visit { ..visit, person, path: "{path}/bookings/{reply.text_at("id")}" })
    if @risk(tour) > 0.0 { @overbooked += 1 }
  }
}

fn Model.move(edit self, meg: TestClient, at: Int, to: Int) {
  (from, path, visit) = (@visits[at].tour, copy @tours[to].path, @newcomer(to))
  reply = post_move(meg, @visits[at].path, path)
  if to == from {
    expect reply.status() == 400
  } else if is_done(reply, @is_upcoming(from) and @has_room(to)) {
    person = @visits.remove(at).person
    @visits.push(Visit { ..visit, person, path: "{path}/bookings/{reply.text_at("id")}" })
    @moved += 1
  }
}

// Removes a contact, and compares who is then listed in every tour.
fn Model.remove(edit self, meg: TestClient, contact: Str) {
  expect post_removal(meg, contact.upper_ascii()).int_at("removed")
    == @visits.count(visit => visit.person.meant.contact == contact)
  for at in reverse 0..@visits.size {
    if @visits[at].person.meant.contact != contact { continue }
    if @is_upcoming(@visits[at].tour) {
      _ = @visits.remove(at)
      @deleted += 1
    } else {
      @visits[at].person = typed_exactly(Details { name: "(removed)", contact: "" })
      @erased += 1
    }
  }

  for tour in 0..@tours.size {
    (listed, visits) = (meg.get("{@tours[tour].path}/bookings"), @visits_to(tour))
    expect texts_at(listed, "bookings", "id") == visits.map(visit => id_of(visit.path))
    expect texts_at(listed, "bookings", "name") == visits.map(it => copy it.person.typed.name)
    expect texts_at(listed, "bookings", "contact") == visits.map(it => copy it.person.typed.contact)
  }
}

fn Model.reconfirm(edit self, meg: TestClient, at: Int, answer: Bool) {
  reply = meg.patch(@visits[at].path, json.object().put("reconfirmed", answer).finish())
  if is_done(reply, @is_upcoming(@visits[at].tour)) { @visits[at].reconfirmed = answer }
}

fn Model.record(edit self, meg: TestClient, at: Int, came: Bool) {
  reply = put_attendance(meg, @visits[at].path, came)
  if is_done(reply, not @is_upcoming(@visits[at].tour)) { @visits[at].came = came }
}

// Random requests seldom record a whole tour, and the report only compares those that are.
fn Model.record_tour(edit self, meg: TestClient, tour: Int, edit rng: random.Rng) {
  everyone_comes = rng.below(4) == 0
  for at in 0..@visits.size {
    share = if @visits[at].reconfirmed { 0.8 } else { 0.2 }
    if @visits[at].tour == tour { @record(meg, at, everyone_comes or rng.float() < share) }
  }
}

fn Model.change_visit(edit self, meg: TestClient, edit rng: random.Rng) {
  if @visits.is_empty() { return }
  at = rng.below(@visits.size)
  visit = copy @visits[at]
  (is_upcoming, answer) = (@is_upcoming(visit.tour), rng.below(2) == 0)
  match rng.below(10) {
    0 => if is_done(meg.delete(visit.path), is_upcoming) { _ = @visits.remove(at) }
    1..=3 => @reconfirm(meg, at, answer)
    else => @record(meg, at, answer)
  }
}

fn is_near(reply: Reply, field: Str, expected: F64) -> Bool {
  reply.json_at(field).to_float() is some(shown) and (shown - expected).abs() < 1e-7
}

fn Model.expect_same_figures(self, meg: TestClient) {
  figures = meg.get("/figures")
  for row in 0..8 {
    alike = @visits.filter(visit => visit.row() == row)
    expect figures.int_at("categories.{row}.attended") == alike.count(visit => visit.came == true)
    expect figures.int_at("categories.{row}.missed") == alike.count(visit => visit.came == false)
    is_enough = alike.count(visit => visit.came is not none) >= @min_history
    expect figures.json_at("categories.{row}.has_enough_history") == "{is_enough}"

    sample = Visit { path: "", tour: 0, lead: row / 2, reconfirmed: row % 2 == 1 }
    expect is_near(figures, "categories.{row}.turnout", @own_chance(sample))
    expect is_near(figures, "categories.{row}.turnout_before_tour", @chance(sample))
  }
}

fn Model.expect_same_tour(self, meg: TestClient, tour: Int) {
  shown = meg.get(@tours[tour].path)
  expect shown.int_at("guides") == @tours[tour].guides
  expect shown.int_at("booked") == @visits_to(tour).size
  expect shown.int_at("arrived") == @arrivals(tour)
  if @is_upcoming(tour) {
    expect is_near(shown, "risk", @risk(tour))
    expect (shown.text_at("status") == "over_limit") == (@risk(tour) > @limit)
  } else {
    expect is_near(shown, "risk", @forecast(tour).risk)
    expect shown.text_at("status")
      == if @is_recorded(tour) { "completed" } else { "awaiting_attendance" }
  }
}

// Compares the report on the tours that start in a period.
fn Model.expect_same_report(self, meg: TestClient, from: Moment, before: Moment) {
  report = meg.get("/report?from={time.format(from)}&before={time.format(before)}")
  begun = List.filled_by(@tours.size, tour => tour).filter(tour => {
    from <= @tours[tour].starts < before and not @is_upcoming(tour) and @visits_to(tour).size > 0
  })

  compared = begun.filter(tour => @is_recorded(tour))
  expect report.int_at("tours") == compared.size
  expect report.int_at("tours_awaiting_attendance") == begun.size - compared.size

  forecasts = compared.map(tour => @forecast(tour))
  expect report.int_at("tours_over_limit") == forecasts.count(it => it.risk > it.limit)
  expect is_near(report, "predicted_overflows", forecasts.sum(it => it.risk))

  excesses = compared.map(tour => @arrivals(tour) - @tours[tour].guides)
  expect report.int_at("actual_overflows") == excesses.count(excess => excess > 0)
  expect report.int_at("unattended_visitors") == excesses.sum(excess => max(excess, 0))
  expect report.int_at("idle_guides") == excesses.sum(excess => max(-excess, 0))

  awaited = begun.filter(tour => not @is_recorded(tour))
  so_far = awaited.map(tour => @arrivals(tour) - @tours[tour].guides)
  expect report.int_at("overflows_awaiting_attendance") == so_far.count(excess => excess > 0)
  expect report.int_at("unattended_awaiting_attendance") == so_far.sum(excess => max(excess, 0))

  for row in 0..8 {
    alike = @visits.filter(visit => visit.row() == row and compared.has(visit.tour))
    came = alike.count(visit => visit.came == true)
    predicted = alike.sum(visit => visit.forecast_chance)
    expect report.int_at("categories.{row}.appointments") == alike.size
    expect report.int_at("categories.{row}.actual_arrivals") == came
    expect is_near(report, "categories.{row}.predicted_arrivals", predicted)
  }
}

fn Model.expect_same(self, meg: TestClient, edit rng: random.Rng) {
  @expect_same_figures(meg)
  for tour in 0..@tours.size { @expect_same_tour(meg, tour) }

  // Between them these cover every tour, and one starts exactly where they meet.
  split = @tours[rng.below(@tours.size)].starts
  @expect_same_report(meg, Moment.epoch(), split)
  @expect_same_report(meg, split, split + 24h * 365)
}

test "the server agrees with a plain model" with scenarios {
  set_time_limit(120s)
  var rng = random.new(each(1, 2, 3, 4)), model = Model {}
  with_server(() => {
    for round in 0..40 {
      meg = log_in("meg")  // A run lasts longer than a session does.
      model.change_policy(meg, edit rng)
      model.add_tour(meg, [2, 2, 30, 30, 80, 170][rng.below(6)], rng.below(6))
      for _ in 0..8 {
        tour = max(model.tours.size - 1 - rng.below(3) * rng.below(3), 0)
        model.book(meg, tour, numbered_visitor(model.visits.size))
      }

      for _ in 0..12 { model.change_visit(meg, edit rng) }
      newest = model.tours.size - 1
      for at in 0..model.visits.size {
        if model.visits[at].tour == newest and rng.below(3) == 0 { model.reconfirm(meg, at, true) }
      }

      for _ in 0..min(model.visits.size, 3) {
        at = max(model.visits.size - 1 - rng.below(10), 0)
        model.move(meg, at, max(newest - rng.below(4), 0))
      }

      // This mostly takes guides away, since a tour within the limit seldom overflows.
      model.set_guides(meg, max(newest - rng.below(4), 0), rng.below(3))
      for _ in 0..2 {
        model.record_tour(meg, max(newest - rng.below(6), 0), edit rng)
      }

      if round % 5 == 4 { model.remove(meg, "{round / 5}@example.com") }
      model.expect_same(meg, edit rng)

      // Sometimes the clock runs days ahead, and the policy changes before and after it's put
      // right.
      if rng.below(4) == 0 {
        for jump in [100h, -90h] {
          model.pass_time(jump)
          model.change_policy(meg, edit rng)
        }
      }

      model.pass_time(20h)
    }

    // A report of zeros would agree with a wrong sum.
    report = log_in("meg").get("/report")
    expect report.int_at("tours_over_limit") > 0 and report.int_at("idle_guides") > 0
    expect report.int_at("unattended_visitors") > report.int_at("actual_overflows")
  })

  // Otherwise the run would show very little.
  expect model.overbooked > 0 and model.reopened > 0 and model.moved > 0
  expect model.deleted > 0 and model.erased > 0
}

// Returns the positions of a tour's visits that may be asked to move, of one kind, in ranked order.
fn Model.ranking(self, tour: Int, reconfirmed: Bool, kept: [Text]) -> List<Int> {
  var ranked = List<Int>()
  for at, visit in @visits {
    if visit.tour != tour or visit.reconfirmed != reconfirmed or kept.has(visit.path) { continue }
    ranked.insert(ranked.count(other => @chance(@visits[other]) > @chance(visit)), at)
  }

  ranked
}

// Returns the paths of the visits that a plan should list.
fn Model.to_ask(self, tour: Int, kept: [Text]) -> List<Text> {
  (unsure, sure) = (@ranking(tour, false, kept), @ranking(tour, true, kept))
  for total in 0..=unsure.size + sure.size {
    for of_sure in max(total - unsure.size, 0)..=min(total, sure.size) {
      asked = (unsure[..total - of_sure] + sure[..of_sure]).map(at => copy @visits[at].path)
      staying = @visits_to(tour).filter(visit => not asked.has(visit.path))
      if more_than(@tours[tour].guides, staying.map(visit => @chance(visit))) <= @limit {
        return asked
      }
    }
  }

  (unsure + sure).map(at => copy @visits[at].path)
}

// Returns the tours that have a visit with this one's name and contact.
fn Model.tours_holding(self, visit: Visit) -> List<Int> {
  if visit.person.meant.contact == "" { return [] }
  @visits.filter(it => it.person.meant == visit.person.meant).map(it => it.tour)
}

fn Model.to_offer(self, tour: Int, except: [Int]) -> Int? {
  List
    .filled_by(@tours.size, other => other)
    .filter(other => 0s < @tours[other].starts - @tours[tour].starts <= 168h and @has_room(other))
    .filter(other => not except.has(other))
    .min_by(other => @tours[other].starts)
}

// Compares a tour's plan, and carries it out. A visitor who is offered nothing cancels.
fn Model.relieve(edit self, meg: TestClient, tour: Int, kept: [Text]) {
  path = copy @tours[tour].path
  plan = meg.get("{path}/relief?keep={kept.map(id_of).join(",")}")
  if not is_done(plan, @is_upcoming(tour)) { return }
  expect plan.json_at("risk") == meg.get(path).json_at("risk")
  chances = @visits_to(tour).map(visit => @chance(visit))
  needed = plan.int_at("guides_needed")
  expect more_than(needed, chances) <= @limit < more_than(needed - 1, chances)

  asked = @to_ask(tour, kept)
  expect texts_at(plan, "moves", "booking.id") == asked.map(id_of)
  as_planned = copy self  // The plan's own moves don't put anyone in a tour.
  for i, booking in asked {
    at = @visits.find_where(visit => visit.path == booking) else panic("that's a visit")
    offer = @to_offer(tour, except: as_planned.tours_holding(@visits[at]))
    if offer != @to_offer(tour, except: []) { @passed_over += 1 }
    if offer is some(to) {
      expect plan.text_at("moves.{i}.to") == id_of(@tours[to].path)
      expect time.parse(plan.text_at("moves.{i}.to_starts")) == @tours[to].starts
      @move(meg, at, to)
    } else {
      expect plan.json_at("moves.{i}.to") == "null" and meg.delete(booking).status() == 204
      _ = @visits.remove(at)
      @unplaced += 1
    }
  }

  expect meg.get(path).json_at("risk") == plan.json_at("risk_after")
}

test "a plan agrees with the model, and works" with scenarios {
  set_time_limit(120s)
  var rng = random.new(each(1, 2, 3)), model = Model {}
  with_server(() => {
    for _ in 0..30 {
      meg = log_in("meg")
      model.change_policy(meg, edit rng)
      for hours_ahead in [2 + rng.below(20), [10, 30, 80, 180][rng.below(4)]] {
        model.add_tour(meg, hours_ahead, 1 + rng.below(4))
      }

      // The sooner of those two often has slots to offer, and the later one seldom does.
      newest = model.tours.size - 1
      tour = if rng.below(4) == 0 { newest } else { newest - 1 }
      for _ in 0..6 { model.book(meg, tour, draw_regular(edit rng)) }
      for _ in 0..4 {
        model.book(meg, max(newest - rng.below(6), 0), draw_regular(edit rng))
      }

      for at in 0..model.visits.size {
        if model.is_upcoming(model.visits[at].tour) and rng.below(4) == 0 {
          model.reconfirm(meg, at, true)
        }
      }

      model.set_guides(meg, tour, rng.below(3))
      kept = model.visits_to(tour).filter(_ => rng.below(5) == 0).map(visit => copy visit.path)
      model.relieve(meg, tour, kept)
      for _ in 0..2 {
        model.record_tour(meg, max(newest - rng.below(8), 0), edit rng)
      }

      model.pass_time(11h)
    }

    model.expect_same(log_in("meg"), edit rng)
    model.remove(log_in("meg"), "555 0100")
  })

  // Otherwise the run would show very little.
  expect model.moved > 5 and model.unplaced > 0 and model.passed_over > 0 and model.erased > 0
}
