// Sends each request to the server and applies it to the plain model. The server has to accept it
// just if the model does.
import json
import random
import time
import server/scenarios { Reply, TestClient, move_clock }
import ./gym {
  add_slot_at, id_of, patch_guides, post_move, post_removal, put_attendance, set_policy, texts_at,
}
import ./model { Model, more_than, Person, Tour, Visit }
import ./model_comparisons { expect_same_visitors }

// How often a run met each of the rarer cases. A run that met none would agree with the model and
// show very little, so the tests expect some of each.
pub data Coverage {
  overbooked: Int = 0,   // bookings that left their tour with some risk
  reopened: Int = 0,     // begun tours that were upcoming again once the clock went back
  moved: Int = 0,        // moves that were accepted
  unplaced: Int = 0,     // visitors to whom a plan offered no tour
  passed_over: Int = 0,  // visitors who were already in the tour that they'd have been offered
  deleted: Int = 0,      // upcoming visits that a removal canceled
  erased: Int = 0,       // visits to begun tours that a removal left nameless
}

pub data Run { model: Model = Model {}, coverage: Coverage = Coverage {} }

fn is_done(reply: Reply, is_allowed: Bool) -> Bool {
  expect if is_allowed { reply.status() is 200 | 201 | 204 } else { reply.status() == 409 }
  is_allowed
}

pub fn Run.pass_time(edit self, duration: Duration) {
  move_clock(duration)
  for tour in 0..@model.tours.size {
    if @model.is_upcoming(tour) {
      if @model.tours[tour].forecast is not none { @coverage.reopened += 1 }
      @model.tours[tour].forecast = none
    } else if @model.tours[tour].forecast is none {
      @model.begin(tour)
    }
  }
}

pub fn Run.change_policy(edit self, meg: TestClient, edit rng: random.Rng) {
  // No share of a few visitors is this close to one of these limits, so floats are enough.
  @model.limit = [0.0, 0.1234, 0.3456, 0.5678, 0.8765][rng.below(5)]
  @model.min_history = [1, 3, 3, 10][rng.below(4)]
  set_policy(meg, "\{\"max_risk\":{@model.limit},\"min_history\":{@model.min_history}}")
}

pub fn Run.add_tour(edit self, meg: TestClient, hours_ahead: Int, guides: Int) {
  // The odd minutes keep tours apart, and away from the boundaries between leads.
  starts = Clock.now() + 1h * hours_ahead + 30m + 1s * @model.tours.size
  path = add_slot_at(meg, starts, guides)
  @model.tours.push(Tour { path, starts, guides })
}

pub fn Run.set_guides(edit self, meg: TestClient, tour: Int, guides: Int) {
  reply = patch_guides(meg, @model.tours[tour].path, guides)
  if is_done(reply, @model.is_upcoming(tour)) { @model.tours[tour].guides = guides }
}

pub fn Run.book(edit self, meg: TestClient, tour: Int, person: Person) {
  path = copy @model.tours[tour].path
  (visit, has_room) = (@model.newcomer(tour), @model.has_room(tour))
  expect (meg.get(path).text_at("status") == "open") == has_room

  body = json.object().put("name", person.typed.name).put("contact", person.typed.contact).finish()
  reply = meg.post("{path}/bookings", body)
  if is_done(reply, has_room) {
    @model.visits.push(Visit { ..visit, person, path: "{path}/bookings/{reply.text_at("id")}" })
    if @model.risk(tour) > 0.0 { @coverage.overbooked += 1 }
  }
}

pub fn Run.move(edit self, meg: TestClient, at: Int, to: Int) {
  (from, path, visit) = (@model.visits[at].tour, copy @model.tours[to].path, @model.newcomer(to))
  reply = post_move(meg, @model.visits[at].path, path)
  if to == from {
    expect reply.status() == 400
  } else if is_done(reply, @model.is_upcoming(from) and @model.has_room(to)) {
    person = @model.visits.remove(at).person
    @model.visits.push(Visit { ..visit, person, path: "{path}/bookings/{reply.text_at("id")}" })
    @coverage.moved += 1
  }
}

// Removes a contact, and compares who is then listed in every tour.
pub fn Run.remove(edit self, meg: TestClient, contact: Str) {
  matches = @model.visits.filter(visit => visit.person.meant.contact == contact)
  expect post_removal(meg, contact.upper_ascii()).int_at("removed") == matches.size
  @coverage.deleted += matches.count(visit => @model.is_upcoming(visit.tour))
  @coverage.erased += matches.count(visit => not @model.is_upcoming(visit.tour))
  @model.remove(contact)
  expect_same_visitors(@model, meg)
}

pub fn Run.reconfirm(edit self, meg: TestClient, at: Int, answer: Bool) {
  reply = meg.patch(@model.visits[at].path, json.object().put("reconfirmed", answer).finish())
  if is_done(reply, @model.is_upcoming(@model.visits[at].tour)) {
    @model.visits[at].reconfirmed = answer
  }
}

fn Run.record(edit self, meg: TestClient, at: Int, came: Bool) {
  reply = put_attendance(meg, @model.visits[at].path, came)
  if is_done(reply, not @model.is_upcoming(@model.visits[at].tour)) {
    @model.visits[at].came = came
  }
}

// Random requests seldom record a whole tour, and the report only compares those that are.
pub fn Run.record_tour(edit self, meg: TestClient, tour: Int, edit rng: random.Rng) {
  everyone_comes = rng.below(4) == 0
  for at in 0..@model.visits.size {
    share = if @model.visits[at].reconfirmed { 0.8 } else { 0.2 }
    if @model.visits[at].tour == tour { @record(meg, at, everyone_comes or rng.float() < share) }
  }
}

pub fn Run.change_visit(edit self, meg: TestClient, edit rng: random.Rng) {
  if @model.visits.is_empty() { return }
  at = rng.below(@model.visits.size)
  visit = copy @model.visits[at]
  (is_upcoming, answer) = (@model.is_upcoming(visit.tour), rng.below(2) == 0)
  match rng.below(10) {
    0 => if is_done(meg.delete(visit.path), is_upcoming) { _ = @model.visits.remove(at) }
    1..=3 => @reconfirm(meg, at, answer)
    else => @record(meg, at, answer)
  }
}

// Compares a tour's plan, and carries it out. A visitor who is offered nothing cancels.
pub fn Run.relieve(edit self, meg: TestClient, tour: Int, kept: [Text]) {
  path = copy @model.tours[tour].path
  plan = meg.get("{path}/relief?keep={kept.map(id_of).join(",")}")
  if not is_done(plan, @model.is_upcoming(tour)) { return }
  expect plan.json_at("risk") == meg.get(path).json_at("risk")
  chances = @model.visits_to(tour).map(visit => @model.chance(visit))
  needed = plan.int_at("guides_needed")
  expect more_than(needed, chances) <= @model.limit < more_than(needed - 1, chances)

  asked = @model.to_ask(tour, kept)
  expect texts_at(plan, "moves", "booking.id") == asked.map(id_of)
  as_planned = copy @model  // The plan's own moves don't put anyone in a tour.
  for i, booking in asked {
    at = @model.visits.find_where(visit => visit.path == booking) else panic("that's a visit")
    offer = @model.to_offer(tour, except: as_planned.tours_holding(@model.visits[at]))
    if offer != @model.to_offer(tour, except: []) { @coverage.passed_over += 1 }
    if offer is some(to) {
      expect plan.text_at("moves.{i}.to") == id_of(@model.tours[to].path)
      expect time.parse(plan.text_at("moves.{i}.to_starts")) == @model.tours[to].starts
      @move(meg, at, to)
    } else {
      expect plan.json_at("moves.{i}.to") == "null" and meg.delete(booking).status() == 204
      _ = @model.visits.remove(at)
      @coverage.unplaced += 1
    }
  }

  expect meg.get(path).json_at("risk") == plan.json_at("risk_after")
}
