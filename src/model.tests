// Sends the server long runs of random requests, and compares it with a plain model that keeps one
// list of bookings and counts everything afresh. The model calls none of the server's code.
import json
import random
import server/scenarios { Reply, TestClient, move_clock }
import ./gym { log_in, post_booking, post_slot, put_attendance, with_server }

data Tour { path: Text, starts: Moment, guides: Int }
data Visit { path: Text, tour: Int, lead: Int, reconfirmed: Bool = false, came: Bool? = none }

const min_history = 3

type Model {
  limit: F64 = 0.0,
  tours: List<Tour> = [],
  visits: List<Visit> = [],
  overbooked: Int = 0,
}

fn lead_at(tour: Tour) -> Int {
  [1, 3, 7].count(days => tour.starts - Clock.now() >= 24h * days)
}

fn share_who_came(visits: [Visit]) -> F64 {
  completed = visits.count(visit => visit.came is not none)
  if completed < min_history { return 1.0 }
  F64(max(visits.count(visit => visit.came == true), 1)) / F64(completed)
}

fn Model.chance(self, visit: Visit) -> F64 {
  same_lead = @visits.filter(other => other.lead == visit.lead)
  own = share_who_came(same_lead.filter(other => other.reconfirmed == visit.reconfirmed))
  if visit.reconfirmed { own } else { max(own, share_who_came(same_lead)) }
}

fn more_than(guides: Int, chances: [F64]) -> F64 {
  if guides < 0 { return 1.0 }
  first = chances.first() else return 0.0
  first * more_than(guides - 1, chances[1..]) + (1.0 - first) * more_than(guides, chances[1..])
}

fn Model.risk(self, tour: Int, newcomers: [Visit] = []) -> F64 {
  visits = @visits.filter(visit => visit.tour == tour) + newcomers
  more_than(@tours[tour].guides, visits.map(visit => @chance(visit)))
}

fn Model.is_upcoming(self, tour: Int) -> Bool { Clock.now() < @tours[tour].starts }

fn is_done(reply: Reply, is_allowed: Bool) -> Bool {
  expect if is_allowed { reply.status() is 200 | 201 | 204 } else { reply.status() == 409 }
  is_allowed
}

fn Model.add_tour(edit self, meg: TestClient, hours_ahead: Int, guides: Int) {
  // The odd minutes keep tours apart, and away from the boundaries between leads.
  starts = Clock.now() + 1h * hours_ahead + 30m + 1s * @tours.size
  path = "/slots/{post_slot(meg, starts, guides).text_at("id")}"
  @tours.push(Tour { path, starts, guides })
}

fn Model.book(edit self, meg: TestClient, tour: Int) {
  path = copy @tours[tour].path
  visit = Visit { path: "", tour, lead: lead_at(@tours[tour]) }
  has_room = @is_upcoming(tour) and @tours[tour].guides > 0 and @risk(tour, [visit]) <= @limit
  expect (meg.get(path).text_at("status") == "open") == has_room

  reply = post_booking(meg, path)
  if is_done(reply, has_room) {
    @visits.push(Visit { ..visit, path: "{path}/bookings/{reply.text_at("id")}" })
    if @risk(tour) > 0.0 { @overbooked += 1 }
  }
}

fn Model.change_visit(edit self, meg: TestClient, edit rng: random.Rng) {
  if @visits.is_empty() { return }
  at = rng.below(@visits.size)
  visit = copy @visits[at]
  (is_upcoming, answer) = (@is_upcoming(visit.tour), rng.below(2) == 0)
  match rng.below(10) {
    0 => if is_done(meg.delete(visit.path), is_upcoming) { _ = @visits.remove(at) }
    1..=3 => {
      body = json.object().put("reconfirmed", answer).finish()
      if is_done(meg.patch(visit.path, body), is_upcoming) { @visits[at].reconfirmed = answer }
    }
    else => if is_done(put_attendance(meg, visit.path, answer), not is_upcoming) {
      @visits[at].came = answer
    }
  }
}

fn Model.expect_same(self, meg: TestClient) {
  figures = meg.get("/figures")
  for row in 0..8 {
    alike = @visits.filter(visit => visit.lead == row / 2 and visit.reconfirmed == (row % 2 == 1))
    expect figures.int_at("categories.{row}.attended") == alike.count(visit => visit.came == true)
    expect figures.int_at("categories.{row}.missed") == alike.count(visit => visit.came == false)
  }

  for index, tour in @tours {
    if not @is_upcoming(index) { continue }
    shown = meg.get(tour.path)
    risk = shown.json_at("risk").to_float() else panic("a risk is a number")
    expect (risk - @risk(index)).abs() < 1e-7
    expect (shown.text_at("status") == "over_limit") == (@risk(index) > @limit)
  }
}

test "the server agrees with a plain model" with scenarios {
  set_time_limit(120s)
  var rng = random.new(each(1, 2, 3, 4)), model = Model {}
  with_server(() => {
    meg = log_in("meg")
    expect meg.patch("/policy", json.object().put("min_history", min_history).finish()).status()
      == 200
    for _ in 0..25 {
      // No share of a few visitors is this close to one of these limits, so floats are enough.
      model.limit = [0.0, 0.1234, 0.3456, 0.5678][rng.below(4)]
      expect meg.patch("/policy", "\{\"max_risk\":{model.limit}}").status() == 200
      model.add_tour(meg, [2, 2, 30, 30, 80, 170][rng.below(6)], rng.below(4))
      for _ in 0..6 {
        model.book(meg, max(model.tours.size - 1 - rng.below(3) * rng.below(3), 0))
      }

      for _ in 0..12 { model.change_visit(meg, edit rng) }
      model.expect_same(meg)
      move_clock(20h)
    }
  })

  expect model.overbooked > 0  // Otherwise the run would show very little.
}
