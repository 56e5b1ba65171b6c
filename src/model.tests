// A plain model of the gym, which keeps one list of bookings and counts everything afresh. It calls
// none of the server's code, and sends it nothing. model_runs.tests has the tests that use it.

pub data Forecast { risk: F64, limit: F64 }
pub data Tour { path: Text, starts: Moment, guides: Int, forecast: Forecast? = none }

pub data Details { name: Text = "", contact: Text = "" }

// The model matches people by what was meant. The server only hears and shows what was typed.
pub data Person { meant: Details = Details {}, typed: Details = Details {} }

pub fn typed_exactly(details: Details) -> Person { Person { meant: details, typed: details } }

pub data Visit {
  path: Text,
  tour: Int,
  lead: Int,
  person: Person = Person {},
  reconfirmed: Bool = false,
  forecast_chance: F64 = 0.0,
  came: Bool? = none,
}

// The figures and the report list the categories in this order.
pub fn Visit.row(self) -> Int {
  @lead * 2 + if @reconfirmed { 1 } else { 0 }
}

// A tour or a visit is named by its position in these lists.
pub data Model {
  limit: F64 = 0.0,
  min_history: Int = 20,
  tours: List<Tour> = [],
  visits: List<Visit> = [],
}

fn lead_at(tour: Tour) -> Int {
  [1, 3, 7].count(days => tour.starts - Clock.now() >= 24h * days)
}

fn Model.share_who_came(self, visits: [Visit]) -> F64 {
  completed = visits.count(visit => visit.came is not none)
  if completed < @min_history { return 1.0 }
  F64(max(visits.count(visit => visit.came == true), 1)) / F64(completed)
}

pub fn Model.own_chance(self, visit: Visit) -> F64 {
  @share_who_came(@visits.filter(other => other.row() == visit.row()))
}

pub fn Model.chance(self, visit: Visit) -> F64 {
  same_lead = @visits.filter(other => other.lead == visit.lead)
  own = @own_chance(visit)
  if visit.reconfirmed { own } else { max(own, @share_who_came(same_lead)) }
}

pub fn more_than(guides: Int, chances: [F64]) -> F64 {
  if guides < 0 { return 1.0 }
  first = chances.first() else return 0.0
  first * more_than(guides - 1, chances[1..]) + (1.0 - first) * more_than(guides, chances[1..])
}

pub fn Model.visits_to(self, tour: Int) -> List<Visit> {
  @visits.filter(visit => visit.tour == tour)
}

pub fn Model.arrivals(self, tour: Int) -> Int {
  @visits_to(tour).count(visit => visit.came == true)
}

pub fn Model.is_recorded(self, tour: Int) -> Bool {
  @visits_to(tour).all(visit => visit.came is not none)
}

pub fn Model.risk(self, tour: Int, newcomers: [Visit] = []) -> F64 {
  visits = @visits_to(tour) + newcomers
  more_than(@tours[tour].guides, visits.map(visit => @chance(visit)))
}

pub fn Model.forecast(self, tour: Int) -> Forecast {
  @tours[tour].forecast else panic("a tour gets its forecast as it begins")
}

pub fn Model.is_upcoming(self, tour: Int) -> Bool {
  Clock.now() < @tours[tour].starts and @visits_to(tour).all(visit => visit.came is none)
}

// Unlike the server, the model is there as each tour begins, and writes its forecast down then.
pub fn Model.begin(edit self, tour: Int) {
  for i in 0..@visits.size {
    if @visits[i].tour == tour { @visits[i].forecast_chance = @own_chance(@visits[i]) }
  }

  chances = @visits_to(tour).map(visit => visit.forecast_chance)
  @tours[tour].forecast = Forecast { risk: more_than(@tours[tour].guides, chances), limit: @limit }
}

pub fn Model.newcomer(self, tour: Int) -> Visit {
  Visit { path: "", tour, lead: lead_at(@tours[tour]) }
}

pub fn Model.has_room(self, tour: Int) -> Bool {
  @is_upcoming(tour) and @tours[tour].guides > 0 and @risk(tour, [@newcomer(tour)]) <= @limit
}

pub fn Model.remove(edit self, contact: Str) {
  for at in reverse 0..@visits.size {
    if @visits[at].person.meant.contact != contact { continue }
    if @is_upcoming(@visits[at].tour) {
      _ = @visits.remove(at)
    } else {
      @visits[at].person = typed_exactly(Details { name: "(removed)", contact: "" })
    }
  }
}

// Returns the positions of a tour's visits that may be asked to move, of one kind, in ranked order.
fn Model.ranking(self, tour: Int, reconfirmed: Bool, kept: [Text]) -> List<Int> {
  var ranked = List<Int>()
  for at, visit in @visits {
    if visit.tour != tour or visit.reconfirmed != reconfirmed or kept.has(visit.path) { continue }
    ranked.insert(ranked.count(other => @chance(@visits[other]) > @chance(visit)), at)
  }

  ranked
}

// Returns the paths of the visits that a plan should list.
pub fn Model.to_ask(self, tour: Int, kept: [Text]) -> List<Text> {
  (unsure, sure) = (@ranking(tour, false, kept), @ranking(tour, true, kept))
  for total in 0..=unsure.size + sure.size {
    for of_sure in max(total - unsure.size, 0)..=min(total, sure.size) {
      asked = (unsure[..total - of_sure] + sure[..of_sure]).map(at => copy @visits[at].path)
      staying = @visits_to(tour).filter(visit => not asked.has(visit.path))
      if more_than(@tours[tour].guides, staying.map(visit => @chance(visit))) <= @limit {
        return asked
      }
    }
  }

  (unsure + sure).map(at => copy @visits[at].path)
}

// Returns the tours that have a visit with this one's name and contact.
pub fn Model.tours_holding(self, visit: Visit) -> List<Int> {
  if visit.person.meant.contact == "" { return [] }
  @visits.filter(it => it.person.meant == visit.person.meant).map(it => it.tour)
}

pub fn Model.to_offer(self, tour: Int, except: [Int]) -> Int? {
  List
    .filled_by(@tours.size, other => other)
    .filter(other => 0s < @tours[other].starts - @tours[tour].starts <= 168h and @has_room(other))
    .filter(other => not except.has(other))
    .min_by(other => @tours[other].starts)
}
