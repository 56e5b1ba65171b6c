// The schedule of tours, and which of them are open.
import error
import json { Json }
import time
import server/http { Created, Reply, Request, Response }
import server/verbs { Verbs }
import ./accounts { Employee, Manager }
import ./overbooking { Status }
import ./predictions
import ./risk { Chance }
import ./state { database, Guides, Slot, State }

pub fn add_routes(edit router: http.Router<Text>) {
  // Whoever can add guides can get round the limit, so only the manager changes a slot.
  claim before http.Router.adds(_, route, _) { route.entry is :staff or not route.writes }

  router.read("GET /slots", list)
  router.write("POST /slots", create)
  router.read("GET /slots/:slot_id", show)
  router.write("PATCH /slots/:slot_id", set_guides)
  router.write("DELETE /slots/:slot_id", delete)
}

data SlotView is Json {
  id: Text,
  starts: Moment,
  guides: Int,
  booked: Int,
  arrived: Int,
  risk: Chance,
  status: Status,
}

fn view(state: State, id: Str, slot: Slot, now: Moment) -> SlotView {
  bookings = state.bookings_in(id)
  SlotView {
    id,
    starts: slot.starts,
    guides: slot.guides,
    booked: bookings.size,
    arrived: bookings.count(booking => booking.attended == true),
    risk: if slot.has_begun(now) {
      predictions.for_tour(state, id, slot).risk
    } else {
      overbooking.risk_of(state, id, slot)
    },
    status: overbooking.status(state, id, slot, now),
  }
}

pub type PageSize = Int where 1 <= it <= 200

data Wanted is http.Query {
  from: Moment?,
  before: Moment?,
  status: Status?,
  cursor: Text = "",
  limit: PageSize = 50,
}

data SlotList { slots: List<SlotView>, next: Text? }
SlotList is Json { writes_null = true }

fn list(_: Employee, request: Request, wanted: Wanted) -> SlotList {
  now = Clock.now()
  database.read(request, state => {
    in_range = state.slots_between(wanted.from, wanted.before)
    page = in_range.page(wanted.cursor, wanted.limit, (id, slot) => {
      shown = view(state, id, slot, now)
      if wanted.status is none or wanted.status == shown.status { some(shown) } else { none }
    })

    SlotList { slots: page.items, next: page.next }
  })
}

fn show(_: Employee, request: Request, slot_id: Str) -> SlotView {
  now = Clock.now()
  database.read(request, state => view(state, slot_id, error.found(state.slots.get(slot_id)), now))
}

// A Moment would also take years after 9999, which RFC 3339 can't write.
data NewSlot is Json { starts: time.Timestamp, guides: Guides }

fn create(manager: Manager, request: Request, new: NewSlot) -> Response {
  database.write(request, manager, (state, tx) => {
    slot = Slot { starts: new.starts.moment(), guides: new.guides }
    if slot.starts <= tx.now {
      fail error.bad_request("A slot has to start in the future.", code: "in_the_past")
    }

    id = tx.new_id()
    if state.slots.has_conflict(id, slot) {
      fail error.conflict("Another slot starts at that time.", code: "time_taken")
    }

    state.slots.insert(id, slot)
    Created(view(state, id, slot, tx.now)).respond()
  })
}

data Staffing is Json { guides: Guides }

// This is saved even if it puts the slot over the limit, since a guide who is ill won't be there.
fn set_guides(manager: Manager, request: Request, slot_id: Str, staffing: Staffing) -> Response {
  database.write(request, manager, (state, tx) => {
    slot = Slot { ..overbooking.upcoming_slot(state, slot_id, tx.now), guides: staffing.guides }
    state.slots.put(slot_id, slot)
    http.json_of(200, view(state, slot_id, slot, tx.now))
  })
}

fn delete(manager: Manager, request: Request, slot_id: Str) -> Response {
  database.write(request, manager, (state, _) => {
    slot = error.found(state.slots.get(slot_id))
    if state.bookings.count_under(slot_id) > 0 {
      fail error.conflict("That slot has bookings.", code: "has_bookings")
    }

    // No route leaves a prediction in an empty slot, but the proofs of `State.rules` start from any
    // stored rows. Without this, they can't show that a prediction is never removed.
    if slot.prediction is not none { panic("a slot that has a prediction has bookings") }
    state.slots.remove(slot_id)
    http.empty(204)
  })
}
