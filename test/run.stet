// Fills the largest slot that the limits allow on the built server, with real sockets and files,
// checks that it's still there after a kill, relieves it, and then removes its visitor. This starts
// in an empty folder, with the program's path in PROGRAM, a free port in PORT, and its address in
// URL.
import exec
import json { Json }
import settings
import unix
import web

data Login is Json { name: Text, password: Text }
data Session is Json { token: Text }
data NewSlot is Json { starts: Moment, guides: Int }
data Slot is Json { id: Text, booked: Int, risk: F64, status: Text }
data Visitor is Json { name: Text, contact: Text }
data Bookings is Json { bookings: List<Visitor> }
data Booking is Json { id: Text }
data Found is Json { bookings: List<Booking>, next: Text? }
data Move is Json { booking: Booking, to: Text? }
data Plan is Json { moves: List<Move>, risk_after: F64 }
data Destination is Json { to: Text }
data Contact is Json { contact: Text }
data Removal is Json { removed: Int }

const most_guides = 100
const most_bookings = 500

// Starts the server, and waits until it says that it's ready.
fn start() -> exec.Child {
  program = settings.program("PROGRAM") else panic("PROGRAM isn't set")
  options = exec.Start {
    output: :pipe,
    error: :inherit,
    overrides: exec.any_environment(),
    settings: [
      exec.EnvVar { name: "MANAGER_NAME", value: "meg" },
      exec.EnvVar { name: "MANAGER_PASSWORD", value: "a long password" },
    ],
  }

  :started(server) = exec.start(program, options) else panic("the server didn't start")
  if Exec.stream(server, :output)?.next() is none { panic("the server didn't start") }
  server
}

fn expect_booking(api: web.Client, slot_id: Str, visitor: Visitor, status: u16) {
  request = web.Request { method: "POST", body: :json(json.encode(visitor)) }
  result = api.send("/slots/{slot_id}/bookings", request)
  if result.status() != status { panic("a booking should have got {status}") }
}

fn patch(api: web.Client, path: Url, body: Str) {
  _ = api.request(path, web.Request { method: "PATCH", body: :json(body) })
}

// Returns the ids from every page of a search.
fn search(api: web.Client, text: Str) -> List<Text> {
  var ids = List<Text>(), cursor = ""
  loop {
    page = api.get_json<Found>("/bookings?search={text}&limit=200&cursor={cursor}")
    ids.append(page.bookings.map(booking => copy booking.id))
    cursor = page.next else return ids
  }
}

fn timely_plan(api: web.Client, slot_id: Str) -> Plan {
  asked = Clock.monotonic()
  plan = api.get_json<Plan>("/slots/{slot_id}/relief")
  if Clock.monotonic() - asked >= 2s { panic("the plan took too long") }
  plan
}

// Moves all that the full slot's guides can't take to 200 slots in the following week.
fn relieve(api: web.Client, slot_id: Str, starts: Moment) {
  ids = search(api, "𠮷")
  if ids.size != most_bookings { panic("the search missed a booking") }
  for id in ids[..most_bookings / 2] {
    patch(api, "/slots/{slot_id}/bookings/{id}", `{"reconfirmed":true}`)
  }

  later_ids = List.filled_by(200, i => {
    later = NewSlot { starts: starts + 50m * (i + 1), guides: 2 }
    api.post_json<Slot>("/slots", json.encode(later)).id
  })

  patch(api, "/policy", `{"max_risk":0}`)
  all_kept = api.get_json<Plan>("/slots/{slot_id}/relief?keep={ids.join(",")}")
  if all_kept != (Plan { moves: [], risk_after: 1.0 }) { panic("a kept visitor was listed") }

  plan = timely_plan(api, slot_id)
  for move in plan.moves {
    path: Url = "/slots/{slot_id}/bookings/{move.booking.id}/move"
    to = move.to else panic("a visitor was offered no place")
    _ = api.post_json<Booking>(path, json.encode(Destination { to }))
  }

  left = api.get_json<Slot>("/slots/{slot_id}")
  if left.booked != most_guides or left.risk != plan.risk_after { panic("the plan didn't work") }
  if search(api, "𠮷").size != most_bookings { panic("a move lost or doubled a booking") }

  // Now every later slot has plenty of room, but the visitor is already in it.
  for id in later_ids {
    patch(api, "/slots/{id}", json.object().put("guides", most_guides).finish())
  }

  patch(api, "/slots/{slot_id}", `{"guides":0}`)
  if timely_plan(api, slot_id).moves.count(move => move.to is none) != most_guides {
    panic("the visitor was offered a slot that they're in")
  }
}

fn main() {
  url = settings.url("URL") else panic("URL isn't set")
  var api = web.Client { site: web.site(url) }, server = start()
  login = Login { name: "meg", password: "a long password" }
  token = api.post_json<Session>("/login", json.encode(login)).token
  api.auth = web.bearer_from_secret(copy token, url)

  new_slot = NewSlot { starts: Clock.now() + 24h, guides: most_guides }
  id = api.post_json<Slot>("/slots", json.encode(new_slot)).id
  visitor = Visitor { name: "𠮷".repeat(200), contact: "𠮷".repeat(300) }

  // With no history, the slot isn't overbooked.
  for _ in 0..most_guides { expect_booking(api, id, visitor, 201) }
  expect_booking(api, id, visitor, 409)

  // At any risk, only the quota stops it.
  patch(api, "/policy", `{"max_risk":1}`)
  for _ in most_guides..most_bookings { expect_booking(api, id, visitor, 201) }
  expect_booking(api, id, visitor, 409)

  _ = exec.stop(server, :kill, 0s)
  server = start()
  if api.get_json<Slot>("/slots/{id}")
      != (Slot { id, booked: most_bookings, risk: 1.0, status: "closed" }) {
    panic("the slot has changed")
  }

  saved = api.get_json<Bookings>("/slots/{id}/bookings").bookings
  if saved != List.filled(most_bookings, visitor) { panic("a booking is lost") }
  relieve(api, id, new_slot.starts)

  contact = json.encode(Contact { contact: visitor.contact })
  removed = api.post_json<Removal>("/bookings/remove", contact).removed
  if removed != most_bookings or search(api, "𠮷").size > 0 {
    panic("the removal missed a booking")
  }

  // On Windows, :term is a kill.
  stopped = exec.stop(server, :term, 10s)
  if stopped is not :exited(0) and Process.system() is not :windows {
    panic("the server didn't stop cleanly")
  }
}
