// Steps for the scenes, which run the real server on a simulated network, disk and clock.
import json
import time
import server/scenarios { Reply, TestClient, anonymous, as_user, move_clock }
import ./main

pub fn with_server(scene: fn()) {
  settings = ["MANAGER_NAME=meg", "MANAGER_PASSWORD=meg password"]
  scenarios.run(main.main, settings: settings, scene)
}

pub fn log_in(name: Str) -> TestClient {
  as_user(name)
    .with_login(anonymous().post("/login", "name={name}&password={name}+password", :form))
}

// Adds a member of staff, and signs them in.
pub fn hire(manager: TestClient, name: Str) -> TestClient {
  body = json.object().put("name", name).put("password", "{name} password").finish()
  expect manager.post("/staff", body).status() == 201
  log_in(name)
}

pub fn post_slot(client: TestClient, starts: Moment, guides: Int) -> Reply {
  body = json.object().put("starts", time.format(starts)).put("guides", guides).finish()
  client.post("/slots", body)
}

// Returns the new slot's path.
pub fn add_slot(manager: TestClient, ahead: Duration, guides: Int) -> Text {
  "/slots/{post_slot(manager, Clock.now() + ahead, guides).text_at("id")}"
}

pub fn post_booking(client: TestClient, slot: Str) -> Reply {
  client.post("{slot}/bookings", `{"name":"Vic Visitor","contact":"555 0100"}`)
}

// Returns the new booking's path.
pub fn add_booking(client: TestClient, slot: Str) -> Text {
  "{slot}/bookings/{post_booking(client, slot).text_at("id")}"
}

// Returns the new booking's path.
pub fn add_visitor(client: TestClient, slot: Str, name: Str, contact: Str = "") -> Text {
  body = json.object().put("name", name).put("contact", contact).finish()
  "{slot}/bookings/{client.post("{slot}/bookings", body).text_at("id")}"
}

// Returns the id at the end of a slot's or a booking's path.
pub fn id_of(path: Str) -> Text { path.cut_last('/').1 else panic("a path has a slash") }

// Returns one field of each item of a list.
pub fn texts_at(reply: Reply, list: Str, field: Str) -> List<Text> {
  List.filled_by(reply.int_at("{list}.size"), i => reply.text_at("{list}.{i}.{field}"))
}

pub fn post_move(client: TestClient, booking: Str, to_slot: Str) -> Reply {
  client.post("{booking}/move", json.object().put("to", id_of(to_slot)).finish())
}

pub fn post_removal(client: TestClient, contact: Str) -> Reply {
  client.post("/bookings/remove", json.object().put("contact", contact).finish())
}

pub fn put_attendance(client: TestClient, booking: Str, attended: Bool) -> Reply {
  client.put("{booking}/attendance", json.object().put("attended", attended).finish())
}

// Runs a tour that's booked an hour ahead, with a guide for everyone and no contacts. That takes an
// hour.
pub fn run_tour(manager: TestClient, attendance: [Bool], reconfirmed: Bool = false) {
  slot = add_slot(manager, 1h, attendance.size)
  booked = attendance.map(_ => add_visitor(manager, slot, "Vic Visitor"))
  if reconfirmed {
    for booking in booked { reconfirm(manager, booking) }
  }

  move_clock(1h)
  for i, booking in booked {
    expect put_attendance(manager, booking, attendance[i]).status() == 200
  }
}

// Gives the scene the manager, and a limit of 0.25. A booking under a day ahead has a turnout of
// 0.5, or 0.8 once it's reconfirmed, and any other has 1.
pub fn with_history(scene: fn(TestClient)) {
  with_server(() => {
    meg = log_in("meg")
    expect meg.patch("/policy", `{"max_risk":0.25}`).status() == 200
    run_tour(meg, List.filled_by(20, i => i < 4))
    run_tour(meg, List.filled_by(20, i => i < 16), reconfirmed: true)
    scene(meg)
  })
}

pub fn reconfirm(client: TestClient, booking: Str) {
  expect client.patch(booking, `{"reconfirmed":true}`).status() == 200
}

// Returns how many came and how many didn't, of those who booked under a day ahead.
pub fn same_day_figures(client: TestClient, reconfirmed: Bool = false) -> (Int, Int) {
  figures = client.get("/figures")
  category = if reconfirmed { "categories.1" } else { "categories.0" }
  (figures.int_at("{category}.attended"), figures.int_at("{category}.missed"))
}

pub fn is_refused(reply: Reply, status: Int, code: Str) -> Bool {
  reply.status() == status and reply.text_at("error") == code
}
