// Steps for the scenes, which run the real server on a simulated network, disk and clock.
import json
import time
import server/scenarios { Reply, TestClient, anonymous, as_user, move_clock, start }
import ./main

pub fn with_server(scene: fn()) {
  settings = ["MANAGER_NAME=meg", "MANAGER_PASSWORD=meg password"]
  scenarios.run(main.main, settings: settings, scene)
}

// Starts or restarts the server, with this manager in its settings.
pub fn start_with_manager(name: Str) {
  start(["MANAGER_NAME={name}", "MANAGER_PASSWORD={name} password"])
}

// Runs the server on the files that an earlier release saved, and gives the scene a new manager.
pub fn with_old_data(files: [(Str, [u8])], scene: fn(TestClient)) {
  scenarios.run(main.main, autostart: false, scene: () => {
    for (name, contents) in files { scenarios.write_file("data/{name}", contents) }
    start_with_manager("max")
    scene(log_in("max"))
  })
}

// A scene's clock moves by whole milliseconds, so this may go a fraction of one past `to`.
pub fn set_clock(to: Moment) { move_clock(to - Clock.now() + 999us) }

pub fn log_in(name: Str) -> TestClient {
  as_user(name)
    .with_login(anonymous().post("/login", "name={name}&password={name}+password", :form))
}

// Adds a member of staff, and signs them in.
pub fn hire(manager: TestClient, name: Str) -> TestClient {
  body = json.object().put("name", name).put("password", "{name} password").finish()
  expect manager.post("/staff", body).status() == 201
  log_in(name)
}

pub fn set_policy(manager: TestClient, body: Str) {
  expect manager.patch("/policy", body).status() == 200
}

pub fn post_slot(client: TestClient, starts: Moment, guides: Int) -> Reply {
  body = json.object().put("starts", time.format(starts)).put("guides", guides).finish()
  client.post("/slots", body)
}

// Returns the new slot's path.
pub fn add_slot_at(manager: TestClient, starts: Moment, guides: Int) -> Text {
  "/slots/{post_slot(manager, starts, guides).text_at("id")}"
}

// Returns the new slot's path.
pub fn add_slot(manager: TestClient, ahead: Duration, guides: Int) -> Text {
  add_slot_at(manager, Clock.now() + ahead, guides)
}

pub fn patch_guides(client: TestClient, slot: Str, guides: Int) -> Reply {
  client.patch(slot, json.object().put("guides", guides).finish())
}

pub fn set_guides(manager: TestClient, slot: Str, guides: Int) {
  expect patch_guides(manager, slot, guides).status() == 200
}

pub fn post_booking(client: TestClient, slot: Str) -> Reply {
  client.post("{slot}/bookings", `{"name":"Vic Visitor","contact":"555 0100"}`)
}

// Returns the new booking's path.
pub fn add_booking(client: TestClient, slot: Str) -> Text {
  "{slot}/bookings/{post_booking(client, slot).text_at("id")}"
}

// Returns the new booking's path.
pub fn add_visitor(client: TestClient, slot: Str, name: Str, contact: Str = "") -> Text {
  body = json.object().put("name", name).put("contact", contact).finish()
  "{slot}/bookings/{client.post("{slot}/bookings", body).text_at("id")}"
}

// Returns the id at the end of a slot's or a booking's path.
pub fn id_of(path: Str) -> Text { path.cut_last('/').1 else panic("a path has a slash") }

// Returns one field of each item of a list.
pub fn texts_at(reply: Reply, list: Str, field: Str) -> List<Text> {
  List.filled_by(reply.int_at("{list}.size"), i => reply.text_at("{list}.{i}.{field}"))
}

// Returns one field of each of a slot's bookings.
pub fn listed(client: TestClient, slot: Str, field: Str) -> List<Text> {
  texts_at(client.get("{slot}/bookings"), "bookings", field)
}

pub fn post_move(client: TestClient, booking: Str, to_slot: Str) -> Reply {
  client.post("{booking}/move", json.object().put("to", id_of(to_slot)).finish())
}

pub fn post_removal(client: TestClient, contact: Str) -> Reply {
  client.post("/bookings/remove", json.object().put("contact", contact).finish())
}

pub fn put_attendance(client: TestClient, booking: Str, attended: Bool) -> Reply {
  client.put("{booking}/attendance", json.object().put("attended", attended).finish())
}

pub fn record_all(client: TestClient, bookings: [Text], attended: Bool = true) {
  for booking in bookings {
    expect put_attendance(client, booking, attended).status() == 200
  }
}

// Adds a slot an hour ahead, and returns the paths of its bookings, which have no contacts.
pub fn book_tour(manager: TestClient, guides: Int, visitors: Size) -> List<Text> {
  slot = add_slot(manager, 1h, guides)
  List.filled_by(visitors, _ => add_visitor(manager, slot, "Vic Visitor"))
}

// Lets the hour pass until that tour begins, and records who came.
pub fn hold_tour(manager: TestClient, booked: [Text], attendance: [Bool]) {
  move_clock(1h)
  for i, booking in booked {
    expect put_attendance(manager, booking, attendance[i]).status() == 200
  }
}

// Books and holds a tour that has a guide for everyone.
pub fn run_tour(manager: TestClient, attendance: [Bool], reconfirmed: Bool = false) {
  booked = book_tour(manager, guides: attendance.size, visitors: attendance.size)
  if reconfirmed {
    for booking in booked { reconfirm(manager, booking) }
  }

  hold_tour(manager, booked, attendance)
}

// Gives the scene the manager, and a limit of 0.25. A booking under a day ahead has a turnout of
// 0.5, or 0.8 once it's reconfirmed, and any other has 1.
pub fn with_history(scene: fn(TestClient)) {
  with_server(() => {
    meg = log_in("meg")
    set_policy(meg, `{"max_risk":0.25}`)
    run_tour(meg, List.filled_by(20, i => i < 4))
    run_tour(meg, List.filled_by(20, i => i < 16), reconfirmed: true)
    scene(meg)
  })
}

pub fn reconfirm(client: TestClient, booking: Str) {
  expect client.patch(booking, `{"reconfirmed":true}`).status() == 200
}

// Returns how many came and how many didn't, of those who booked under a day ahead.
pub fn same_day_figures(client: TestClient, reconfirmed: Bool = false) -> (Int, Int) {
  figures = client.get("/figures")
  category = if reconfirmed { "categories.1" } else { "categories.0" }
  (figures.int_at("{category}.attended"), figures.int_at("{category}.missed"))
}

// Returns the report on a slot and all that start after it.
pub fn report_from(manager: TestClient, slot: Str) -> Reply {
  manager.get("/report?from={manager.get(slot).text_at("starts")}")
}

pub fn is_refused(reply: Reply, status: Int, code: Str) -> Bool {
  reply.status() == status and reply.text_at("error") == code
}
