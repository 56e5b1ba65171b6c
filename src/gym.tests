// Steps for the scenes, which run the real server on a simulated network, disk and clock.
import json
import time
import server/scenarios { Reply, TestClient, anonymous, as_user }
import ./main

pub fn with_server(scene: fn()) {
  settings = ["MANAGER_NAME=meg", "MANAGER_PASSWORD=meg password"]
  scenarios.run(main.main, settings: settings, scene)
}

pub fn log_in(name: Str) -> TestClient {
  as_user(name)
    .with_login(anonymous().post("/login", "name={name}&password={name}+password", :form))
}

// Adds a member of staff, and signs them in.
pub fn hire(manager: TestClient, name: Str) -> TestClient {
  body = json.object().put("name", name).put("password", "{name} password").finish()
  expect manager.post("/staff", body).status() == 201
  log_in(name)
}

pub fn post_slot(client: TestClient, starts: Moment, guides: Int) -> Reply {
  body = json.object().put("starts", time.format(starts)).put("guides", guides).finish()
  client.post("/slots", body)
}

// Returns the new slot's path.
pub fn add_slot(manager: TestClient, ahead: Duration, guides: Int) -> Text {
  "/slots/{post_slot(manager, Clock.now() + ahead, guides).text_at("id")}"
}

pub fn post_booking(client: TestClient, slot: Str) -> Reply {
  client.post("{slot}/bookings", `{"name":"Vic Visitor","contact":"555 0100"}`)
}

// Returns the new booking's path.
pub fn add_booking(client: TestClient, slot: Str) -> Text {
  "{slot}/bookings/{post_booking(client, slot).text_at("id")}"
}

pub fn is_refused(reply: Reply, status: Int, code: Str) -> Bool {
  reply.status() == status and reply.text_at("error") == code
}
