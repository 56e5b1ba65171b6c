// Tests of the whole server: what survives a failure, and who may use each route.
import json
import tasks
import server/access_test { Customer }
import server/request_search
import server/scenarios { Reply, TestClient, anonymous, day, move_clock, power_loss, start }
import server/two_worlds
import ./gym {
  add_booking, add_slot, add_visitor, hire, log_in, patch_guides, post_booking, post_move,
  post_removal, post_slot, put_attendance, reconfirm, run_tour, same_day_figures, set_clock,
  set_policy, with_server,
}

with scenarios

test "the policy, bookings, figures and predictions outlast a power failure" {
  with_server(() => {
    meg = log_in("meg")
    set_policy(meg, `{"max_risk":0.25,"min_history":2}`)
    run_tour(meg, [true, false])
    slot = add_slot(meg, 1h, 1)
    reconfirm(meg, add_booking(meg, slot))

    paths: List<Text> = ["/policy", "/slots", "{slot}/bookings", "/figures", "/report"]
    before = paths.map(path => meg.get(path).body)
    power_loss()
    start([])
    expect paths.map(path => meg.get(path).body) == before
  })
}

fn book_with_key(client: TestClient, slot: Str, number: Int) -> Reply {
  post_booking(client.with_header("idempotency-key", "key-{number}"), slot)
}

// This runs many times, with a crash, a power failure or a disk fault at each write in turn.
test "whatever fails, an accepted booking is kept, and retries don't overfill the slot" {
  with_server(() => {
    meg = log_in("meg")
    slot = add_slot(meg, day, 2)
    replies = simulate(() => tasks.map_index(3, i => book_with_key(meg, slot, i)))

    saved = meg.get("{slot}/bookings")
    retries = tasks.map_index(3, i => book_with_key(meg, slot, i))
    for i, reply in replies {
      if reply.end is :status(201) {
        expect saved.contains(reply.text_at("id")) and retries[i].body == reply.body
      }
    }

    expect retries.map(reply => reply.status()).sorted() == [201, 201, 409]
    expect meg.get(slot).int_at("booked") == 2
  })
}

test "whatever fails, each appointment counts once" {
  with_server(() => {
    meg = log_in("meg")
    slot = add_slot(meg, 1h, 2)
    booked = [add_booking(meg, slot), add_booking(meg, slot)]
    move_clock(1h)
    begun = Clock.now()
    replies = simulate(() => tasks.map_index(2, i => put_attendance(meg, booked[i], i == 0)))

    (attended, missed) = same_day_figures(meg)
    if replies[0].end is :status(200) { expect attended == 1 }
    if replies[1].end is :status(200) { expect missed == 1 }

    // One fault sets the clock back to before the tour, when attendance is rightly refused.
    if Clock.now() < begun { set_clock(begun) }
    for i in 0..2 {
      expect put_attendance(meg, booked[i], i == 0).status() == 200
    }

    expect same_day_figures(meg) == (1, 1)
  })
}

// Everyone at the gym shares its data, so the two "customers" of these tests are just more staff.
fn set_up_staff(name: Str) -> Customer {
  meg = log_in("meg")
  set_policy(meg, `{"max_risk":0.25,"min_history":2}`)
  run_tour(meg, [true, false])
  same_password =
    json.object().put("old_password", "{name} password").put("new_password", "{name} password")
  expect hire(meg, name).post("/password", same_password.finish()).status() == 200
  employee = log_in(name)
  slot = add_slot(meg, 12h, 1)
  booked = employee.post("{slot}/bookings", "\{\"name\":\"{name}'s visitor\"}")
  reconfirm(employee, "{slot}/bookings/{booked.text_at("id")}")
  spare = add_slot(meg, 13h, 1)
  expect post_move(employee, add_booking(employee, add_slot(meg, 14h, 1)), spare).status() == 201
  expect employee.get("/bookings?search=visitor").status() == 200

  // The contact is booked afterwards, so that a repeat of this request has something to remove.
  expect post_removal(employee, "{name}@example.com").status() == 200
  _ = add_visitor(employee, add_slot(meg, 15h, 1), "Ann", "{name}@example.com")

  Customer {
    people: [meg, employee],
    refused: [
      (employee, "/staff/*"),
      (employee, "/report"),
      (employee, "PATCH /policy"),
      (employee, "POST /slots"),
      (employee, "PATCH DELETE /slots/:slot_id"),
    ],
  }
}

test "strangers see nothing, and staff can't use the manager's routes" {
  set_time_limit(5m)
  access_test.run(with_server, set_up_staff, [:shared("/*")])
}

// Each of these requests works for the manager, so only the caller's role can be why it's refused.
test "staff are refused what the manager is allowed" {
  with_server(() => {
    meg = log_in("meg")
    (sam, _) = (hire(meg, "sam"), hire(meg, "kim"))
    slot = add_slot(meg, day, 1)
    kim = "/staff/{meg.get("/staff").text_at("staff.2.id")}"
    expect use_managers_routes(sam, slot, kim) == List.filled(8, 403)
    expect use_managers_routes(meg, slot, kim) == [200, 201, 200, 204, 200, 200, 201, 204]
  })
}

fn use_managers_routes(client: TestClient, slot: Str, person: Str) -> List<Int> {
  replies = [
    client.patch("/policy", `{"max_risk":0.5}`),
    post_slot(client, Clock.now() + 1h, 1),
    patch_guides(client, slot, 9),
    client.delete(slot),
    client.get("/report"),
    client.get("/staff"),
    client.post("/staff", `{"name":"eve","password":"eve password"}`),
    client.delete(person),
  ]
  replies.map(reply => Int(reply.status()))
}

test "neither a stranger nor someone who was removed can tell that a visitor has booked" {
  set_time_limit(120s)
  two_worlds.run(with_server, worlds => {
    meg = log_in("meg")
    sam = hire(meg, "sam")
    slot = add_slot(meg, day, 1)
    expect meg.delete("/staff/{meg.get("/staff").text_at("staff.1.id")}").status() == 204
    outsiders = [anonymous(), sam]
    booked = worlds.secretly(owner: meg, outsiders: outsiders, () => post_booking(meg, slot))
    for outsider in outsiders {
      expect put_attendance(outsider, "{slot}/bookings/{booked.text_at("id")}", true).status()
        == 401
    }

    expect anonymous().post("/login", `{"name":"sam","password":"sam password"}`).status() == 401
  })
}

// This sends thousands of generated requests, and fails if one breaks a rule in state.stet, causes
// a panic or gets a 500.
test "no sequence of requests breaks a rule" (seed: request_search.Seed) {
  request_search.run(with_server, seed, set_up_staff)
}
