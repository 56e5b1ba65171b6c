// A removal takes one contact's details off the books, and leaves everything else.
import tasks
import time
import server/scenarios {
  TestClient, anonymous, checkpoint, count_files_containing, day, move_clock, power_loss, start,
  wait,
}
import ./bookings
import ./gym {
  add_slot, add_visitor, hire, id_of, is_refused, listed, log_in, post_booking, post_move,
  post_removal, put_attendance, reconfirm, same_day_figures, set_clock, texts_at, with_history,
  with_old_data, with_server,
}

with scenarios

fn removed(client: TestClient, contact: Str) -> Int {
  reply = post_removal(client, contact)
  expect reply.status() == 200
  reply.int_at("removed")
}

fn risk_and_status(client: TestClient, slot: Str) -> (Text, Text) {
  shown = client.get(slot)
  (shown.json_at("risk"), shown.text_at("status"))
}

test "a removal frees the contact's places in every slot, under any name" {
  with_history(meg => {
    (a, b) = (add_slot(meg, 2h, 1), add_slot(meg, 3h, 1))
    _ = add_visitor(meg, a, "Ann", "555 0100")
    bo = add_visitor(meg, a, "Bo", "555 0101")
    reconfirm(meg, add_visitor(meg, b, "A. Lee", "555 0100"))
    expect risk_and_status(meg, a) == ("0.250000000", "closed")

    expect post_removal(meg, "555 0100").body == `{"removed":2}`
    expect listed(meg, a, "id") == [id_of(bo)] and meg.get(b).int_at("booked") == 0
    expect risk_and_status(meg, a) == ("0.000000000", "open")
    expect meg.get("/bookings?search=0100").int_at("bookings.size") == 0
    expect post_booking(meg, a).status() == 201
  })
}

test "the whole contact has to match, in any case, and names play no part" {
  with_history(meg => {
    a = add_slot(meg, 2h, 5)
    for name in ["Émile", "emile", "jean.émile", "émile"] {
      _ = add_visitor(meg, a, "Vic", "{name}@example.com")
    }

    _ = add_visitor(meg, a, "émile@example.com")
    before = meg.get("{a}/bookings")
    expect removed(meg, "ÉMILE@EXAMPLE.COM") == 2
    others = [1, 2, 4].map(i => before.json_at("bookings.{i}"))
    expect meg.get("{a}/bookings").json_at("bookings") == "[{others.join(",")}]"
  })
}

test "a removal spares someone whose contact doesn't match letter for letter" {
  with_history(meg => {
    a = add_slot(meg, 2h, 3)
    for contact in ["groß@example.de", "gross@example.de", "yılmaz@x.tr"] {
      _ = add_visitor(meg, a, "Vic", contact)
    }

    expect removed(meg, "GROSS@EXAMPLE.DE") == 1
    expect listed(meg, a, "contact") == ["groß@example.de", "yılmaz@x.tr"]
    expect removed(meg, "YILMAZ@X.TR") == 0
    expect removed(meg, "GRO\u{1e9e}@EXAMPLE.DE") == 1
    expect listed(meg, a, "contact") == ["yılmaz@x.tr"]
  })
}

// Removes Ann, who is in `a` five times before Bo, and in `b` once. Only `a` has begun.
fn expect_ann_to_go(meg: TestClient, a: Str, b: Str) {
  expect listed(meg, a, "contact") == ways_to_type + ["5550100"]
  expect removed(meg, each("555 0100", "\t555 0100\u{200b}")) == 6
  expect listed(meg, a, "name") == List<Text>.filled(5, "(removed)") + ["Bo"]
  expect listed(meg, b, "name") == []
}

const ways_to_type: List<Text> = [
  "555 0100 ",
  " 555 0100",
  "555\u{a0}0100",
  "555  0100",
  "\u{202a}555 0100\u{202c}",
]

test "stray spaces and invisible marks don't hide a contact from a removal" {
  with_history(meg => {
    (a, b) = (add_slot(meg, 2h, 6), add_slot(meg, 3h, 1))
    for contact in ways_to_type { _ = add_visitor(meg, a, "Ann", contact) }
    _ = add_visitor(meg, a, "Bo", "5550100")
    _ = add_visitor(meg, b, "Ann", "555 0100")
    move_clock(2h)
    expect_ann_to_go(meg, a, b)
  })
}

// This has the bookings of the test above, at 11:00 and 12:00 on a scene's first day. It was saved
// in January 2027, in the layout of saved/0003.
const old_contacts = embed "../test/old_contacts/"

test "nor do they in old data" {
  with_old_data(old_contacts, manager => {
    slots = texts_at(manager.get("/slots"), "slots", "id")
    move_clock(2h)
    expect_ann_to_go(manager, "/slots/{slots[0]}", "/slots/{slots[1]}")
  })
}

test "a removal with nothing left to compare is refused" {
  with_server(() => {
    meg = log_in("meg")
    for contact in ["\u{200b}", "\u{202a}\u{202c}", " \u{ad} \u{3164}"] {
      expect is_refused(post_removal(meg, contact), 400, "bad_request")
    }
  })
}

test "a removal needs an employee, and a contact of up to 300 characters that isn't blank" {
  with_history(meg => {
    a = add_slot(meg, 2h, 2)
    _ = add_visitor(meg, a, "Ann", "555 0100")
    _ = add_visitor(meg, a, "Bo")
    for body in [`{}`, `{"contact":null}`] {
      expect meg.post("/bookings/remove", body).status() == 400
    }

    for contact in ["", " ", "\t\u{a0}", "5".repeat(301)] {
      expect post_removal(meg, contact).status() == 400
    }

    for contact in ["555 010", "5550100", "é".repeat(300)] { expect removed(meg, contact) == 0 }

    expect post_removal(anonymous(), "555 0100").status() == 401
    expect listed(meg, a, "name") == ["Ann", "Bo"]
    expect removed(hire(meg, "sam"), "555 0100") == 1 and listed(meg, a, "name") == ["Bo"]
  })
}

test "a removal can bring a slot within the limit, and empty its plan" {
  with_history(meg => {
    a = add_slot(meg, 2h, 2)
    booked = ["Ann", "Bo", "Cy"].map(name => add_visitor(meg, a, name, "{name}@example.com"))
    for booking in booked[..2] { reconfirm(meg, booking) }
    expect risk_and_status(meg, a) == ("0.320000000", "over_limit")
    expect texts_at(meg.get("{a}/relief"), "moves", "booking.name") == ["Cy"]

    expect removed(meg, "Cy@example.com") == 1
    expect risk_and_status(meg, a) == ("0.000000000", "closed")
    expect meg.get("{a}/relief").int_at("moves.size") == 0
  })
}

test "a retry of a booking or a removal changes nothing, and the contact can be booked again" {
  with_history(meg => {
    (a, b, c) = (add_slot(meg, 2h, 1), add_slot(meg, 3h, 1), add_slot(meg, 4h, 1))
    booker = meg.with_header("idempotency-key", "key-1")
    remover = meg.with_header("idempotency-key", "key-2")
    ann = `{"name":"Ann","contact":"555 0100"}`
    first = booker.post("{a}/bookings", ann)
    expect post_move(meg, "{a}/bookings/{first.text_at("id")}", b).status() == 201
    expect removed(remover, "555 0100") == 1

    retry = booker.post("{a}/bookings", ann)
    expect retry.status() == 201 and retry.body == first.body
    expect [a, b].all(slot => meg.get(slot).int_at("booked") == 0)

    expect meg.post("{c}/bookings", ann).status() == 201
    power_loss()
    start([])
    expect removed(remover, "555 0100") == 1 and listed(meg, c, "name") == ["Ann"]
    expect is_refused(post_removal(remover, "555 0101"), 409, "key_reused")
    expect removed(meg, "555 0100") == 1 and listed(meg, c, "name") == []
  })
}

test "a tour that has begun loses only the name and the contact, whatever was recorded" {
  with_history(meg => {
    (past, begun) = (add_slot(meg, 1h, 3), add_slot(meg, 2h, 1))
    upcoming = add_slot(meg, 3h, 1)
    (came, missed) =
      (add_visitor(meg, past, "Ann", "555 0100"), add_visitor(meg, past, "Ann", "555 0100"))
    reconfirm(meg, came)
    bo = add_visitor(meg, past, "Bo", "555 0101")
    (awaited, _) = (add_visitor(meg, begun, "Ann", "555 0100"), add_visitor(meg, begun, "Cy"))
    _ = add_visitor(meg, upcoming, "Ann", "555 0100")
    move_clock(2h)
    for booking in [came, missed, bo] {
      expect put_attendance(meg, booking, booking != missed).status() == 200
    }

    paths: List<Text> = [
      "{past}/bookings",
      "{begun}/bookings",
      copy past,
      copy begun,
      "/figures",
      "/report",
    ]
    before = paths.map(path => meg.get(path).body)
    expect removed(meg, "555 0100") == 4 and listed(meg, upcoming, "name") == []

    power_loss()
    start([])
    (ann, erased) = (`"name":"Ann","contact":"555 0100"`, `"name":"(removed)","contact":""`)
    expect paths.map(path => meg.get(path).body) == before.map(body => body.replace(ann, erased))
    expect removed(meg, "555 0100") == 0 and removed(meg, "(removed)") == 0

    // Attendance can still be recorded and corrected.
    expect same_day_figures(meg) == (5, 17)
    for booking in [awaited, missed] {
      expect put_attendance(meg, booking, true).text_at("name") == "(removed)"
    }

    expect same_day_figures(meg) == (7, 16)
  })
}

test "a removal cancels a booking until its tour starts, and only erases it from then on" {
  with_history(meg => {
    a = add_slot(meg, 2h, 2)
    _ = add_visitor(meg, a, "Ann", "555 0100")
    _ = add_visitor(meg, a, "Bo", "555 0101")
    starts = time.parse(meg.get(a).text_at("starts")) else panic("a slot shows its start")
    set_clock(starts - 500ms)
    expect removed(meg, "555 0100") == 1 and meg.get(a).int_at("booked") == 1

    set_clock(starts)
    expect removed(meg, "555 0101") == 1 and meg.get(a).int_at("booked") == 1
    expect listed(meg, a, "name") == ["(removed)"] and listed(meg, a, "contact") == [""]
  })
}

test "at the very moment of its start, a tour keeps a removed visitor's booking" {
  (early, left) = each((1us, 0), (0us, 1))
  starts = Moment.epoch() + 2h
  var gym_state = State {}
  gym_state.slots.insert("a", state.Slot { starts, guides: 2 })
  bo = Visitor { name: "Bo", contact: "555 0101" }
  _ = bookings.book(edit gym_state, "a", "1", bo, Moment.epoch())
  expect remove_contact(edit gym_state, "555 0101", starts - early) == 1
  expect gym_state.bookings_in("a").map(it => copy it.visitor) == List.filled(left, nobody)
}

test "if a fast clock is put right, a removal keeps just the bookings whose tour has attendance" {
  with_server(() => {
    meg = log_in("meg")
    (a, b) = (add_slot(meg, 1h, 3), add_slot(meg, 2h, 2))
    (_, ann) = (add_visitor(meg, a, "Ann", "555 0100"), add_visitor(meg, b, "Ann", "555 0100"))
    for slot in [a, b] { _ = add_visitor(meg, slot, "Bo", "555 0101") }
    cy = add_visitor(meg, a, "Cy")
    move_clock(day)
    expect put_attendance(meg, cy, true).status() == 200 and removed(meg, "555 0100") == 2

    move_clock(-day)
    expect removed(meg, "555 0101") == 2
    expect listed(meg, a, "name") == ["(removed)", "(removed)", "Cy"]
    expect texts_at(meg.get("/bookings?search=removed"), "bookings", "id") == [id_of(ann)]
    expect meg.delete(ann).status() == 204 and meg.get(b).int_at("booked") == 0
  })
}

fn race_move_and_removal(meg: TestClient) {
  sam = hire(meg, "sam")
  (a, b) = (add_slot(meg, 2h, 1), add_slot(meg, 3h, 1))
  ann = add_visitor(meg, a, "Ann", "555 0100")
  replies = simulate(only: [], () => tasks.map_index(2, i => {
    if i == 0 { post_move(meg, ann, b) } else { post_removal(sam, "555 0100") }
  }))

  expect replies[0].status() is 201 | 404 and replies[1].int_at("removed") == 1
  expect [a, b].all(slot => meg.get(slot).int_at("booked") == 0)
}

test "when a visitor is moved and removed at once, both slots end up empty" {
  with_history(meg => race_move_and_removal(meg))
}

// This is shorter than the test above, so it's tried in many more orders.
test "a move can't escape a removal in a gym with no history either" {
  with_server(() => race_move_and_removal(log_in("meg")))
}

test "when attendance is recorded during a removal, it counts once and the name stays erased" {
  with_server(() => {
    meg = log_in("meg")
    slot = add_slot(meg, 1h, 1)
    ann = add_visitor(meg, slot, "Ann", "555 0100")
    move_clock(1h)
    replies = simulate(only: [], () => tasks.map_index(2, i => {
      if i == 0 { put_attendance(meg, ann, true) } else { post_removal(meg, "555 0100") }
    }))

    expect replies[0].status() == 200 and replies[1].int_at("removed") == 1
    expect listed(meg, slot, "name") == ["(removed)"] and same_day_figures(meg) == (1, 0)
  })
}

// This runs many times, with a crash, a power failure or a disk fault at each write in turn.
test "whatever fails, a removal happens wholly or not at all" {
  with_server(() => {
    meg = log_in("meg")
    slots = [add_slot(meg, 1h, 1), add_slot(meg, day, 2), add_slot(meg, day * 2, 1)]
    booked = slots.map(slot => add_visitor(meg, slot, "Ann", "555 0100"))
    _ = add_visitor(meg, slots[1], "Bo", "555 0101")
    move_clock(1h)
    expect put_attendance(meg, booked[0], true).status() == 200
    with_key = meg.with_header("idempotency-key", "key-1")
    reply = simulate(() => post_removal(with_key, "555 0100"))

    left = slots.flat_map(slot => listed(meg, slot, "name"))
    expect left == ["(removed)", "Bo"]
      or (left == ["Ann", "Ann", "Bo", "Ann"] and reply.end is not :status(200))
    expect removed(with_key, "555 0100") == 3
    expect slots.flat_map(slot => listed(meg, slot, "name")) == ["(removed)", "Bo"]
  })
}

test "removed details are never logged, and leave the stored files within two days" {
  with_server(() => {
    meg = log_in("meg")
    since = checkpoint()
    for i, slot in [add_slot(meg, 1h, 1), add_slot(meg, day * 7, 2)] {
      with_key = meg.with_header("idempotency-key", "key-{i}")
      _ = add_visitor(with_key, slot, "Ann Lee", "ann@example.com")
      if i == 1 { _ = add_visitor(meg, slot, "Bo", "bo@example.com") }
    }

    move_clock(1h)
    expect meg.get("/bookings?search=ann@example.com").int_at("bookings.size") == 1
    expect post_removal(meg, "ann@example.com".repeat(21)).status() == 400
    expect removed(meg.with_header("idempotency-key", "key-2"), "ann@example.com") == 2

    wait(day * 2)
    expect count_files_containing("bo@example.com") > 0
    for detail in ["Ann Lee", "ann@example.com"] {
      expect count_files_containing(detail) == 0 and since.places_reached(detail) == []
    }
  })
}
