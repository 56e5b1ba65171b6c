import json
import tasks
import time
import server/scenarios { anonymous, day, move_clock, power_loss, start }
import ./gym {
  add_booking, add_slot, add_visitor, hire, is_refused, log_in, post_booking, put_attendance,
  reconfirm, set_policy, with_history, with_server,
}

with scenarios

test "with no history, a slot takes one booking for each guide" {
  with_server(() => {
    meg = log_in("meg")
    sam = hire(meg, "sam")
    set_policy(meg, `{"max_risk":0.999999999}`)
    slot = add_slot(meg, day * 2, 2)
    first = post_booking(sam, slot)
    expect first.status() == 201 and first.text_at("lead") == "under_three_days"
    expect post_booking(sam, slot).status() == 201
    expect is_refused(post_booking(sam, slot), 409, "too_risky")
  })
}

test "a booking needs an employee, a name, and a slot that hasn't begun" {
  with_server(() => {
    meg = log_in("meg")
    slot = add_slot(meg, 1h, 2)
    expect post_booking(anonymous(), slot).status() == 401
    expect meg.post("{slot}/bookings", `{"name":" "}`).status() == 400
    expect post_booking(meg, "/slots/nowhere").status() == 404
    move_clock(1h)
    expect is_refused(post_booking(meg, slot), 409, "tour_begun")
  })
}

test "when several staff book the last place at once, only one gets it" {
  with_server(() => {
    meg = log_in("meg")
    staff = [meg, hire(meg, "sam"), hire(meg, "kim")]
    slot = add_slot(meg, day, 1)
    statuses =
      simulate(only: [], () => tasks.map_index(3, i => post_booking(staff[i], slot).status()))
    expect statuses.sorted() == [201, 409, 409]
  })
}

test "a canceled booking frees its place" {
  with_server(() => {
    meg = log_in("meg")
    slot = add_slot(meg, day, 1)
    booking = add_booking(meg, slot)
    expect meg.delete(booking).status() == 204
    expect meg.delete(booking).status() == 404
    expect meg.get("{slot}/bookings").int_at("bookings.size") == 0
    expect post_booking(meg, slot).status() == 201
  })
}

test "a reconfirmation can be taken back, and doesn't change how far ahead the booking was" {
  with_server(() => {
    meg = log_in("meg")
    slot = add_slot(meg, day * 8, 1)
    booking = add_booking(meg, slot)
    move_clock(day * 7)
    expect meg.patch(booking, `{"reconfirmed":true}`).json_at("reconfirmed") == "true"

    listed = meg.get("{slot}/bookings")
    expect listed.json_at("bookings.0.reconfirmed") == "true"
    expect listed.text_at("bookings.0.lead") == "a_week_or_more"
    expect meg.patch(booking, `{"reconfirmed":false}`).json_at("reconfirmed") == "false"
  })
}

test "taking a reconfirmation back for a moment lets in a booking that was refused" {
  with_history(meg => {
    a = add_slot(meg, 2h, 1)
    ann = add_visitor(meg, a, "Ann")
    reconfirm(meg, ann)
    bo = `{"name":"Bo"}`
    expect is_refused(meg.post("{a}/bookings", bo), 409, "too_risky")

    expect meg.patch(ann, `{"reconfirmed":false}`).status() == 200
    expect meg.post("{a}/bookings", bo).status() == 201
    reconfirm(meg, ann)
    shown = meg.get(a)
    expect shown.text_at("status") == "over_limit" and shown.json_at("risk") == "0.400000000"
  })
}

test "a booking can't be reconfirmed or canceled once its tour has begun" {
  with_server(() => {
    meg = log_in("meg")
    booking = add_booking(meg, add_slot(meg, 1h, 1))
    move_clock(1h)
    expect is_refused(meg.patch(booking, `{"reconfirmed":true}`), 409, "tour_begun")
    expect is_refused(meg.delete(booking), 409, "tour_begun")
  })
}

test "a slot lists its own bookings in order, and each keeps its details" {
  with_server(() => {
    meg = log_in("meg")
    (slot, other) = (add_slot(meg, 1h, 3), add_slot(meg, 2h, 1))
    sent = Clock.now()
    ann = meg.post("{slot}/bookings", `{"name":"Ann","contact":"555 0199"}`)
    (id, booked_at) = (ann.text_at("id"), ann.text_at("booked_at"))
    expect time.parse(booked_at) is some(at) and sent - 1ms < at <= Clock.now()

    _ = add_booking(meg, other)
    canceled = add_booking(meg, slot)
    expect meg.post("{slot}/bookings", `{"name":"Bo"}`).status() == 201
    expect meg.delete(canceled).status() == 204
    expect meg.delete("{other}/bookings/{id}").status() == 404
    reconfirm(meg, "{slot}/bookings/{id}")
    move_clock(1h)
    expect put_attendance(meg, "{slot}/bookings/{id}", false).status() == 200

    listed = meg.get("{slot}/bookings")
    expected = json.object()
      .put("id", id)
      .put("name", "Ann")
      .put("contact", "555 0199")
      .put("booked_at", booked_at)
      .put("lead", "under_a_day")
      .put("reconfirmed", true)
      .put("attended", false)
    expect listed.json_at("bookings.0") == expected.finish()
    expect listed.int_at("bookings.size") == 2 and listed.text_at("bookings.1.name") == "Bo"
    expect meg.get("/slots/nowhere/bookings").status() == 404
  })
}

test "a name has up to 200 characters, and a contact up to 300" {
  with_server(() => {
    meg = log_in("meg")
    slot = add_slot(meg, 1h, 3)
    for (name_size, contact_size, status) in [(200, 300, 201), (201, 300, 400), (200, 301, 400)] {
      body =
        json.object().put("name", "é".repeat(name_size)).put("contact", "é".repeat(contact_size))
      expect meg.post("{slot}/bookings", body.finish()).status() == status
    }
  })
}

test "a retry makes no second booking where there's room for one, even after a restart" {
  with_server(() => {
    meg = log_in("meg")
    slot = add_slot(meg, day * 2, 2)
    with_key = meg.with_header("idempotency-key", "key-1")
    first = post_booking(with_key, slot)
    power_loss()
    start([])
    move_clock(23h)
    expect post_booking(with_key, slot).body == first.body
    expect meg.get(slot).int_at("booked") == 1
  })
}

test "a retry's key only counts for the account that sent it, and only for a day" {
  with_history(meg => {
    a = add_slot(meg, day * 8, 3)
    for client in [meg, hire(meg, "sam")] {
      _ = add_visitor(client.with_header("idempotency-key", "k"), a, "Ann")
    }

    expect meg.get(a).int_at("booked") == 2
    move_clock(day * 2)
    _ = add_visitor(meg.with_header("idempotency-key", "k"), a, "Ann")
    expect meg.get(a).int_at("booked") == 3
  })
}
