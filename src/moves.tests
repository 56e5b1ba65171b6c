// A move leaves the visitor with exactly one of the two bookings.
import tasks
import time
import server/scenarios { anonymous, day, move_clock, power_loss, start }
import ./gym {
  add_booking, add_slot, add_visitor, hire, id_of, is_refused, listed, log_in, post_booking,
  post_move, reconfirm, record_all, same_day_figures, set_guides, set_policy, with_history,
  with_server,
}

with scenarios

test "a move makes a new booking from that moment, which counts once, and a retry repeats it" {
  with_history(meg => {
    (a, b) = (add_slot(meg, day * 8, 1), add_slot(meg, 3h, 1))
    ann = add_visitor(meg, a, "Ann", "555 0100")
    reconfirm(meg, ann)
    bo = add_visitor(meg, b, "Bo")
    figures = meg.get("/figures")
    sam = hire(meg, "sam")
    with_key = sam.with_header("idempotency-key", "key-1")
    expect post_move(anonymous(), ann, b).status() == 401

    move_clock(10m)
    sent = Clock.now()
    moved = post_move(with_key, ann, b)
    expect moved.status() == 201 and moved.text_at("id") != id_of(ann)
    expect moved.text_at("contact") == "555 0100" and moved.text_at("slot") == id_of(b)
    expect moved.text_at("lead") == "under_a_day" and moved.json_at("reconfirmed") == "false"
    expect time.parse(moved.text_at("booked_at")) is some(at) and sent - 1ms < at <= Clock.now()
    expect sam.get("/bookings?search=ann").json_at("bookings") == "[{moved.body}]"
    expect sam.get(a).int_at("booked") == 0 and listed(sam, b, "name") == ["Bo", "Ann"]
    expect sam.get(b).json_at("risk") == "0.250000000" and sam.get(b).text_at("status") == "closed"

    power_loss()
    start([])
    retry = post_move(with_key, ann, b)
    expect retry.status() == 201 and retry.body == moved.body and sam.get(b).int_at("booked") == 2
    expect post_move(sam, ann, b).status() == 404

    move_clock(3h)
    record_all(sam, [bo, "{b}/bookings/{moved.text_at("id")}"])

    expect same_day_figures(sam) == (6, 16)
    later = sam.get("/figures")
    for row in 1..8 {
      expect later.json_at("categories.{row}") == figures.json_at("categories.{row}")
    }
  })
}

test "a move is refused for the first reason that applies, and that changes nothing" {
  with_history(meg => {
    (a, b, c) = (add_slot(meg, 2h, 1), add_slot(meg, 3h, 1), add_slot(meg, 4h, 0))
    (d, e, f) = (add_slot(meg, day * 8, 1), add_slot(meg, 1h, 1), add_slot(meg, 5h, 1))
    ann = add_visitor(meg, a, "Ann")
    reconfirm(meg, ann)
    for slot in [b, b, d] { _ = add_booking(meg, slot) }
    (before, ann_before) = (meg.get("/bookings?search=vic").body, meg.get("{a}/bookings").body)

    for slot in [b, d] {
      expect is_refused(post_move(meg, ann, slot), 409, "too_risky")
    }

    expect is_refused(post_move(meg, ann, c), 409, "no_guides")
    expect is_refused(post_move(meg, ann, a), 400, "same_slot")
    for unknown in ["nowhere", "", "x".repeat(50_000)] {
      expect post_move(meg, ann, "/slots/{unknown}").status() == 404
    }

    expect post_move(meg, "{a}/bookings/nobody", a).status() == 404
    expect post_move(meg, "{b}/bookings/{id_of(ann)}", f).status() == 404
    expect post_move(meg, "/slots/nowhere/bookings/{id_of(ann)}", f).status() == 404
    expect meg.post("{a}/bookings/nobody/move", `{}`).status() == 400

    move_clock(1h)
    expect is_refused(post_move(meg, ann, e), 409, "tour_begun")
    move_clock(1h)
    for slot in [f, b, c] {
      expect is_refused(post_move(meg, ann, slot), 409, "tour_begun")
    }

    expect is_refused(post_move(meg, ann, a), 400, "same_slot")
    expect post_move(meg, ann, "/slots/nowhere").status() == 404

    expect meg.get("{a}/bookings").body == ann_before
    expect meg.get("/bookings?search=vic").body == before
    expect [c, e, f].all(slot => meg.get(slot).int_at("booked") == 0)
  })
}

test "a slot that has 500 bookings takes a move only once one is canceled" {
  set_time_limit(120s)
  with_history(meg => {
    set_policy(meg, `{"max_risk":1}`)
    (a, b) = (add_slot(meg, 2h, 1), add_slot(meg, 3h, 1))
    ann = add_visitor(meg, a, "Ann")
    in_b = List.filled_by(500, _ => add_booking(meg, b))
    expect meg.get(b).text_at("status") == "closed"
    expect is_refused(post_move(meg, ann, b), 409, "too_many_bookings")
    expect meg.get(a).int_at("booked") == 1

    expect meg.delete(in_b[0]).status() == 204 and meg.get(b).text_at("status") == "open"
    expect post_move(meg, ann, b).status() == 201
    expect meg.get(b).text_at("status") == "closed" and meg.get(b).int_at("booked") == 500
  })
}

test "a visitor can be moved out of a slot that stays over the limit" {
  with_server(() => {
    meg = log_in("meg")
    (a, b) = (add_slot(meg, 2h, 3), add_slot(meg, 1h, 1))
    booked = List.filled_by(3, _ => add_booking(meg, a))
    set_guides(meg, a, 1)
    expect post_move(meg, booked[0], b).status() == 201
    expect meg.get(a).text_at("status") == "over_limit"
  })
}

test "when ten visitors are moved to the last place at once, nine stay where they were" {
  with_history(meg => {
    (a, b) = (add_slot(meg, 2h, 10), add_slot(meg, 3h, 1))
    booked = List.filled_by(10, _ => add_booking(meg, a))
    _ = add_booking(meg, b)
    replies = simulate(only: [], () => tasks.map_index(10, i => post_move(meg, booked[i], b)))

    var stayed = List<Text>()
    for i, reply in replies {
      if is_refused(reply, 409, "too_risky") { stayed.push(id_of(booked[i])) }
    }

    expect replies.count(reply => reply.status() == 201) == 1 and stayed.size == 9
    expect listed(meg, a, "id") == stayed and meg.get(b).int_at("booked") == 2
  })
}

// This is shorter than the test above, so it's tried in many more orders.
test "when a move and a booking want the last place at once, only one gets it" {
  with_server(() => {
    meg = log_in("meg")
    (a, b) = (add_slot(meg, 2h, 1), add_slot(meg, 3h, 1))
    ann = add_visitor(meg, a, "Ann")
    statuses = simulate(only: [], () => tasks.map_index(2, i => {
      if i == 0 { post_move(meg, ann, b).status() } else { post_booking(meg, b).status() }
    }))

    expect statuses.sorted() == [201, 409] and meg.get(b).int_at("booked") == 1
    expect listed(meg, if statuses[0] == 201 { b } else { a }, "name") == ["Ann"]
    expect meg.get("/bookings?search=ann").int_at("bookings.size") == 1
  })
}

test "when two staff move one visitor at once, only one does" {
  with_server(() => {
    meg = log_in("meg")
    staff = [meg, hire(meg, "sam")]
    ann = add_visitor(meg, add_slot(meg, 2h, 1), "Ann")
    empty = [add_slot(meg, 3h, 1), add_slot(meg, 4h, 1)]
    replies = simulate(only: [], () => tasks.map_index(2, i => post_move(staff[i], ann, empty[i])))
    expect replies.map(reply => reply.status()).sorted() == [201, 404]
    moved = replies.first_where(reply => reply.status() == 201) else panic("one was accepted")
    expect meg.get("/bookings?search=ann").json_at("bookings") == "[{moved.body}]"
  })
}

// This runs many times, with a crash, a power failure or a disk fault at each write in turn.
test "whatever fails, a visitor who is being moved has exactly one booking" {
  with_server(() => {
    meg = log_in("meg")
    ann = add_visitor(meg, add_slot(meg, day, 1), "Ann")
    roomy = [add_slot(meg, day * 2, 2), add_slot(meg, day * 3, 2)]
    keyed = [1, 2].map(number => meg.with_header("idempotency-key", "key-{number}"))
    replies = simulate(() => tasks.map_index(2, i => post_move(keyed[i], ann, roomy[i])))

    saved = meg.get("/bookings?search=ann")
    expect saved.int_at("bookings.size") == 1
    retries = tasks.map_index(2, i => post_move(keyed[i], ann, roomy[i]))
    for i, reply in replies {
      if reply.end is :status(201) {
        expect saved.json_at("bookings.0") == reply.body and retries[i].body == reply.body
      }
    }

    expect retries.map(reply => reply.status()).sorted() == [201, 404]
    moved = retries.first_where(reply => reply.status() == 201) else panic("one was accepted")
    expect meg.get("/bookings?search=ann").json_at("bookings") == "[{moved.body}]"
  })
}
