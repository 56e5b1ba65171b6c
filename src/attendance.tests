import tasks
import server/scenarios { move_clock }
import ./gym {
  add_booking, add_slot, hire, is_refused, log_in, post_booking, put_attendance, reconfirm,
  record_all, report_from, run_tour, same_day_figures, set_policy, with_server,
}

with scenarios

test "an appointment counts once, however often it's recorded or corrected" {
  with_server(() => {
    meg = log_in("meg")
    booking = add_booking(meg, add_slot(meg, 1h, 1))
    expect is_refused(put_attendance(meg, booking, false), 409, "tour_not_begun")
    move_clock(1h)
    expect same_day_figures(meg) == (0, 0)

    for _ in 0..2 {
      expect put_attendance(meg, booking, false).json_at("attended") == "false"
    }

    expect same_day_figures(meg) == (0, 1)
    for _ in 0..2 {
      expect put_attendance(meg, booking, true).json_at("attended") == "true"
    }

    expect same_day_figures(meg) == (1, 0)
    expect same_day_figures(meg, reconfirmed: true) == (0, 0)
  })
}

test "an appointment counts once when several staff record it at the same time" {
  with_server(() => {
    meg = log_in("meg")
    staff = [meg, hire(meg, "sam"), hire(meg, "kim")]
    slot = add_slot(meg, 1h, 1)
    booking = add_booking(meg, slot)
    move_clock(1h)
    statuses = simulate(
      only: [],
      () => tasks.map_index(3, i => put_attendance(staff[i], booking, i == 0).status()),
    )
    expect statuses == [200, 200, 200]

    came = meg.get("{slot}/bookings").json_at("bookings.0.attended") == "true"
    expect same_day_figures(meg) == if came { (1, 0) } else { (0, 1) }
  })
}

test "a slot opens once its category has enough history, and closes at the limit" {
  with_server(() => {
    meg = log_in("meg")
    set_policy(meg, `{"max_risk":0.25,"min_history":4}`)
    slot = add_slot(meg, 12h, 1)
    _ = add_booking(meg, slot)

    run_tour(meg, [true, false, false])
    expect meg.get("/figures").json_at("categories.0.has_enough_history") == "false"
    expect meg.get(slot).text_at("status") == "closed"

    run_tour(meg, [true])
    expect meg.get("/figures").json_at("categories.0.turnout") == "0.500000000"
    expect meg.get(slot).text_at("status") == "open"

    _ = add_booking(meg, slot)
    expect meg.get(slot).json_at("risk") == "0.250000000"
    expect meg.get(slot).text_at("status") == "closed"
    expect is_refused(post_booking(meg, slot), 409, "too_risky")
  })
}

test "a reconfirmation that takes a slot over the limit is saved, and the slot says so" {
  with_server(() => {
    meg = log_in("meg")
    set_policy(meg, `{"max_risk":0.25,"min_history":4}`)
    run_tour(meg, [true, false, false, false])
    run_tour(meg, [true, true, true, false], reconfirmed: true)
    figures = meg.get("/figures")
    expect figures.json_at("categories.0.turnout") == "0.250000000"
    expect figures.json_at("categories.0.turnout_before_tour") == "0.500000000"

    slot = add_slot(meg, 1h, 1)
    (first, second) = (add_booking(meg, slot), add_booking(meg, slot))
    reconfirm(meg, first)
    expect meg.get(slot).json_at("risk") == "0.375000000"
    expect meg.get("/slots?status=over_limit").int_at("slots.size") == 1

    expect meg.delete(second).status() == 204
    expect meg.get(slot).text_at("status") == "closed"
  })
}

test "a tour keeps the risk that was predicted before its attendance was known" {
  with_server(() => {
    meg = log_in("meg")
    set_policy(meg, `{"max_risk":0.25,"min_history":2}`)
    run_tour(meg, [true, false])
    slot = add_slot(meg, 1h, 1)
    (first, second) = (add_booking(meg, slot), add_booking(meg, slot))
    move_clock(1h)

    expect put_attendance(meg, first, true).status() == 200
    expect meg.get(slot).text_at("status") == "awaiting_attendance"
    expect put_attendance(meg, second, true).status() == 200
    set_policy(meg, `{"min_history":100}`)

    shown = meg.get(slot)
    expect shown.text_at("status") == "completed" and shown.int_at("arrived") == 2
    expect shown.json_at("risk") == "0.250000000"
  })
}

test "in a prediction, a visitor who never reconfirmed has their own category's turnout" {
  with_server(() => {
    meg = log_in("meg")
    set_policy(meg, `{"max_risk":0.25,"min_history":4}`)
    run_tour(meg, [true, false, false, false])
    run_tour(meg, [true, true, true, false], reconfirmed: true)

    // While they may still reconfirm, each has a chance of 1/2. Once they can't, it's 1/4.
    slot = add_slot(meg, 1h, 1)
    booked = [add_booking(meg, slot), add_booking(meg, slot)]
    expect meg.get(slot).json_at("risk") == "0.250000000"
    move_clock(1h)
    expect meg.get(slot).json_at("risk") == "0.062500000"

    record_all(meg, booked)
    report = report_from(meg, slot)
    expect report.json_at("predicted_overflows") == "0.062500000"
    expect report.json_at("categories.0.predicted_arrivals") == "0.500000000"
  })
}

test "attendance waits if the clock is set back to before a tour that has none yet" {
  with_server(() => {
    meg = log_in("meg")
    booking = add_booking(meg, add_slot(meg, 1h, 1))
    move_clock(1h)
    expect meg.get("/slots?status=awaiting_attendance").int_at("slots.size") == 1

    move_clock(-30m)
    expect is_refused(put_attendance(meg, booking, true), 409, "tour_not_begun")
    move_clock(30m)
    expect put_attendance(meg, booking, true).status() == 200
    expect same_day_figures(meg) == (1, 0)
  })
}

test "setting the clock back doesn't reopen a tour that has attendance" {
  with_server(() => {
    meg = log_in("meg")
    slot = add_slot(meg, 1h, 2)
    booking = add_booking(meg, slot)
    move_clock(1h)
    expect put_attendance(meg, booking, false).status() == 200

    move_clock(-30m)
    expect is_refused(meg.delete(booking), 409, "tour_begun")
    expect is_refused(meg.patch(booking, `{"reconfirmed":true}`), 409, "tour_begun")
    expect is_refused(post_booking(meg, slot), 409, "tour_begun")
    expect same_day_figures(meg) == (0, 1)
  })
}
