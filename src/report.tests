import time
import server/scenarios { TestClient, move_clock }
import ./gym {
  add_booking, add_slot, add_visitor, book_tour, hire, hold_tour, log_in, patch_guides,
  put_attendance, reconfirm, record_all, report_from, run_tour, set_policy, with_history,
  with_server,
}

with scenarios

test "the report sets each prediction beside what happened" {
  with_server(() => {
    meg = log_in("meg")
    set_policy(meg, `{"max_risk":0.25,"min_history":4}`)
    run_tour(meg, [true, true, false, false])  // With no history, all four are predicted to come.
    after_first = time.format(Clock.now() + 1m)

    // One visitor comes half the time. The other reconfirms, and that category has no history.
    slot = add_slot(meg, 1h, 1)
    (first, second) = (add_booking(meg, slot), add_booking(meg, slot))
    reconfirm(meg, second)
    move_clock(1h)
    record_all(meg, [first, second])

    report = meg.get("/report")
    expect report.int_at("tours") == 2 and report.int_at("tours_over_limit") == 1
    expect report.json_at("predicted_overflows") == "0.500000000"
    expect report.int_at("actual_overflows") == 1
    expect report.int_at("unattended_visitors") == 1 and report.int_at("idle_guides") == 2
    expect report.json_at("categories.0")
      == `{"lead":"under_a_day","reconfirmed":false,"appointments":5,"predicted_arrivals":4.500000000,"actual_arrivals":3}`
    expect report.json_at("categories.1")
      == `{"lead":"under_a_day","reconfirmed":true,"appointments":1,"predicted_arrivals":1.000000000,"actual_arrivals":1}`

    expect meg.get("/report?before={after_first}").int_at("categories.0.appointments") == 4
    expect meg.get("/report?from={after_first}").int_at("categories.0.appointments") == 1
    expect meg.get("/report?from={after_first}&before=2020-01-01T00:00:00Z").int_at("tours") == 0

    // A correction changes what happened, and not what was predicted.
    expect put_attendance(meg, second, false).status() == 200
    corrected = meg.get("/report")
    expect corrected.json_at("predicted_overflows") == "0.500000000"
    expect corrected.int_at("actual_overflows") == 0 and corrected.int_at("idle_guides") == 2
  })
}

test "the report leaves out tours that are empty, still to come or only partly recorded" {
  with_server(() => {
    meg = log_in("meg")
    _ = add_slot(meg, 30m, 1)
    _ = add_booking(meg, add_slot(meg, 5h, 1))
    slot = add_slot(meg, 1h, 2)
    (first, _) = (add_booking(meg, slot), add_booking(meg, slot))
    move_clock(1h)
    expect put_attendance(meg, first, true).status() == 200

    report = meg.get("/report")
    expect report.int_at("tours") == 0 and report.int_at("tours_awaiting_attendance") == 1
    expect report.int_at("categories.0.appointments") == 0 and report.int_at("idle_guides") == 0
    expect hire(meg, "sam").get("/report").status() == 403
  })
}

test "an overflow shows as soon as it's known, and moves over once its tour is fully recorded" {
  with_history(meg => {
    set_policy(meg, `{"max_risk":0.7}`)
    (a, b) = (add_slot(meg, 2h, 1), add_slot(meg, 3h, 1))
    in_a = List.filled_by(4, _ => add_booking(meg, a))
    in_b = List.filled_by(2, _ => add_booking(meg, b))
    move_clock(3h)
    record_all(meg, in_a[..3] + in_b[..1])

    expect counts_from(meg, a) == ([0, 0, 0], [2, 1, 2])
    expect counts_from(meg, b) == ([0, 0, 0], [1, 0, 0])
    expect put_attendance(meg, in_a[3], false).status() == 200
    expect counts_from(meg, a) == ([1, 1, 2], [1, 0, 0])
  })
}

test "a correction takes back an overflow of a tour that still awaits attendance" {
  with_history(meg => {
    set_policy(meg, `{"max_risk":0.7}`)
    a = add_slot(meg, 2h, 1)
    booked = List.filled_by(4, _ => add_booking(meg, a))
    move_clock(2h)
    record_all(meg, booked[..3])

    expect put_attendance(meg, booked[0], false).status() == 200
    expect counts_from(meg, a) == ([0, 0, 0], [1, 1, 1])
    expect put_attendance(meg, booked[1], false).status() == 200
    expect counts_from(meg, a) == ([0, 0, 0], [1, 0, 0])
  })
}

test "a tour that begins with no guides leaves all who came unattended" {
  with_history(meg => {
    a = add_slot(meg, 2h, 2)
    booked = ["Ann", "Bo"].map(name => add_visitor(meg, a, name))
    expect patch_guides(meg, a, 0).json_at("risk") == "0.750000000"
    move_clock(2h)
    expect meg.get(a).json_at("risk") == "0.360000000"
    record_all(meg, booked)

    expect counts_from(meg, a) == ([1, 1, 2], [0, 0, 0])
    report = report_from(meg, a)
    expect report.int_at("tours_over_limit") == 1 and report.int_at("idle_guides") == 0
    expect report.json_at("predicted_overflows") == "0.360000000"
  })
}

// Returns the tours, overflows and unattended visitors from a slot's start on: first of the tours
// that are fully recorded, and then of the others.
fn counts_from(manager: TestClient, slot: Str) -> (List<Int>, List<Int>) {
  report = report_from(manager, slot)
  (
    ["tours", "actual_overflows", "unattended_visitors"].map(field => report.int_at(field)),
    ["tours", "overflows", "unattended"].map(field => report.int_at("{field}_awaiting_attendance")),
  )
}

test "the report adds up tours that are under, exactly at and over the limit" {
  with_server(() => {
    meg = log_in("meg")
    set_policy(meg, `{"min_history":2}`)
    run_tour(meg, [true, false])

    // Each visitor has a chance of 1/2, so with one guide the risk is 11/16, exactly the limit.
    run_overbooked_tour(meg, guides: 1, attendance: [true, true, true, true], max_risk: "0.6875")

    // Then it's 5/6. The risk is 25/36, which rounding takes to a billionth over the limit.
    run_overbooked_tour(meg, guides: 1, attendance: [false, false], max_risk: "0.694444445")

    // And then 5/8, so with two guides the risk is 125/512, under the limit.
    run_overbooked_tour(meg, guides: 2, attendance: [true, true, true], max_risk: "0.25")

    report = meg.get("/report")
    expect report.int_at("tours") == 4 and report.int_at("tours_over_limit") == 1
    expect report.json_at("predicted_overflows") == "1.626085071"
    expect report.int_at("actual_overflows") == 2
    expect report.int_at("unattended_visitors") == 4 and report.int_at("idle_guides") == 2
    expect report.json_at("categories.0")
      == `{"lead":"under_a_day","reconfirmed":false,"appointments":11,"predicted_arrivals":7.541666668,"actual_arrivals":8}`
  })
}

test "a recorded tour keeps its risk and its place in the report if the clock is set back" {
  with_server(() => {
    meg = log_in("meg")
    set_policy(meg, `{"min_history":2}`)
    run_overbooked_tour(meg, guides: 1, attendance: [true, false], max_risk: "1")
    (report, slots) = (meg.get("/report"), meg.get("/slots"))
    expect report.int_at("tours") == 1 and slots.json_at("slots.0.risk") == "1.000000000"

    move_clock(-30m)
    expect meg.get("/report").body == report.body and meg.get("/slots").body == slots.body
  })
}

// Takes the bookings at any risk, and then sets the limit that the tour is judged by.
fn run_overbooked_tour(manager: TestClient, guides: Int, attendance: [Bool], max_risk: Str) {
  set_policy(manager, `{"max_risk":1}`)
  booked = book_tour(manager, guides, visitors: attendance.size)
  set_policy(manager, "\{\"max_risk\":{max_risk}}")
  hold_tour(manager, booked, attendance)
}
