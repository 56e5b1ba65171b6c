import tasks
import server/scenarios { anonymous, day, move_clock }
import ./gym { add_slot, hire, is_refused, log_in, post_booking, with_server }

with scenarios

test "with no history, a slot takes one booking for each guide" {
  with_server(() => {
    meg = log_in("meg")
    sam = hire(meg, "sam")
    expect meg.patch("/policy", `{"max_risk":0.999999999}`).status() == 200
    slot = add_slot(meg, day * 2, 2)
    first = post_booking(sam, slot)
    expect first.status() == 201 and first.text_at("lead") == "under_three_days"
    expect post_booking(sam, slot).status() == 201
    expect is_refused(post_booking(sam, slot), 409, "too_risky")
  })
}

test "a booking needs an employee, a name, and a slot that hasn't begun" {
  with_server(() => {
    meg = log_in("meg")
    slot = add_slot(meg, 1h, 2)
    expect post_booking(anonymous(), slot).status() == 401
    expect meg.post("{slot}/bookings", `{"name":" "}`).status() == 400
    expect post_booking(meg, "/slots/nowhere").status() == 404
    move_clock(1h)
    expect is_refused(post_booking(meg, slot), 409, "tour_begun")
  })
}

test "when several staff book the last place at once, only one gets it" {
  with_server(() => {
    meg = log_in("meg")
    staff = [meg, hire(meg, "sam"), hire(meg, "kim")]
    slot = add_slot(meg, day, 1)
    statuses =
      simulate(only: [], () => tasks.map_index(3, i => post_booking(staff[i], slot).status()))
    expect statuses.sorted() == [201, 409, 409]
  })
}
