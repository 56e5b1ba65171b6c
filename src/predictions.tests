// A tour is judged by the figures and the policy as they stood just before it began.
import tasks
import time
import server/scenarios { TestClient, day, kill, power_loss, start }
import ./gym {
  add_booking, add_slot_at, hire, listed, log_in, post_removal, put_attendance, record_all,
  report_from, same_day_figures, set_clock, set_guides, set_policy, with_old_data, with_server,
}

with scenarios

data Tour { path: Text, starts: Moment, bookings: List<Text> }

fn add_tour(meg: TestClient, starts: Moment, guides: Int, booked: Size) -> Tour {
  path = add_slot_at(meg, starts, guides)
  Tour { path, starts, bookings: List.filled_by(booked, _ => add_booking(meg, path)) }
}

fn risk_shown(meg: TestClient, tour: Tour) -> Text { meg.get(tour.path).json_at("risk") }

// Gives the scene the manager, a past tour to which the first 10 of 20 came, and an upcoming one
// with one guide and two bookings. Its risk is 0.25, and so is the limit.
fn with_tour(scene: fn(TestClient, Tour, Tour)) {
  with_server(() => {
    meg = log_in("meg")
    set_policy(meg, `{"max_risk":0.25}`)
    ten = time.parse("2027-03-01T10:00:00Z") else panic("that's a time")
    history = add_tour(meg, ten, guides: 20, booked: 20)
    set_clock(ten)
    record_all(meg, history.bookings[..10])
    record_all(meg, history.bookings[10..], attended: false)
    scene(meg, history, add_tour(meg, ten + 2h, guides: 1, booked: 2))
  })
}

// Records that tour, and expects it to be judged as `with_tour` left it.
fn expect_judged_as_booked(meg: TestClient, tour: Tour) {
  expect risk_shown(meg, tour) == "0.250000000"
  record_all(meg, tour.bookings)
  expect risk_shown(meg, tour) == "0.250000000"

  report = report_from(meg, tour.path)
  expect report.json_at("predicted_overflows") == "0.250000000"
  expect report.int_at("actual_overflows") == 1 and report.int_at("tours_over_limit") == 0
  expect report.json_at("categories.0.predicted_arrivals") == "1.000000000"
}

const stricter = `{"min_history":50,"max_risk":0.1}`

test "a policy that's set as a tour begins, or later, only applies to later tours" {
  delay = each(0s, 10m)
  with_tour((meg, _, tour) => {
    later = add_tour(meg, tour.starts + 1h, guides: 1, booked: 2)
    set_clock(tour.starts + delay)
    set_policy(meg, stricter)
    expect risk_shown(meg, later) == "1.000000000"
    power_loss()
    start([])
    expect_judged_as_booked(meg, tour)
  })
}

test "a tour that begins while the server is stopped has the policy from before" {
  with_tour((meg, _, tour) => {
    kill()
    set_clock(tour.starts + 10m)
    start([])
    set_policy(meg, stricter)
    expect_judged_as_booked(meg, tour)
  })
}

test "raising the limit doesn't hide a tour that began over it" {
  notice = each(1s, 1h)
  with_tour((meg, _, tour) => {
    set_clock(tour.starts - notice)
    set_policy(meg, `{"max_risk":0.1}`)
    set_clock(tour.starts + 10m)
    set_policy(meg, `{"max_risk":0.5}`)
    record_all(meg, tour.bookings)

    report = report_from(meg, tour.path)
    expect report.json_at("predicted_overflows") == "0.250000000"
    expect report.int_at("tours_over_limit") == 1
  })
}

test "tours can be recorded in either order" {
  is_in_order = each(false, true)
  with_tour((meg, _, tour) => {
    later = add_tour(meg, tour.starts + 1h, guides: 5, booked: 5)
    set_clock(later.starts)
    record_all(
      meg,
      if is_in_order { tour.bookings + later.bookings } else { later.bookings + tour.bookings },
    )

    report = report_from(meg, tour.path)
    expect report.int_at("tours") == 2 and report.int_at("tours_over_limit") == 0
    expect report.json_at("predicted_overflows") == "0.250000000"
    expect report.json_at("categories.0.predicted_arrivals") == "3.500000000"
    expect report.int_at("categories.0.actual_arrivals") == 7
    expect same_day_figures(meg) == (17, 10)
  })
}

test "a correction is in a tour's prediction only if it was made before the tour began" {
  with_tour((meg, history, tour) => {
    record_all(meg, history.bookings[..2], attended: false)
    set_clock(tour.starts)
    record_all(meg, history.bookings[..2])
    expect risk_shown(meg, tour) == "0.160000000"
    expect meg.get("/figures").json_at("categories.0.turnout") == "0.500000000"

    record_all(meg, tour.bookings)
    expect report_from(meg, tour.path).json_at("categories.0.predicted_arrivals") == "0.800000000"
  })
}

test "a tour that a fast clock passed opens again, and is predicted as it really begins" {
  with_tour((meg, _, tour) => {
    set_clock(tour.starts + day)
    set_policy(meg, `{"max_risk":0.5}`)
    set_clock(tour.starts - 1h)
    expect meg.get(tour.path).text_at("status") == "open"
    third = add_booking(meg, tour.path)
    set_clock(tour.starts)
    record_all(meg, tour.bookings + [third])

    report = report_from(meg, tour.path)
    expect report.json_at("predicted_overflows") == "0.500000000"
    expect report.json_at("categories.0.predicted_arrivals") == "1.500000000"
    expect report.int_at("tours_over_limit") == 0
  })
}

test "a tour keeps its prediction if the clock goes back, but nothing is saved before its start" {
  with_tour((meg, _, tour) => {
    later = add_tour(meg, tour.starts + 2h, guides: 1, booked: 2)
    set_clock(tour.starts + day)
    set_policy(meg, stricter)
    set_clock(tour.starts - 1h)
    expect risk_shown(meg, tour) == "1.000000000"

    set_clock(tour.starts + 1h)
    set_guides(meg, later.path, 2)
    set_guides(meg, later.path, 1)
    set_clock(tour.starts + day * 2)
    expect risk_shown(meg, later) == "1.000000000"
    expect_judged_as_booked(meg, tour)
  })
}

test "if the clock goes back, even a change that touches no tour renews an unrecorded prediction" {
  is_hiring = each(false, true)
  with_tour((meg, _, tour) => {
    set_clock(tour.starts + 10m)
    set_policy(meg, stricter)
    expect risk_shown(meg, tour) == "0.250000000"

    set_clock(tour.starts - 1h)
    if is_hiring {
      _ = hire(meg, "sam")
    } else {
      expect post_removal(meg, "nobody").int_at("removed") == 0
    }

    set_clock(tour.starts + 20m)
    expect risk_shown(meg, tour) == "1.000000000"
  })
}

test "a tour keeps its prediction when the policy and the figures are changed at once, despite crashes" {
  set_time_limit(120s)
  with_tour((meg, history, tour) => {
    set_clock(tour.starts)
    _ = simulate(only: [:crash, :power_loss], () => tasks.map_index(2, i => {
      if i == 0 {
        meg.patch("/policy", stricter)
      } else {
        put_attendance(meg, history.bookings[0], false)
      }
    }))

    expect_judged_as_booked(meg, tour)
  })
}

// This was saved in January 2027, in the layout of saved/0001. It has three tours. Half came to
// each of the first two, and the third, which is like the one in `with_tour`, began and wasn't
// recorded.
const old_data = embed "../test/old_data/"

test "in old data, predictions stay, and a tour that has begun takes that data's figures and policy" {
  with_old_data(old_data, manager => {
    set_policy(manager, `{"min_history":50}`)

    slots = manager.get("/slots")
    expect slots.json_at("slots.0.risk") == "0.000000000"
    expect slots.json_at("slots.1.risk") == "0.250000000"
    expect manager.get("/report").json_at("categories.0.predicted_arrivals") == "21.000000000"

    path = "/slots/{slots.text_at("slots.2.id")}"
    expect_judged_as_booked(manager, Tour {
      path,
      starts: time.parse(slots.text_at("slots.2.starts")) else panic("a slot shows its start"),
      bookings: listed(manager, path, "id").map(id => "{path}/bookings/{id}"),
    })
  })
}
