// These tests break each rule in `State.rules` on purpose. The routes never do, so nothing else
// would notice if a rule were weakened or removed.

// Returns the name of the rule that this edit breaks, or "" if it's allowed.
fn broken_rule(
  before: State,
  make_edit: fn(edit State),
  role: Int = 0,
  now: Moment = Moment.epoch(),
) -> Text {
  var after = copy before, tx = saved_state.fake_tx("sam", now, role)
  make_edit(edit after)
  saved_state.run_rules(before, after, edit tx)
  if tx.broken_rule is some(failure) { "{failure.text()}" } else { "" }
}

test "only the manager changes the policy" {
  expect broken_rule(State {}, state => state.policy.max_risk = 0.5, manager_role) == ""
  expect broken_rule(State {}, state => state.policy.max_risk = 0.5)
    == "only the manager changes the policy"
}

const walk_in = Category { lead: :under_a_day, reconfirmed: false }

fn booking() -> Booking {
  Booking {
    visitor: Visitor { name: "Vic", contact: "" },
    booked_at: Moment.epoch(),
    category: walk_in,
  }
}

const tour_starts = Moment.epoch() + 1h

// A gym with one slot, which has two guides and one booking.
fn state_with_booking() -> State {
  var state = State {}
  state.slots.insert("slot", Slot { starts: tour_starts, guides: 2 })
  state.bookings.insert(("slot", "a"), booking())
  state
}

test "only the manager adds, removes, moves or staffs a slot" {
  (role, expected) = each((manager_role, ""), (0, "only the manager changes the schedule"))
  slot = Slot { starts: tour_starts, guides: 2 }
  var before = State {}
  before.slots.insert("slot", slot)

  later = Slot { ..slot, starts: tour_starts + 1h }
  expect broken_rule(before, state => state.slots.insert("other", later), role) == expected
  expect broken_rule(before, state => state.slots.remove("slot"), role) == expected
  expect broken_rule(before, state => state.slots.put("slot", later), role) == expected
  expect broken_rule(before, state => state.slots.put("slot", Slot { ..slot, guides: 3 }), role)
    == expected
}

test "a new booking leaves its slot within the limit" {
  rule = "a new booking leaves its slot within the limit"
  expect broken_rule(state_with_booking(), state => state.bookings.insert(("slot", "b"), booking()))
    == ""
  expect broken_rule(
    state_with_booking(),
    state => state.bookings.insert(("nowhere", "b"), booking()),
  ) == rule
  expect broken_rule(
    state_with_booking(),
    state => for id in ["b", "c"] { state.bookings.insert(("slot", id), booking()) },
  ) == rule
}

test "a booking's lead is how far ahead it was made" {
  rule = "a booking's lead is how far ahead it was made"
  early = Booking { ..booking(), category: Category { ..walk_in, lead: :under_a_week } }
  expect broken_rule(state_with_booking(), state => state.bookings.insert(("slot", "b"), early))
    == rule
  expect broken_rule(state_with_booking(), state => state.bookings.put(("slot", "a"), early))
    == rule
}

test "a slot that has bookings keeps its time" {
  rule = "a slot that has bookings keeps its time"
  moved = Slot { starts: tour_starts + each(192h, 1us, -30m), guides: 2 }
  expect broken_rule(state_with_booking(), state => state.slots.put("slot", moved), manager_role)
    == rule
}

test "a slot that has bookings isn't removed" {
  expect broken_rule(state_with_booking(), state => state.slots.remove("slot"), manager_role)
    == "a slot that has bookings isn't removed"
}

const no_risk = Prediction { risk: 0, max_risk: 0, turnout: Map.of_pairs([(walk_in, Chance(1))]) }

fn record_as(edit state: State, attended: Bool, counted_in: Category, tally: Tally) {
  _ = state.slots.update("slot", slot => slot.prediction = no_risk)
  state.bookings.put(("slot", "a"), Booking { ..booking(), attended })
  state.tallies.put(tally_key(counted_in), tally)
}

fn broken_at_tour(make_edit: fn(edit State)) -> Text {
  broken_rule(state_with_booking(), make_edit, now: tour_starts)
}

test "each completed appointment counts once, in its own category" {
  (came, missed) = ("each visitor who came counts once", "each visitor who didn't come counts once")
  other = Category { ..walk_in, reconfirmed: true }
  expect broken_at_tour(state => record_as(edit state, true, walk_in, Tally { attended: 1 })) == ""
  expect broken_at_tour(state => record_as(edit state, true, walk_in, Tally {})) == came
  expect broken_at_tour(state => record_as(edit state, true, walk_in, Tally { attended: 2 }))
    == came
  expect broken_at_tour(state => record_as(edit state, true, other, Tally { attended: 1 })) == came
  expect broken_at_tour(state => record_as(edit state, false, walk_in, Tally { missed: 1 })) == ""
  expect broken_at_tour(state => record_as(edit state, false, walk_in, Tally { missed: 2 }))
    == missed
  expect broken_at_tour(state => state.tallies.put(tally_key(other), Tally { missed: 1 })) == missed
}

test "attendance needs a prediction, which is then final" {
  unpredicted = broken_at_tour(state => {
    record_as(edit state, true, walk_in, Tally { attended: 1 })
    _ = state.slots.update("slot", slot => slot.prediction = none)
  })

  expect unpredicted == "a tour that has attendance has a prediction"

  var recorded = state_with_booking()
  record_as(edit recorded, true, walk_in, Tally { attended: 1 })
  revised = broken_rule(recorded, state => {
    _ = state.slots.update("slot", slot => slot.prediction = Prediction { ..no_risk, risk: 1 })
  })

  expect revised == "a slot doesn't change once it has a prediction"
}

test "a tour isn't predicted early, or from its own outcome" {
  rule = "a tour is predicted once it has begun, from the earlier figures"
  no_show = Tally { missed: 1 }
  expect broken_rule(state_with_booking(), state => record_as(edit state, false, walk_in, no_show))
    == rule

  // This no-show takes the category's turnout from 1 to 1/2.
  var with_history = state_with_booking()
  with_history.policy.min_history = 1
  with_history.tallies.put(tally_key(walk_in), Tally { attended: 1 })
  (chance, expected) = each((Chance(1), ""), (Chance(0.5), rule))
  predicted = broken_rule(with_history, state => {
    record_as(edit state, false, walk_in, Tally { attended: 1, missed: 1 })
    prediction = Prediction { ..no_risk, turnout: Map.of_pairs([(walk_in, chance)]) }
    _ = state.slots.update("slot", slot => slot.prediction = prediction)
  }, now: tour_starts)

  expect predicted == expected
}

test "a completed appointment isn't dropped or moved, even along with its count" {
  rule = "a completed appointment stays completed, in its category"
  (attended, tally) = each((true, Tally { attended: 1 }), (false, Tally { missed: 1 }))
  var recorded = state_with_booking()
  record_as(edit recorded, attended, walk_in, tally)

  deleted = broken_rule(recorded, state => {
    state.bookings.remove(("slot", "a"))
    state.tallies.remove(tally_key(walk_in))
  })

  cleared = broken_rule(recorded, state => {
    state.bookings.put(("slot", "a"), booking())
    state.tallies.remove(tally_key(walk_in))
  })

  category =
    each(Category { ..walk_in, reconfirmed: true }, Category { ..walk_in, lead: :under_a_week })
  moved = broken_rule(recorded, state => {
    state.bookings.put(("slot", "a"), Booking { ..booking(), category, attended })
    state.tallies.remove(tally_key(walk_in))
    state.tallies.put(tally_key(category), tally)
  })

  expect deleted == rule and cleared == rule and moved == rule
}

test "a completed appointment's attendance and visitor can be corrected" {
  var recorded = state_with_booking()
  record_as(edit recorded, true, walk_in, Tally { attended: 1 })
  corrected = broken_rule(recorded, state => {
    record_as(edit state, false, walk_in, Tally { missed: 1 })
    _ = state.bookings.update(("slot", "a"), it => it.visitor.name = "Victoria")
  })

  expect corrected == ""
}

test "a tour's bookings can change until the moment it begins" {
  rule = "a tour that has begun keeps its bookings and their categories"
  (now, expected) = each((tour_starts - 1ms, ""), (tour_starts, rule))
  added = Booking { ..booking(), booked_at: now }
  reconfirmed = Booking { ..booking(), category: Category { ..walk_in, reconfirmed: true } }
  expect broken_rule(
    state_with_booking(),
    state => state.bookings.insert(("slot", "b"), added),
    now: now,
  ) == expected
  expect broken_rule(
    state_with_booking(),
    state => state.bookings.put(("slot", "a"), reconfirmed),
    now: now,
  ) == expected
  expect broken_rule(state_with_booking(), state => state.bookings.remove(("slot", "a")), now: now)
    == expected
}

test "a tour's guides, and an empty one's time, can change until the moment it begins" {
  rule = "a tour that has begun keeps its time and guides"
  (now, expected) = each((tour_starts - 1ms, ""), (tour_starts, rule))
  slot = each(Slot { starts: tour_starts + 1h, guides: 2 }, Slot { starts: tour_starts, guides: 3 })
  var before = state_with_booking()
  if slot.starts != tour_starts and now < tour_starts { before.bookings.remove(("slot", "a")) }
  expect broken_rule(before, state => state.slots.put("slot", slot), manager_role, now) == expected
}
