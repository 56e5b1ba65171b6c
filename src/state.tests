// These tests break each rule in `State.rules` on purpose. The routes never do, so nothing else
// would notice if a rule were weakened or removed.

// Returns the name of the rule that this edit breaks, or "" if it's allowed.
fn broken_rule(before: State, make_edit: fn(edit State), role: Int = 0) -> Text {
  var after = copy before, tx = saved_state.fake_tx("sam", Moment.epoch(), role)
  make_edit(edit after)
  saved_state.run_rules(before, after, edit tx)
  if tx.broken_rule is some(failure) { "{failure.text()}" } else { "" }
}

test "only the manager changes the policy" {
  expect broken_rule(State {}, state => state.policy.max_risk = 0.5, manager_role) == ""
  expect broken_rule(State {}, state => state.policy.max_risk = 0.5)
    == "only the manager changes the policy"
}

const walk_in = Category { lead: :under_a_day, reconfirmed: false }

fn booking() -> Booking {
  Booking {
    visitor: Visitor { name: "Vic", contact: "" },
    booked_at: Moment.epoch(),
    category: walk_in,
  }
}

// A gym with one slot, which has two guides and one booking.
fn gym() -> State {
  var state = State {}
  state.slots.insert("slot", Slot { starts: Moment.epoch() + 1h, guides: 2 })
  state.bookings.insert(("slot", "a"), booking())
  state
}

test "a new booking leaves its slot within the limit" {
  rule = "a new booking leaves its slot within the limit"
  expect broken_rule(gym(), state => state.bookings.insert(("slot", "b"), booking())) == ""
  expect broken_rule(gym(), state => state.bookings.insert(("nowhere", "b"), booking())) == rule
  expect broken_rule(
    gym(),
    state => for id in ["b", "c"] { state.bookings.insert(("slot", id), booking()) },
  ) == rule
}

test "a slot that has bookings isn't removed" {
  expect broken_rule(gym(), state => state.slots.remove("slot"))
    == "a slot that has bookings isn't removed"
}

const no_risk = Prediction { risk: 0, max_risk: 0, turnout: Map() }

fn record_as(edit state: State, attended: Bool, counted_in: Category, tally: Tally) {
  _ = state.slots.update("slot", slot => slot.prediction = no_risk)
  state.bookings.put(("slot", "a"), Booking { ..booking(), attended })
  state.tallies.put(tally_key(counted_in), tally)
}

test "each completed appointment counts once, in its own category" {
  (came, missed) = ("each visitor who came counts once", "each visitor who didn't come counts once")
  other = Category { ..walk_in, reconfirmed: true }
  expect broken_rule(gym(), state => record_as(edit state, true, walk_in, Tally { attended: 1 }))
    == ""
  expect broken_rule(gym(), state => record_as(edit state, true, walk_in, Tally {})) == came
  expect broken_rule(gym(), state => record_as(edit state, true, walk_in, Tally { attended: 2 }))
    == came
  expect broken_rule(gym(), state => record_as(edit state, true, other, Tally { attended: 1 }))
    == came
  expect broken_rule(gym(), state => record_as(edit state, false, walk_in, Tally { missed: 1 }))
    == ""
  expect broken_rule(gym(), state => record_as(edit state, false, walk_in, Tally { missed: 2 }))
    == missed
  expect broken_rule(gym(), state => state.tallies.put(tally_key(other), Tally { missed: 1 }))
    == missed
}

test "attendance needs a prediction, which is then final" {
  unpredicted = broken_rule(gym(), state => {
    record_as(edit state, true, walk_in, Tally { attended: 1 })
    _ = state.slots.update("slot", slot => slot.prediction = none)
  })

  expect unpredicted == "a tour that has attendance has a prediction"

  var recorded = gym()
  record_as(edit recorded, true, walk_in, Tally { attended: 1 })
  revised = broken_rule(recorded, state => {
    _ = state.slots.update("slot", slot => slot.prediction = Prediction { ..no_risk, risk: 1 })
  })

  expect revised == "a slot doesn't change once it has a prediction"
}
