import ./state { Slot }

const noon = Moment.epoch() + 12h

fn state_with_slots_at(starts: [Moment]) -> State {
  var gym_state = State {}
  for i, moment in starts {
    gym_state.slots.insert("{i}", Slot { starts: moment, guides: 1 })
  }

  gym_state
}

fn set_min_history(edit state: State, to: turnout.MinHistory, now: Moment) {
  before = copy state
  state.policy.min_history = to
  keep(before, edit state, now)
}

test "a change is in a tour's basis only if it's made before the millisecond in which that starts" {
  (ahead, expected) = each((-1us, 20), (0us, 20), (999us, 20), (1ms, 50))
  var gym_state = state_with_slots_at([noon + ahead])
  set_min_history(edit gym_state, 50, noon)
  expect at(gym_state, noon + ahead).policy.min_history == expected
}

test "tours that began with the same basis share a row, however many changes follow" {
  var gym_state = state_with_slots_at([noon, noon + 1h, noon + 3h])
  for i in 1..=5 { set_min_history(edit gym_state, i, noon + 2h + 1m * i) }
  expect gym_state.bases.size() == 1
  expect [0h, 1h, 3h].map(later => at(gym_state, noon + later).policy.min_history) == [20, 20, 5]
}
