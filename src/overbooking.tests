import ./state { tally_key }
import ./turnout { Tally }

const now = Moment.epoch()
const next_week = Category { lead: :a_week_or_more, reconfirmed: false }

// A gym with one slot, a week away. Half of those who book that far ahead have come.
fn gym(guides: state.Guides, max_risk: Chance) -> State {
  var gym_state = State { policy: state.Policy { max_risk } }
  gym_state.slots.insert("slot", Slot { starts: now + 168h, guides })
  gym_state.tallies.put(tally_key(next_week), Tally { attended: 10, missed: 10 })
  gym_state
}

// Books until one is refused, and returns how many were accepted and the refusal's code.
fn fill(take state: State, at: Moment = now) -> (Int, Text) {
  var accepted = 0
  loop {
    _ = book(
      edit state,
      "slot",
      accepted.zero_pad(3),
      Visitor { name: "Vic", contact: "" },
      at,
    ) catch e {
      return (accepted, copy e.client_code())
    }

    accepted += 1
  }
}

test "a slot is overbooked up to the limit, and no further" {
  // With two guides, three visitors make the risk 1/8, and four make it 5/16.
  expect fill(gym(2, 0)) == (2, "too_risky")
  expect fill(gym(2, 0.124999999)) == (2, "too_risky")
  expect fill(gym(2, 0.125)) == (3, "too_risky")
  expect fill(gym(2, 0.312499999)) == (3, "too_risky")
  expect fill(gym(2, 0.3125)) == (4, "too_risky")
}

test "a booking in a category with no history of its own is assumed to show up" {
  expect fill(gym(2, 0.3125), now + 1ms) == (2, "too_risky")
}

test "some bookings are refused at any limit" {
  expect fill(gym(0, 1)) == (0, "no_guides")
  expect fill(gym(2, 1), now + 168h) == (0, "tour_begun")
  expect fill(gym(2, 1)) == (500, "too_many_bookings")
}
