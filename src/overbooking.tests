import random
import ./attendance
import ./bookings
import ./state { tally_key, Visitor }
import ./turnout { Tally }

const now = Moment.epoch()
const next_week = Category { lead: :a_week_or_more, reconfirmed: false }

// A gym with one slot, a week away. Half of those who book that far ahead have come.
fn state_with_slot(guides: state.Guides, max_risk: Chance) -> State {
  var gym_state = State { policy: state.Policy { max_risk } }
  gym_state.slots.insert("slot", Slot { starts: now + 168h, guides })
  gym_state.tallies.put(tally_key(next_week), Tally { attended: 10, missed: 10 })
  gym_state
}

// Books until one is refused, and returns how many were accepted and the refusal's code.
fn fill(take state: State, at: Moment = now) -> (Int, Text) {
  var accepted = 0
  loop {
    _ = bookings.book(
      edit state,
      "slot",
      accepted.zero_pad(3),
      Visitor { name: "Vic", contact: "" },
      at,
    ) catch e {
      return (accepted, copy e.client_code())
    }

    accepted += 1
  }
}

test "a slot is overbooked up to the limit, and no further" {
  // With two guides, three visitors make the risk 1/8, and four make it 5/16.
  expect fill(state_with_slot(2, 0)) == (2, "too_risky")
  expect fill(state_with_slot(2, 0.124999999)) == (2, "too_risky")
  expect fill(state_with_slot(2, 0.125)) == (3, "too_risky")
  expect fill(state_with_slot(2, 0.312499999)) == (3, "too_risky")
  expect fill(state_with_slot(2, 0.3125)) == (4, "too_risky")
}

test "a booking in a category with no history of its own is assumed to show up" {
  expect fill(state_with_slot(2, 0.3125), now + 1ms) == (2, "too_risky")
}

test "some bookings are refused at any limit" {
  expect fill(state_with_slot(0, 1)) == (0, "no_guides")
  expect fill(state_with_slot(2, 1), now + 168h) == (0, "tour_begun")
  expect fill(state_with_slot(2, 1)) == (500, "too_many_bookings")
}

test "a slot has as many places left as the bookings that it goes on to accept" {
  gym_state = state_with_slot(each(0, 2, 100), each(0, 0.3125, 1))
  at = now + each(0s, 1ms, 168h)
  slot = gym_state.slots.get("slot") else panic("the gym has that slot")
  (accepted, _) = fill(copy gym_state, at)
  for wanted in [0, 3, 1000] {
    expect places_left(gym_state, "slot", slot, at, wanted) == min(accepted, wanted)
  }
}

// This is the harm that the service exists to prevent, so it looks only at who arrives. Half of the
// visitors reconfirm after the slot has filled, and they come three times as often as the rest.
test "over many full tours, visitors go unattended less often than the limit allows" {
  var rng = random.new(each(1, 2, 3)), gym_state = State { policy: state.Policy { max_risk: 0.1 } }
  var booked = 0, overflows = 0
  (tours, guides) = (1000, 4)
  for tour in 0..tours {
    (slot_id, starts) = (tour.zero_pad(4), now + 2h * tour + 1h)
    gym_state.slots.insert(slot_id, Slot { starts, guides })
    var ids = List<Text>()
    while status(gym_state, slot_id, Slot { starts, guides }, starts - 1h) is :open {
      id = ids.size.zero_pad(3)
      _ = bookings.book(
        edit gym_state,
        slot_id,
        id,
        Visitor { name: "Vic", contact: "" },
        starts - 1h,
      )
      ids.push(id)
    }

    reconfirms = ids.map(_ => rng.below(2) == 0)
    for i, id in ids {
      _ = gym_state.bookings.update((slot_id, id), it => it.category.reconfirmed = reconfirms[i])
    }

    comes = reconfirms.map(has_reconfirmed => rng.float() < if has_reconfirmed { 0.9 } else { 0.3 })
    for i, id in ids {
      _ = attendance.record(edit gym_state, slot_id, id, comes[i], starts)
    }

    booked += ids.size
    if comes.count(came => came) > guides { overflows += 1 }
  }

  expect overflows <= tours / 10
  expect booked >= tours * guides + tours / 2  // It isn't safe just by never overbooking.
}
