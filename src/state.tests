// These tests break each rule in `State.rules` on purpose. The routes never do, so nothing else
// would notice if a rule were weakened or removed.
import random
import unicode
import ./removal
import ./typing { retyped_contact }

// Returns the name of the rule that this edit breaks, or "" if it's allowed.
fn broken_rule(
  before: State,
  make_edit: fn(edit State),
  role: Int = 0,
  now: Moment = Moment.epoch(),
) -> Text {
  var after = copy before, tx = saved_state.fake_tx("sam", now, role)
  make_edit(edit after)
  saved_state.run_rules(before, after, edit tx)
  if tx.broken_rule is some(failure) { "{failure.text()}" } else { "" }
}

test "only the manager changes the policy" {
  expect broken_rule(State {}, state => state.policy.max_risk = 0.5, manager_role) == ""
  expect broken_rule(State {}, state => state.policy.max_risk = 0.5)
    == "only the manager changes the policy"
}

const walk_in = Category { lead: :under_a_day, reconfirmed: false }

fn booking() -> Booking {
  Booking {
    visitor: Visitor { name: "Vic", contact: "" },
    booked_at: Moment.epoch(),
    category: walk_in,
  }
}

const tour_starts = Moment.epoch() + 1h

// A gym with one slot, which has two guides and one booking.
fn state_with_booking() -> State {
  var state = State {}
  state.slots.insert("slot", Slot { starts: tour_starts, guides: 2 })
  state.bookings.insert(("slot", "a"), booking())
  state
}

test "only the manager adds, removes, moves or staffs a slot" {
  (role, expected) = each((manager_role, ""), (0, "only the manager changes the schedule"))
  slot = Slot { starts: tour_starts, guides: 2 }
  var before = State {}
  before.slots.insert("slot", slot)

  later = Slot { ..slot, starts: tour_starts + 1h }
  expect broken_rule(before, state => state.slots.insert("other", later), role) == expected
  expect broken_rule(before, state => state.slots.remove("slot"), role) == expected
  expect broken_rule(before, state => state.slots.put("slot", later), role) == expected
  expect broken_rule(before, state => state.slots.put("slot", Slot { ..slot, guides: 3 }), role)
    == expected
}

test "a new booking leaves its slot within the limit" {
  rule = "a new booking leaves its slot within the limit"
  expect broken_rule(state_with_booking(), state => state.bookings.insert(("slot", "b"), booking()))
    == ""
  expect broken_rule(
    state_with_booking(),
    state => state.bookings.insert(("nowhere", "b"), booking()),
  ) == rule
  expect broken_rule(
    state_with_booking(),
    state => for id in ["b", "c"] { state.bookings.insert(("slot", id), booking()) },
  ) == rule
}

test "a booking's lead is how far ahead it was made" {
  rule = "a booking's lead is how far ahead it was made"
  early = Booking { ..booking(), category: Category { ..walk_in, lead: :under_a_week } }
  expect broken_rule(state_with_booking(), state => state.bookings.insert(("slot", "b"), early))
    == rule
  expect broken_rule(state_with_booking(), state => state.bookings.put(("slot", "a"), early))
    == rule
}

test "a slot that has bookings keeps its time" {
  rule = "a slot that has bookings keeps its time"
  moved = Slot { starts: tour_starts + each(192h, 1us, -30m), guides: 2 }
  expect broken_rule(state_with_booking(), state => state.slots.put("slot", moved), manager_role)
    == rule
}

test "a slot that has bookings isn't removed" {
  expect broken_rule(state_with_booking(), state => state.slots.remove("slot"), manager_role)
    == "a slot that has bookings isn't removed"
}

const no_risk = Prediction { risk: 0, max_risk: 0, turnout: Map.of_pairs([(walk_in, Chance(1))]) }

fn record_as(edit state: State, attended: Bool, counted_in: Category, tally: Tally) {
  _ = state.slots.update("slot", slot => slot.prediction = no_risk)
  state.bookings.put(("slot", "a"), Booking { ..booking(), attended })
  state.tallies.put(tally_key(counted_in), tally)
}

fn broken_at_tour(make_edit: fn(edit State)) -> Text {
  broken_rule(state_with_booking(), make_edit, now: tour_starts)
}

test "each completed appointment counts once, in its own category" {
  (came, missed) = ("each visitor who came counts once", "each visitor who didn't come counts once")
  other = Category { ..walk_in, reconfirmed: true }
  expect broken_at_tour(state => record_as(edit state, true, walk_in, Tally { attended: 1 })) == ""
  expect broken_at_tour(state => record_as(edit state, true, walk_in, Tally {})) == came
  expect broken_at_tour(state => record_as(edit state, true, walk_in, Tally { attended: 2 }))
    == came
  expect broken_at_tour(state => record_as(edit state, true, other, Tally { attended: 1 })) == came
  expect broken_at_tour(state => record_as(edit state, false, walk_in, Tally { missed: 1 })) == ""
  expect broken_at_tour(state => record_as(edit state, false, walk_in, Tally { missed: 2 }))
    == missed
  expect broken_at_tour(state => state.tallies.put(tally_key(other), Tally { missed: 1 })) == missed
}

test "attendance needs a prediction, which is then final" {
  unpredicted = broken_at_tour(state => {
    record_as(edit state, true, walk_in, Tally { attended: 1 })
    _ = state.slots.update("slot", slot => slot.prediction = none)
  })

  expect unpredicted == "a tour that has attendance has a prediction"

  var recorded = state_with_booking()
  record_as(edit recorded, true, walk_in, Tally { attended: 1 })
  revised = broken_rule(recorded, state => {
    _ = state.slots.update("slot", slot => slot.prediction = Prediction { ..no_risk, risk: 1 })
  })

  expect revised == "a slot doesn't change once it has a prediction"
}

test "a tour isn't predicted early, or from its own outcome" {
  rule = "a tour is predicted once it has begun, from the earlier figures"
  no_show = Tally { missed: 1 }
  expect broken_rule(state_with_booking(), state => record_as(edit state, false, walk_in, no_show))
    == rule

  // This no-show takes the category's turnout from 1 to 1/2.
  var with_history = state_with_booking()
  with_history.policy.min_history = 1
  with_history.tallies.put(tally_key(walk_in), Tally { attended: 1 })
  (chance, expected) = each((Chance(1), ""), (Chance(0.5), rule))
  predicted = broken_rule(with_history, state => {
    record_as(edit state, false, walk_in, Tally { attended: 1, missed: 1 })
    prediction = Prediction { ..no_risk, turnout: Map.of_pairs([(walk_in, chance)]) }
    _ = state.slots.update("slot", slot => slot.prediction = prediction)
  }, now: tour_starts)

  expect predicted == expected
}

test "a completed appointment isn't dropped or moved, even along with its count" {
  rule = "a completed appointment stays completed, in its category"
  (attended, tally) = each((true, Tally { attended: 1 }), (false, Tally { missed: 1 }))
  var recorded = state_with_booking()
  record_as(edit recorded, attended, walk_in, tally)

  deleted = broken_rule(recorded, state => {
    state.bookings.remove(("slot", "a"))
    state.tallies.remove(tally_key(walk_in))
  })

  cleared = broken_rule(recorded, state => {
    state.bookings.put(("slot", "a"), booking())
    state.tallies.remove(tally_key(walk_in))
  })

  category =
    each(Category { ..walk_in, reconfirmed: true }, Category { ..walk_in, lead: :under_a_week })
  moved = broken_rule(recorded, state => {
    state.bookings.put(("slot", "a"), Booking { ..booking(), category, attended })
    state.tallies.remove(tally_key(walk_in))
    state.tallies.put(tally_key(category), tally)
  })

  expect deleted == rule and cleared == rule and moved == rule
}

test "a completed appointment's attendance and visitor can be corrected" {
  var recorded = state_with_booking()
  record_as(edit recorded, true, walk_in, Tally { attended: 1 })
  corrected = broken_rule(recorded, state => {
    record_as(edit state, false, walk_in, Tally { missed: 1 })
    _ = state.bookings.update(("slot", "a"), it => it.visitor.name = "Victoria")
  })

  expect corrected == ""
}

test "a tour's bookings can change until the moment it begins" {
  rule = "a tour that has begun keeps its bookings and their categories"
  (now, expected) = each((tour_starts - 1ms, ""), (tour_starts, rule))
  added = Booking { ..booking(), booked_at: now }
  reconfirmed = Booking { ..booking(), category: Category { ..walk_in, reconfirmed: true } }
  expect broken_rule(
    state_with_booking(),
    state => state.bookings.insert(("slot", "b"), added),
    now: now,
  ) == expected
  expect broken_rule(
    state_with_booking(),
    state => state.bookings.put(("slot", "a"), reconfirmed),
    now: now,
  ) == expected
  expect broken_rule(state_with_booking(), state => state.bookings.remove(("slot", "a")), now: now)
    == expected
}

test "a tour's guides, and an empty one's time, can change until the moment it begins" {
  rule = "a tour that has begun keeps its time and guides"
  (now, expected) = each((tour_starts - 1ms, ""), (tour_starts, rule))
  slot = each(Slot { starts: tour_starts + 1h, guides: 2 }, Slot { starts: tour_starts, guides: 3 })
  var before = state_with_booking()
  if slot.starts != tour_starts and now < tour_starts { before.bookings.remove(("slot", "a")) }
  expect broken_rule(before, state => state.slots.put("slot", slot), manager_role, now) == expected
}

test "bookings are found by their whole contact, in any case and however its accents were typed" {
  var state = state_with_booking()

  // The last one grows the most when it's folded, and still has to fit in an index's key.
  longest = "\u{1d160}".repeat(300)
  contacts: List<Text> = ["Zoë", "ZOE\u{308}", "zoe", "zoë ", "chloë zoë", "Strauß", copy longest]
  for i, contact in contacts {
    visitor = Visitor { name: "Zoë", contact }
    state.bookings.insert(("slot {i}", "a"), Booking { ..booking(), visitor })
  }

  expect removal.keys_with_contact(state, "zoË")
    == [("slot 0", "a"), ("slot 1", "a"), ("slot 3", "a")]
  expect removal.keys_with_contact(state, "STRAUß") == [("slot 5", "a")]
  expect removal.keys_with_contact(state, "STRAUSS") == []
  expect removal.keys_with_contact(state, longest) == [("slot 6", "a")]
  expect removal.keys_with_contact(state, "") == []
}

// Each booking is alone in a slot, whose id is its position in `contacts`.
fn state_with_contacts(contacts: [Text]) -> State {
  var state = State {}
  for i, contact in contacts {
    visitor = Visitor { name: "Vic", contact }
    state.bookings.insert((i.zero_pad(6), "a"), Booking { ..booking(), visitor })
  }

  state
}

fn positions_with(state: State, contact: Str) -> List<Int> {
  removal.keys_with_contact(state, contact)
    .map(key => key.0.to_int() else panic("that's a position"))
}

// No two of these are the same contact, though some look it. The first is no contact at all.
const look_alikes: List<Text> = [
  "",
  "555 0100",
  "5550100",
  "55 50100",
  "555 01 00",
  "555 010",
  "555-0100",
  "555\u{1f}0100",
  "555\u{2800}0100",
  "５５５ 0100",
  "zoë",
  "zoe",
  "zoe \u{308}",
  "o'neil",
  "o’neil",
  "ali",
  "alı",
]

test "however contacts were typed, one finds all that are the same and no other" (seed: u64) {
  var rng = random.new(seed)
  meant = List.filled_by(40, _ => rng.below(look_alikes.size))
  state = state_with_contacts(meant.map(which => retyped_contact(look_alikes[which], edit rng)))
  for which, contact in look_alikes {
    same = List.filled_by(meant.size, i => i).filter(i => meant[i] == which and contact != "")
    expect positions_with(state, retyped_contact(contact, edit rng)) == same
  }
}

// Returns every letter that has another case, as the one character that it's usually typed as.
fn cased_letters() -> List<Char> {
  var letters = List<Char>()
  for code in 0..=0x1ffff {
    c = Char.of(u32(code)) else continue
    has_cases = unicode.upper("{c}") != "{c}" or unicode.lower("{c}") != "{c}"
    if has_cases and unicode.is_letter(c) and unicode.nfc("{c}") == "{c}" { letters.push(c) }
  }

  letters
}

test "in every alphabet, a letter finds its other cases, and never another letter or several" {
  letters = cased_letters()
  spelled_out = letters
    .flat_map(c => [unicode.upper("{c}"), unicode.fold_full("{c}")])
    .filter(text => text.char_list().count(c => unicode.is_letter(c)) > 1)
  expect spelled_out.has("ss") and letters.has('ß')

  state = state_with_contacts(letters.map(c => "{c}") + spelled_out)
  var cases = Map<Char, List<Int>>()
  for i, c in letters { cases.get_or_insert(unicode.fold_char(c), []).push(i) }
  for c in letters {
    expect (c, positions_with(state, "{c}")) == (c, cases[unicode.fold_char(c)])
  }
}
