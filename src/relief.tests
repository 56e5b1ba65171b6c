import server/scenarios { Reply, TestClient, anonymous, move_clock }
import ./gym {
  add_booking, add_slot, add_slot_at, add_visitor, hire, id_of, is_refused, log_in, post_move,
  post_slot, put_attendance, reconfirm, set_guides, set_policy, with_history, with_server,
}
import ./moves
import ./turnout { Category, Tally }

with scenarios

fn get_plan(client: TestClient, slot: Str, keep: [Text] = []) -> Reply {
  client.get("{slot}/relief?keep={keep.map(id_of).join(",")}")
}

fn figures(reply: Reply) -> (F64?, Text, F64?) {
  (reply.json_at("risk").to_float(), reply.json_at("guides_needed"), risk_after(reply))
}

fn risk_after(reply: Reply) -> F64? { reply.json_at("risk_after").to_float() }

// Returns each move's visitor and the path of its slot, which is "" if there's none to offer.
fn moves(reply: Reply) -> List<(Text, Text)> {
  List.filled_by(reply.int_at("moves.size"), i => {
    is_offered = reply.json_at("moves.{i}.to") != "null"
    slot = if is_offered { "/slots/{reply.text_at("moves.{i}.to")}" } else { "" }
    (reply.text_at("moves.{i}.booking.name"), slot)
  })
}

fn add_three(meg: TestClient, slot: Str) -> (Text, Text, Text) {
  (add_visitor(meg, slot, "Ann"), add_visitor(meg, slot, "Bo"), add_visitor(meg, slot, "Cy"))
}

test "a plan prefers a visitor who hasn't reconfirmed, and never lists one who is kept" {
  with_history(meg => {
    sam = hire(meg, "sam")
    (a, b, c) = (add_slot(meg, 2h, 2), add_slot(meg, 3h, 1), add_slot(meg, 4h, 1))
    (ann, bo, cy) = add_three(meg, a)
    in_b = [add_booking(meg, b), add_booking(meg, b)]
    expect sam.get("{a}/relief").body
      == `{"risk":0.125000000,"guides_needed":2,"moves":[],"risk_after":0.125000000}`

    for booking in [ann, bo] { reconfirm(sam, booking) }
    before = sam.get("/slots").body
    shown = get_plan(sam, a)
    expect figures(shown) == (0.32, "3", 0.0) and moves(shown) == [("Cy", c)]
    expect shown.json_at("moves.0.booking") == sam.get("{a}/bookings").json_at("bookings.2")
    expect shown.text_at("moves.0.to_starts") == sam.get(c).text_at("starts")
    expect moves(get_plan(sam, a, [cy])) == [("Bo", c)]

    all_kept = get_plan(sam, a, [ann, bo, cy])
    expect figures(all_kept) == (0.32, "3", 0.32) and moves(all_kept) == []
    expect get_plan(sam, a, in_b + ["/nobody", "/"]).body == shown.body
    for keep in ["{id_of(bo)},%20{id_of(cy)},", "{id_of(bo)}&keep={id_of(cy)}"] {
      expect moves(sam.get("{a}/relief?keep={keep}")) == [("Ann", c)]
    }

    expect sam.get("/slots").body == before
    expect get_plan(anonymous(), a).status() == 401
    expect get_plan(sam, "/slots/nowhere").status() == 404
  })
}

test "a plan moves as few as it can, counts the moves above, and works" {
  with_history(meg => {
    (a, b, c) = (add_slot(meg, 2h, 2), add_slot(meg, 3h, 1), add_slot(meg, 4h, 1))
    (ann, bo, cy) = add_three(meg, a)
    _ = add_booking(meg, b)
    reconfirm(meg, ann)
    set_guides(meg, a, 1)

    shown = get_plan(meg, a)
    expect figures(shown) == (0.65, "2", 0.25) and moves(shown) == [("Ann", b)]
    too_few = get_plan(meg, a, [ann, bo])
    expect moves(too_few) == [("Cy", b)] and risk_after(too_few) == 0.4
    without_ann = get_plan(meg, a, [ann])
    expect moves(without_ann) == [("Cy", b), ("Bo", c)] and risk_after(without_ann) == 0.0

    expect post_move(meg, cy, b).status() == 201
    expect meg.get(a).text_at("status") == "over_limit"
    expect meg.get(a).json_at("risk") == "0.400000000"
    expect post_move(meg, bo, c).status() == 201
    expect meg.get(a).text_at("status") == "closed" and meg.get(a).json_at("risk") == "0.000000000"
  })
}

test "a plan offers only later slots within 168 hours, and still lists those who have none" {
  with_history(meg => {
    starts = Clock.now() + 48h
    a = add_slot_at(meg, starts, 2)
    last = add_slot_at(meg, starts + 168h, 1)
    for later in [-1h, 168h + 1ms, 169h] {
      expect post_slot(meg, starts + later, 1).status() == 201
    }

    _ = add_visitor(meg, a, "Ann")
    move_clock(46h)
    for name in ["Bo", "Cy"] { _ = add_visitor(meg, a, name) }
    set_guides(meg, a, 0)

    shown = get_plan(meg, a)
    expect figures(shown) == (1.0, "2", 0.0)
    expect moves(shown) == [("Ann", last), ("Cy", ""), ("Bo", "")]
    for i in 1..3 { expect shown.json_at("moves.{i}.to_starts") == "null" }
    move_clock(2h)
    expect is_refused(get_plan(meg, a), 409, "tour_begun")
  })
}

test "a plan passes over a slot with no guides, or one that began before the clock was set back" {
  with_server(() => {
    meg = log_in("meg")
    (a, begun) = (add_slot(meg, 2h, 1), add_slot(meg, 3h, 5))
    (_, spare) = (add_slot(meg, 4h, 0), add_slot(meg, 5h, 1))
    (_, vic) = (add_visitor(meg, a, "Ann"), add_booking(meg, begun))
    set_guides(meg, a, 0)
    move_clock(3h)
    expect put_attendance(meg, vic, true).status() == 200
    move_clock(-3h)
    expect moves(get_plan(meg, a)) == [("Ann", spare)]
    expect is_refused(get_plan(meg, begun), 409, "tour_begun")
  })
}

// Books these names and contacts in a slot with two guides and in a later one with one, and then
// takes the first slot's guides away. Returns both slots, and the first one's bookings.
fn strand(meg: TestClient, in_a: [(Str, Str)], in_b: [(Str, Str)]) -> (Text, Text, List<Text>) {
  (a, b) = (add_slot(meg, 2h, 2), add_slot(meg, 3h, 1))
  booked = in_a.map(((name, contact)) => add_visitor(meg, a, name, contact))
  for (name, contact) in in_b { _ = add_visitor(meg, b, name, contact) }
  set_guides(meg, a, 0)
  (a, b, booked)
}

test "a plan passes over a slot that the visitor is already in, and offers its place to the next" {
  with_history(meg => {
    (a, b, booked) = strand(meg, [("Bo", "555 0101"), ("Ann", "555 0100")], [("ANN", "555 0100 ")])
    c = add_slot(meg, 4h, 1)
    shown = get_plan(meg, a)
    expect figures(shown) == (0.75, "1", 0.0) and moves(shown) == [("Ann", c), ("Bo", b)]
    expect post_move(meg, booked[1], c).status() == 201
    expect post_move(meg, booked[0], b).status() == 201
  })
}

test "a visitor who is in the only later slot is offered none, but can be moved there by hand" {
  with_history(meg => {
    (a, b, booked) = strand(meg, [("Bo", "555 0101"), ("Ann", "555 0100")], [("ANN", "555 0100 ")])
    expect moves(get_plan(meg, a)) == [("Ann", ""), ("Bo", b)]
    expect post_move(meg, booked[1], b).status() == 201
  })
}

test "a visitor is only in a slot that has both their name and their contact" {
  (name, contact) = each(("Cy", "555 0100"), ("Ann", ""), ("Ann", " \u{202a}"))
  with_history(meg => {
    (a, b, _) = strand(meg, [("Bo", "555 0101"), ("Ann", contact)], [(name, contact)])
    c = add_slot(meg, 4h, 1)
    expect moves(get_plan(meg, a)) == [("Ann", b), ("Bo", c)]
  })
}

test "a visitor isn't taken for another whose name and contact run together in the same way" {
  with_history(meg => {
    (a, b) = (add_slot(meg, 2h, 1), add_slot(meg, 3h, 3))
    _ = add_visitor(meg, a, "Ann", "1555 0100")
    _ = add_visitor(meg, b, "Ann1", "555 0100")
    _ = add_visitor(meg, b, "Ann 1555", "0100")
    set_guides(meg, a, 0)
    expect moves(get_plan(meg, a)) == [("Ann", b)]
  })
}

test "a plan's own moves don't put a visitor in a slot" {
  with_history(meg => {
    (a, b, _) = strand(meg, [("Ann", "555 0100"), ("Ann", "555 0100")], [])
    _ = add_slot(meg, 4h, 1)
    expect moves(get_plan(meg, a)) == [("Ann", b), ("Ann", b)]
  })
}

test "a slot may need from no guides to 100, or more than it can have" {
  with_server(() => {
    meg = log_in("meg")
    slot = add_slot(meg, 1h, 1)
    expect figures(get_plan(meg, slot)) == (0.0, "0", 0.0)
    set_policy(meg, `{"max_risk":1}`)
    booked = List.filled_by(101, _ => add_booking(meg, slot))
    expect figures(get_plan(meg, slot)) == (1.0, "0", 1.0)
    set_policy(meg, `{"max_risk":0.5}`)
    expect figures(get_plan(meg, slot)) == (1.0, "null", 0.0)
    expect meg.delete(booked[0]).status() == 204
    expect figures(get_plan(meg, slot)) == (1.0, "100", 0.0)
  })
}

test "a move is offered just if it's accepted, even in the millisecond when its lead changes" {
  (clock, is_accepted) = each((999us, false), (1ms, true))
  var gym_state = State { policy: state.Policy { max_risk: 0.5 } }
  same_day = Category { lead: :under_a_day, reconfirmed: false }
  gym_state.tallies.put(state.tally_key(same_day), Tally { attended: 10, missed: 10 })

  // Slot b has room for Ann only once it's under a day away.
  for (id, ahead) in [("a", 24h - 1m), ("b", 24h)] {
    gym_state.slots.insert(id, Slot { starts: Moment.epoch() + ahead, guides: 1 })
    _ = bookings.book(
      edit gym_state,
      id,
      "1",
      state.Visitor { name: "Ann", contact: "" },
      Moment.epoch() - 1h,
    )
  }

  _ = gym_state.slots.update("a", slot => slot.guides = 0)
  now = Moment.epoch() + clock
  expect (plan(gym_state, "a", Set(), now).moves[0].to == "b") == is_accepted
  moved = moves.move(edit gym_state, "a", "1", "b", "2", now.round_down(1ms)) catch _ {
    expect not is_accepted
    return
  }

  expect is_accepted and moved.category == same_day
}
