import json
import time
import server/scenarios { anonymous, day, move_clock }
import ./gym {
  add_booking, add_slot, is_refused, log_in, patch_guides, post_booking, post_slot, report_from,
  with_history, with_server,
}

with scenarios

test "the manager adds a slot at a free time in the future" {
  with_server(() => {
    meg = log_in("meg")
    tomorrow = Clock.now() + day
    expect post_slot(anonymous(), tomorrow, 2).status() == 401
    expect post_slot(meg, tomorrow, -1).status() == 400
    expect post_slot(meg, tomorrow, 101).status() == 400
    expect is_refused(post_slot(meg, Clock.now() - 1m, 2), 400, "in_the_past")
    expect post_slot(meg, tomorrow, 2).int_at("guides") == 2
    expect is_refused(post_slot(meg, tomorrow, 1), 409, "time_taken")
  })
}

test "one time in two time zones is one slot" {
  with_server(() => {
    meg = log_in("meg")
    first = meg.post("/slots", `{"starts":"2027-03-02T12:00:00+02:00","guides":1}`)
    expect first.text_at("starts") == "2027-03-02T10:00:00.000Z"
    second = meg.post("/slots", `{"starts":"2027-03-02T10:00:00Z","guides":1}`)
    expect is_refused(second, 409, "time_taken")
  })
}

test "a slot can't start later than RFC 3339 can say in UTC" {
  with_server(() => {
    meg = log_in("meg")
    for starts in [
      "9999-12-31T23:59:59-23:00", "9999-12-31T23:59:00-00:01", "+010000-01-01T00:00:00Z",
    ] {
      refused = meg.post("/slots", "\{\"starts\":\"{starts}\",\"guides\":1}")
      expect refused.status() == 400 and refused.text_at("field") == "starts"
    }

    latest = meg.post("/slots", `{"starts":"9999-12-31T23:59:59.999999Z","guides":1}`)
    expect latest.text_at("starts") == "9999-12-31T23:59:59.999999Z"
  })
}

test "a slot closes when it's full, and follows its number of guides" {
  with_server(() => {
    meg = log_in("meg")
    slot = add_slot(meg, day, 1)
    expect meg.get(slot).text_at("status") == "open"
    _ = add_booking(meg, slot)
    expect meg.get(slot).text_at("status") == "closed"

    expect patch_guides(meg, slot, 2).text_at("status") == "open"
    _ = add_booking(meg, slot)

    short_staffed = patch_guides(meg, slot, 1)
    expect short_staffed.text_at("status") == "over_limit"
    expect short_staffed.json_at("risk") == "1.000000000" and short_staffed.int_at("booked") == 2
    expect is_refused(post_booking(meg, slot), 409, "too_risky")

    move_clock(day)
    expect meg.get(slot).text_at("status") == "awaiting_attendance"
    expect is_refused(patch_guides(meg, slot, 2), 409, "tour_begun")
  })
}

test "a slot can't be given a new time along with its guides" {
  with_server(() => {
    meg = log_in("meg")
    slot = add_slot(meg, day * 8, 1)
    _ = add_booking(meg, slot)
    starts = meg.get(slot).text_at("starts")

    body = json.object().put("guides", 1).put("starts", time.format(Clock.now() + 1h)).finish()
    expect meg.patch(slot, body).status() == 400
    expect meg.get(slot).text_at("starts") == starts
    expect meg.get("{slot}/bookings").text_at("bookings.0.lead") == "a_week_or_more"
  })
}

test "only a slot with no bookings can be removed" {
  with_server(() => {
    meg = log_in("meg")
    (booked, empty) = (add_slot(meg, 1h, 1), add_slot(meg, 2h, 1))
    _ = add_booking(meg, booked)
    expect is_refused(meg.delete(booked), 409, "has_bookings")
    expect meg.delete(empty).status() == 204
    expect meg.get(empty).status() == 404 and meg.delete(empty).status() == 404
  })
}

test "a tour that begins with no bookings is completed, isn't reported, and can still be removed" {
  with_history(meg => {
    a = add_slot(meg, 2h, 2)
    move_clock(2h)
    shown = meg.get(a)
    expect shown.text_at("status") == "completed" and shown.json_at("risk") == "0.000000000"

    report = report_from(meg, a)
    expect report.int_at("tours") == 0 and report.int_at("tours_awaiting_attendance") == 0
    expect report.int_at("idle_guides") == 0
    expect is_refused(patch_guides(meg, a, 1), 409, "tour_begun")
    expect meg.delete(a).status() == 204
  })
}

test "slots are listed in the order that they start, by time, by status and in pages" {
  with_server(() => {
    meg = log_in("meg")
    _ = add_slot(meg, 3h, 3)
    _ = add_booking(meg, add_slot(meg, 1h, 1))
    middle = meg.get(add_slot(meg, 2h, 2)).text_at("starts")

    expect guides_listed(meg.get("/slots")) == [1, 2, 3]
    expect guides_listed(meg.get("/slots?from={middle}")) == [2, 3]
    expect guides_listed(meg.get("/slots?before={middle}")) == [1]
    expect guides_listed(meg.get("/slots?status=open")) == [2, 3]

    first_page = meg.get("/slots?limit=2")
    last_page = meg.get("/slots?limit=2&cursor={first_page.text_at("next")}")
    expect guides_listed(first_page) == [1, 2] and guides_listed(last_page) == [3]
    expect last_page.json_at("next") == "null"
  })
}

test "a cursor that no list of slots gave gets the first page" {
  with_history(meg => {
    for ahead in [2h, 3h] { _ = add_slot(meg, ahead, 1) }
    first_page = meg.get("/slots?limit=2")
    expect guides_listed(first_page) == [20, 20]  // These are the history's two tours.
    expect meg.get("/slots?limit=2&cursor=junk").body == first_page.body
  })
}

test "a list of slots applies all of its filters together, on every page" {
  with_server(() => {
    meg = log_in("meg")
    slots = [(10, "open"), (11, "open"), (12, "closed"), (13, "open")]
    for (hour, status) in slots {
      body = json.object()
        .put("starts", tomorrow_at(hour))
        .put("guides", if status == "open" { 1 } else { 0 })
      expect meg.post("/slots", body.finish()).text_at("status") == status
    }

    expect starts_listed(meg, "from={tomorrow_at(11)}&before={tomorrow_at(13)}&status=open")
      == [tomorrow_at(11)]

    // These hours and "" stand for a filter that's left out.
    (any_from, any_before) = (0, 24)
    for from in [any_from, 11, 13] {
      for before in [any_before, 12, 13] {
        for status in ["", "open", "closed", "completed"] {
          var query = "limit=1"
          if from != any_from { query += "&from={tomorrow_at(from)}" }
          if before != any_before { query += "&before={tomorrow_at(before)}" }
          if status != "" { query += "&status={status}" }
          wanted =
            slots.filter(slot => from <= slot.0 < before and (status == "" or status == slot.1))
          expect starts_listed(meg, query) == wanted.map(slot => tomorrow_at(slot.0))
        }
      }
    }
  })
}

fn tomorrow_at(hour: Int) -> Text { "2027-03-02T{hour}:00:00.000Z" }

// Follows the list to its last page.
fn starts_listed(client: scenarios.TestClient, query: Str, cursor: Str = "") -> List<Text> {
  page = client.get("/slots?{query}&cursor={cursor}")
  listed = List.filled_by(page.int_at("slots.size"), i => page.text_at("slots.{i}.starts"))
  if page.json_at("next") == "null" { return listed }
  listed + starts_listed(client, query, page.text_at("next"))
}

fn guides_listed(reply: scenarios.Reply) -> List<Int> {
  List.filled_by(reply.int_at("slots.size"), i => reply.int_at("slots.{i}.guides"))
}
