import server/scenarios { anonymous, day }
import ./gym { is_refused, log_in, post_slot, with_server }

with scenarios

test "the manager adds a slot at a free time in the future" {
  with_server(() => {
    meg = log_in("meg")
    tomorrow = Clock.now() + day
    expect post_slot(anonymous(), tomorrow, 2).status() == 401
    expect post_slot(meg, tomorrow, -1).status() == 400
    expect post_slot(meg, tomorrow, 101).status() == 400
    expect is_refused(post_slot(meg, Clock.now() - 1m, 2), 400, "in_the_past")
    expect post_slot(meg, tomorrow, 2).int_at("guides") == 2
    expect is_refused(post_slot(meg, tomorrow, 1), 409, "time_taken")
  })
}

test "one time in two time zones is one slot" {
  with_server(() => {
    meg = log_in("meg")
    first = meg.post("/slots", `{"starts":"2027-03-02T12:00:00+02:00","guides":1}`)
    expect first.text_at("starts") == "2027-03-02T10:00:00.000Z"
    second = meg.post("/slots", `{"starts":"2027-03-02T10:00:00Z","guides":1}`)
    expect is_refused(second, 409, "time_taken")
  })
}
