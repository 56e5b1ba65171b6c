import random
import server/scenarios { TestClient, anonymous }
import ./gym { hire, is_refused, set_policy, start_with_manager, with_server }

with scenarios

test "only the manager adds and lists staff" {
  with_server(() => {
    meg = gym.log_in("meg")
    sam = hire(meg, "sam")
    eve = `{"name":"eve","password":"eve password"}`
    expect anonymous().post("/staff", eve).status() == 401
    expect sam.post("/staff", eve).status() == 403
    expect sam.get("/staff").status() == 403
    expect is_refused(meg.post("/staff", `{"name":"Sam","password":"sam password"}`), 409, "taken")

    listed = meg.get("/staff")
    expect listed.int_at("staff.size") == 2
    expect listed.text_at("staff.1.name") == "sam"
      and listed.json_at("staff.1.is_manager") == "false"
  })
}

test "someone who is removed is signed out, and the manager can't remove themselves" {
  with_server(() => {
    meg = gym.log_in("meg")
    sam = hire(meg, "sam")
    listed = meg.get("/staff")
    expect meg.delete("/staff/{listed.text_at("staff.0.id")}").status() == 403
    expect meg.delete("/staff/{listed.text_at("staff.1.id")}").status() == 204
    expect sam.post("/logout", "").status() == 401
  })
}

test "a new manager can remove the one before" {
  with_server(() => {
    meg = gym.log_in("meg")
    start_with_manager("max")
    successor = gym.log_in("max")
    expect successor.delete("/staff/{successor.get("/staff").text_at("staff.0.id")}").status()
      == 204
    expect meg.patch("/policy", `{"max_risk":1}`).status() == 401
    set_policy(successor, `{"max_risk":0.1}`)
  })
}

type Person {
  name: Text,
  client: TestClient,
  path: Text,
  is_manager: Bool,
  is_removed: Bool = false,
}

// Signs in whoever joined last.
fn newest_person(name: Str, manager: TestClient, is_manager: Bool) -> Person {
  listed = manager.get("/staff")
  at = listed.int_at("staff.size") - 1
  expect listed.text_at("staff.{at}.name") == name
  expect listed.json_at("staff.{at}.is_manager") == "{is_manager}"
  Person {
    name,
    client: gym.log_in(name),
    path: "/staff/{listed.text_at("staff.{at}.id")}",
    is_manager,
  }
}

// So anyone can be shut out, and the gym is never left without its newest manager.
test "after any appointments and restarts, a manager can remove just staff and earlier managers" {
  set_time_limit(120s)
  var rng = random.new(each(1, 2, 3))
  with_server(() => {
    var people: List<Person> = [newest_person("meg", gym.log_in("meg"), true)]
    for _ in 0..10 {
      name = "person{people.size}"
      if rng.below(3) == 0 {
        manager = people.last_where(it => it.is_manager)?.client else panic("meg is a manager")
        _ = hire(manager, name)
        people.push(newest_person(name, manager, false))
      } else {
        start_with_manager(name)
        people.push(newest_person(name, gym.log_in(name), true))
      }

      // A name that has been used gives nobody a new role, and brings nobody back.
      start_with_manager(people[rng.below(people.size)].name)

      for _ in 0..3 {
        (by, whom) = (rng.below(people.size), rng.below(people.size))
        expected = if people[by].is_removed {
          401
        } else if not people[by].is_manager {
          403
        } else if people[whom].is_removed {
          404
        } else if people[whom].is_manager and whom >= by {
          403
        } else {
          204
        }

        expect people[by].client.delete(people[whom].path).status() == expected
        if expected == 204 { people[whom].is_removed = true }
      }

      for person in people {
        expect person.client.get("/slots").status() == if person.is_removed { 401 } else { 200 }
      }
    }

    expect people.any(it => it.is_manager and it.is_removed)
  })
}

test "a new password replaces the one that the manager chose" {
  with_server(() => {
    sam = hire(gym.log_in("meg"), "sam")
    wrong = `{"old_password":"a wild guess","new_password":"only sam knows"}`
    expect sam.post("/password", wrong).status() == 403
    change = `{"old_password":"sam password","new_password":"only sam knows"}`
    expect sam.post("/password", change).status() == 200
    expect anonymous().post("/login", `{"name":"sam","password":"sam password"}`).status() == 401
    expect anonymous().post("/login", `{"name":"sam","password":"only sam knows"}`).status() == 200
  })
}

test "signing out ends the session" {
  with_server(() => {
    meg = gym.log_in("meg")
    expect meg.post("/logout", "").status() == 204
    expect meg.get("/slots").status() == 401
  })
}
