import server/scenarios { anonymous, start }
import ./gym { hire, is_refused, with_server }

with scenarios

test "only the manager adds and lists staff" {
  with_server(() => {
    meg = gym.log_in("meg")
    sam = hire(meg, "sam")
    eve = `{"name":"eve","password":"eve password"}`
    expect anonymous().post("/staff", eve).status() == 401
    expect sam.post("/staff", eve).status() == 403
    expect sam.get("/staff").status() == 403
    expect is_refused(meg.post("/staff", `{"name":"Sam","password":"sam password"}`), 409, "taken")

    listed = meg.get("/staff")
    expect listed.int_at("staff.size") == 2
    expect listed.text_at("staff.1.name") == "sam"
      and listed.json_at("staff.1.is_manager") == "false"
  })
}

test "someone who is removed is signed out, and the manager can't be removed" {
  with_server(() => {
    meg = gym.log_in("meg")
    sam = hire(meg, "sam")
    listed = meg.get("/staff")
    expect meg.delete("/staff/{listed.text_at("staff.0.id")}").status() == 403
    expect meg.delete("/staff/{listed.text_at("staff.1.id")}").status() == 204
    expect sam.post("/logout", "").status() == 401
  })
}

test "a new manager can remove the one before" {
  with_server(() => {
    meg = gym.log_in("meg")
    start(["MANAGER_NAME=max", "MANAGER_PASSWORD=max password"])
    successor = gym.log_in("max")
    expect successor.delete("/staff/{successor.get("/staff").text_at("staff.0.id")}").status()
      == 204
    expect meg.patch("/policy", `{"max_risk":1}`).status() == 401
    expect successor.patch("/policy", `{"max_risk":0.1}`).status() == 200
  })
}

test "a new password replaces the one that the manager chose" {
  with_server(() => {
    sam = hire(gym.log_in("meg"), "sam")
    wrong = `{"old_password":"a wild guess","new_password":"only sam knows"}`
    expect sam.post("/password", wrong).status() == 403
    change = `{"old_password":"sam password","new_password":"only sam knows"}`
    expect sam.post("/password", change).status() == 200
    expect anonymous().post("/login", `{"name":"sam","password":"sam password"}`).status() == 401
    expect anonymous().post("/login", `{"name":"sam","password":"only sam knows"}`).status() == 200
  })
}

test "signing out ends the session" {
  with_server(() => {
    meg = gym.log_in("meg")
    expect meg.post("/logout", "").status() == 204
    expect meg.get("/slots").status() == 401
  })
}
