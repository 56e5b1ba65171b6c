import server/scenarios
import ./gym { hire, log_in, with_server }

with scenarios

test "the manager changes the policy a field at a time, and staff only read it" {
  with_server(() => {
    meg = log_in("meg")
    sam = hire(meg, "sam")
    expect sam.get("/policy").body == `{"max_risk":0.000000000,"min_history":20}`
    expect sam.patch("/policy", `{"max_risk":0.5}`).status() == 403
    expect meg.patch("/policy", `{"max_risk":0.05}`).status() == 200
    expect meg.patch("/policy", `{"min_history":30}`).status() == 200
    expect sam.get("/policy").body == `{"max_risk":0.050000000,"min_history":30}`
  })
}

test "a policy that makes no sense is refused, and isn't rounded into one that does" {
  with_server(() => {
    meg = log_in("meg")
    for body in [
      `{"max_risk":5}`,
      `{"max_risk":-0.01}`,
      `{"max_risk":0.0499999999}`,
      `{"max_risk":null}`,
      `{"min_history":0}`,
      `{"risk":0.05}`,
    ] {
      expect meg.patch("/policy", body).status() == 400
    }

    expect meg.get("/policy").body == `{"max_risk":0.000000000,"min_history":20}`
  })
}
