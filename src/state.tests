// These tests break each rule in `State.rules` on purpose. The routes never do, so nothing else
// would notice if a rule were weakened or removed.

// Returns the name of the rule that this edit breaks, or "" if it's allowed.
fn broken_rule(before: State, make_edit: fn(edit State), role: Int = 0) -> Text {
  var after = copy before, tx = saved_state.fake_tx("sam", Moment.epoch(), role)
  make_edit(edit after)
  saved_state.run_rules(before, after, edit tx)
  if tx.broken_rule is some(failure) { "{failure.text()}" } else { "" }
}

test "only the manager changes the policy" {
  expect broken_rule(State {}, state => state.policy.max_risk = 0.5, manager_role) == ""
  expect broken_rule(State {}, state => state.policy.max_risk = 0.5)
    == "only the manager changes the policy"
}
