// These tests break each rule in `State.rules` on purpose. The routes never do, so nothing else
// would notice if a rule were weakened or removed.

// Returns the name of the rule that `user` breaks by this edit, or "" if it's allowed.
fn broken_rule(before: State, user: Str, make_edit: fn(edit State)) -> Text {
  role = if user == access.administrator_name { access.administrator_role } else { 0 }
  var after = copy before, tx = saved_state.fake_tx(user, Moment.epoch(), role: role)
  make_edit(edit after)
  saved_state.run_rules(before, after, edit tx)
  tx.broken_rule?.text() else ""
}

test "only the administrator changes people" {
  sue = Person { role: :supervisor, token_hash: none }
  expect broken_rule(State {}, "administrator", state => state.people.put("sue", sue)) == ""
  expect broken_rule(State {}, "sue", state => state.people.put("sue", sue))
    == "only the administrator changes people"
}
