// These tests break each rule in `State.rules` on purpose. The routes never do, so nothing else
// would notice if a rule were weakened or removed.

// Returns whether the rules let someone who isn't staff make this edit.
fn is_allowed(make_edit: fn(edit State)) -> Bool {
  var before = State {}
  before.customers.put("acme", Customer { name: "Acme" })
  var after = copy before, tx = saved_state.fake_tx("ann", Moment.epoch())
  make_edit(edit after)
  saved_state.run_rules(before, after, edit tx)
  tx.broken_rule is none
}

test "only staff change customers and their people" {
  expect is_allowed(_ => {})
  expect not is_allowed(state => state.customers.remove("acme"))
  expect not is_allowed(state => state.memberships.put("ann", "acme"))
  expect not is_allowed(state => state.customers.put("bolt", Customer { name: "Bolt" }))
}
