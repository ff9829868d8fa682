// These tests break each rule in `State.rules` on purpose. The routes never do, so nothing else
// would notice if a rule were weakened or removed.

// Returns the rule that someone in this role would break by making this edit, if any.
fn broken_rule(before: State, role: Role, make_edit: fn(edit State)) -> Text? {
  var after = copy before, tx = saved_state.fake_tx("someone", Moment.epoch(), role.rank)
  make_edit(edit after)
  saved_state.run_rules(before, after, edit tx)
  tx.broken_rule.map(broken => "{broken.text()}")
}

test "only administrators change the setup" {
  role = each(Role.all)
  broken = broken_rule(State {}, role, state => state.components.put("db", History { first: [] }))
  expect (broken is none) == (role is :admin | :owner)
}

test "there are at most 2,000 components" {
  count = each(2_000, 2_001)
  broken = broken_rule(State {}, :admin, state => {
    for i in 0..count { state.components.put("c{i}", History { first: [] }) }
  })

  expect (broken is none) == (count == 2_000)
}
