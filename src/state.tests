// These tests break each rule in `State.rules` on purpose. The mutations never do, so nothing else
// would notice if a rule were weakened or removed. The same works for a rule that you add.

// Returns whether the rules let `user_id` make this edit, starting from a State with one branch.
fn is_allowed(user_id: Str, role: Int = 0, make_edit: fn(edit State)) -> Bool {
  var before = State {}
  before.branches.insert("biggar", Branch { name: "Biggar" })
  var after = copy before, tx = saved_state.fake_tx(user_id, Moment.epoch(), role)
  make_edit(edit after)
  saved_state.run_rules(before, after, edit tx)
  tx.broken_rule is none  // It's an Error, whose text() is the rule's message, or else its name.
}

test "only a general secretary sets someone else's name" {
  expect is_allowed("ann", current => current.names.put("ann", "Ann"))
  expect not is_allowed("bo", current => current.names.put("ann", "Ann"))
  expect is_allowed("bo", Role.general_secretary.rank, current => current.names.put("ann", "Ann"))
}

test "only a general secretary keeps the list of branches" {
  unity = Branch { name: "Unity" }
  expect is_allowed("gail", Role.general_secretary.rank, db => db.branches.put("unity", unity))
  expect not is_allowed("ann", db => db.branches.put(each("biggar", "unity"), unity))
  expect not is_allowed("ann", db => db.branches.remove("biggar"))
}

test "only a general secretary appoints secretaries, and only to a branch that exists" {
  rank = Role.general_secretary.rank
  expect is_allowed("gail", rank, db => db.secretaries.put("ann", "biggar"))
  expect not is_allowed("gail", rank, db => db.secretaries.put("ann", "nowhere"))
  expect not is_allowed("ann", db => db.secretaries.put("ann", "biggar"))
}
