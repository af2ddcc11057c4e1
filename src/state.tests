// These tests break each rule in `State.rules` on purpose. The mutations never do, so nothing else
// would notice if a rule were weakened or removed.

import ./meetings { day, march_schedule }

// Ann is Biggar's secretary and Bo is Unity's. Voting closes on March 3, for a meeting on March 5.
fn sample_state() -> State {
  var db = State {}
  for (user_id, branch) in [("ann", "biggar"), ("bo", "unity")] {
    db.branches.insert(branch, Branch { name: branch })
    db.secretaries.insert(user_id, branch)
  }

  db.meetings.insert("2027", needing(1))
  db
}

fn needing(branches: Int) -> Meeting { Meeting { schedule: march_schedule(branches) } }

// Whether the rules let `user_id` make this edit on that day. Gail is the general secretary.
fn is_allowed(user_id: Str, on: Str = "2027-03-01", make_edit: fn(edit State)) -> Bool {
  role = if user_id == "gail" { Role.general_secretary } else { Role.member }
  before = sample_state()
  var after = copy before
  var tx = saved_state.fake_tx(user_id, day(on).start_of_day() + 12h, role.rank)
  make_edit(edit after)
  saved_state.run_rules(before, after, edit tx)
  tx.broken_rule is none  // It's an Error, whose text() is the rule's message, or else its name.
}

test "only a general secretary sets someone else's name" {
  expect is_allowed("ann", db => db.names.put("ann", "Ann"))
  expect not is_allowed("bo", db => db.names.put("ann", "Ann"))
  expect is_allowed("gail", db => db.names.put("ann", "Ann"))
}

test "only a general secretary keeps the list of branches" {
  wadena = Branch { name: "Wadena" }
  expect is_allowed("gail", db => db.branches.put("wadena", wadena))
  expect not is_allowed("ann", db => db.branches.put(each("biggar", "wadena"), wadena))
  expect not is_allowed(each("ann", "gail"), db => db.branches.remove("biggar"))
}

test "only a general secretary appoints secretaries, and only to a branch that exists" {
  expect is_allowed("gail", db => db.secretaries.put("ann", "unity"))
  expect not is_allowed("gail", db => db.secretaries.put("ann", "nowhere"))
  expect not is_allowed("ann", db => db.secretaries.put("ann", "unity"))
}

test "only a general secretary changes a meeting, and not once it has been held" {
  expect is_allowed("gail", on: "2027-03-05", db => db.meetings.put("2027", needing(2)))
  expect not is_allowed("gail", on: "2027-03-06", db => db.meetings.put("2027", needing(2)))
  expect not is_allowed("ann", db => db.meetings.put(each("2027", "2028"), needing(2)))
}
