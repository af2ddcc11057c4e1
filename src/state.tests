// These tests break each rule in `State.rules` on purpose. The mutations never do, so nothing else
// would notice if a rule were weakened or removed.

import ./coop { minutes_of, saying }
import ./meetings { day, march_schedule }

// Ann is Biggar's secretary and Bo is Unity's. Voting closes on March 3, for a meeting on March 5.
// Biggar has proposed wording 1, and 2 and 3 as variations of it. Unity has carried 3.
fn sample_state() -> State {
  var db = State {}
  for (user_id, branch) in [("ann", "biggar"), ("bo", "unity")] {
    db.branches.insert(branch, Branch { name: branch })
    db.secretaries.insert(user_id, branch)
  }

  db.meetings.insert("2027", needing(1))
  db.resolutions.insert("cars", Resolution { meeting_id: "2027", last_number: 3 })
  db.wordings.insert("1", Wording { ..variation(1), parent_id: none })
  db.wordings.insert("2", variation(2))
  db.wordings.insert("3", variation(3))
  db.entries.insert(1, unity_vote("2027-02-10"))
  db
}

const by_bo = Signature { user_id: "bo", at: Moment.epoch() }

fn unity_vote(held_on: Str) -> Entry {
  Entry { branch_id: "unity", wording_id: "3", minutes: minutes_of(held_on), recorded: by_bo }
}

fn strike_first(edit db: State) {
  _ = db.entries.update(1, entry => { entry.strike = Strike { reason: "Oops", signed: by_bo } })
}

fn variation(number: Int) -> Wording {
  Wording {
    meeting_id: "2027",
    resolution_id: "cars",
    number,
    parent_id: "1",
    branch_id: "biggar",
    words: saying("Buy {number} cars"),
  }
}

fn reword(edit db: State, id: Str) {
  _ = db.wordings.update(id, wording => { wording.words = saying("Sell the cars") })
}

fn needing(branches: Int) -> Meeting { Meeting { schedule: march_schedule(branches) } }

// Whether the rules let `user_id` make this edit on that day. Gail is the general secretary.
fn is_allowed(user_id: Str, on: Str = "2027-03-01", make_edit: fn(edit State)) -> Bool {
  role = if user_id == "gail" { Role.general_secretary } else { Role.member }
  before = sample_state()
  var after = copy before
  var tx = saved_state.fake_tx(user_id, day(on).start_of_day() + 12h, role.rank)
  make_edit(edit after)
  saved_state.run_rules(before, after, edit tx)
  tx.broken_rule is none  // It's an Error, whose text() is the rule's message, or else its name.
}

test "only a general secretary sets someone else's name" {
  expect is_allowed("ann", db => db.names.put("ann", "Ann"))
  expect not is_allowed("bo", db => db.names.put("ann", "Ann"))
  expect is_allowed("gail", db => db.names.put("ann", "Ann"))
}

test "only a general secretary keeps the list of branches" {
  wadena = Branch { name: "Wadena" }
  expect is_allowed("gail", db => db.branches.put("wadena", wadena))
  expect not is_allowed("ann", db => db.branches.put(each("biggar", "wadena"), wadena))
  expect not is_allowed(each("ann", "gail"), db => db.branches.remove("biggar"))
}

test "only a general secretary appoints secretaries, and only to a branch that exists" {
  expect is_allowed("gail", db => db.secretaries.put("ann", "unity"))
  expect not is_allowed("gail", db => db.secretaries.put("ann", "nowhere"))
  expect not is_allowed("ann", db => db.secretaries.put("ann", "unity"))
}

test "only a general secretary changes a meeting, and not once it has been held" {
  expect is_allowed("gail", on: "2027-03-05", db => db.meetings.put("2027", needing(2)))
  expect not is_allowed("gail", on: "2027-03-06", db => db.meetings.put("2027", needing(2)))
  expect not is_allowed("ann", db => db.meetings.put(each("2027", "2028"), needing(2)))
}

test "a secretary adds, edits and withdraws only their own branch's wordings" {
  user_id = each("ann", "bo", "gail", "")
  expect is_allowed(user_id, db => db.wordings.put("9", variation(9))) == (user_id == "ann")
  expect is_allowed(user_id, db => reword(edit db, "2")) == (user_id == "ann")
  expect is_allowed(user_id, db => db.wordings.remove("2")) == (user_id == "ann")
}

test "no wording changes after the closing day" {
  (on, is_in_time) = each(("2027-03-03", true), ("2027-03-04", false))
  expect is_allowed("ann", on: on, db => db.wordings.put("9", variation(9))) == is_in_time
  expect is_allowed("ann", on: on, db => reword(edit db, "2")) == is_in_time
}

test "a wording keeps its place in the tree, and its words too once it has a variation" {
  expect not is_allowed("ann", db => db.wordings.put("2", variation(9)))
  expect not is_allowed("ann", db => reword(edit db, "1"))
}

test "a resolution's wordings make one tree" {
  stray = Wording { ..variation(9), parent_id: each(none, some("9"), some("gone")) }
  expect not is_allowed("ann", db => db.wordings.put("9", stray))
  expect not is_allowed("ann", db => db.resolutions.remove("cars"))
}

test "a wording can't be edited or withdrawn after any branch has voted on it" {
  expect not is_allowed("ann", db => reword(edit db, "3"))
  expect not is_allowed("ann", db => db.wordings.remove("3"))
}

test "a secretary records and strikes out only their own branch's votes, until the closing day" {
  (user_id, on) = (each("ann", "bo", "gail", ""), each("2027-03-03", "2027-03-04"))
  may = user_id == "bo" and on == "2027-03-03"
  expect is_allowed(user_id, on: on, db => db.entries.put(2, unity_vote("2027-02-11"))) == may
  expect is_allowed(user_id, on: on, db => strike_first(edit db)) == may
}

test "a vote is never changed, erased or dated in the future" {
  expect not is_allowed("bo", db => db.entries.put(1, unity_vote("2027-02-11")))
  expect not is_allowed("bo", db => db.entries.remove(1))
  expect not is_allowed("bo", db => db.entries.put(2, unity_vote("2027-03-02")))
}

test "only a general secretary places a wording, if it's qualified and its meeting is to come" {
  (user_id, id, on) = (each("gail", "bo"), each("1", "2", "3"), each("2027-03-05", "2027-03-06"))
  placement = Placement { meeting_id: "2027", position: 1 }
  expect is_allowed(user_id, on: on, db => db.agenda.put(id, placement))
    == ((user_id, id, on) == ("gail", "3", "2027-03-05"))
}
