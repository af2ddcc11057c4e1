// These tests break each rule in `State.rules` on purpose. The mutations never do, so nothing else
// would notice if a rule were weakened or removed. Each says which rule has to refuse the change,
// since a bad change often breaks two, and one would hide the loss of the other.

import ../share/words { WordingText }
import ./coop { day, hands_on, march_schedule, saying }

// Ann is Biggar's secretary and Bo is Unity's. Voting closes on March 3, for a meeting on March 5.
// Biggar has proposed wording 1, and 2 and 3 as variations of it. Unity has carried 3, and
// Biggar has carried 4, a third variation, which is on the agenda.
fn sample_state() -> State {
  var db = State {}
  for (user_id, branch) in [("ann", "biggar"), ("bo", "unity")] {
    db.branches.insert(branch, Branch { name: branch })
    db.secretaries.insert(user_id, branch)
  }

  for user_id in ["ann", "bo", "gail"] { db.names.insert(user_id, "{user_id} Olson") }
  db.meetings.insert("2027", needing(1))
  db.resolutions.insert("cars", Resolution { meeting_id: "2027", last_number: 4 })
  db.wordings.insert("1", Wording { ..variation(1), parent_id: none })
  for number in 2..=4 { db.wordings.insert("{number}", variation(number)) }
  db.entries.insert(1, unity_vote("2027-02-10"))
  db.entries.insert(2, Entry { ..unity_vote("2027-02-10"), branch_id: "biggar", wording_id: "4" })
  db.agenda.insert("4", placed_at(1))
  db
}

fn morning_of(on: Str) -> Moment { day(on).start_of_day() + 12h }

fn signed_by(user_id: Str, on: Str = "2027-03-01") -> Signature {
  signer = Signer { name: "{user_id} Olson", is_general_secretary: user_id == "gail" }
  Signature { user_id, at: morning_of(on), signer }
}

fn unity_vote(held_on: Str, recorded: Signature = signed_by("bo")) -> Entry {
  Entry { branch_id: "unity", wording_id: "3", hands: hands_on(held_on), recorded }
}

fn strike_first(edit db: State, signed: Signature) {
  _ = db.entries.update(1, entry => { entry.strike = Strike { reason: "Oops", signed } })
}

fn variation(number: Int) -> Wording {
  Wording {
    meeting_id: "2027",
    resolution_id: "cars",
    number,
    parent_id: "1",
    branch_id: "biggar",
    words: saying("Buy {number} cars"),
  }
}

fn add(edit db: State, wording: Wording) {
  Wording { meeting_id, resolution_id, number, .. } = wording
  db.resolutions.put(resolution_id, Resolution { meeting_id, last_number: number })
  db.wordings.insert("new", wording)
}

fn reword(edit db: State, id: Str) {
  _ = db.wordings.update(id, wording => { wording.words = saying("Sell the cars") })
}

fn needing(branches: Int) -> Meeting { Meeting { schedule: march_schedule(branches) } }

fn next_year() -> Meeting {
  Meeting { schedule: Schedule { ..march_schedule(1), held_on: day("2028-03-05") } }
}

// Two meetings can be to come at once if the server's clock has been set back.
fn two_meetings() -> State {
  var db = sample_state()
  db.meetings.insert("2028", next_year())
  db
}

// Changes the 2027 meeting's terms, and lists that as Gail would on this day.
fn amend(edit db: State, meeting: Meeting, on: Str = "2027-03-01") {
  was = (db.meetings.get("2027") else panic("it's in the sample")).schedule.terms()
  now = meeting.schedule.terms()
  db.meetings.put("2027", meeting)
  if now == was { return }
  line = TermsChange { meeting_id: "2027", was, now, signed: signed_by("gail", on: on) }
  db.terms_changes.insert(db.next_terms_number(), line)
}

fn placed_at(position: Int) -> Placement { Placement { meeting_id: "2027", position } }

const saved = "saved"

// Gives `saved` if `user_id` may make this edit on that day, and otherwise the first rule that it
// breaks. Gail is the general secretary.
fn verdict(
  user_id: Str,
  on: Str = "2027-03-01",
  before: State = sample_state(),
  make_edit: fn(edit State),
) -> Text {
  role = if user_id == "gail" { Role.general_secretary } else { Role.member }
  var after = copy before
  var tx = saved_state.fake_tx(user_id, morning_of(on), role.rank)
  make_edit(edit after)
  saved_state.run_rules(before, after, edit tx)
  tx.broken_rule.map(rule => "{rule.text()}") else saved
}

// ## The general secretary's lists

test "only a general secretary sets someone else's name" {
  expect verdict(each("ann", "gail"), db => db.names.put("ann", "Ann")) == saved
  expect verdict("bo", db => db.names.put("ann", "Ann")).contains("someone else's name")
}

test "only a general secretary keeps the list of branches" {
  wadena = Branch { name: "Wadena" }
  expect verdict("gail", db => db.branches.put("wadena", wadena)) == saved
  expect verdict("gail", db => db.branches.remove("biggar")).contains("in use exists")

  rule = "only a general secretary keeps the list of branches"
  expect verdict("ann", db => db.branches.put(each("biggar", "wadena"), wadena)) == rule
  expect verdict("ann", db => db.branches.remove("biggar")) == rule
}

test "no change gives two branches names that read alike" {
  alike = Branch { name: each("Uni\u{ad}ty", "\u{200b}unity") }
  expect verdict("gail", db => db.branches.put(each("biggar", "new"), alike)).contains("read alike")
}

test "only a general secretary appoints secretaries, and only to a branch that exists" {
  expect verdict("gail", db => db.secretaries.put("ann", "unity")) == saved
  expect verdict("gail", db => db.secretaries.put("ann", "nowhere")).contains("in use exists")
  expect verdict("ann", db => db.secretaries.put("ann", "unity")).contains("appoints secretaries")
}

test "only a general secretary changes a meeting, and not once it has been held" {
  rule = "only a general secretary changes a meeting, and not once it has been held"
  for (on, expected) in [("2027-03-05", saved), ("2027-03-06", rule)] {
    expect verdict("gail", on: on, db => amend(edit db, needing(2), on: on)) == expected
  }

  expect verdict("ann", db => db.meetings.put(each("2027", "2028"), needing(2))) == rule
}

test "a meeting is called only once every other has been held" {
  (on, expected) = each(("2027-03-05", "once every other has been held"), ("2027-03-06", saved))
  expect verdict("gail", on: on, db => db.meetings.put("2028", next_year())).contains(expected)
  expect verdict("gail", on: on, db => {
    for id in ["2028", "2029"] { db.meetings.put(id, next_year()) }
  }).contains("once every other has been held")
}

test "a new meeting can't be slipped in ahead of another" {
  expect verdict("gail", on: "2027-03-06", db => db.meetings.put("2026", next_year()))
    == "a new meeting is listed after every other"
}

test "a meeting that has resolutions isn't removed" {
  expect verdict("gail", db => db.meetings.remove("2027")).contains("one meeting, which exists")
}

// ## Changes to a meeting's terms

fn amended_state() -> State {
  var db = sample_state()
  amend(edit db, needing(3))
  db
}

test "a closing day or a number needed never changes without a line, though a place may" {
  changed = each(needing(2), closing(day("2027-03-04")))
  expect verdict("gail", db => amend(edit db, changed)) == saved
  expect verdict("gail", before: amended_state(), db => db.meetings.put("2027", changed))
    .contains("without a line")

  elsewhere = Meeting { schedule: Schedule { ..march_schedule(1), place: "Humboldt" } }
  expect verdict("gail", db => db.meetings.put("2027", elsewhere)) == saved
}

test "a line is added last, and is never edited or erased" {
  (before, rule) = (amended_state(), "a line is added last, and is never edited or erased")
  first = before.terms_changes.get(1) else panic("it was added")
  resigned = TermsChange { ..first, signed: signed_by("ann") }
  expect verdict("gail", before: before, db => db.terms_changes.put(each(0, 1), resigned)) == rule
  expect verdict("gail", before: before, db => db.terms_changes.remove(1)) == rule
}

test "a line gives a real change's old and new terms, and is signed by whoever made it" {
  (one, two, three) =
    (needing(1).schedule.terms(), needing(2).schedule.terms(), needing(3).schedule.terms())
  line = TermsChange { meeting_id: "2027", was: one, now: two, signed: signed_by("gail") }
  untrue = each(
    TermsChange { ..line, was: three },
    TermsChange { ..line, now: three },
    TermsChange { ..line, signed: signed_by("ann") },
    TermsChange { ..line, signed: Signature { ..line.signed, signer: none } },
  )

  expect verdict("gail", db => {
    db.meetings.put("2027", needing(2))
    db.terms_changes.put(1, untrue)
  }).contains("a real change")

  idle = each(line, TermsChange { ..line, now: one })
  expect verdict("gail", db => db.terms_changes.put(1, idle)).contains("a real change")
}

// ## Closing a branch

fn unity_status(is_closing: Bool) -> StatusChange {
  StatusChange { branch_id: "unity", is_closing, reason: "It shut", signed: signed_by("gail") }
}

fn close_unity(edit db: State, line: StatusChange = unity_status(true)) {
  db.secretaries.remove("bo")
  db.status_changes.insert(db.next_status_number(), line)
}

fn closed_state() -> State {
  var db = sample_state()
  close_unity(edit db)
  db
}

test "a closing or a reopening is added last, and is never edited or erased" {
  rule = "a closing or a reopening is added last, and is never edited or erased"
  (before, line) = (closed_state(), unity_status(false))
  expect verdict("gail", before: before, db => db.status_changes.put(2, line)) == saved
  expect verdict("gail", before: before, db => db.status_changes.put(each(0, 1), line)) == rule
  expect verdict("gail", before: before, db => db.status_changes.remove(1)) == rule
}

test "only a general secretary closes or reopens a branch, and they sign for it" {
  rule = "only a general secretary closes or reopens a branch, and they sign for it"
  expect verdict("gail", db => close_unity(edit db)) == saved

  forged = each(signed_by("ann"), signed_by("gail", on: "2027-03-06"))
  line = StatusChange { ..unity_status(true), signed: forged }
  expect verdict("gail", db => close_unity(edit db, line: line)) == rule

  by_bo = StatusChange { ..unity_status(false), signed: signed_by("bo") }
  expect verdict("bo", before: closed_state(), db => db.status_changes.put(2, by_bo)) == rule
}

test "only an open branch is closed, and only a closed one is reopened" {
  rule = "only an open branch is closed, and only a closed one is reopened"
  expect verdict("gail", before: closed_state(), db => close_unity(edit db)) == rule

  line = each(unity_status(false), StatusChange { ..unity_status(true), branch_id: "nowhere" })
  expect verdict("gail", db => db.status_changes.put(1, line)) == rule
}

test "a closed branch has no secretary" {
  rule = "a closed branch has no secretary"
  expect verdict("gail", db => db.status_changes.put(1, unity_status(true))) == rule
  expect verdict(
    "gail",
    before: closed_state(),
    db => db.secretaries.put(each("ann", "bo"), "unity"),
  ) == rule
}

test "nothing is entered or struck out for a closed branch, even if it somehow has a secretary" {
  rule = "nothing is entered or struck out for a branch while it's closed"
  var before = closed_state()
  before.secretaries.put("bo", "unity")
  own = Wording { ..variation(5), branch_id: "unity" }
  expect verdict("bo", before: before, db => db.entries.put(3, unity_vote("2027-02-11"))) == rule
  expect verdict("bo", before: before, db => strike_first(edit db, signed_by("bo"))) == rule
  expect verdict("bo", before: before, db => add(edit db, own)) == rule
}

// ## Wordings

test "a withdrawn wording's letter isn't used again" {
  var withdrawn = sample_state()
  withdrawn.wordings.remove("2")
  expect verdict("ann", before: withdrawn, db => db.wordings.put("new", variation(each(2, 5))))
    == "a new wording takes a letter that its resolution has never used"
}

test "a secretary adds, edits and withdraws only their own branch's wordings" {
  user_id = each("ann", "bo", "gail", "")
  expected = if user_id == "ann" { saved } else { "only their own branch's wordings" }
  expect verdict(user_id, db => add(edit db, variation(5))).contains(expected)
  expect verdict(user_id, db => reword(edit db, "2")).contains(expected)
  expect verdict(user_id, db => db.wordings.remove("2")).contains(expected)
}

test "no wording changes after the closing day" {
  (on, expected) = each(("2027-03-03", saved), ("2027-03-04", "no wording changes after"))
  expect verdict("ann", on: on, db => add(edit db, variation(5))).contains(expected)
  expect verdict("ann", on: on, db => reword(edit db, "2")).contains(expected)
  expect verdict("ann", on: on, db => db.wordings.remove("2")).contains(expected)
}

test "a wording keeps its place in the tree, and its words too once it has a variation" {
  expect verdict("ann", db => db.wordings.put("2", variation(9))).contains("keeps its place")
  expect verdict("ann", db => reword(edit db, "1")).contains("once it has a variation")
  expect verdict("ann", db => db.wordings.remove("1")).contains("once it has a variation")
}

test "a resolution's wordings make one tree" {
  stray = Wording { ..variation(5), parent_id: each(none, some("new"), some("gone")) }
  expect verdict("ann", db => add(edit db, stray)).contains("make one tree")
  expect verdict("ann", db => db.resolutions.remove("cars")).contains("make one tree")
}

test "a wording can't be edited or withdrawn after any branch has voted on it" {
  expect verdict("ann", db => reword(edit db, "3")).contains("has voted on it")
  expect verdict("ann", db => db.wordings.remove("3")).contains("has voted on it")
}

fn worded(number: Int, text: WordingText) -> Wording {
  Wording { ..variation(number), words: Words { title: "Shares", text } }
}

// The store doesn't open on rows that conflict.
test "two wordings that an earlier release told apart can both stay in the store" {
  var db = sample_state()
  db.wordings.put("3", worded(3, "une part “juste”"))
  expect not db.wordings.has_conflict("4", worded(4, "une part « juste »"))
}

type Crop = oats | rye | flax

// Each release may find more words alike than the last did, so any saved wordings may be twins.
test "whatever words are saved, a change is refused just when it makes another twin" (
  on_file: [Crop; 3],
  typed: Crop,
) {
  var before = sample_state()
  for i, crop in on_file {
    wording = worded(i + 2, crop.name)
    expect not before.wordings.has_conflict("{i + 2}", wording)
    before.wordings.put("{i + 2}", wording)
  }

  if_new = if on_file.has(typed) { "the same words" } else { saved }
  if_edited = if on_file[0] == typed { saved } else { if_new }
  retitled = Wording { ..variation(2), words: Words { title: "Crops", text: typed.name } }
  expect verdict("ann", before: before, db => add(edit db, worded(5, typed.name))).contains(if_new)
  expect verdict("ann", before: before, db => db.wordings.put("2", retitled)).contains(if_edited)
  expect verdict("ann", before: before, db => db.wordings.remove("2")) == saved
  expect verdict("bo", before: before, db => db.entries.put(3, unity_vote("2027-02-11"))) == saved
}

// ## Resolutions

fn original() -> Wording {
  Wording { ..variation(9), resolution_id: "rail", number: 1, parent_id: none }
}

test "only a secretary changes a resolution, until the closing day" {
  expect verdict("ann", on: "2027-03-03", db => add(edit db, original())) == saved

  (user_id, on) = each(("gail", "2027-03-03"), ("", "2027-03-03"), ("ann", "2027-03-04"))
  row = Resolution { meeting_id: "2027", last_number: 5 }
  rule = "only a secretary changes a resolution, until the closing day"
  expect verdict(user_id, on: on, db => db.resolutions.put(each("cars", "rail"), row)) == rule
  expect verdict(user_id, on: on, db => db.resolutions.remove("cars")) == rule
}

test "a resolution changes only to give its next letter to a new wording" {
  row = Resolution { meeting_id: "2027", last_number: each(3, 5) }
  expect verdict("ann", db => db.resolutions.put("cars", row)).contains("its next letter")
  expect verdict("ann", db => add(edit db, variation(6))).contains("its next letter")
}

test "a resolution isn't carried over to another meeting, and nor is one of its wordings" {
  moved = Wording { ..variation(5), meeting_id: "2028" }
  expect verdict("ann", before: two_meetings(), db => add(edit db, moved)).contains("one meeting")
  expect verdict("ann", before: two_meetings(), db => {
    add(edit db, variation(5))
    db.wordings.put("new", moved)
  }).contains("one meeting")
}

// ## Votes

test "a secretary records and strikes out only their own branch's votes, until the closing day" {
  (user_id, on) = (each("ann", "bo", "gail", ""), each("2027-03-03", "2027-03-04"))
  expected = match (user_id, on) {
    ("bo", "2027-03-03") => saved
    ("bo", _) => "no vote changes after the closing day"
    else => "only their own branch's votes"
  }

  signed = signed_by(user_id, on: on)
  vote = unity_vote("2027-02-11", recorded: signed)
  expect verdict(user_id, on: on, db => db.entries.put(3, vote)).contains(expected)
  expect verdict(user_id, on: on, db => strike_first(edit db, signed)).contains(expected)
}

test "a vote is never changed, erased or dated in the future" {
  expect verdict("bo", db => db.entries.put(1, unity_vote("2027-02-11"))).contains("never changed")
  expect verdict("bo", db => db.entries.remove(1)).contains("or erased")
  expect verdict("bo", db => db.entries.put(3, unity_vote("2027-03-01"))) == saved
  expect verdict("bo", db => db.entries.put(3, unity_vote("2027-03-02"))).contains("in the future")
}

test "nobody signs a vote or a strike with another's name or role, or another time" {
  forged = each(
    signed_by("ann"),
    signed_by(""),
    signed_by("bo", on: "2027-02-11"),
    Signature { ..signed_by("bo"), signer: none },
    Signature { ..signed_by("bo"), signer: signed_by("ann").signer },
    Signature {
      ..signed_by("bo"),
      signer: Signer { name: "bo Olson", is_general_secretary: true },
    },
  )

  vote = unity_vote("2027-02-11", recorded: forged)
  expect verdict("bo", db => db.entries.put(3, vote)).contains("is signed by")
  expect verdict("bo", db => strike_first(edit db, forged)).contains("is signed by")

  struck = Entry { ..unity_vote("2027-02-11"), strike: Strike { reason: "Oops", signed: forged } }
  expect verdict("bo", db => db.entries.put(3, struck)).contains("is signed by")
}

test "a general secretary can't leave their role out of a signature, or alter one afterwards" {
  var before = sample_state()
  before.secretaries.put("gail", "unity")
  signed = signed_by("gail")
  plain = Signature { ..signed, signer: Signer { name: "gail Olson", is_general_secretary: false } }
  expect verdict("gail", before: before, db => strike_first(edit db, signed)) == saved
  expect verdict("gail", before: before, db => strike_first(edit db, plain)).contains("signed by")

  strike_first(edit before, signed_by("bo"))
  resigned = unity_vote("2027-02-10", recorded: signed)
  expect verdict("gail", before: before, db => strike_first(edit db, signed))
    .contains("never changed")
  expect verdict("gail", before: before, db => db.entries.put(1, resigned))
    .contains("never changed")
}

test "a vote can't be slipped in ahead of those that were entered before it" {
  expect verdict("bo", db => db.entries.put(each(0, -1), unity_vote("2027-02-10")))
    == "a new vote is numbered after every other"
}

test "a motion to rescind names the wording that its branch then counted toward" {
  rule = "a motion to rescind names the wording that its branch then counted toward"
  motion = Entry { ..unity_vote("2027-02-10"), purpose: :rescind }
  expect verdict("bo", db => db.entries.put(3, motion)) == saved
  expect verdict("bo", db => db.entries.put(3, Entry { ..motion, wording_id: "4" })) == rule
  expect verdict("bo", db => db.entries.put(3, Entry { ..motion, hands: hands_on("2027-02-09") }))
    == rule

  expect verdict("bo", db => for number in [3, 4] { db.entries.put(number, motion) }) == rule
  expect verdict("bo", db => db.entries.put(1, motion)).contains("never changed")
}

fn closing(closes_on: time.Date) -> Meeting {
  Meeting { schedule: Schedule { ..march_schedule(1), closes_on } }
}

// A day in the week after the sample's votes. There are few, so that they often tie.
type Week = Int where 11 <= it <= 17

fn february(number: Week) -> time.Date { day("2027-02-{number}") }

data Saved { held: Week, is_carried: Bool, is_struck: Bool }

// An earlier release may have left votes after the closing day.
test "whatever votes are saved, a closing day is refused just when it's moved to before one" (
  on_file: [Saved; 3],
  was: Week,
  now: Week,
) {
  var before = sample_state()
  before.meetings.put("2027", closing(february(was)))
  for i, vote in on_file {
    var entry = unity_vote("{february(vote.held)}")
    if not vote.is_carried { entry.hands.against = 99 }
    if vote.is_struck {
      entry.strike = Strike { reason: "Oops", signed: signed_by("bo") }
    }

    before.entries.insert(i + 3, entry)
  }

  is_refused = now != was and on_file.any(it => not it.is_struck and it.held > now)
  expect verdict("gail", before: before, db => amend(edit db, closing(february(now))))
    .contains(if is_refused { "after its meeting's closing day" } else { saved })
}

// The earlier closing days needn't be in order, since a meeting's can be moved back.
test "a new vote is refused just when it's from on or before any earlier closing day" (
  earlier: [Week; 2],
  held: Week,
) {
  var before = two_meetings()
  for i, closed in earlier {
    before.meetings.insert("{2025 + i}", closing(february(closed)))
  }

  is_refused = earlier.any(closed => held <= closed)
  expect verdict("bo", before: before, db => db.entries.put(3, unity_vote("{february(held)}")))
    .contains(if is_refused { "every earlier meeting's closing day" } else { saved })
  expect verdict("bo", before: before, db => strike_first(edit db, signed_by("bo"))) == saved
}

test "a closing day isn't moved once a later meeting has been called" {
  moved = closing(day("2027-03-04"))
  expect verdict("gail", before: two_meetings(), db => amend(edit db, moved))
    == "a closing day isn't moved once a later meeting has been called"
}

// ## The agenda

test "only a general secretary changes an agenda, and not once its meeting has been held" {
  (user_id, on) = (each("gail", "bo"), each("2027-03-05", "2027-03-06"))
  expected = match (user_id, on) {
    ("gail", "2027-03-05") => saved
    ("gail", _) => "an agenda doesn't change once its meeting has been held"
    else => "only a general secretary changes an agenda"
  }

  expect verdict(user_id, on: on, db => db.agenda.put(each("3", "4"), placed_at(2))) == expected
  expect verdict(user_id, on: on, db => db.agenda.remove("4")) == expected
  expect verdict(user_id, on: on, db => db.agenda.put(each("1", "2"), placed_at(2))) != saved
}

test "only a qualified wording is placed on the agenda" {
  expect verdict("gail", db => db.agenda.put(each("1", "2"), placed_at(2))).contains("qualified")
}

test "a wording isn't placed on another meeting's agenda, or moved to one" {
  elsewhere = Placement { meeting_id: "2028", position: 1 }
  expect verdict("gail", before: two_meetings(), db => db.agenda.put(each("3", "4"), elsewhere))
    == "a wording is placed only on its own meeting's agenda"
}

test "a placed wording isn't withdrawn, even if it has somehow got there with no votes" {
  var placed = sample_state()
  placed.agenda.insert("2", placed_at(2))
  expect verdict("ann", before: placed, db => db.wordings.remove("2"))
    == "an agenda lists only its meeting's wordings"
}
