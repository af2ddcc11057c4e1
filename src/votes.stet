// How a secretary records their branch's votes, and strikes out a mistake.
import calls { Seen }
import time
import server/backend { Tx, User }
import ../share/schedules { long_date, today }
import ../share/tally { Purpose, Vote }
import ./access
import ./state { Entry, State, Strike }
import ./wordings { WordingVersion }

pub type Hands = state.Hands
pub type Remark = state.Remark
pub type ShowOfHands = state.ShowOfHands
pub type Reason = state.Reason

pub const edited_since_read =
  "This wording has been edited since you read it. Check it against your minutes."

// `taken_after` has the number of any entry that the secretary has confirmed this vote came after.
// `minutes` keeps its name, since open pages send it by that and a refusal names its field.
export mutation record(
  user: User,
  edit db: State,
  edit tx: Tx,
  seen: Seen<WordingVersion>,
  branch: Seen<Text?>,
  minutes: ShowOfHands,
  purpose: Purpose = :adopt,
  taken_after: List<Int> = [],
) {
  // A vote lands on the very words that its secretary read, for the branch that their form named.
  claim if succeeds {
    db.wordings.row(seen.value.id)?.words == seen.value.words
      and branch.value is some(branch_id)
      and is_entered(old db, db, branch_id, seen.value.id, minutes, purpose)
  }

  // It never moves its branch by overriding a carried vote of the same day, without asking.
  claim if succeeds {
    branch.value is some(own)
      and db.wordings.row(seen.value.id) is some(saved)
      and not db.overrides_unasked(old db, own, saved.resolution_id, minutes.held_on, taken_after)
  }

  // A server that refused every vote would keep all the rules, so this says when it mustn't.
  // The last part is for a vote that passed every other test, and needed its order confirmed.
  claim if db.wordings.row(seen.value.id) is some(saved)
      and saved.words == seen.value.words
      and db.is_open(saved.meeting_id, tx.now)
      and db.secretaries.row(user.id) is some(own)
      and branch.value == own
      and is_from_past_year(minutes, tx.now)
      and is_after_earlier_meetings(old db, saved.meeting_id, minutes.held_on)
      and not has_standing_vote(old db, own, seen.value.id, minutes.held_on, purpose)
      and (purpose is :adopt or was_counting(old db, own, seen.value.id, minutes.held_on)) {
    succeeds
      or (is_entered(old db, db, own, seen.value.id, minutes, purpose)
        and db.overrides_unasked(old db, own, saved.resolution_id, minutes.held_on, taken_after))
  }

  wording_id = seen.value.id
  wording = access.wording(db, user, wording_id)
  branch_id = access.confirmed_branch(db, user, wording.meeting_id, tx.now, branch)
  seen.check_unchanged(WordingVersion(wording_id, wording), message: edited_since_read)
  before = copy db
  enter(edit db, tx, branch_id, wording_id, minutes, purpose)
  check_order(before, db, branch_id, wording.resolution_id, minutes.held_on, taken_after)
}

// Of one day's votes the last to be entered counts, so a vote that's entered again could move its
// branch off the wording that its meeting ended on. Call this once all of a form's votes are in.
pub fn check_order(
  before: State,
  after: State,
  branch_id: Str,
  resolution_id: Str,
  day: time.Date,
  taken_after: [Int],
) {
  claim fails == after.overrides_unasked(before, branch_id, resolution_id, day, taken_after)

  (was, now) = (before.votes_by(branch_id, resolution_id), after.votes_by(branch_id, resolution_id))
  proof after.own_tally_agrees(before, branch_id, resolution_id)
  earlier = tally.overridden(was, now, branch_id, day) else return
  prove before.was_carried_on(earlier.entry, branch_id, resolution_id, day)
  prove every later: Int {
    later <= earlier.entry or not before.was_carried_on(later, branch_id, resolution_id, day)
  }

  if taken_after.has(earlier.entry) { return }
  fail calls.invalid(
    "Your branch already has a carried vote on “{after.title_of(resolution_id)}” for that day. Confirm that its meeting took the new vote after that one."
  )
}

// Adds a vote to the record, once the caller has found which branch the user acts for.
pub fn enter(
  edit db: State,
  tx: Tx,
  branch_id: Str,
  wording_id: Str,
  hands: ShowOfHands,
  purpose: Purpose,
) {
  claim if succeeds {
    is_entered(old db, db, branch_id, wording_id, hands, purpose)
  }

  claim if succeeds and purpose is :rescind {
    was_counting(old db, branch_id, wording_id, hands.held_on)
  }

  wording = db.wordings.get(wording_id) else panic("the caller has found or added it")
  check_date(hands, db.earlier_closing_day(wording.meeting_id), tx.now)
  entry = Entry { branch_id, wording_id, hands, recorded: access.signature(db, tx), purpose }
  number = db.next_entry_number()
  if is_double_entry(db, wording.resolution_id, [entry.vote(number)]) {
    fail calls.invalid("That vote has already been recorded.")
  }

  if purpose is :rescind and not db.could_rescind(entry.vote(number)) {
    fail calls.invalid(
      "Your branch wasn't counting toward this wording on {long_date(hands.held_on)}, so it couldn't rescind it."
    )
  }

  db.entries.insert(number, entry)
}

// Whether the record has gained this vote, and nothing else.
pub spec fn is_entered(
  before: State,
  after: State,
  branch_id: Str,
  wording_id: Str,
  hands: ShowOfHands,
  purpose: Purpose,
) -> Bool {
  any number: Int {
    before.is_next_entry(number)
      and before.entries.row(number) is none
      and after.entries.differs_only_at(before.entries, number)
      and after.entries.row(number) is some(entry)
      and entry.branch_id == branch_id
      and entry.wording_id == wording_id
      and entry.hands == hands
      and entry.purpose == purpose
  }
}

spec fn is_from_past_year(hands: ShowOfHands, now: Moment) -> Bool {
  today(now).plus_months(-12) is some(year_ago) and year_ago <= hands.held_on <= today(now)
}

spec fn is_after_earlier_meetings(db: State, meeting_id: Text, day: time.Date) -> Bool {
  every id: Text {
    if id < meeting_id and db.meetings.row(id) is some(earlier) { earlier.schedule.closes_on < day }
  }
}

// Whether the branch counted toward the wording on that day, after all that day's entries so far.
pub spec fn was_counting(db: State, branch_id: Str, wording_id: Str, day: time.Date) -> Bool {
  every number: Int {
    if db.is_next_entry(number) { db.counted_before(branch_id, wording_id, day, number) }
  }
}

spec fn has_standing_vote(
  db: State,
  branch_id: Str,
  wording_id: Str,
  day: time.Date,
  purpose: Purpose,
) -> Bool {
  any number: Int {
    db.entries.row(number) is some(entry)
      and entry.branch_id == branch_id
      and entry.wording_id == wording_id
      and entry.hands.held_on == day
      and entry.purpose == purpose
      and entry.strike is none
  }
}

fn check_date(hands: ShowOfHands, earlier_closing_day: time.Date?, now: Moment) {
  if hands.held_on > today(now) {
    fail calls.invalid("A vote can't be recorded before it's held.", field: "minutes.held_on")
  }

  if earlier_closing_day is some(closed_on) and hands.held_on <= closed_on {
    fail calls.invalid(
      "Voting for an earlier annual meeting closed on {long_date(closed_on)}. Only a vote held after that day counts for this one.",
      field: "minutes.held_on",
    )
  }

  if today(now).plus_months(-12) is some(year_ago) and hands.held_on < year_ago {
    fail calls.invalid("That's over a year ago. Check the year.", field: "minutes.held_on")
  }
}

// Two secretaries of one branch may both type in the same minutes. `typed` are one branch's votes
// of one day. Only that day's last entries are compared with them, since a meeting can carry one
// wording, then another, and then go back to the first.
pub fn is_double_entry(db: State, resolution_id: Str, typed: [Vote]) -> Bool {
  claim if result and typed is [vote] {
    has_standing_vote(db, vote.branch_id, vote.wording_id, vote.held_on, vote.purpose)
  }

  first = typed.first() else return false
  standing = db.votes_by(first.branch_id, resolution_id)
    .filter(it => it.held_on == first.held_on and not it.is_struck)
  start = standing.size - typed.size
  if start < 0 { return false }
  for i, vote in typed {
    if standing[start + i] != (Vote { ..vote, entry: standing[start + i].entry }) { return false }
  }

  true
}

// An entry can't change in any other way, so its number says all that the secretary saw.
export mutation strike_out(user: User, edit db: State, edit tx: Tx, number: Int, reason: Reason) {
  claim db.entries.differs_only_at(old db.entries, number)
  claim if succeeds {
    db.entries.row(number) is some(struck) and struck.strike?.reason == reason
  }

  var entry = access.entry_to_strike(db, user, number, tx.now)
  entry.strike = Strike { reason, signed: access.signature(db, tx) }
  db.entries.put(number, entry)
}
