// How a secretary records all the votes of one branch meeting at once.
import calls { CallError, Seen }
import time
import server/backend { Tx, User }
import ../share/tally { Purpose, Vote }
import ./access
import ./state { State }
import ./votes { Hands, ShowOfHands, Remark }

// `id` only tells a form's rows apart. `fingerprint` is that of the words that the secretary read,
// which is sent in their place since 200 wordings could run to megabytes.
pub data Line {
  key id: Int,
  wording_id: Text,
  fingerprint: Text,
  purpose: Purpose = :adopt,
  in_favour: Hands,
  against: Hands,
  note: Remark = "",
}

pub type Lines = List<Line> where 1 <= it.size <= 200, "Minutes have to have 1 to 200 lines."

// The lines are in the order that their motions were taken.
pub data BranchMinutes { held_on: time.Date, lines: Lines }

// A refusal undoes the lines above it, as it does all of a mutation's edits. `taken_after` is as
// for a single vote, but has an entry for each resolution that needs one.
export mutation record(
  user: User,
  edit db: State,
  edit tx: Tx,
  meeting_id: Text,
  branch: Seen<Text?>,
  minutes: BranchMinutes,
  taken_after: List<Int> = [],
) {
  // The record gains every line, in order, numbered as single votes would be, and nothing else.
  claim if succeeds {
    has_gained(old db, db, branch.value, minutes, minutes.lines.size)
  }

  // They never move their branch by overriding a carried vote of the same day, without asking.
  claim if succeeds {
    every line in minutes.lines {
      branch.value is some(own)
        and db.wordings.row(line.wording_id) is some(saved)
        and not db.overrides_unasked(old db, own, saved.resolution_id, minutes.held_on, taken_after)
    }
  }

  branch_id = access.confirmed_branch(db, user, meeting_id, tx.now, branch)
  repetition = repeated_resolution(db, branch_id, minutes).map(id => {
    "These minutes are a double entry. Their lines on “{db.title_of(id)}” have already been recorded."
  })

  before = copy db
  for index, line in minutes.lines {
    invariant has_gained(old db, db, branch.value, minutes, index)
    invariant is_in_order(old db, db, minutes.held_on)

    enter_line(user, edit db, tx, branch, minutes.held_on, line) catch refusal {
      fail at_line(index, refusal, repetition)
    }
  }

  if repetition is some(message) { fail calls.invalid(message) }
  check_order(before, db, branch_id, minutes, taken_after)
}

// Minutes are judged by where they end up, so their lines aren't asked about each other.
fn check_order(
  before: State,
  after: State,
  branch_id: Str,
  minutes: BranchMinutes,
  taken_after: [Int],
) {
  claim if succeeds {
    every line in minutes.lines {
      after.wordings.row(line.wording_id) is some(saved)
        and not after.overrides_unasked(
          before, branch_id, saved.resolution_id, minutes.held_on, taken_after,
        )
    }
  }

  // Each check reads all of the branch's votes, and a day with no entries yet needs none.
  taken = Set.of(before.resolutions_taken_on(branch_id, minutes.held_on))
  var checked = Set<Text>()
  for line in minutes.lines {
    invariant every id in checked {
      not after.overrides_unasked(before, branch_id, id, minutes.held_on, taken_after)
    }

    id = after.wordings.get(line.wording_id)?.resolution_id else panic("each line has been entered")
    if taken.has(id) and checked.add(id) {
      votes.check_order(before, after, branch_id, id, minutes.held_on, taken_after)
    }
  }
}

// Whether the record has gained this many of the lines, each numbered next, and nothing else.
spec fn has_gained(
  before: State,
  after: State,
  branch_id: Text?,
  minutes: BranchMinutes,
  count: Int,
) -> Bool {
  every first: Int {
    if before.is_next_entry(first) {
      after.is_next_entry(first + count) and every number: Int {
        if first <= number < first + count {
          minutes.lines.get(number - first) is some(line)
            and is_saved_at(after, number, branch_id, minutes.held_on, line)
        } else {
          after.entries.row(number) == before.entries.row(number)
        }
      }
    }
  }
}

// What the rules in rules.stet need of the lines so far: each is numbered after every saved vote,
// and no later line has changed what the branch counted toward before a motion to rescind.
spec fn is_in_order(before: State, after: State, day: time.Date) -> Bool {
  every number: Int {
    if before.entries.row(number) is not none {
      after.entries.row(number) is not none
    } else if after.entries.row(number) is some(entry) {
      (every other: Int { before.entries.row(other) is none or other < number })
        and entry.hands.held_on == day
        and (entry.purpose is :adopt
          or after.counted_before(entry.branch_id, entry.wording_id, day, number))
    }
  }
}

// Whether this entry is the line as it was typed, on the words that its secretary read.
spec fn is_saved_at(
  db: State,
  number: Int,
  branch_id: Text?,
  held_on: time.Date,
  line: Line,
) -> Bool {
  entry = db.entries.row(number) else return false
  ShowOfHands { in_favour, against, note, .. } = entry.hands
  entry.branch_id == branch_id
    and entry.wording_id == line.wording_id
    and entry.purpose == line.purpose
    and entry.hands.held_on == held_on
    and (in_favour, against, note) == (line.in_favour, line.against, line.note)
    and db.wordings.row(line.wording_id)?.words.fingerprint() == line.fingerprint
}

fn enter_line(
  user: User,
  edit db: State,
  tx: Tx,
  branch: Seen<Text?>,
  held_on: time.Date,
  line: Line,
) {
  claim if succeeds {
    any number: Int {
      (old db).is_next_entry(number)
        and db.entries.differs_only_at(old db.entries, number)
        and is_saved_at(db, number, branch.value, held_on, line)
    }
  }

  claim if succeeds and line.purpose is :rescind {
    branch.value is some(id) and votes.was_counting(old db, id, line.wording_id, held_on)
  }

  Line { wording_id, purpose, in_favour, against, note, .. } = line
  wording = access.wording(db, user, wording_id)
  branch_id = access.confirmed_branch(db, user, wording.meeting_id, tx.now, branch)
  if wording.words.fingerprint() != line.fingerprint { fail calls.invalid(votes.edited_since_read) }

  if in_favour + against == 0 { fail calls.invalid("At least one member has to have voted.") }
  hands = ShowOfHands { held_on, in_favour, against, note }
  votes.enter(edit db, tx, branch_id, wording_id, hands, purpose)
}

// A line may fail only because the minutes are in the record already, so that's mentioned too.
fn at_line(index: Int, refusal: CallError, repetition: Text?) -> CallError {
  CallError {
    ..refusal,
    message: "Line {index + 1}: {refusal.message}" + (repetition.map(it => " {it}") else ""),
    field: refusal.field else "minutes.lines[{index}].wording_id",
  }
}

// The first resolution on which the lines repeat the branch's last entries for that day.
fn repeated_resolution(db: State, branch_id: Str, minutes: BranchMinutes) -> Text? {
  var by_resolution = Map<Text, List<Vote>>()
  for index, Line { wording_id, purpose, in_favour, against, .. } in minutes.lines {
    // A line on a withdrawn wording is refused when its turn comes.
    wording = db.wordings.get(wording_id) else continue
    by_resolution.get_or_insert(wording.resolution_id, []).push(Vote {
      entry: index,
      branch_id,
      wording_id,
      held_on: minutes.held_on,
      in_favour,
      against,
      purpose,
    })
  }

  for id, typed in by_resolution {
    if votes.is_double_entry(db, id, typed) { return id }
  }

  none
}
