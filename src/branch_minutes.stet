// How a secretary records all the votes of one branch meeting at once.
import calls { CallError, Seen }
import time
import server/backend { Tx, User }
import ../share/tally { Purpose, Vote }
import ./access
import ./state { State }
import ./votes { Hands, Minutes, Remark }

// `id` only tells a form's rows apart. `fingerprint` is that of the words that the secretary read,
// which is sent in their place since 200 motions could run to megabytes.
pub data Line {
  key id: Int,
  wording_id: Text,
  fingerprint: Text,
  purpose: Purpose = :adopt,
  in_favour: Hands,
  against: Hands,
  note: Remark = "",
}

pub type Lines = List<Line> where 1 <= it.size <= 200, "Minutes have to have 1 to 200 lines."

// The lines are in the order that their motions were taken.
pub data BranchMinutes { held_on: time.Date, lines: Lines }

// A refusal undoes the lines above it, as it does all of a mutation's edits.
export mutation record(
  user: User,
  edit db: State,
  edit tx: Tx,
  meeting_id: Text,
  branch: Seen<Text?>,
  minutes: BranchMinutes,
) {
  branch_id = access.confirmed_branch(db, user, meeting_id, tx.now, branch)
  repetition = repeated_resolution(db, branch_id, minutes).map(id => {
    "These minutes are a double entry. Their lines on “{db.title_of(id)}” have already been recorded."
  })

  for index, line in minutes.lines {
    enter_line(user, edit db, tx, branch, minutes.held_on, line) catch refusal {
      fail at_line(index, refusal, repetition)
    }
  }

  if repetition is some(message) { fail calls.invalid(message) }
}

fn enter_line(
  user: User,
  edit db: State,
  tx: Tx,
  branch: Seen<Text?>,
  held_on: time.Date,
  line: Line,
) {
  Line { wording_id, purpose, in_favour, against, note, .. } = line
  wording = access.wording(db, user, wording_id)
  branch_id = access.confirmed_branch(db, user, wording.meeting_id, tx.now, branch)
  if wording.words.fingerprint() != line.fingerprint { fail calls.invalid(votes.edited_since_read) }

  if in_favour + against == 0 { fail calls.invalid("At least one member has to have voted.") }
  minutes = Minutes { held_on, in_favour, against, note }
  votes.enter(edit db, tx, branch_id, wording_id, minutes, purpose)
}

// A line may fail only because the minutes are in the record already, so that's mentioned too.
fn at_line(index: Int, refusal: CallError, repetition: Text?) -> CallError {
  CallError {
    ..refusal,
    message: "Line {index + 1}: {refusal.message}" + (repetition.map(it => " {it}") else ""),
    field: refusal.field else "minutes.lines[{index}].wording_id",
  }
}

// The first resolution on which the lines repeat the branch's last entries for that day.
fn repeated_resolution(db: State, branch_id: Str, minutes: BranchMinutes) -> Text? {
  var by_resolution = Map<Text, List<Vote>>()
  for index, Line { wording_id, purpose, in_favour, against, .. } in minutes.lines {
    // A line on a withdrawn wording is refused when its turn comes.
    wording = db.wordings.get(wording_id) else continue
    by_resolution.get_or_insert(wording.resolution_id, []).push(Vote {
      entry: index,
      branch_id,
      wording_id,
      held_on: minutes.held_on,
      in_favour,
      against,
      purpose,
    })
  }

  for id, typed in by_resolution {
    if votes.is_double_entry(db, id, typed) { return id }
  }

  none
}
