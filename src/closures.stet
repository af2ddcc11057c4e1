// How a general secretary closes a branch that has shut down, and reopens it.
import calls { Seen }
import server/backend { Now, Staff, Tx, User }
import ../share/words { letter }
import ./access
import ./branches { Status }
import ./signatures { Signature }
import ./state { Counted, State }

pub type Reason = state.Reason

pub data StatusChange { key number: Int, is_closing: Bool, reason: Text, signed: Signature }

// One branch's closings and reopenings, the oldest first.
export query history(user: User, db: State, branch_id: Text) -> List<StatusChange> {
  access.status_changes(db, user, branch_id).map(((number, saved)) => StatusChange {
    number,
    is_closing: saved.is_closing,
    reason: saved.reason,
    signed: Signature(db, saved.signed),
  })
}

// A wording that a closing would leave short. `title` is its resolution's.
pub data Casualty { key wording_id: Text, title: Text, letter: Text }

export query falling_short(_staff: Staff, db: State, now: Now, branch_id: Text) -> List<Casualty> {
  resting_on(db, branch_id, now).map(it => Casualty {
    wording_id: it.id,
    title: db.title_of(it.wording.resolution_id),
    letter: letter(it.wording.number),
  })
}

// The qualified wordings that can't spare this branch, and whose meeting is still to be held.
pub fn resting_on(db: State, branch_id: Str, now: Moment) -> List<Counted> {
  coming = db.resolutions.all().to_list().filter(row => db.is_coming(row.1.meeting_id, now))
  coming
    .flat_map(row => db.count(row.0))
    .filter(it => it.support.turn(branch_id, will_count: false) is :falls_short)
}

// `named` has the ids of the wordings that the form said would fall short.
export mutation close(
  staff: Staff,
  edit db: State,
  edit tx: Tx,
  seen: Seen<Status>,
  named: Seen<List<Text>>,
  reason: Reason,
) {
  branch_id = seen.value.branch_id
  name = access.branch_to_manage(db, staff, branch_id).name
  if db.is_closed(branch_id) { fail calls.invalid("{name} is already closed.") }
  seen.check_unchanged(Status(db, branch_id))
  named.check_unchanged(
    resting_on(db, branch_id, tx.now).map(it => it.id),
    message: "The wordings that will fall short have changed, so nothing was saved. Check them again.",
  )

  for user_id in db.secretaries.all_with_key(it => it.branch, branch_id).keys() {
    db.secretaries.remove(user_id)
  }

  add_line(edit db, tx, branch_id, reason, is_closing: true)
}

export mutation reopen(
  staff: Staff,
  edit db: State,
  edit tx: Tx,
  seen: Seen<Status>,
  reason: Reason,
) {
  branch_id = seen.value.branch_id
  name = access.branch_to_manage(db, staff, branch_id).name
  if not db.is_closed(branch_id) { fail calls.invalid("{name} is already open.") }
  seen.check_unchanged(Status(db, branch_id))
  add_line(edit db, tx, branch_id, reason, is_closing: false)
}

fn add_line(edit db: State, tx: Tx, branch_id: Str, reason: Reason, is_closing: Bool) {
  line = state.StatusChange { branch_id, is_closing, reason, signed: access.signature(db, tx) }
  db.status_changes.insert(db.next_status_number(), line)
}
