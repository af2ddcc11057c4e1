// How a general secretary closes a branch that has shut down, and reopens it.
import calls { Seen }
import server/backend { Staff, Tx, User }
import ./access
import ./branches { Status }
import ./signatures { Signature }
import ./state { State }

pub type Reason = state.Reason

pub data StatusChange { key number: Int, is_closing: Bool, reason: Text, signed: Signature }

// One branch's closings and reopenings, the oldest first.
export query history(user: User, db: State, branch_id: Text) -> List<StatusChange> {
  access.status_changes(db, user, branch_id).map(((number, saved)) => StatusChange {
    number,
    is_closing: saved.is_closing,
    reason: saved.reason,
    signed: Signature(db, saved.signed),
  })
}

export mutation close(
  staff: Staff,
  edit db: State,
  edit tx: Tx,
  seen: Seen<Status>,
  reason: Reason,
) {
  branch_id = seen.value.branch_id
  name = access.branch_to_manage(db, staff, branch_id).name
  if db.is_closed(branch_id) { fail calls.invalid("{name} is already closed.") }
  seen.check_unchanged(Status(db, branch_id))
  for user_id in db.secretaries.all_with_key(it => it.branch, branch_id).keys() {
    db.secretaries.remove(user_id)
  }

  add_line(edit db, tx, branch_id, reason, is_closing: true)
}

export mutation reopen(
  staff: Staff,
  edit db: State,
  edit tx: Tx,
  seen: Seen<Status>,
  reason: Reason,
) {
  branch_id = seen.value.branch_id
  name = access.branch_to_manage(db, staff, branch_id).name
  if not db.is_closed(branch_id) { fail calls.invalid("{name} is already open.") }
  seen.check_unchanged(Status(db, branch_id))
  add_line(edit db, tx, branch_id, reason, is_closing: false)
}

fn add_line(edit db: State, tx: Tx, branch_id: Str, reason: Reason, is_closing: Bool) {
  line = state.StatusChange { branch_id, is_closing, reason, signed: access.signature(db, tx) }
  db.status_changes.insert(db.next_status_number(), line)
}
