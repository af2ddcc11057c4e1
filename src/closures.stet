// How a general secretary closes a branch that has shut down, and reopens it.
import calls { Seen }
import server/backend { Now, Staff, Tx, User }
import ../share/schedules { today }
import ../share/words { letter }
import ./access
import ./branches { Status }
import ./signatures { Signature }
import ./state { Counted, State }

pub type Reason = state.Reason

pub data StatusChange { key number: Int, is_closing: Bool, reason: Text, signed: Signature }

// One branch's closings and reopenings, the oldest first.
export query history(user: User, db: State, branch_id: Text) -> List<StatusChange> {
  claim succeeds and every shown in result {
    db.status_changes.row(shown.number) is some(saved)
      and (branch_id, shown.is_closing, shown.reason)
        == (saved.branch_id, saved.is_closing, saved.reason)
      and shown.signed.shows(saved.signed)
  }

  claim succeeds and every number: Int {
    if db.status_changes.row(number)?.branch_id == branch_id {
      any shown in result { shown.number == number }
    }
  }

  claim succeeds and every i in 1..result.size { result[i - 1].number < result[i].number }

  access.status_changes(db, user, branch_id).map(((number, saved)) => StatusChange {
    number,
    is_closing: saved.is_closing,
    reason: saved.reason,
    signed: Signature(db, saved.signed),
  })
}

// A wording that a closing would leave short. `title` is its resolution's.
pub data Casualty { key wording_id: Text, title: Text, letter: Text }

export query falling_short(_staff: Staff, db: State, now: Now, branch_id: Text) -> List<Casualty> {
  resting_on(db, branch_id, now).map(it => Casualty {
    wording_id: it.id,
    title: db.title_of(it.wording.resolution_id),
    letter: letter(it.wording.number),
  })
}

spec fn is_to_come(db: State, wording_id: Str, now: Moment) -> Bool {
  db.meeting_day(wording_id) is some(day) and today(now) <= day
}

spec fn rests_on(db: State, wording_id: Str, branch_id: Text, now: Moment) -> Bool {
  is_to_come(db, wording_id, now)
    and db.backers(wording_id).has(branch_id)
    and db.backers(wording_id).size == db.branches_needed(wording_id)
}

// The qualified wordings that can't spare this branch, and whose meeting is still to be held.
pub fn resting_on(db: State, branch_id: Str, now: Moment) -> List<Counted> {
  claim if db.is_valid() {
    every id: Text {
      (any it in result { it.id == id }) == rests_on(db, id, branch_id, now)
    }
  }

  coming = db.resolutions.all().to_list().filter(row => db.is_coming(row.1.meeting_id, now))
  counted = coming.flat_map(row => db.count(row.0))
  prove every it in counted { db.has_support(it.id, it.support) }
  prove every it in counted {
    db.wordings.row(it.id) == it.wording
      and (any row in coming { row.0 == it.wording.resolution_id })
  }

  prove every id: Text {
    if db.is_valid() and is_to_come(db, id, now) {
      any row in coming { row.0 == db.wordings.row(id)?.resolution_id }
    }
  }

  prove every id: Text {
    if db.is_valid() and is_to_come(db, id, now) {
      any it in counted { it.id == id }
    }
  }

  counted.filter(it => it.support.turn(branch_id, will_count: false) is :falls_short)
}

// `named` has the ids of the wordings that the form said would fall short.
export mutation close(
  staff: Staff,
  edit db: State,
  edit tx: Tx,
  seen: Seen<Status>,
  named: Seen<List<Text>>,
  reason: Reason,
) {
  spec was = old db
  claim if succeeds {
    is_status_changed(was, db, seen.value.branch_id, true, reason, tx.now)
  }

  claim if succeeds {
    every id: Text {
      db.secretaries.row(id)
        == if was.secretaries.row(id) == seen.value.branch_id {
          none
        } else {
          was.secretaries.row(id)
        }
    }
  }

  // No wording falls short without the general secretary having been told.
  claim if succeeds and was.is_valid() {
    every id: Text {
      named.value.has(id) == (was.has_enough_branches(id) and not db.has_enough_branches(id))
    }
  }

  branch_id = seen.value.branch_id
  name = access.branch_to_manage(db, staff, branch_id).name
  if db.is_closed(branch_id) { fail calls.invalid("{name} is already closed.") }
  seen.check_unchanged(Status(db, branch_id))
  named.check_unchanged(
    resting_on(db, branch_id, tx.now).map(it => it.id),
    message: "The wordings that will fall short have changed, so nothing was saved. Check them again.",
  )

  user_ids = db.secretaries.all_with_key(it => it.branch, branch_id).keys()
  for done, user_id in user_ids {
    invariant every id: Text {
      db.secretaries.row(id)
        == if user_ids[..done].has(id) { none } else { was.secretaries.row(id) }
    }

    db.secretaries.remove(user_id)
  }

  add_status_change(edit db, tx, branch_id, reason, is_closing: true)
  spec number = was.next_status_number()
  prove every id: Text {
    rests_on(was, id, branch_id, tx.now)
      == (was.has_enough_branches(id) and not db.has_enough_branches(id))
  } by {
    if db.status_changes.row(number) is some(line) { closing_sinks(was, db, number, line, id) }
  }
}

proof fn closing_sinks(
  before: State,
  after: State,
  number: Int,
  line: state.StatusChange,
  id: Str,
) {
  require after.has_gained_status_change(before, number, line) and line.is_closing
  claim rests_on(before, id, line.branch_id, line.signed.at)
    == (before.has_enough_branches(id) and not after.has_enough_branches(id))

  state.backers_after_status_change(before, after, number, line, id)
  state.no_support_is_borrowed(before, id, id)
  one_is_left_out(before.backers(id), line.branch_id)
}

proof fn one_is_left_out(ids: [Text], left_out: Text) {
  require ids.all_distinct(id => id)
  claim ids.filter(id => id != left_out).size == ids.size - if ids.has(left_out) { 1 } else { 0 }

  if ids.size > 0 { one_is_left_out(ids[1..], left_out) }
}

// Whether this closing or reopening has been added, and no vote, wording or meeting has changed.
spec fn is_status_changed(
  before: State,
  after: State,
  branch_id: Str,
  is_closing: Bool,
  reason: Str,
  now: Moment,
) -> Bool {
  any number: Int {
    after.status_changes.row(number) is some(line)
      and after.has_gained_status_change(before, number, line)
      and line.branch_id == branch_id
      and line.is_closing == is_closing
      and line.reason == reason
      and line.signed.at == now
  }
}

export mutation reopen(
  staff: Staff,
  edit db: State,
  edit tx: Tx,
  seen: Seen<Status>,
  reason: Reason,
) {
  claim if succeeds {
    is_status_changed(old db, db, seen.value.branch_id, false, reason, tx.now)
  }

  claim identical(db.secretaries, old db.secretaries)

  branch_id = seen.value.branch_id
  name = access.branch_to_manage(db, staff, branch_id).name
  if not db.is_closed(branch_id) { fail calls.invalid("{name} is already open.") }
  seen.check_unchanged(Status(db, branch_id))
  add_status_change(edit db, tx, branch_id, reason, is_closing: false)
}

fn add_status_change(edit db: State, tx: Tx, branch_id: Str, reason: Reason, is_closing: Bool) {
  line = state.StatusChange { branch_id, is_closing, reason, signed: access.signature(db, tx) }
  db.status_changes.insert(db.next_status_number(), line)
}
