// The annual meetings. One is being prepared at a time, and the earlier ones are kept as a record.
import calls { Edit }
import time
import server/backend { Now, Staff, Tx, User }
import ../share/schedules { Schedule, Phase, Terms, long_date, today }
import ./access
import ./signatures { Signature }
import ./state { Meeting, State }

// `today` is the server's, so that a page doesn't go by its own clock or time zone.
pub data AnnualMeeting { key id: Text, schedule: Schedule, phase: Phase, today: time.Date }

pub fn describe(id: Str, schedule: Schedule, now: Moment) -> AnnualMeeting {
  AnnualMeeting { id, schedule, phase: schedule.phase(today(now)), today: today(now) }
}

// Gives the latest first.
export query list(user: User, db: State, now: Now) -> List<AnnualMeeting> {
  access.meetings(db, user).map(((id, meeting)) => describe(id, meeting.schedule, now))
}

pub data TermsChange {
  key number: Int,
  meeting_id: Text,
  was: Terms,
  now: Terms,
  signed: Signature,
}

// Those of every meeting, the oldest first.
export query terms_changes(user: User, db: State) -> List<TermsChange> {
  spec rows = db.terms_changes.entries()
  claim succeeds and result.size == rows.size and every i, shown in result {
    (_, saved) = rows[i]
    (shown.meeting_id, shown.was, shown.now) == (saved.meeting_id, saved.was, saved.now)
      and shown.signed.shows(saved.signed)
  }

  access.terms_changes(db, user).map(((number, saved)) => TermsChange {
    number,
    meeting_id: saved.meeting_id,
    was: saved.was,
    now: saved.now,
    signed: Signature(db, saved.signed),
  })
}

export mutation call(_staff: Staff, edit db: State, edit tx: Tx, schedule: Schedule) -> Text {
  if db.meetings.all().values().any(other => other.phase(tx.now) is not :held) {
    fail calls.invalid("An annual meeting has already been called. Change that one instead.")
  }

  if schedule.closes_on < today(tx.now) {
    fail calls.invalid("That day has passed.", field: "closes_on")
  }

  id = tx.new_id()
  if db.has_later_meeting(id) { panic("the store gives out ids in order") }
  db.meetings.insert(id, Meeting { schedule })
  id
}

// The closing day may be moved into the past here, which closes voting at once.
export mutation change(
  staff: Staff,
  edit db: State,
  edit tx: Tx,
  id: Text,
  edited: Edit<Schedule>,
) -> Schedule {
  saved = access.meeting_to_manage(db, staff, id, tx.now).schedule
  schedule = edited.over(saved)
  if schedule.held_on < today(tx.now) {
    fail calls.invalid("The meeting can't be moved to a day that has passed.")
  }

  if schedule.closes_on != saved.closes_on { check_closing_day(db, id, schedule.closes_on) }
  (was, now) = (saved.terms(), schedule.terms())
  if now != was {
    line = state.TermsChange { meeting_id: id, was, now, signed: access.signature(db, tx) }
    db.terms_changes.insert(db.next_terms_number(), line)
  }

  db.meetings.put(id, Meeting { schedule })
  schedule
}

fn check_closing_day(db: State, id: Text, closes_on: time.Date) {
  // A meeting that has been held is open to change again if the server's clock is set back.
  if db.has_later_meeting(id) {
    fail calls.invalid("The next meeting has been called, so this closing day can't be moved.")
  }

  if db.last_vote_day(id) is some(day) and closes_on < day {
    fail calls.invalid(
      "A branch voted on {long_date(day)}, so voting can't close before that day.",
      field: "closes_on",
    )
  }
}
