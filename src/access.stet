// Who may see and do what. Queries and mutations get their rows from these functions, and don't
// test the user themselves. Every member reads everything, so reading takes only a User.
import calls
import server/backend { Staff, Tx, User }
import ./people
import ./roles
import ./state {
  Branch, Entry, Meeting, Resolution, Signature, Signer, State, StatusChange, TermsChange, Wording,
}

pub fn is_general_secretary(user: User) -> Bool { roles.with_rank(user.role) is :general_secretary }

// The branch that the user is a secretary of. The browser's word is never taken for it.
pub fn own_branch_id(db: State, user: User) -> Text? { db.secretaries.get(user.id) }

// Whoever is making this change, with the name and the role that they have now.
pub fn signature(db: State, tx: Tx) -> Signature {
  signer = Signer {
    name: db.names.get(tx.user_id) else panic("every account is made with a name"),
    is_general_secretary: people.present_role(tx) is :general_secretary,
  }

  Signature { user_id: tx.user_id, at: tx.now, signer }
}

// Every branch with its id, in the order of their names.
pub fn branches(db: State, _user: User) -> List<(Text, Branch)> {
  claim every row in result { db.branches.row(row.0) == row.1 }
  claim every id: Text {
    db.branches.row(id) is none or any row in result { row.0 == id }
  }

  db.branches.all_by(it => it.name).to_list()
}

pub fn branch_to_manage(db: State, _staff: Staff, id: Str) -> Branch {
  db.branches.get(id) else fail calls.not_found("That branch has been removed.")
}

// A branch's closings and reopenings with their numbers, the oldest first.
pub fn status_changes(db: State, _user: User, branch_id: Str) -> List<(Int, StatusChange)> {
  db.status_changes_of(branch_id)
}

// Every annual meeting with its id, the latest first.
pub fn meetings(db: State, _user: User) -> List<(Text, Meeting)> {
  db.meetings.all().reversed().to_list()
}

pub fn meeting(db: State, _user: User, id: Str) -> Meeting {
  db.meetings.get(id) else fail calls.not_found("There's no such annual meeting.")
}

// Every meeting's, with their numbers, the oldest first.
pub fn terms_changes(db: State, _user: User) -> List<(Int, TermsChange)> {
  db.terms_changes.all().to_list()
}

// The meeting that an address names, or else the latest one.
pub fn chosen_meeting_id(db: State, _user: User, id: Text?) -> Text? {
  id else db.meetings.all().keys().last()
}

pub fn meeting_to_manage(db: State, _staff: Staff, id: Str, now: Moment) -> Meeting {
  saved = db.meetings.get(id) else fail calls.not_found("There's no such annual meeting.")
  if saved.phase(now) is :held {
    fail calls.invalid("That annual meeting has been held, so its record can't be changed.")
  }

  saved
}

// In the order that they were proposed.
pub fn resolution_ids(db: State, _user: User, meeting_id: Str) -> List<Text> {
  claim every id in result { db.resolutions.row(id)?.meeting_id == meeting_id }
  claim every id: Text {
    if db.resolutions.row(id)?.meeting_id == meeting_id { result.has(id) }
  }

  db.resolutions.all_with_key(it => it.meeting, meeting_id).keys()
}

pub fn resolution(db: State, _user: User, id: Str) -> Resolution {
  db.resolutions.get(id)
    else fail calls.not_found("That resolution isn't here. It may have been withdrawn.")
}

pub fn wording(db: State, _user: User, id: Str) -> Wording {
  db.wordings.get(id) else fail calls.not_found("That wording has been withdrawn.")
}

// The branch that the user may now propose and vote for, in the business of this meeting.
pub fn acting_branch(db: State, user: User, meeting_id: Str, now: Moment) -> Text {
  branch_id =
    own_branch_id(db, user) else fail calls.forbidden("Only a branch secretary can do that.")
  if meeting(db, user, meeting_id).phase(now) is not :open {
    fail calls.invalid("Voting has closed for this annual meeting, so nothing was saved.")
  }

  branch_id
}

// As `acting_branch`, for a form that was filled in for the branch `shown`. If its secretary has
// been moved since, one branch's minutes mustn't go into another's record.
pub fn confirmed_branch(
  db: State,
  user: User,
  meeting_id: Str,
  now: Moment,
  shown: calls.Seen<Text?>,
) -> Text {
  branch_id = acting_branch(db, user, meeting_id, now)
  shown.check_unchanged(
    some(branch_id),
    message: "You're now the secretary of another branch, so nothing was saved.",
  )
  branch_id
}

pub fn wording_to_edit(db: State, user: User, id: Str, now: Moment) -> Wording {
  saved = wording(db, user, id)
  if saved.branch_id != acting_branch(db, user, saved.meeting_id, now) {
    fail calls.forbidden("Only the branch that proposed a wording can change it.")
  }

  if db.is_voted_on(id) {
    fail calls.invalid(
      "A branch has voted on this wording, so it can't be changed. Make a variation instead."
    )
  }

  if db.has_variation(id) {
    fail calls.invalid("A variation has been made of this wording, so it can't be changed.")
  }

  saved
}

pub fn entry_to_strike(db: State, user: User, number: Int, now: Moment) -> Entry {
  entry = db.entries.get(number) else fail calls.not_found("There's no such vote.")
  meeting_id = wording(db, user, entry.wording_id).meeting_id
  if entry.branch_id != acting_branch(db, user, meeting_id, now) {
    fail calls.forbidden("You can only strike out your own branch's votes.")
  }

  if entry.strike is not none { fail calls.invalid("That vote has already been struck out.") }
  entry
}

pub fn wording_to_arrange(db: State, staff: Staff, id: Str, now: Moment) -> Wording {
  saved = db.wordings.get(id) else fail calls.not_found("That wording has been withdrawn.")
  _ = meeting_to_manage(db, staff, saved.meeting_id, now)
  saved
}

// ## What the page offers
// A button is shown just when its call would be allowed.

pub fn voting_for(db: State, user: User, meeting_id: Str, now: Moment) -> Text? {
  acting_branch(db, user, meeting_id, now) catch _ { return none }
}

pub fn may_edit(db: State, user: User, id: Str, now: Moment) -> Bool {
  _ = wording_to_edit(db, user, id, now) catch _ { return false }
  true
}

pub fn may_strike(db: State, user: User, number: Int, now: Moment) -> Bool {
  _ = entry_to_strike(db, user, number, now) catch _ { return false }
  true
}

pub fn may_arrange(user: User, annual: Meeting, now: Moment) -> Bool {
  is_general_secretary(user) and annual.phase(now) is not :held
}
