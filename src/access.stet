// Who may see and do what. Queries and mutations get their rows from these functions, and don't
// test the user themselves. Every member reads everything, so reading takes only a User.
import calls
import server/backend { Staff, User }
import ./roles
import ./state { Branch, Meeting, State }

pub fn is_general_secretary(user: User) -> Bool { roles.with_rank(user.role) is :general_secretary }

// The branch that the user is a secretary of. No export takes this from the browser.
pub fn own_branch_id(db: State, user: User) -> Text? { db.secretaries.get(user.id) }

// Every branch with its id, in the order of their names.
pub fn branches(db: State, _user: User) -> List<(Text, Branch)> {
  db.branches.all_by(it => it.name).to_list()
}

pub fn branch_to_manage(db: State, _staff: Staff, id: Str) -> Branch {
  db.branches.get(id) else fail calls.not_found("That branch has been removed.")
}

// Every annual meeting with its id, the latest first.
pub fn meetings(db: State, _user: User) -> List<(Text, Meeting)> {
  db.meetings.all().reversed().to_list()
}

pub fn meeting_to_manage(db: State, _staff: Staff, id: Str, now: Moment) -> Meeting {
  meeting = db.meetings.get(id) else fail calls.not_found("There's no such annual meeting.")
  if meeting.phase(now) is :held {
    fail calls.invalid("That annual meeting has been held, so its record can't be changed.")
  }

  meeting
}
