// Who may see and do what. Queries and mutations get their rows from these functions, and don't
// test the user themselves. Every member reads everything, so reading takes only a User.
import calls
import server/backend { Staff, User }
import ./roles
import ./state { Branch, State }

pub fn is_general_secretary(user: User) -> Bool { roles.with_rank(user.role) is :general_secretary }

// The branch that the user is a secretary of. No export takes this from the browser.
pub fn own_branch_id(db: State, user: User) -> Text? { db.secretaries.get(user.id) }

// Every branch with its id, in the order of their names.
pub fn branches(db: State, _user: User) -> List<(Text, Branch)> {
  db.branches.all_by(it => it.name).to_list()
}

pub fn branch_to_manage(db: State, _staff: Staff, id: Str) -> Branch {
  db.branches.get(id) else fail calls.not_found("That branch has been removed.")
}
