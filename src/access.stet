// Who may see and do what. Queries and mutations get their rows from these functions, and don't
// test the user themselves. Every member reads everything, so reading takes only a User.
import calls
import server/backend { Staff, User }
import ./state { Branch, State }

// Every branch with its id, in the order of their names.
pub fn branches(db: State, _user: User) -> List<(Text, Branch)> {
  db.branches.all_by(it => it.name).to_list()
}

pub fn branch_to_manage(db: State, _staff: Staff, id: Str) -> Branch {
  db.branches.get(id) else fail calls.not_found("That branch has been removed.")
}
