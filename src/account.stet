// Signing in, and a user's own account.
import calls { Edit }
import server/backend { Password, Session, User }
import ./access
import ./roles
import ./state { database, State }

pub type UserName = state.UserName

pub fn name_of(db: State, user_id: Str) -> Text { db.names.get(user_id) else "" }

// What to show under someone's name, such as "Secretary, Biggar".
pub fn position_of(db: State, user_id: Str, rank: Int) -> Text {
  role = roles.with_rank(rank)
  branch_id = db.secretaries.get(user_id) else return role.title
  branch = db.branch_name(branch_id)
  if role is :member { "Secretary, {branch}" } else { "{role.title}, and secretary of {branch}" }
}

// `branch_id` is the branch that they're a secretary of.
pub data Me { name: UserName, position: Text, is_general_secretary: Bool, branch_id: Text? }

export query me(user: User, db: State) -> Me {
  Me {
    name: own_name(db, user),
    position: position_of(db, user.id, user.role),
    is_general_secretary: access.is_general_secretary(user),
    branch_id: access.own_branch_id(db, user),
  }
}

export mutation rename(user: User, edit db: State, name: Edit<UserName>) -> UserName {
  new_name = name.over(own_name(db, user))
  db.names.put(user.id, new_name)
  new_name
}

fn own_name(db: State, user: User) -> UserName {
  db.names.get(user.id) else panic("every account is made with a name")
}

// Any account can read the cooperative's business, so the general secretary invites each person.
// No page calls this. It's here so that anyone who tries to join is told why they can't.
export mutation join(
  edit _session: Session,
  name: UserName,
  email: Text,
  password: Password,
  code: Text?,
) by anyone {
  safe to repeat

  _ = (name, email, password, code)  // A call sends these by name, so they have to stay.
  fail calls.forbidden("You need an invitation to join.")
}

export mutation sign_in(edit session: Session, email: Text, password: Password) by anyone {
  safe to repeat

  backend.sign_in(edit session, email, password, database)
}

export mutation change_password(
  edit session: Session,
  user: User,
  old_password: Password,
  new_password: Password,
) {
  backend.change_password(edit session, user, old_password, new_password, database, (_, _) => {})
}
