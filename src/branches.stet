// The cooperative's local branches, which the general secretary keeps the list of.
import calls { Edit, Seen }
import fields
import time
import unicode
import server/backend { Staff, Tx, User }
import ./access
import ./account
import ./state { State }

pub type BranchName = state.BranchName

pub data Branch { key id: Text, name: BranchName }

// `revision` counts its closings and reopenings, so that one that arrives late can't undo another.
pub data Status { branch_id: Text, is_closed: Bool, revision: Int }

pub fn Status.new(db: State, branch_id: Str) -> Status {
  revision = db.status_changes.count_by(it => it.branch, branch_id)
  Status { branch_id, is_closed: db.is_closed(branch_id), revision }
}

// `last_voted` is the day of its latest vote that hasn't been struck out.
pub data Listing {
  branch: Branch,
  status: Status,
  secretaries: Text,
  last_voted: time.Date?,
  is_in_use: Bool,
}

pub Listing is fields.Fields

// Those that can be given a secretary.
export query list(user: User, db: State) -> List<Branch> {
  all(db, user).filter(it => not db.is_closed(it.id))
}

spec fn are_all(db: State, listed: [Branch]) -> Bool {
  (every branch in listed { db.branches.row(branch.id)?.name == branch.name }) and every id: Text {
    db.branches.row(id) is none or any branch in listed { branch.id == id }
  }
}

// Whether these are all of the branches that are open as of that day, and no others.
pub spec fn are_all_open(db: State, listed: [Branch], day: time.Date?) -> Bool {
  (every branch in listed {
    db.branches.row(branch.id)?.name == branch.name and not db.ends_closed(branch.id, day)
  })
    and every id: Text {
      db.branches.row(id) is none
        or db.ends_closed(id, day)
        or any branch in listed { branch.id == id }
    }
}

pub fn all(db: State, user: User) -> List<Branch> {
  claim are_all(db, result)

  access.branches(db, user).map(((id, branch)) => Branch { id, name: branch.name })
}

export query directory(user: User, db: State) -> List<Listing> {
  all(db, user).map(branch => Listing(db, branch))
}

export query one(user: User, db: State, id: Text) -> Listing {
  branch = all(db, user).first_where(it => it.id == id)
    else fail calls.not_found("That branch has been removed.")
  Listing(db, branch)
}

fn Listing.new(db: State, branch: Branch) -> Listing {
  secretary_ids = db.secretaries.all_with_key(it => it.branch, branch.id).keys()
  entries = db.entries.all_with_key(it => it.branch, branch.id).values()
  Listing {
    branch,
    status: Status(db, branch.id),
    secretaries: secretary_ids.map(id => account.name_of(db, id)).join(", "),
    last_voted: entries.filter(it => it.strike is none).map(it => it.hands.held_on).max(),
    is_in_use: db.has_record(branch.id) or db.has_secretary(branch.id),
  }
}

export mutation add(_staff: Staff, edit db: State, edit tx: Tx, name: BranchName) -> Text {
  id = tx.new_id()
  db.branches.insert(id, state.Branch { name: free_name(db, id, name) })
  id
}

export mutation rename(
  staff: Staff,
  edit db: State,
  id: Text,
  name: Edit<BranchName>,
) -> BranchName {
  saved = access.branch_to_manage(db, staff, id)
  new_name = free_name(db, id, name.over(saved.name))
  db.branches.put(id, state.Branch { name: new_name })
  new_name
}

export mutation remove(staff: Staff, edit db: State, seen: Seen<Branch>) {
  id = seen.value.id
  seen.check_unchanged(Branch { id, name: access.branch_to_manage(db, staff, id).name })
  if db.has_record(id) {
    fail calls.invalid("That branch has wordings or votes on record, so it can't be removed.")
  }

  if db.has_secretary(id) {
    fail calls.invalid("That branch still has a secretary. Change their duties first.")
  }

  db.branches.remove(id)
}

// Trims a name, and refuses it if it reads like that of any branch but this one.
fn free_name(db: State, id: Str, typed: Str) -> BranchName {
  name = BranchName.of(unicode.trim(typed)) else fail calls.invalid("Enter the branch's name.")
  alike =
    db.branches.all_with_key(it => it.plain_name, state.Branch { name }.plain_name()).to_list()
  if alike.first_where(row => row.0 != id) is some((_, other)) {
    fail calls.invalid("There's already a branch called {other.name}.")
  }

  name
}
