// What a general secretary does to other people's accounts. General secretaries can demote or
// disable each other, but not themselves, so one is always left.
//
// Nothing here sets a password or an address, since whoever can do that can sign in as anyone.
// People choose their own passwords, by a link that's mailed to them.
import calls { Edit }
import fields
import server/backend { After, Staff, Tx }
import server/members
import server/password_reset
import ./access
import ./account { UserName }
import ./account_mail
import ./roles { Role }
import ./state { database, State }

// If the role went to whoever joined first, a stranger could take over a new server. Each new
// ADMIN_EMAIL adds another general secretary, who can then disable any that have been lost.
pub fn add_first_general_secretary() {
  members.add_admin_from_env_with(
    "ADMIN_EMAIL",
    "ADMIN_PASSWORD",
    database,
    Role.general_secretary.rank,
    (draft, added) => { draft.state.names.insert(added.id, "Head Office") },
  )
}

// The role that whoever makes this change has as it's saved. `tx.role` is from when their request
// arrived, which may be before a promotion, so it only stands in for a caller with no account.
pub fn present_role(tx: Tx) -> Role {
  // The rule about signatures asks this too, so a slip here would pass that rule's proof.
  claim if tx.members.get(tx.user_id) is some(member) {
    (result is :general_secretary) == (member.role >= Role.general_secretary.rank)
  }

  roles.with_rank(tx.members.get(tx.user_id)?.role else tx.role)
}

// What someone does for the cooperative. `branch_id` is the branch that they're a secretary of.
pub data Duties { role: Role, branch_id: Text? }

pub data Person {
  key id: Text,
  name: Text,
  email: Text,
  duties: Duties,
  position: Text,
  is_invited: Bool,
  is_disabled: Bool,
  is_me: Bool,
}

pub Person is fields.Fields

export query list(staff: Staff) -> List<Person> {
  database.members().list().items.map(member => Person {
    id: member.id,
    name: account.name_of(database.state(), member.id),
    email: member.name,
    duties: duties_of(database.state(), member.id, member.role),
    position: account.position_of(database.state(), member.id, member.role),
    is_invited: member.invited,
    is_disabled: member.disabled,
    is_me: member.id == staff.id,
  })
}

fn duties_of(db: State, id: Str, rank: Int) -> Duties {
  Duties { role: roles.with_rank(rank), branch_id: db.secretaries.get(id) }
}

// Adds a member, and mails them a link. Until they've used it, inviting them again sends a new one.
// Checking the mail settings needs a port, which a transaction can't use. So this returns `After`,
// and Invitation's `save` is the transaction.
export mutation invite(
  _: Staff,
  name: UserName,
  email: Text,
  duties: Duties,
) -> After<Invitation, ()> {
  account_mail.check_can_send()
  After(Invitation { name, email, duties })
}

data Invitation { name: UserName, email: Text, duties: Duties }

Invitation is backend.Change {
  fn save(self, staff: Staff, edit db: State, edit tx: Tx) {
    member = password_reset.invite(edit tx, @email, members.as_staff(staff), database)
    members.set_role(edit tx, member.id, @duties.role.rank, members.as_staff(staff), database)
    db.names.put(member.id, @name)
    appoint(edit db, staff, member.id, @duties.branch_id)
  }
}

export mutation set_duties(
  staff: Staff,
  edit db: State,
  edit tx: Tx,
  id: Text,
  change: Edit<Duties>,
) -> Duties {
  member = tx.members.get(id) else fail calls.not_found("Their invitation has been withdrawn.")
  saved = duties_of(db, id, member.role)
  duties = change.over(saved)
  if member.disabled and duties.branch_id is not none {
    fail calls.invalid("Their account is disabled. Enable it before you make them a secretary.")
  }

  if duties.role != saved.role {
    members.set_role(edit tx, id, duties.role.rank, members.as_staff(staff), database)
  }

  appoint(edit db, staff, id, duties.branch_id)
  duties
}

fn appoint(edit db: State, staff: Staff, user_id: Str, branch_id: Text?) {
  id = branch_id else return db.secretaries.remove(user_id)
  name = access.branch_to_manage(db, staff, id).name
  if db.is_closed(id) {
    fail calls.invalid("{name} is closed, so it can't have a secretary.")
  }

  db.secretaries.put(user_id, id)
}

// Removes someone who hasn't accepted, which ends their link and frees their address.
export mutation withdraw(staff: Staff, edit db: State, edit tx: Tx, id: Text) {
  members.withdraw_invitation(edit tx, id, members.as_staff(staff), database)
  db.names.remove(id)
  db.secretaries.remove(id)
}

// For someone who has left. They're signed out, can't sign in and stop being a secretary, but the
// votes that they recorded stay.
export mutation set_disabled(
  staff: Staff,
  edit db: State,
  edit tx: Tx,
  id: Text,
  is_disabled: Bool,
) {
  if is_disabled {
    members.disable(edit tx, id, members.as_staff(staff), database)
    db.secretaries.remove(id)
  } else {
    members.enable(edit tx, id, members.as_staff(staff), database)
  }
}
