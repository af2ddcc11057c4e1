// What the server saves. Rows are held in memory, and each change is synced to a log on disk before
// the reply is sent. rules.stet has the rules that every change has to follow.
part rules

import unicode
import server/members
import server/saved_state
import server/store
import ../share/schedules { Phase, Schedule, today }
import ./roles { Role }

// A form shows the message that follows each `where`.
pub type UserName = Text
  where not it.is_blank() and it.char_count() <= 100, "Enter a name of up to 100 characters."

pub type BranchName = Text
  where not it.is_blank() and it.char_count() <= 60, "Enter a name of up to 60 characters."

pub data Branch { name: BranchName }

pub data BranchIndexes { name: store.Index<Text> }

pub BranchIndexes is store.Indexes<Text, Branch> {
  fn add_keys(edit self, _id: Text, branch: Branch) {
    @name.add_unique(unicode.name_key(branch.name))
  }
}

pub data SecretaryIndexes { branch: store.Index<Text> }

pub SecretaryIndexes is store.Indexes<Text, Text> {
  fn add_keys(edit self, _user_id: Text, branch_id: Text) { @branch.add(branch_id) }
}

pub data Meeting { schedule: Schedule }

pub fn Meeting.phase(self, now: Moment) -> Phase { @schedule.phase(today(now)) }

// Every member may read all of these rows. A table's key is an id, unless it says otherwise.
pub type State {
  // By user id. Show these to others, and not email addresses.
  pub names: store.Table<Text, UserName> = store.Table(),
  pub branches: store.Table<Text, Branch, store.InMemory, BranchIndexes> = store.Table(),
  // Each branch secretary's user id, and the id of their branch.
  pub secretaries: store.Table<Text, Text, store.InMemory, SecretaryIndexes> = store.Table(),
  pub meetings: store.Table<Text, Meeting> = store.Table(),
}

pub State is store.Tables

pub const database = saved_state.Database<State>.new()

// Users sign in with an email address that they've shown is theirs. Their session is in a cookie.
pub const store_options: saved_state.Options = saved_state.Options {
  members: members.Options {
    token_transport: :cookie,
    names: :confirmed_emails,
    // So that a general secretary who leaves can be removed by the next.
    top_role: Role.general_secretary.rank,
  },
}

pub fn State.branch_name(self, id: Str) -> Text {
  @branches.get(id)?.name else panic("a branch that's in use is never removed")
}
