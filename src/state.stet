// What the server saves. Rows are held in memory, and each change is synced to a log on disk before
// the reply is sent. rules.stet has the rules that every change has to follow.
part closure_lemmas
part count
part count_spec
part invariants
part lookups
part rules
part same_day_spec

import codec
import sha256
import time
import unicode
import server/members
import server/saved_state
import server/store
import ../share/schedules { Phase, Schedule, Terms, today }
import ../share/tally { Purpose, Stance, Support, Vote }
import ../share/words { Words, comparable }
import ./people
import ./roles { Role }

// A form shows the message that follows each `where`.
pub type UserName = Text
  where not it.is_blank() and it.char_count() <= 100, "Enter a name of up to 100 characters."

pub type BranchName = Text
  where not it.is_blank() and it.char_count() <= 60, "Enter a name of up to 60 characters."

pub data Branch { name: BranchName }

// This is equal for two names that read alike.
pub fn Branch.plain_name(self) -> Text { unicode.name_key(comparable(@name)) }

pub data BranchIndexes { name: store.Index<Text>, plain_name: store.Index<Text> }

pub BranchIndexes is store.Indexes<Text, Branch> {
  fn add_keys(edit self, _id: Text, branch: Branch) {
    @name.add_unique(unicode.name_key(branch.name))
    @plain_name.add(branch.plain_name())
  }
}

pub data SecretaryIndexes { branch: store.Index<Text> }

pub SecretaryIndexes is store.Indexes<Text, Text> {
  fn add_keys(edit self, _user_id: Text, branch_id: Text) { @branch.add(branch_id) }
}

pub data Meeting { schedule: Schedule }

pub fn Meeting.phase(self, now: Moment) -> Phase { @schedule.phase(today(now)) }

// A family of wordings. `last_number` is the newest one's, even if that has been withdrawn.
pub data Resolution { meeting_id: Text, last_number: Int }

pub data ResolutionIndexes { meeting: store.Index<Text> }

pub ResolutionIndexes is store.Indexes<Text, Resolution> {
  fn add_keys(edit self, _id: Text, resolution: Resolution) { @meeting.add(resolution.meeting_id) }
}

// `number` gives its letter, `parent_id` is none for the original, and `branch_id` is its proposer.
pub data Wording {
  meeting_id: Text,
  resolution_id: Text,
  number: Int,
  parent_id: Text?,
  branch_id: Text,
  words: Words,
}

// This is equal for two wordings that put the same words before the same meeting.
pub fn Wording.words_key(self) -> (Text, Text) {
  (@meeting_id, codec.hex(sha256.sha256(comparable(@words.text))))
}

pub data WordingIndexes {
  resolution: store.Index<Text>,
  parent: store.Index<Text>,
  branch: store.Index<Text>,
  words: store.Index<(Text, Text)>,
}

pub WordingIndexes is store.Indexes<Text, Wording> {
  fn add_keys(edit self, _id: Text, wording: Wording) {
    @resolution.add(wording.resolution_id)
    if wording.parent_id is some(parent_id) { @parent.add(parent_id) }
    @branch.add(wording.branch_id)

    // Not unique, or the store wouldn't open on twins that an earlier release told apart.
    @words.add(wording.words_key())
  }
}

pub type Hands = Int where 0 <= it <= 99_999, "Enter a number from 0 to 99,999."
pub type Remark = Text where it.char_count() <= 200, "Keep the note to 200 characters."

pub type Reason = Text
  where not it.is_blank() and it.char_count() <= 200, "Say why, in up to 200 characters."

// One vote's day and numbers.
pub data ShowOfHands { held_on: time.Date, in_favour: Hands, against: Hands, note: Remark }
  where in_favour + against > 0, "At least one member has to have voted."

// Who someone was when they signed.
pub data Signer { name: UserName, is_general_secretary: Bool }

// `signer` is none in what an earlier release saved.
pub data Signature { user_id: Text, at: Moment, signer: Signer? = none }

pub data Strike { reason: Reason, signed: Signature }

// One save that changed a meeting's closing day, its number of branches needed, or both.
pub data TermsChange { meeting_id: Text, was: Terms, now: Terms, signed: Signature }

// One closing or reopening. A branch is closed if its latest is a closing, and that's saved nowhere
// else, so it can't change without a line.
pub data StatusChange { branch_id: Text, is_closing: Bool, reason: Reason, signed: Signature }

pub data StatusIndexes { branch: store.Index<Text> }

pub StatusIndexes is store.Indexes<Int, StatusChange> {
  fn add_keys(edit self, _number: Int, line: StatusChange) { @branch.add(line.branch_id) }
}

// One vote in the record.
pub data Entry {
  branch_id: Text,
  wording_id: Text,
  hands: ShowOfHands,
  recorded: Signature,
  strike: Strike? = none,
  purpose: Purpose = :adopt,
}

pub Entry is store.Row { hands as "minutes" }  // the name that it's saved under

pub fn Entry.vote(self, number: Int) -> Vote {
  Vote {
    entry: number,
    branch_id: @branch_id,
    wording_id: @wording_id,
    held_on: @hands.held_on,
    in_favour: @hands.in_favour,
    against: @hands.against,
    is_struck: @strike is not none,
    purpose: @purpose,
  }
}

pub data EntryIndexes { wording: store.Index<Text>, branch: store.Index<Text> }

pub EntryIndexes is store.Indexes<Int, Entry> {
  fn add_keys(edit self, _number: Int, entry: Entry) {
    @wording.add(entry.wording_id)
    @branch.add(entry.branch_id)
  }
}

pub type Heading = Text where it.char_count() <= 80, "Keep the heading to 80 characters."

// Where a wording is on its meeting's agenda. Positions only give the order, and can have gaps.
// `heading` is "" unless a general secretary has written one.
pub data Placement { meeting_id: Text, position: Int, heading: Heading = "" }

pub data PlacementIndexes { meeting: store.Index<Text> }

pub PlacementIndexes is store.Indexes<Text, Placement> {
  fn add_keys(edit self, _id: Text, placement: Placement) { @meeting.add(placement.meeting_id) }
}

// Every member may read all of these rows. A table's key is an id, unless it says otherwise.
pub type State {
  // By user id. Show these to others, and not email addresses.
  pub names: store.Table<Text, UserName> = store.Table(),
  pub branches: store.Table<Text, Branch, store.InMemory, BranchIndexes> = store.Table(),
  // Numbered from 1, in the order that they were made. They outlast a branch that's removed.
  pub status_changes: store.Table<Int, StatusChange, store.InMemory, StatusIndexes> = store.Table(),
  // Each branch secretary's user id, and the id of their branch.
  pub secretaries: store.Table<Text, Text, store.InMemory, SecretaryIndexes> = store.Table(),
  pub meetings: store.Table<Text, Meeting> = store.Table(),
  // Numbered from 1, in the order that they were made.
  pub terms_changes: store.Table<Int, TermsChange> = store.Table(),
  pub resolutions: store.Table<Text, Resolution, store.InMemory, ResolutionIndexes> = store.Table(),
  pub wordings: store.Table<Text, Wording, store.InMemory, WordingIndexes> = store.Table(),
  // Numbered from 1, in the order that they were recorded.
  pub entries: store.Table<Int, Entry, store.InMemory, EntryIndexes> = store.Table(),
  // By the wording's id, so that none is placed twice.
  pub agenda: store.Table<Text, Placement, store.InMemory, PlacementIndexes> = store.Table(),
}

pub State is store.Tables

pub const database = saved_state.Database<State>.new()

// Users sign in with an email address that they've shown is theirs. Their session is in a cookie.
pub const store_options: saved_state.Options = saved_state.Options {
  members: members.Options {
    token_transport: :cookie,
    names: :confirmed_emails,
    // So that a general secretary who leaves can be removed by the next.
    top_role: Role.general_secretary.rank,
  },
}
