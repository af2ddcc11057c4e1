// How a branch proposes a resolution or a variation, and corrects one that nobody has voted on.
import calls { Edit, Seen }
import server/backend { Tx, User }
import ../share/words { Words, letter }
import ./access
import ./state { Resolution, State, Wording }
import ./votes { ShowOfHands }

// A wording as someone saw it. It's passed back in place of an id, so that nobody acts on words
// that were edited after they read them.
pub data WordingVersion { id: Text, words: Words }

pub fn WordingVersion.new(id: Str, wording: Wording) -> WordingVersion {
  WordingVersion { id, words: wording.words }
}

// Where the page can find a new wording.
pub data Added { resolution_id: Text, wording_id: Text, letter: Text }

// A branch often carries its own words before anyone types them in, so a vote may come with them.
// `minutes` keeps its name, since unsent drafts are stored by it.
pub data Submission { words: Words, minutes: ShowOfHands? = none }

export mutation propose(
  user: User,
  edit db: State,
  edit tx: Tx,
  meeting_id: Text,
  branch: Seen<Text?>,
  submission: Submission,
) -> Added {
  claim if succeeds {
    is_saved(old db, db, result.wording_id, branch.value, submission)
      and db.wordings.row(result.wording_id) is some(saved)
      and saved.meeting_id == meeting_id
      and saved.parent_id is none
  }

  branch_id = access.confirmed_branch(db, user, meeting_id, tx.now, branch)
  resolution_id = tx.new_id()
  db.resolutions.insert(resolution_id, Resolution { meeting_id, last_number: 1 })
  original = Wording {
    meeting_id,
    resolution_id,
    number: 1,
    parent_id: none,
    branch_id,
    words: submission.words,
  }

  add(edit db, edit tx, original, submission.minutes)
}

// `taken_after` is as for a single vote.
export mutation vary(
  user: User,
  edit db: State,
  edit tx: Tx,
  seen: Seen<WordingVersion>,
  branch: Seen<Text?>,
  submission: Submission,
  taken_after: List<Int> = [],
) -> Added {
  claim if succeeds {
    is_saved(old db, db, result.wording_id, branch.value, submission)
      and db.wordings.row(result.wording_id)?.parent_id == seen.value.id
  }

  claim if succeeds and submission.minutes is some(vote) {
    branch.value is some(own)
      and not db.overrides_unasked(old db, own, result.resolution_id, vote.held_on, taken_after)
      and db.wordings.row(result.wording_id)?.resolution_id == result.resolution_id
  }

  parent_id = seen.value.id
  parent = access.wording(db, user, parent_id)
  branch_id = access.confirmed_branch(db, user, parent.meeting_id, tx.now, branch)
  seen.check_unchanged(WordingVersion(parent_id, parent))
  resolution = access.resolution(db, user, parent.resolution_id)
  before = copy db
  number = resolution.last_number + 1
  db.resolutions.put(parent.resolution_id, Resolution { ..resolution, last_number: number })
  variation = Wording { ..parent, number, parent_id, branch_id, words: submission.words }
  added = add(edit db, edit tx, variation, submission.minutes)
  if submission.minutes is some(vote) {
    votes.check_order(before, db, branch_id, parent.resolution_id, vote.held_on, taken_after)
  }

  added
}

// Whether the new wording has the words that were typed, and the vote that came with them, if any.
// No other vote is added, so its parent can't be given one.
spec fn is_saved(
  before: State,
  after: State,
  id: Str,
  branch_id: Text?,
  typed: Submission,
) -> Bool {
  saved = after.wordings.row(id) else return false
  has_its_vote = if typed.minutes is some(hands) {
    votes.is_entered(before, after, saved.branch_id, id, hands, :adopt)
  } else {
    every number: Int { after.entries.row(number) == before.entries.row(number) }
  }

  before.wordings.row(id) is none
    and saved.words == typed.words
    and saved.branch_id == branch_id
    and has_its_vote
}

fn add(edit db: State, edit tx: Tx, wording: Wording, hands: ShowOfHands?) -> Added {
  Wording { resolution_id, number, .. } = wording
  wording_id = tx.new_id()
  check_words_are_new(db, wording_id, wording)
  db.wordings.insert(wording_id, wording)
  if hands is some(vote) {
    votes.enter(edit db, tx, wording.branch_id, wording_id, vote, :adopt)
  }

  Added { resolution_id, wording_id, letter: letter(number) }
}

export mutation correct(
  user: User,
  edit db: State,
  edit tx: Tx,
  id: Text,
  change: Edit<Words>,
) -> Words {
  var wording = access.wording_to_edit(db, user, id, tx.now)

  // A form starts from the words as they're shown. On an earlier release's page, it starts from
  // them as they're saved. An edit that starts from neither is refused.
  shown = wording.words.shown()
  wording.words = change.over(if starts_from(change, shown) { shown } else { wording.words })
  check_words_are_new(db, id, wording)
  db.wordings.put(id, wording)
  wording.words
}

// An Edit doesn't say what it started from, except by refusing anything else.
fn starts_from(change: Edit<Words>, start: Words) -> Bool {
  _ = change.over(start) catch _ { return false }
  true
}

export mutation withdraw(user: User, edit db: State, edit tx: Tx, seen: Seen<WordingVersion>) {
  id = seen.value.id
  wording = access.wording_to_edit(db, user, id, tx.now)
  seen.check_unchanged(WordingVersion(id, wording))
  if db.agenda.has(id) { panic("a wording with no votes is never placed") }
  db.wordings.remove(id)
  if not db.has_wording(wording.resolution_id) { db.resolutions.remove(wording.resolution_id) }
}

// Two copies of the same words would split the branches that carry them, and might sink both.
fn check_words_are_new(db: State, id: Str, wording: Wording) {
  if db.wordings.get(id)?.words_key() == wording.words_key() { return }
  twins = db.wordings.all_with_key(it => it.words, wording.words_key()).values()
  twin = twins.first() else return
  fail calls.invalid(
    "Those are the very words of wording {letter(twin.number)} of “{db.title_of(twin.resolution_id)}”. Change something, or record your branch's vote on that one."
  )
}
