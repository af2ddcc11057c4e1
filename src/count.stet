// Gathers the saved rows for share/tally.stet to count. The spec functions say what the answer has
// to be, straight from the tables, and share no code or index with the count.
part of state

// Whether this entry is a vote, still standing, by which the branch carried any of these wordings.
spec fn State.is_carrying(self, entry: Entry, branch_id: Str, resolution_id: Str) -> Bool {
  entry.branch_id == branch_id
    and entry.purpose is :adopt
    and entry.hands.in_favour > entry.hands.against
    and entry.strike is none
    and @wordings.row(entry.wording_id)?.resolution_id == resolution_id
}

// Whether this entry is a motion, carried and still standing, by which the branch rescinded these.
spec fn is_rescinding(entry: Entry, branch_id: Str, wording_id: Str) -> Bool {
  entry.branch_id == branch_id
    and entry.purpose is :rescind
    and entry.hands.in_favour > entry.hands.against
    and entry.strike is none
    and entry.wording_id == wording_id
}

spec fn State.is_since_rescinded(self, number: Int) -> Bool {
  entry = @entries.row(number) else return false
  any other_number: Int {
    @entries.row(other_number) is some(other)
      and is_rescinding(other, entry.branch_id, entry.wording_id)
      and (other.hands.held_on, other_number) > (entry.hands.held_on, number)
  }
}

spec fn State.is_latest_carrying(self, number: Int, branch_id: Str, resolution_id: Str) -> Bool {
  entry = @entries.row(number) else return false
  @is_carrying(entry, branch_id, resolution_id) and every other_number: Int {
    if @entries.row(other_number) is some(other) and @is_carrying(other, branch_id, resolution_id) {
      (other.hands.held_on, other_number) <= (entry.hands.held_on, number)
    }
  }
}

// A branch stands behind the one wording of a resolution that it most recently carried, unless it
// has since rescinded that.
spec fn State.stands_behind(self, branch_id: Str, wording_id: Str) -> Bool {
  wording = @wordings.row(wording_id) else return false
  any number: Int {
    @entries.row(number)?.wording_id == wording_id
      and @is_latest_carrying(number, branch_id, wording.resolution_id)
      and not @is_since_rescinded(number)
  }
}

// It counts toward that wording alone, and only if it's open as of that wording's meeting.
spec fn State.counts_toward(self, branch_id: Str, wording_id: Str) -> Bool {
  @stands_behind(branch_id, wording_id) and not @ends_closed(branch_id, @meeting_day(wording_id))
}

pub spec fn State.meeting_day(self, wording_id: Str) -> time.Date? {
  wording = try @wordings.row(wording_id)
  @meetings.row(wording.meeting_id)?.schedule.held_on
}

// Whether the branch counted toward the wording just before an entry of this day and number: it had
// carried it, and hadn't rescinded it or carried another in between.
pub spec fn State.counted_before(
  self,
  branch_id: Str,
  wording_id: Str,
  day: time.Date,
  number: Int,
) -> Bool {
  wording = @wordings.row(wording_id) else return false
  any carried: Int {
    @entries.row(carried) is some(entry)
      and entry.wording_id == wording_id
      and @is_carrying(entry, branch_id, wording.resolution_id)
      and (entry.hands.held_on, carried) < (day, number)
      and every between: Int {
        if @entries.row(between) is some(other)
            and (entry.hands.held_on, carried) < (other.hands.held_on, between)
            and (other.hands.held_on, between) < (day, number) {
          not @is_carrying(other, branch_id, wording.resolution_id)
            and not is_rescinding(other, branch_id, wording_id)
        }
      }
  }
}

// Whether this entry is one, still standing, that the branch carried on the resolution that day.
pub spec fn State.was_carried_on(
  self,
  number: Int,
  branch_id: Str,
  resolution_id: Str,
  day: time.Date,
) -> Bool {
  entry = @entries.row(number) else return false
  entry.hands.held_on == day
    and @is_entry_on(number, resolution_id)
    and (@is_carrying(entry, branch_id, resolution_id)
      or is_rescinding(entry, branch_id, entry.wording_id))
}

// Whether the branch has been moved onto or off any of the resolution's wordings since `before`,
// though the last entry that it had carried on them that day isn't among those confirmed.
pub spec fn State.overrides_unasked(
  self,
  before: State,
  branch_id: Str,
  resolution_id: Str,
  day: time.Date,
  confirmed: [Int],
) -> Bool {
  @has_moved(before, branch_id, resolution_id) and any number: Int {
    before.was_carried_on(number, branch_id, resolution_id, day)
      and not confirmed.has(number)
      and every later: Int {
        later <= number or not before.was_carried_on(later, branch_id, resolution_id, day)
      }
  }
}

spec fn State.has_moved(self, before: State, branch_id: Str, resolution_id: Str) -> Bool {
  any id: Text {
    @is_behind(branch_id, resolution_id, id) != before.is_behind(branch_id, resolution_id, id)
  }
}

spec fn State.is_behind(self, branch_id: Str, resolution_id: Str, wording_id: Str) -> Bool {
  @wordings.row(wording_id)?.resolution_id == resolution_id
    and @stands_behind(branch_id, wording_id)
}

// Each branch that stands behind the wording, even if it's closed.
pub spec fn State.adopters(self, wording_id: Str) -> [Text] {
  @branches.entries().map(row => row.0).filter(id => @stands_behind(id, wording_id))
}

// Each branch that counts toward the wording, once.
pub spec fn State.backers(self, wording_id: Str) -> [Text] {
  @branches.entries().map(row => row.0).filter(id => @counts_toward(id, wording_id))
}

pub spec fn State.branches_needed(self, wording_id: Str) -> Int? {
  wording = try @wordings.row(wording_id)
  meeting = try @meetings.row(wording.meeting_id)
  meeting.schedule.branches_needed
}

pub spec fn State.has_support(self, wording_id: Str, support: Support) -> Bool {
  support.branch_ids == @backers(wording_id) and support.needed == @branches_needed(wording_id)
}

pub spec fn State.has_enough_branches(self, wording_id: Str) -> Bool {
  @branches_needed(wording_id) is some(needed) and @backers(wording_id).size >= needed
}

// The harm that the rule is there to stop: one branch's weight being used twice, or being put
// behind words that it never carried.
pub proof fn no_support_is_borrowed(db: State, one: Str, other: Str) {
  claim db.backers(one).all_distinct(id => id)
  claim every id in db.backers(one) {
    any number: Int {
      db.entries.row(number) is some(entry)
        and entry.branch_id == id
        and entry.wording_id == one
        and entry.purpose is :adopt
        and entry.hands.in_favour > entry.hands.against
        and entry.strike is none
    }
  }

  claim if one != other
      and db.wordings.row(one)?.resolution_id == db.wordings.row(other)?.resolution_id {
    every id in db.backers(one) { not db.backers(other).has(id) }
  }
}

// Nor is a branch named behind words that it has taken back, unless it has since carried them
// again.
pub proof fn rescinded_words_lose_the_branch(db: State, number: Int, motion: Entry) {
  require db.entries.row(number) == motion
    and is_rescinding(motion, motion.branch_id, motion.wording_id)
  claim if db.backers(motion.wording_id).has(motion.branch_id) {
    any later: Int {
      db.entries.row(later) is some(entry)
        and (entry.branch_id, entry.wording_id) == (motion.branch_id, motion.wording_id)
        and entry.purpose is :adopt
        and entry.hands.in_favour > entry.hands.against
        and entry.strike is none
        and (entry.hands.held_on, later) > (motion.hands.held_on, number)
    }
  }
}

// And no wording gains a branch by a motion to rescind, whatever that names and however it's dated.
pub proof fn rescinding_gives_no_support(
  before: State,
  after: State,
  number: Int,
  branch_id: Str,
  wording_id: Str,
) {
  require after.entries.differs_only_at(before.entries, number)
    and before.entries.row(number) is none
  require after.entries.row(number)?.purpose == :rescind
  require every id: Text { after.wordings.row(id) == before.wordings.row(id) }
  claim if after.stands_behind(branch_id, wording_id) {
    before.stands_behind(branch_id, wording_id)
  }

  claim if identical(after, State { ..before, entries: after.entries })
      and after.counts_toward(branch_id, wording_id) {
    before.counts_toward(branch_id, wording_id)
  }
}

// Whether this closing or reopening was added last, and nothing else changed but appointments.
pub spec fn State.has_gained_status_change(
  self,
  before: State,
  number: Int,
  line: StatusChange,
) -> Bool {
  identical(self, State { ..before, status_changes: @status_changes, secretaries: @secretaries })
    and @status_changes.differs_only_at(before.status_changes, number)
    and @status_changes.row(number) == line
    and every other: Int { before.status_changes.row(other) is none or other < number }
}

// A closing takes just its own branch from a wording, and gives it none. Neither that nor a
// reopening reaches back to a meeting that has been held.
pub proof fn backers_after_status_change(
  before: State,
  after: State,
  number: Int,
  line: StatusChange,
  id: Str,
) {
  require after.has_gained_status_change(before, number, line)
  claim if before.meeting_day(id) is some(day) and day < today(line.signed.at) {
    after.backers(id) == before.backers(id)
  } else if line.is_closing {
    after.backers(id) == before.backers(id).filter(it => it != line.branch_id)
  } else {
    after.backers(id).has(line.branch_id) == before.adopters(id).has(line.branch_id)
  }

  spec ids = before.branches.entries().map(row => row.0)
  prove every it in ids { after.stands_behind(it, id) == before.stands_behind(it, id) }
  if before.meeting_day(id) is some(day) and day < today(line.signed.at) {
    filter_same(ids, it => after.counts_toward(it, id), it => before.counts_toward(it, id))
  } else if line.is_closing {
    filter_twice(
      ids,
      it => before.counts_toward(it, id),
      it => it != line.branch_id,
      it => after.counts_toward(it, id),
    )
  }
}

pub data Counted { id: Text, wording: Wording, support: Support }

// A resolution's wordings, from the original to the newest. Every screen's counts come from here.
pub fn State.count(self, resolution_id: Str) -> List<Counted> {
  claim every it in result {
    @wordings.row(it.id) == it.wording
      and it.wording.resolution_id == resolution_id
      and @has_support(it.id, it.support)
  }

  claim every id: Text {
    if @wordings.row(id)?.resolution_id == resolution_id {
      any it in result { it.id == id }
    }
  }

  claim result.all_distinct(it => it.id)

  stances = @stances_on(resolution_id)
  @wordings_of(resolution_id).map(((id, wording)) => {
    Counted { id, wording, support: @support(stances, id, wording) }
  })
}

pub fn State.is_qualified(self, wording_id: Str) -> Bool {
  claim result == @has_enough_branches(wording_id)

  wording = @wordings.get(wording_id) else return false
  @support(@stances_on(wording.resolution_id), wording_id, wording).is_qualified()
}

// Whether the motion's branch counted toward its wording on its day, after that day's earlier
// votes.
pub fn State.could_rescind(self, motion: Vote) -> Bool {
  claim result == @counted_before(motion.branch_id, motion.wording_id, motion.held_on, motion.entry)

  wording = @wordings.get(motion.wording_id) else return false
  tally.could_rescind(@votes_by(motion.branch_id, wording.resolution_id), motion)
}

fn State.support(self, stances: [Stance], id: Str, wording: Wording) -> Support {
  proved require @wordings.row(id) == wording and tally.behind(stances, id) == @adopters(id)
  claim @has_support(id, result)

  meeting =
    @meetings.get(wording.meeting_id) else panic("a meeting that has wordings is never removed")
  branch_ids = tally.behind(stances, id).filter(it => not @is_closed_for(it, meeting))
  proof filter_twice(
    @branches.entries().map(row => row.0),
    it => @stands_behind(it, id),
    it => not @is_closed_for(it, meeting),
    it => @counts_toward(it, id),
  )

  Support { branch_ids, needed: meeting.schedule.branches_needed }
}

proof fn filter_twice(
  ids: [Text],
  first: fn(Text) -> Bool,
  second: fn(Text) -> Bool,
  both: fn(Text) -> Bool,
) {
  require every id in ids { both(id) == (first(id) and second(id)) }
  claim ids.filter(first).filter(second) == ids.filter(both)

  if ids.size > 0 { filter_twice(ids[1..], first, second, both) }
}

fn State.stances_on(self, resolution_id: Str) -> List<Stance> {
  claim every id: Text {
    if @wordings.row(id)?.resolution_id == resolution_id {
      tally.behind(result, id) == @adopters(id)
    }
  }

  votes = @votes_on(resolution_id)
  branch_ids = @branches.all().keys()
  prove every id: Text {
    if @wordings.row(id)?.resolution_id == resolution_id {
      tally.supporters(votes, branch_ids, id) == @adopters(id)
    }
  } by {
    if @wordings.row(id) is some(wording) and wording.resolution_id == resolution_id {
      @supporters_agree(votes, branch_ids, id, wording)
    }
  }

  tally.stances(votes, branch_ids)
}

proof fn State.supporters_agree(
  self,
  votes: [Vote],
  branch_ids: [Text],
  id: Str,
  wording: Wording,
) {
  require @wordings.row(id) == wording and @are_votes_on(votes, wording.resolution_id)
  require branch_ids == @branches.entries().map(row => row.0)
  claim tally.supporters(votes, branch_ids, id) == @adopters(id)

  prove every branch_id in branch_ids {
    (tally.counted_vote(votes, branch_id)?.wording_id == id) == @stands_behind(branch_id, id)
  } by {
    @tally_agrees(votes, branch_id, id, wording)
  }
}

proof fn State.tally_agrees(self, votes: [Vote], branch_id: Str, id: Str, wording: Wording) {
  require @wordings.row(id) == wording and @are_votes_on(votes, wording.resolution_id)
  claim (tally.counted_vote(votes, branch_id)?.wording_id == id) == @stands_behind(branch_id, id)
}

// A branch's own votes are enough to say whether it has moved.
pub proof fn State.own_tally_agrees(self, before: State, branch_id: Str, resolution_id: Str) {
  spec was = tally.backed_wording(before.votes_by(branch_id, resolution_id), branch_id)
  spec now = tally.backed_wording(@votes_by(branch_id, resolution_id), branch_id)
  claim @has_moved(before, branch_id, resolution_id) == (was != now)

  prove every id: Text {
    (was == id) == before.is_behind(branch_id, resolution_id, id)
      and (now == id) == @is_behind(branch_id, resolution_id, id)
  } by {
    // The same reasoning serves for the votes before and after.
    before.backs_just(branch_id, resolution_id, id)
    @backs_just(branch_id, resolution_id, id)
  }

  if was is some(id) { prove before.is_behind(branch_id, resolution_id, id) }
  if now is some(id) { prove @is_behind(branch_id, resolution_id, id) }
}

proof fn State.backs_just(self, branch_id: Str, resolution_id: Str, id: Str) {
  spec votes = @votes_by(branch_id, resolution_id)
  claim (tally.backed_wording(votes, branch_id) == id) == @is_behind(branch_id, resolution_id, id)

  if tally.counted_vote(votes, branch_id) is some(vote) {
    prove @is_latest_carrying(vote.entry, branch_id, resolution_id)
    prove not @is_since_rescinded(vote.entry)
  }
}

spec fn is_copy_of(vote: Vote, entry: Entry) -> Bool {
  ShowOfHands { held_on, in_favour, against, .. } = entry.hands
  vote.branch_id == entry.branch_id
    and vote.wording_id == entry.wording_id
    and vote.held_on == held_on
    and vote.in_favour == in_favour
    and vote.against == against
    and vote.is_struck == (entry.strike is not none)
    and vote.purpose == entry.purpose
}

spec fn State.is_entry_on(self, number: Int, resolution_id: Str) -> Bool {
  @entries.row(number) is some(entry)
    and @wordings.row(entry.wording_id)?.resolution_id == resolution_id
}

// Whether these are all of the saved votes on the resolution, and no others.
spec fn State.are_votes_on(self, votes: [Vote], resolution_id: Str) -> Bool {
  (every vote in votes {
    @is_entry_on(vote.entry, resolution_id)
      and @entries.row(vote.entry) is some(entry)
      and is_copy_of(vote, entry)
  })
    and every number: Int {
      if @is_entry_on(number, resolution_id) {
        any vote in votes { vote.entry == number }
      }
    }
}

pub fn State.votes_on(self, resolution_id: Str) -> List<Vote> {
  claim @are_votes_on(result, resolution_id)

  @entries_on(resolution_id).map(((number, entry)) => entry.vote(number))
}

// One branch's votes on a resolution, in the order that they were recorded. Each line of minutes
// asks for these, so this reads nothing that another branch entered.
pub fn State.votes_by(self, branch_id: Str, resolution_id: Str) -> List<Vote> {
  claim every vote in result {
    vote.branch_id == branch_id
      and @is_entry_on(vote.entry, resolution_id)
      and @entries.row(vote.entry) is some(entry)
      and is_copy_of(vote, entry)
  }

  claim every number: Int {
    if @is_entry_on(number, resolution_id) and @entries.row(number)?.branch_id == branch_id {
      any vote in result { vote.entry == number }
    }
  }

  @entries
    .all_with_key(it => it.branch, branch_id)
    .to_list()
    .filter(row => @wordings.get(row.1.wording_id)?.resolution_id == resolution_id)
    .map(((number, entry)) => entry.vote(number))
}

// The entries for all of a resolution's wordings, in the order that they were recorded.
pub fn State.entries_on(self, resolution_id: Str) -> List<(Int, Entry)> {
  claim every row in result {
    @entries.row(row.0) == row.1 and @is_entry_on(row.0, resolution_id)
  }

  claim every number: Int {
    if @is_entry_on(number, resolution_id) {
      any row in result { row.0 == number }
    }
  }

  wording_ids = @wordings.all_with_key(it => it.resolution, resolution_id).keys()
  prove every id in wording_ids { @wordings.row(id)?.resolution_id == resolution_id }
  prove every id: Text {
    if @wordings.row(id)?.resolution_id == resolution_id { wording_ids.has(id) }
  }

  found = wording_ids.flat_map(id => @entries_for(id))
  prove every row in found {
    @entries.row(row.0) == row.1 and @is_entry_on(row.0, resolution_id)
  }

  prove every number: Int {
    if @is_entry_on(number, resolution_id) {
      any row in found { row.0 == number }
    }
  }

  found.sorted_by(row => row.0)
}

fn State.entries_for(self, wording_id: Str) -> List<(Int, Entry)> {
  claim every row in result {
    @entries.row(row.0) == row.1 and row.1.wording_id == wording_id
  }

  claim every number: Int {
    if @entries.row(number)?.wording_id == wording_id {
      any row in result { row.0 == number }
    }
  }

  @entries.all_with_key(it => it.wording, wording_id).to_list()
}
