// What the count has to be, straight from the tables. The claims in count.stet hold the code to
// this, so it mustn't share any code or index with it. None of this runs.
part of state

// ## The main rule

// A branch stands behind the one wording of a resolution that it most recently carried, unless it
// has since rescinded that.
spec fn State.stands_behind(self, branch_id: Str, wording_id: Str) -> Bool {
  wording = @wordings.row(wording_id) else return false
  any number: Int {
    @entries.row(number)?.wording_id == wording_id
      and @is_latest_carrying(number, branch_id, wording.resolution_id)
      and not @is_since_rescinded(number)
  }
}

// It counts toward that wording alone, and only if it's open as of that wording's meeting.
spec fn State.counts_toward(self, branch_id: Str, wording_id: Str) -> Bool {
  @stands_behind(branch_id, wording_id) and not @ends_closed(branch_id, @meeting_day(wording_id))
}

spec fn State.is_latest_carrying(self, number: Int, branch_id: Str, resolution_id: Str) -> Bool {
  entry = @entries.row(number) else return false
  @is_carrying(entry, branch_id, resolution_id) and every other_number: Int {
    if @entries.row(other_number) is some(other) and @is_carrying(other, branch_id, resolution_id) {
      (other.hands.held_on, other_number) <= (entry.hands.held_on, number)
    }
  }
}

spec fn State.is_since_rescinded(self, number: Int) -> Bool {
  entry = @entries.row(number) else return false
  any other_number: Int {
    @entries.row(other_number) is some(other)
      and is_rescinding(other, entry.branch_id, entry.wording_id)
      and (other.hands.held_on, other_number) > (entry.hands.held_on, number)
  }
}

// Whether this entry is a vote, still standing, by which the branch carried any of these wordings.
spec fn State.is_carrying(self, entry: Entry, branch_id: Str, resolution_id: Str) -> Bool {
  entry.branch_id == branch_id
    and entry.purpose is :adopt
    and entry.hands.in_favour > entry.hands.against
    and entry.strike is none
    and @wordings.row(entry.wording_id)?.resolution_id == resolution_id
}

// Whether this entry is a motion, carried and still standing, by which the branch rescinded these.
spec fn is_rescinding(entry: Entry, branch_id: Str, wording_id: Str) -> Bool {
  entry.branch_id == branch_id
    and entry.purpose is :rescind
    and entry.hands.in_favour > entry.hands.against
    and entry.strike is none
    and entry.wording_id == wording_id
}

pub spec fn State.meeting_day(self, wording_id: Str) -> time.Date? {
  wording = try @wordings.row(wording_id)
  @meetings.row(wording.meeting_id)?.schedule.held_on
}

// ## A wording's support

// Each branch that stands behind the wording, even if it's closed.
pub spec fn State.adopters(self, wording_id: Str) -> [Text] {
  @branches.entries().map(row => row.0).filter(id => @stands_behind(id, wording_id))
}

// Each branch that counts toward the wording, once.
pub spec fn State.backers(self, wording_id: Str) -> [Text] {
  @branches.entries().map(row => row.0).filter(id => @counts_toward(id, wording_id))
}

pub spec fn State.branches_needed(self, wording_id: Str) -> Int? {
  wording = try @wordings.row(wording_id)
  meeting = try @meetings.row(wording.meeting_id)
  meeting.schedule.branches_needed
}

pub spec fn State.has_support(self, wording_id: Str, support: Support) -> Bool {
  support.branch_ids == @backers(wording_id) and support.needed == @branches_needed(wording_id)
}

pub spec fn State.has_enough_branches(self, wording_id: Str) -> Bool {
  @branches_needed(wording_id) is some(needed) and @backers(wording_id).size >= needed
}

// ## What a branch may rescind

// Whether the branch counted toward the wording just before an entry of this day and number: it had
// carried it, and hadn't rescinded it or carried another in between.
pub spec fn State.counted_before(
  self,
  branch_id: Str,
  wording_id: Str,
  day: time.Date,
  number: Int,
) -> Bool {
  wording = @wordings.row(wording_id) else return false
  any carried: Int {
    @entries.row(carried) is some(entry)
      and entry.wording_id == wording_id
      and @is_carrying(entry, branch_id, wording.resolution_id)
      and (entry.hands.held_on, carried) < (day, number)
      and every between: Int {
        if @entries.row(between) is some(other)
            and (entry.hands.held_on, carried) < (other.hands.held_on, between)
            and (other.hands.held_on, between) < (day, number) {
          not @is_carrying(other, branch_id, wording.resolution_id)
            and not is_rescinding(other, branch_id, wording_id)
        }
      }
  }
}

// ## What must never happen

// The harm that the rule is there to stop: one branch's weight being used twice, or being put
// behind words that it never carried.
pub proof fn no_support_is_borrowed(db: State, one: Str, other: Str) {
  claim db.backers(one).all_distinct(id => id)
  claim every id in db.backers(one) {
    any number: Int {
      db.entries.row(number) is some(entry)
        and entry.branch_id == id
        and entry.wording_id == one
        and entry.purpose is :adopt
        and entry.hands.in_favour > entry.hands.against
        and entry.strike is none
    }
  }

  claim if one != other
      and db.wordings.row(one)?.resolution_id == db.wordings.row(other)?.resolution_id {
    every id in db.backers(one) { not db.backers(other).has(id) }
  }
}

// Nor is a branch named behind words that it has taken back, unless it has since carried them
// again.
pub proof fn rescinded_words_lose_the_branch(db: State, number: Int, motion: Entry) {
  require db.entries.row(number) == motion
    and is_rescinding(motion, motion.branch_id, motion.wording_id)
  claim if db.backers(motion.wording_id).has(motion.branch_id) {
    any later: Int {
      db.entries.row(later) is some(entry)
        and (entry.branch_id, entry.wording_id) == (motion.branch_id, motion.wording_id)
        and entry.purpose is :adopt
        and entry.hands.in_favour > entry.hands.against
        and entry.strike is none
        and (entry.hands.held_on, later) > (motion.hands.held_on, number)
    }
  }
}

// And no wording gains a branch by a motion to rescind, whatever that names and however it's dated.
pub proof fn rescinding_gives_no_support(
  before: State,
  after: State,
  number: Int,
  branch_id: Str,
  wording_id: Str,
) {
  require after.entries.differs_only_at(before.entries, number)
    and before.entries.row(number) is none
  require after.entries.row(number)?.purpose == :rescind
  require every id: Text { after.wordings.row(id) == before.wordings.row(id) }
  claim if after.stands_behind(branch_id, wording_id) {
    before.stands_behind(branch_id, wording_id)
  }

  claim if identical(after, State { ..before, entries: after.entries })
      and after.counts_toward(branch_id, wording_id) {
    before.counts_toward(branch_id, wording_id)
  }
}
