// What the saved rows add up to. The rules and the exports both ask these, so a slip in one would
// pass a rule's proof. That's why each has a claim of its own, which reads the rows and no index.
part of state

pub fn State.branch_name(self, id: Str) -> Text {
  @branches.get(id)?.name else panic("a branch that's in use is never removed")
}

pub fn State.has_secretary(self, branch_id: Str) -> Bool {
  claim result == (any id: Text { @secretaries.row(id) == branch_id })

  @secretaries.count_by(it => it.branch, branch_id) > 0
}

pub fn State.has_record(self, branch_id: Str) -> Bool {
  spec has_proposed = any id: Text { @wordings.row(id)?.branch_id == branch_id }
  spec has_voted = any number: Int { @entries.row(number)?.branch_id == branch_id }
  claim result == (has_proposed or has_voted)

  @wordings.count_by(it => it.branch, branch_id) > 0
    or @entries.count_by(it => it.branch, branch_id) > 0
}

// A branch's closings and reopenings with their numbers, the oldest first.
pub fn State.status_changes_of(self, branch_id: Str) -> List<(Int, StatusChange)> {
  claim every row in result {
    @status_changes.row(row.0) == row.1 and row.1.branch_id == branch_id
  }

  claim every number: Int {
    if @status_changes.row(number)?.branch_id == branch_id {
      any row in result { row.0 == number }
    }
  }

  claim every later in 0..result.size {
    every earlier in 0..later { result[earlier].0 < result[later].0 }
  }

  @status_changes.all_with_key(it => it.branch, branch_id).to_list()
}

// Whether this is one of the branch's closings or reopenings, from `last_day` or earlier if there
// is one.
spec fn State.is_status_change_of(self, number: Int, branch_id: Str, last_day: time.Date?) -> Bool {
  @status_changes.row(number) is some(line)
    and line.branch_id == branch_id
    and (last_day is not some(day) or today(line.signed.at) <= day)
}

// Whether the last of those is a closing.
pub spec fn State.ends_closed(self, branch_id: Str, last_day: time.Date?) -> Bool {
  any number: Int {
    @is_status_change_of(number, branch_id, last_day)
      and @status_changes.row(number)?.is_closing == true
      and every later: Int {
        later <= number or not @is_status_change_of(later, branch_id, last_day)
      }
  }
}

pub fn State.is_closed(self, branch_id: Str) -> Bool {
  claim result == @ends_closed(branch_id, none)

  @status_changes_of(branch_id).last()?.1.is_closing == true
}

// A meeting that has been held never changes, so it goes by the lines from its day or earlier.
// Until then that's all of them.
pub fn State.is_closed_for(self, branch_id: Str, meeting: Meeting) -> Bool {
  claim result == @ends_closed(branch_id, meeting.schedule.held_on)

  lines = @status_changes_of(branch_id)
  lines.last_where(row => today(row.1.signed.at) <= meeting.schedule.held_on)?.1.is_closing == true
}

pub fn State.is_open(self, meeting_id: Str, now: Moment) -> Bool {
  claim result == (@meetings.row(meeting_id) is some(it) and today(now) <= it.schedule.closes_on)

  @meetings.get(meeting_id)?.phase(now) == :open
}

pub fn State.is_coming(self, meeting_id: Str, now: Moment) -> Bool {
  claim result == (@meetings.row(meeting_id) is some(it) and today(now) <= it.schedule.held_on)

  @meetings.get(meeting_id) is some(meeting) and meeting.phase(now) is not :held
}

pub fn State.has_later_meeting(self, meeting_id: Text) -> Bool {
  claim result == (any id: Text { @meetings.row(id) is not none and id > meeting_id })

  @meetings.all().keys().any(id => id > meeting_id)
}

// The latest closing day of the meetings that were called before this one.
pub fn State.earlier_closing_day(self, meeting_id: Text) -> time.Date? {
  claim every id: Text {
    if id < meeting_id and @meetings.row(id) is some(earlier) {
      result is some(last) and earlier.schedule.closes_on <= last
    }
  }

  claim result is none or any id: Text {
    id < meeting_id and @meetings.row(id)?.schedule.closes_on == result
  }

  @meetings.all().before(meeting_id).values().map(it => it.schedule.closes_on).max()
}

// A resolution's wordings with their ids, from the original to the newest.
pub fn State.wordings_of(self, resolution_id: Str) -> List<(Text, Wording)> {
  claim every row in result {
    @wordings.row(row.0) == row.1 and row.1.resolution_id == resolution_id
  }

  claim every id: Text {
    if @wordings.row(id)?.resolution_id == resolution_id {
      any row in result { row.0 == id }
    }
  }

  claim result.all_distinct(row => row.0)

  @wordings
    .all_with_key(it => it.resolution, resolution_id)
    .to_list()
    .sorted_by(row => row.1.number)
}

pub fn State.has_wording(self, resolution_id: Str) -> Bool {
  claim result == (any id: Text { @wordings.row(id)?.resolution_id == resolution_id })

  @wordings.count_by(it => it.resolution, resolution_id) > 0
}

pub fn State.title_of(self, resolution_id: Str) -> Text {
  @wordings_of(resolution_id)[0].1.words.shown_title()
}

pub fn State.has_variation(self, wording_id: Str) -> Bool {
  claim result == (any id: Text { @wordings.row(id)?.parent_id == wording_id })

  @wordings.count_by(it => it.parent, wording_id) > 0
}

// A vote that was lost or struck out counts here too.
pub fn State.is_voted_on(self, wording_id: Str) -> Bool {
  claim result == (any number: Int { @entries.row(number)?.wording_id == wording_id })

  @entries.count_by(it => it.wording, wording_id) > 0
}

spec fn is_copy_of(vote: Vote, entry: Entry) -> Bool {
  ShowOfHands { held_on, in_favour, against, .. } = entry.hands
  vote.branch_id == entry.branch_id
    and vote.wording_id == entry.wording_id
    and vote.held_on == held_on
    and vote.in_favour == in_favour
    and vote.against == against
    and vote.is_struck == (entry.strike is not none)
    and vote.purpose == entry.purpose
}

spec fn State.is_entry_on(self, number: Int, resolution_id: Str) -> Bool {
  @entries.row(number) is some(entry)
    and @wordings.row(entry.wording_id)?.resolution_id == resolution_id
}

// Whether these are all of the saved votes on the resolution, and no others.
spec fn State.are_votes_on(self, votes: [Vote], resolution_id: Str) -> Bool {
  (every vote in votes {
    @is_entry_on(vote.entry, resolution_id)
      and @entries.row(vote.entry) is some(entry)
      and is_copy_of(vote, entry)
  })
    and every number: Int {
      if @is_entry_on(number, resolution_id) {
        any vote in votes { vote.entry == number }
      }
    }
}

pub fn State.votes_on(self, resolution_id: Str) -> List<Vote> {
  claim @are_votes_on(result, resolution_id)

  @entries_on(resolution_id).map(((number, entry)) => entry.vote(number))
}

// One branch's votes on a resolution, in the order that they were recorded. Each line of minutes
// asks for these, so this reads nothing that another branch entered.
pub fn State.votes_by(self, branch_id: Str, resolution_id: Str) -> List<Vote> {
  claim every vote in result {
    vote.branch_id == branch_id
      and @is_entry_on(vote.entry, resolution_id)
      and @entries.row(vote.entry) is some(entry)
      and is_copy_of(vote, entry)
  }

  claim every number: Int {
    if @is_entry_on(number, resolution_id) and @entries.row(number)?.branch_id == branch_id {
      any vote in result { vote.entry == number }
    }
  }

  @entries
    .all_with_key(it => it.branch, branch_id)
    .to_list()
    .filter(row => @wordings.get(row.1.wording_id)?.resolution_id == resolution_id)
    .map(((number, entry)) => entry.vote(number))
}

// The entries for all of a resolution's wordings, in the order that they were recorded.
pub fn State.entries_on(self, resolution_id: Str) -> List<(Int, Entry)> {
  claim every row in result {
    @entries.row(row.0) == row.1 and @is_entry_on(row.0, resolution_id)
  }

  claim every number: Int {
    if @is_entry_on(number, resolution_id) {
      any row in result { row.0 == number }
    }
  }

  wording_ids = @wordings.all_with_key(it => it.resolution, resolution_id).keys()
  prove every id in wording_ids { @wordings.row(id)?.resolution_id == resolution_id }
  prove every id: Text {
    if @wordings.row(id)?.resolution_id == resolution_id { wording_ids.has(id) }
  }

  found = wording_ids.flat_map(id => @entries_for(id))
  prove every row in found {
    @entries.row(row.0) == row.1 and @is_entry_on(row.0, resolution_id)
  }

  prove every number: Int {
    if @is_entry_on(number, resolution_id) {
      any row in found { row.0 == number }
    }
  }

  found.sorted_by(row => row.0)
}

fn State.entries_for(self, wording_id: Str) -> List<(Int, Entry)> {
  claim every row in result {
    @entries.row(row.0) == row.1 and row.1.wording_id == wording_id
  }

  claim every number: Int {
    if @entries.row(number)?.wording_id == wording_id {
      any row in result { row.0 == number }
    }
  }

  @entries.all_with_key(it => it.wording, wording_id).to_list()
}

// The ids of the resolutions on which the branch has any entry for that day.
pub fn State.resolutions_taken_on(self, branch_id: Str, day: time.Date) -> List<Text> {
  claim every number: Int {
    if @entries.row(number) is some(entry)
        and (entry.branch_id, entry.hands.held_on) == (branch_id, day)
        and @wordings.row(entry.wording_id) is some(wording) {
      result.has(wording.resolution_id)
    }
  }

  @entries
    .all_with_key(it => it.branch, branch_id)
    .to_list()
    .filter(row => row.1.hands.held_on == day)
    .filter_map(row => @wordings.get(row.1.wording_id)?.resolution_id)
}

// The day that this vote was held, if it's one of the meeting's and hasn't been struck out.
spec fn State.standing_day(self, number: Int, meeting_id: Str) -> time.Date? {
  entry = try @entries.row(number)
  if entry.strike is none and @wordings.row(entry.wording_id)?.meeting_id == meeting_id {
    entry.hands.held_on
  } else {
    none
  }
}

// Whether this vote was held after every earlier meeting's closing day, and no later than its own
// meeting's. That's true of one that has been struck out, or hasn't been entered yet.
spec fn State.is_in_season(self, number: Int) -> Bool {
  entry = @entries.row(number) else return true
  if entry.strike is not none { return true }
  wording = @wordings.row(entry.wording_id) else return false
  meeting = @meetings.row(wording.meeting_id) else return false
  entry.hands.held_on <= meeting.schedule.closes_on and every id: Text {
    if id < wording.meeting_id and @meetings.row(id) is some(earlier) {
      earlier.schedule.closes_on < entry.hands.held_on
    }
  }
}

// The day of the meeting's latest vote, carried or defeated, that hasn't been struck out.
pub fn State.last_vote_day(self, meeting_id: Str) -> time.Date? {
  claim every number: Int {
    if @standing_day(number, meeting_id) is some(day) { result is some(last) and day <= last }
  }

  claim result is none or any number: Int { @standing_day(number, meeting_id) == result }

  @entries.all()
    .values()
    .filter(it => it.strike is none and @wordings.get(it.wording_id)?.meeting_id == meeting_id)
    .map(it => it.hands.held_on)
    .max()
}

// Of two votes on one day the higher number counts, so a new vote's has to pass this.
fn State.is_after_every_entry(self, number: Int) -> Bool {
  claim result == (every other: Int { @entries.row(other) is none or other < number })

  later = @entries.all().from(number).keys()
  prove if later.size > 0 { @entries.row(later[0]) is not none and later[0] >= number }
  later.is_empty()
}

// Whether this number is one more than the last entry's, or is 1 if there are none.
pub spec fn State.is_next_entry(self, number: Int) -> Bool {
  (every other: Int { @entries.row(other) is none or other < number })
    and ((any last: Int { last + 1 == number and @entries.row(last) is not none })
      or (number == 1 and every other: Int { @entries.row(other) is none }))
}

pub fn State.next_entry_number(self) -> Int {
  claim every number: Int { @entries.row(number) is none or number < result }
  claim @is_next_entry(result)

  (@entries.all().reversed().limit(1).keys().first() else 0) + 1
}

pub fn State.next_terms_number(self) -> Int {
  claim every number: Int { @terms_changes.row(number) is none or number < result }

  (@terms_changes.all().reversed().limit(1).keys().first() else 0) + 1
}

pub fn State.next_status_number(self) -> Int {
  claim every number: Int { @status_changes.row(number) is none or number < result }

  (@status_changes.all().reversed().limit(1).keys().first() else 0) + 1
}

pub spec fn State.is_placed_before(self, one: Str, other: Str) -> Bool {
  @agenda.row(one) is some(first)
    and @agenda.row(other) is some(second)
    and first.meeting_id == second.meeting_id
    and first.position < second.position
}

// The ids of the wordings that have been placed on a meeting's agenda, in its order.
pub fn State.placed_ids(self, meeting_id: Str) -> List<Text> {
  claim every id in result { @agenda.row(id)?.meeting_id == meeting_id }
  claim every id: Text {
    if @agenda.row(id)?.meeting_id == meeting_id { result.has(id) }
  }

  claim result.all_distinct(id => id)
  claim every later in 0..result.size {
    every earlier in 0..later { not @is_placed_before(result[later], result[earlier]) }
  }

  placed = @agenda.all_with_key(it => it.meeting, meeting_id).to_list()
  placed.sorted_by(row => row.1.position).map(row => row.0)
}
