// When a vote overrides another of the same day without having been confirmed. The claims of
// `votes.check_order` and its callers hold the code to this. None of this runs.
part of state

// Whether the branch has been moved onto or off any of the resolution's wordings since `before`,
// though the last entry that it had carried on them that day isn't among those confirmed.
pub spec fn State.overrides_unasked(
  self,
  before: State,
  branch_id: Str,
  resolution_id: Str,
  day: time.Date,
  confirmed: [Int],
) -> Bool {
  @has_moved(before, branch_id, resolution_id) and any number: Int {
    before.was_carried_on(number, branch_id, resolution_id, day)
      and not confirmed.has(number)
      and every later: Int {
        later <= number or not before.was_carried_on(later, branch_id, resolution_id, day)
      }
  }
}

// Whether this entry is one, still standing, that the branch carried on the resolution that day.
pub spec fn State.was_carried_on(
  self,
  number: Int,
  branch_id: Str,
  resolution_id: Str,
  day: time.Date,
) -> Bool {
  entry = @entries.row(number) else return false
  entry.hands.held_on == day
    and @is_entry_on(number, resolution_id)
    and (@is_carrying(entry, branch_id, resolution_id)
      or is_rescinding(entry, branch_id, entry.wording_id))
}

spec fn State.has_moved(self, before: State, branch_id: Str, resolution_id: Str) -> Bool {
  any id: Text {
    @is_behind(branch_id, resolution_id, id) != before.is_behind(branch_id, resolution_id, id)
  }
}

spec fn State.is_behind(self, branch_id: Str, resolution_id: Str, wording_id: Str) -> Bool {
  @wordings.row(wording_id)?.resolution_id == resolution_id
    and @stands_behind(branch_id, wording_id)
}

// A branch's own votes are enough to say whether it has moved.
pub proof fn State.own_tally_agrees(self, before: State, branch_id: Str, resolution_id: Str) {
  spec was = tally.backed_wording(before.votes_by(branch_id, resolution_id), branch_id)
  spec now = tally.backed_wording(@votes_by(branch_id, resolution_id), branch_id)
  claim @has_moved(before, branch_id, resolution_id) == (was != now)

  prove every id: Text {
    (was == id) == before.is_behind(branch_id, resolution_id, id)
      and (now == id) == @is_behind(branch_id, resolution_id, id)
  } by {
    // The same reasoning serves for the votes before and after.
    before.backs_just(branch_id, resolution_id, id)
    @backs_just(branch_id, resolution_id, id)
  }

  if was is some(id) { prove before.is_behind(branch_id, resolution_id, id) }
  if now is some(id) { prove @is_behind(branch_id, resolution_id, id) }
}

proof fn State.backs_just(self, branch_id: Str, resolution_id: Str, id: Str) {
  spec votes = @votes_by(branch_id, resolution_id)
  claim (tally.backed_wording(votes, branch_id) == id) == @is_behind(branch_id, resolution_id, id)

  if tally.counted_vote(votes, branch_id) is some(vote) {
    prove @is_latest_carrying(vote.entry, branch_id, resolution_id)
    prove not @is_since_rescinded(vote.entry)
  }
}
