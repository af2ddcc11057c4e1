// Counts each wording's branches. A branch counts only toward the one wording of a resolution that
// it most recently carried, and support never passes to a variation.
//
// This gathers the saved rows for share/tally.stet to count, and leaves out closed branches.
// count_spec.stet says what the answer has to be, and the claims here prove that it is.
part of state

pub data Counted { id: Text, wording: Wording, support: Support }

// A resolution's wordings, from the original to the newest. Every screen's counts come from here.
pub fn State.count(self, resolution_id: Str) -> List<Counted> {
  claim every it in result {
    @wordings.row(it.id) == it.wording
      and it.wording.resolution_id == resolution_id
      and @has_support(it.id, it.support)
  }

  claim every id: Text {
    if @wordings.row(id)?.resolution_id == resolution_id {
      any it in result { it.id == id }
    }
  }

  claim result.all_distinct(it => it.id)

  stances = @stances_on(resolution_id)
  @wordings_of(resolution_id).map(((id, wording)) => {
    Counted { id, wording, support: @support(stances, id, wording) }
  })
}

pub fn State.is_qualified(self, wording_id: Str) -> Bool {
  claim result == @has_enough_branches(wording_id)

  wording = @wordings.get(wording_id) else return false
  @support(@stances_on(wording.resolution_id), wording_id, wording).is_qualified()
}

fn State.support(self, stances: [Stance], id: Str, wording: Wording) -> Support {
  proved require @wordings.row(id) == wording and tally.behind(stances, id) == @adopters(id)
  claim @has_support(id, result)

  meeting =
    @meetings.get(wording.meeting_id) else panic("a meeting that has wordings is never removed")
  branch_ids = tally.behind(stances, id).filter(it => not @is_closed_for(it, meeting))
  proof filter_twice(
    @branches.entries().map(row => row.0),
    it => @stands_behind(it, id),
    it => not @is_closed_for(it, meeting),
    it => @counts_toward(it, id),
  )

  Support { branch_ids, needed: meeting.schedule.branches_needed }
}

fn State.stances_on(self, resolution_id: Str) -> List<Stance> {
  claim every id: Text {
    if @wordings.row(id)?.resolution_id == resolution_id {
      tally.behind(result, id) == @adopters(id)
    }
  }

  votes = @votes_on(resolution_id)
  branch_ids = @branches.all().keys()
  prove every id: Text {
    if @wordings.row(id)?.resolution_id == resolution_id {
      tally.supporters(votes, branch_ids, id) == @adopters(id)
    }
  } by {
    if @wordings.row(id) is some(wording) and wording.resolution_id == resolution_id {
      @supporters_agree(votes, branch_ids, id, wording)
    }
  }

  tally.stances(votes, branch_ids)
}

// Whether the motion's branch counted toward its wording on its day, after that day's earlier
// votes.
pub fn State.could_rescind(self, motion: Vote) -> Bool {
  claim result == @counted_before(motion.branch_id, motion.wording_id, motion.held_on, motion.entry)

  wording = @wordings.get(motion.wording_id) else return false
  tally.could_rescind(@votes_by(motion.branch_id, wording.resolution_id), motion)
}

// ## Steps in the proofs above

proof fn filter_twice(
  ids: [Text],
  first: fn(Text) -> Bool,
  second: fn(Text) -> Bool,
  both: fn(Text) -> Bool,
) {
  require every id in ids { both(id) == (first(id) and second(id)) }
  claim ids.filter(first).filter(second) == ids.filter(both)

  if ids.size > 0 { filter_twice(ids[1..], first, second, both) }
}

proof fn State.supporters_agree(
  self,
  votes: [Vote],
  branch_ids: [Text],
  id: Str,
  wording: Wording,
) {
  require @wordings.row(id) == wording and @are_votes_on(votes, wording.resolution_id)
  require branch_ids == @branches.entries().map(row => row.0)
  claim tally.supporters(votes, branch_ids, id) == @adopters(id)

  prove every branch_id in branch_ids {
    (tally.counted_vote(votes, branch_id)?.wording_id == id) == @stands_behind(branch_id, id)
  } by {
    @tally_agrees(votes, branch_id, id, wording)
  }
}

proof fn State.tally_agrees(self, votes: [Vote], branch_id: Str, id: Str, wording: Wording) {
  require @wordings.row(id) == wording and @are_votes_on(votes, wording.resolution_id)
  claim (tally.counted_vote(votes, branch_id)?.wording_id == id) == @stands_behind(branch_id, id)
}
