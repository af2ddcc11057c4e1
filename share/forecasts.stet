// What would happen if branches took more votes. The page says these things in advance, and the
// lemmas below prove that they come true.
part of tally

// Whether this one branch could qualify the wording by adopting it.
pub fn Support.hinges_on(self, branch_id: Str) -> Bool {
  @shortfall() == 1 and not @branch_ids.has(branch_id)
}

// Whether the wording would stop being qualified if one of its branches carried another.
fn Support.has_none_to_spare(self) -> Bool { @branch_ids.size == @needed }

// How many of its branches would have to carry another wording for this one to stop being
// qualified, or none if it isn't qualified now.
pub fn Support.fatal_loss(self) -> Int? {
  if @is_qualified() { @branch_ids.size - @needed + 1 } else { none }
}

pub type Turn = qualifies | falls_short | stays

// What becomes of the wording when one branch ends up counting toward it, or doesn't.
pub fn Support.turn(self, branch_id: Str, will_count: Bool) -> Turn {
  if will_count {
    return if @hinges_on(branch_id) { :qualifies } else { :stays }
  }

  if @branch_ids.has(branch_id) and @has_none_to_spare() { :falls_short } else { :stays }
}

// What a new vote does for its branch. One that's `too_early` was held before the vote that
// decides. `rescinded` leaves it with no wording, whether this is the motion or was held before
// that.
pub type Outcome = tied | defeated | carried_again | too_early | moves | rescinded

pub fn outcome(votes: [Vote], vote: Vote) -> Outcome {
  claim (result is :tied) == (vote.in_favour == vote.against)
  claim (result is :defeated) == (vote.in_favour < vote.against)
  claim (result is :carried_again)
    == (vote.purpose is :adopt
      and vote.in_favour > vote.against
      and backed_wording(votes, vote.branch_id) == vote.wording_id)

  if vote.in_favour == vote.against { return :tied }
  if not vote.is_carried() { return :defeated }
  counted = counted_vote(votes, vote.branch_id)
  if vote.purpose is :rescind {
    return if counted is some(adoption) and vote.undoes(adoption) { :rescinded } else { :too_early }
  }

  if counted?.wording_id == vote.wording_id { return :carried_again }
  if last_carried(votes, vote.branch_id) is some(last) and last.is_after(vote) { return :too_early }
  if votes.any(it => it.undoes(vote)) { :rescinded } else { :moves }
}

// The entry to ask a secretary about, before their branch's votes of one day turn `votes` into
// `next`. It's the last that the branch carried that day, if the new ones would move it, since only
// they know whether the meeting took those after it.
pub fn overridden(votes: [Vote], next: [Vote], branch_id: Str, day: time.Date) -> Vote? {
  spec that_day = votes.filter(it => was_passed_by(it, branch_id) and it.held_on == day)
  spec is_moved = backed_wording(next, branch_id) != backed_wording(votes, branch_id)
  claim (result is none) == (not is_moved or that_day.is_empty())
  claim if result is some(last) {
    that_day.has(last) and that_day.all(it => it.entry <= last.entry)
  }

  if backed_wording(next, branch_id) == backed_wording(votes, branch_id) { return none }
  votes
    .filter(
      it => it.branch_id == branch_id and it.held_on == day and it.is_carried() and not it.is_struck
    )
    .max_by(it => it.entry)
}

// ## They come true
// Each lemma adds the votes, and counts again. None of this runs.

// Whether this vote carries the wording, later than any that its branch has carried so far, and
// later than it last rescinded this one.
spec fn is_adoption(votes: [Vote], adoption: Vote, wording_id: Str) -> Bool {
  adoption.wording_id == wording_id
    and was_carried_by(adoption, adoption.branch_id)
    and not is_rescinded(votes, adoption)
    and every vote in votes {
      if was_carried_by(vote, adoption.branch_id) {
        (vote.held_on, vote.entry) < (adoption.held_on, adoption.entry)
      }
    }
}

// Says that `next` is `votes` and some more, in which the `adopters` have carried the wording.
spec fn have_adopted(votes: [Vote], next: [Vote], adopters: [Text], wording_id: Str) -> Bool {
  is_record(votes)
    and (every vote in votes { next.has(vote) })
    and (every vote in next {
      votes.has(vote) or (adopters.has(vote.branch_id) and is_adoption(votes, vote, wording_id))
    })
    and every id in adopters {
      any vote in next {
        vote.branch_id == id and is_adoption(votes, vote, wording_id)
      }
    }
}

// "Any 2 of these branches": whichever branches adopt a wording, it's qualified exactly when as
// many of them are new to it as it was short. So it hinges on a branch just when that one would do.
pub proof fn adopting_qualifies(
  votes: [Vote],
  next: [Vote],
  adopters: [Text],
  wording_id: Str,
  branch_ids: [Text],
  needed: Size,
) {
  require have_adopted(votes, next, adopters, wording_id)

  spec before = Support { branch_ids: supporters(votes, branch_ids, wording_id), needed }
  spec after = Support { branch_ids: supporters(next, branch_ids, wording_id), needed }
  spec newcomers = branch_ids.count(id => adopters.has(id) and not before.branch_ids.has(id))
  claim after.is_qualified() == (newcomers >= before.shortfall())
  claim if adopters is [only] and branch_ids.count(id => id == only) == 1 {
    before.hinges_on(only) == (after.is_qualified() and not before.is_qualified())
  }

  wording_gains(votes, next, adopters, wording_id, branch_ids)
  count_same(
    branch_ids,
    id => adopters.has(id) and not before.branch_ids.has(id),
    id => adopters.has(id) and backed_wording(votes, id) != wording_id,
  )
}

// "Would leave B short of qualifying": a rival stops being qualified exactly when that's forecast.
pub proof fn leaving_disqualifies(
  votes: [Vote],
  next: [Vote],
  adopters: [Text],
  wording_id: Str,
  branch_ids: [Text],
  needed: Size,
  rival_id: Str,
) {
  require have_adopted(votes, next, adopters, wording_id) and rival_id != wording_id

  spec before = Support { branch_ids: supporters(votes, branch_ids, rival_id), needed }
  spec after = Support { branch_ids: supporters(next, branch_ids, rival_id), needed }
  spec leavers = before.branch_ids.count(id => adopters.has(id))
  spec has_fallen = before.is_qualified() and not after.is_qualified()
  claim has_fallen == (before.fatal_loss() is some(loss) and leavers >= loss)
  claim if leavers == 1 { has_fallen == before.has_none_to_spare() }

  rival_loses(votes, next, adopters, wording_id, branch_ids, rival_id)
}

// The vote form says that a vote moves its branch exactly when it will, however it's dated.
pub proof fn outcome_comes_true(votes: [Vote], vote: Vote, next: [Vote]) {
  require is_record(votes) and next == votes + [vote] and not vote.is_struck
  require every earlier in votes { earlier.entry < vote.entry }

  spec backed = backed_wording(votes, vote.branch_id)
  claim match outcome(votes, vote) {
    :moves =>
      backed != vote.wording_id and have_adopted(votes, next, [vote.branch_id], vote.wording_id)
    :rescinded => backed_wording(next, vote.branch_id) is none
    else => backed_wording(next, vote.branch_id) == backed
  }
}

// The form for minutes has only its own branch's votes. That's enough to say where the branch will
// end up, and so just which wordings will become qualified or fall short.
pub proof fn minutes_come_true(
  votes: [Vote],
  typed: [Vote],
  next: [Vote],
  own: [Vote],
  branch_id: Text,
  wording_id: Str,
  branch_ids: [Text],
  needed: Size,
) {
  require next == votes + typed and is_record(next) and typed.all(it => it.branch_id == branch_id)
  require own == votes.filter(it => it.branch_id == branch_id) + typed
  require branch_ids.count(id => id == branch_id) == 1

  spec backed = backed_wording(own, branch_id)
  spec before = Support { branch_ids: supporters(votes, branch_ids, wording_id), needed }
  spec after = Support { branch_ids: supporters(next, branch_ids, wording_id), needed }
  claim backed_wording(next, branch_id) == backed
  claim match before.turn(branch_id, will_count: backed == wording_id) {
    :qualifies => after.is_qualified() and not before.is_qualified()
    :falls_short => before.is_qualified() and not after.is_qualified()
    :stays => after.is_qualified() == before.is_qualified()
  }

  only_own_votes_matter(own, next, branch_id)
  prove every id in branch_ids {
    id == branch_id or backed_wording(next, id) == backed_wording(votes, id)
  } by {
    if id != branch_id { only_own_votes_matter(votes, next, id) }
  }

  one_branch_moves(votes, next, branch_id, wording_id, branch_ids)
}

proof fn only_own_votes_matter(part: [Vote], all: [Vote], branch_id: Str) {
  require is_record(all) and every vote in part { all.has(vote) }
  require every vote in all { vote.branch_id != branch_id or part.has(vote) }
  claim backed_wording(part, branch_id) == backed_wording(all, branch_id)
}

proof fn one_branch_moves(
  votes: [Vote],
  next: [Vote],
  branch_id: Text,
  wording_id: Str,
  branch_ids: [Text],
) {
  require every id in branch_ids {
    id == branch_id or backed_wording(next, id) == backed_wording(votes, id)
  }

  spec listings = branch_ids.count(id => id == branch_id)
  spec gained = if backed_wording(next, branch_id) == wording_id { listings } else { 0 }
  spec lost = if backed_wording(votes, branch_id) == wording_id { listings } else { 0 }
  claim supporters(next, branch_ids, wording_id).size
    == supporters(votes, branch_ids, wording_id).size + gained - lost

  if branch_ids.size > 0 {
    one_branch_moves(votes, next, branch_id, wording_id, branch_ids[1..])
  }
}

pub proof fn only_adopters_move(
  votes: [Vote],
  next: [Vote],
  adopters: [Text],
  wording_id: Str,
  branch_id: Text,
) {
  require have_adopted(votes, next, adopters, wording_id)
  claim if adopters.has(branch_id) {
    backed_wording(next, branch_id) == wording_id
  } else {
    backed_wording(next, branch_id) == backed_wording(votes, branch_id)
  }
}

proof fn wording_gains(
  votes: [Vote],
  next: [Vote],
  adopters: [Text],
  wording_id: Str,
  branch_ids: [Text],
) {
  require have_adopted(votes, next, adopters, wording_id)

  spec gained = branch_ids.count(id => adopters.has(id) and backed_wording(votes, id) != wording_id)
  claim supporters(next, branch_ids, wording_id).size
    == supporters(votes, branch_ids, wording_id).size + gained

  if branch_ids.size > 0 {
    only_adopters_move(votes, next, adopters, wording_id, branch_ids[0])
    wording_gains(votes, next, adopters, wording_id, branch_ids[1..])
  }
}

proof fn rival_loses(
  votes: [Vote],
  next: [Vote],
  adopters: [Text],
  wording_id: Str,
  branch_ids: [Text],
  rival_id: Str,
) {
  require have_adopted(votes, next, adopters, wording_id) and rival_id != wording_id

  spec backers = supporters(votes, branch_ids, rival_id)
  claim supporters(next, branch_ids, rival_id).size
    == backers.size - backers.count(id => adopters.has(id))

  if branch_ids.size > 0 {
    only_adopters_move(votes, next, adopters, wording_id, branch_ids[0])
    rival_loses(votes, next, adopters, wording_id, branch_ids[1..], rival_id)
  }
}
