// Counts the votes on one resolution. Support is never saved: it's worked out from the votes each
// time, so it can't drift from them. Nothing here knows which wording is a variation of which, so
// support has no way to pass between them.
//
// The main rule is `counted_vote`. forecasts.stet has what further votes would do.
part forecasts

import time

// What a motion would do with its wording.
pub type Purpose = adopt | rescind

// One branch's vote on one wording. `entry` goes up with each vote that's recorded.
pub data Vote {
  entry: Int,
  branch_id: Text,
  wording_id: Text,
  held_on: time.Date,
  in_favour: Int,
  against: Int,
  is_struck: Bool = false,
  purpose: Purpose = :adopt,
}

pub fn Vote.is_carried(self) -> Bool { @in_favour > @against }

// Minutes can be entered late, so the day that the branch met matters more than the order of entry.
pub fn Vote.is_after(self, other: Vote) -> Bool {
  @held_on > other.held_on or (@held_on == other.held_on and @entry > other.entry)
}

// Whether this is a carried motion to rescind what that vote adopted.
pub fn Vote.undoes(self, adoption: Vote) -> Bool {
  @purpose is :rescind
    and not @is_struck
    and @is_carried()
    and @branch_id == adoption.branch_id
    and @wording_id == adoption.wording_id
    and @is_after(adoption)
}

// The claims use these, and not the functions above, so that they'd notice a slip in those.
spec fn was_passed_by(vote: Vote, branch_id: Str) -> Bool {
  vote.branch_id == branch_id and vote.in_favour > vote.against and not vote.is_struck
}

spec fn was_carried_by(vote: Vote, branch_id: Str) -> Bool {
  vote.purpose is :adopt and was_passed_by(vote, branch_id)
}

spec fn is_rescinded(votes: [Vote], adoption: Vote) -> Bool {
  any vote in votes {
    vote.purpose is :rescind
      and was_passed_by(vote, adoption.branch_id)
      and vote.wording_id == adoption.wording_id
      and (vote.held_on, vote.entry) > (adoption.held_on, adoption.entry)
  }
}

// ## What a branch counts toward

// The vote by which a branch most recently carried a wording, or none if it has carried none.
pub fn last_carried(votes: [Vote], branch_id: Str) -> Vote? {
  claim (result is none) == (every vote in votes { not was_carried_by(vote, branch_id) })
  claim if result is some(counted) { votes.has(counted) and was_carried_by(counted, branch_id) }
  claim if result is some(counted) {
    every vote in votes {
      if was_carried_by(vote, branch_id) {
        (vote.held_on, vote.entry) <= (counted.held_on, counted.entry)
      }
    }
  }

  var latest: Vote? = none
  for vote in votes {
    if vote.branch_id != branch_id or vote.is_struck or not vote.is_carried() { continue }
    if vote.purpose is :rescind { continue }
    if latest is some(so_far) and so_far.is_after(vote) { continue }
    latest = vote
  }

  latest
}

// The vote by which a branch counts toward a wording. If that's rescinded, no earlier one counts.
pub fn counted_vote(votes: [Vote], branch_id: Str) -> Vote? {
  claim if last_carried(votes, branch_id) is some(last) and not is_rescinded(votes, last) {
    result == last
  } else {
    result is none
  }

  last = try last_carried(votes, branch_id)
  if votes.any(it => it.undoes(last)) { none } else { last }
}

// The id of the one wording that a branch counts toward.
pub fn backed_wording(votes: [Vote], branch_id: Str) -> Text? {
  counted_vote(votes, branch_id)?.wording_id
}

// ## A wording's support

// The branches that count toward a wording, in the order that they're given. The proofs go by this,
// and the server gets the same answer from `stances`.
pub fn supporters(votes: [Vote], branch_ids: [Text], wording_id: Str) -> List<Text> {
  claim result == branch_ids.filter(id => counted_vote(votes, id)?.wording_id == wording_id)

  // No branch's name is ever put to words that it didn't carry itself.
  claim every id in result {
    any vote in votes { vote.wording_id == wording_id and was_carried_by(vote, id) }
  }

  branch_ids.filter(id => backed_wording(votes, id) == wording_id)
}

pub proof fn no_branch_counts_twice(votes: [Vote], branch_ids: [Text], one: Str, other: Str) {
  claim every id in supporters(votes, branch_ids, one) {
    one == other or not supporters(votes, branch_ids, other).has(id)
  }
}

pub data Stance { branch_id: Text, wording_id: Text? }

// What each branch counts toward, so that the votes aren't read again for each wording.
pub fn stances(votes: [Vote], branch_ids: [Text]) -> List<Stance> {
  claim every id: Text { behind(result, id) == supporters(votes, branch_ids, id) }

  all = branch_ids.map(id => Stance { branch_id: id, wording_id: backed_wording(votes, id) })
  prove every id: Text { behind(all, id) == supporters(votes, branch_ids, id) } by {
    stances_agree(all, votes, branch_ids, id)
  }

  all
}

pub fn behind(all: [Stance], wording_id: Str) -> List<Text> {
  all.filter(it => it.wording_id == wording_id).map(it => it.branch_id)
}

proof fn stances_agree(all: [Stance], votes: [Vote], branch_ids: [Text], wording_id: Str) {
  require all.size == branch_ids.size
  require every i, it in all {
    it.branch_id == branch_ids[i] and it.wording_id == backed_wording(votes, branch_ids[i])
  }

  claim all.filter(it => it.wording_id == wording_id).map(it => it.branch_id)
    == branch_ids.filter(id => backed_wording(votes, id) == wording_id)

  if all.size > 0 { stances_agree(all[1..], votes, branch_ids[1..], wording_id) }
}

// The branches that count toward a wording, and how many it takes to qualify.
pub data Support { branch_ids: List<Text>, needed: Size }

pub fn Support.is_qualified(self) -> Bool { @branch_ids.size >= @needed }

// How many more branches have to adopt the wording.
pub fn Support.shortfall(self) -> Int { max(0, @needed - @branch_ids.size) }

// ## Motions to rescind

// No two votes share an entry number, since that's their key in the record.
spec fn is_record(votes: [Vote]) -> Bool {
  every one in votes {
    every other in votes { one.entry != other.entry or one == other }
  }
}

// Whether this vote carried the motion's wording before it, with nothing in between to take it
// away.
pub spec fn stands_until(votes: [Vote], adoption: Vote, motion: Vote) -> Bool {
  was_carried_by(adoption, motion.branch_id)
    and adoption.wording_id == motion.wording_id
    and (adoption.held_on, adoption.entry) < (motion.held_on, motion.entry)
    and every vote in votes {
      if was_passed_by(vote, motion.branch_id)
          and (adoption.held_on, adoption.entry) < (vote.held_on, vote.entry)
          and (vote.held_on, vote.entry) < (motion.held_on, motion.entry) {
        vote.purpose is :rescind and vote.wording_id != motion.wording_id
      }
    }
}

// Whether the motion's branch counted toward its wording on its day, after that day's earlier
// votes.
pub fn could_rescind(votes: [Vote], motion: Vote) -> Bool {
  claim if is_record(votes) {
    result == any adoption in votes { stands_until(votes, adoption, motion) }
  }

  backed_wording(votes.filter(it => motion.is_after(it)), motion.branch_id) == motion.wording_id
}

// The entry numbers of each motion to rescind that had an effect, and of the vote that it undid.
// This goes through the votes once, where asking `could_rescind` of each would be too slow.
pub fn rescinded_pairs(votes: [Vote]) -> Set<Int> {
  var counted = Map<Text, Vote>(), paired = Set<Int>()
  for vote in votes.sorted_by(it => (it.held_on, it.entry)) {
    if vote.is_struck or not vote.is_carried() { continue }
    if vote.purpose is :adopt {
      counted[vote.branch_id] = vote
    } else if counted.get(vote.branch_id) is some(adoption) and vote.undoes(adoption) {
      _ = paired.add(adoption.entry)
      _ = paired.add(vote.entry)
      _ = counted.swap_remove(vote.branch_id)
    }
  }

  paired
}
