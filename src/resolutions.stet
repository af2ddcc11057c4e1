// What members read about resolutions.
import fields
import json { Json }
import server/backend { Now, User }
import ../share/tally { Support, Vote }
import ../share/words { letter }
import ./access
import ./branches { Branch }
import ./meetings { AnnualMeeting }
import ./signatures { Signature }
import ./state { Counted, Meeting, State }
import ./wordings { WordingVersion }

pub data Wording {
  key id: Text,
  letter: Text,
  version: WordingVersion,
  parent_id: Text?,
  proposer: Text,
  support: Support,
  is_placed: Bool,
  is_voted_on: Bool,
  may_edit: Bool,
}

pub Wording is Json { version as "motion" }  // the name that open pages read it by

// What a vote counts for now. One that was carried is superseded once its branch carries another,
// unless it was `rescinded` first. A carried motion to rescind either `rescinds` or has
// `no_effect`. One that's `branch_closed` would otherwise be counted.
pub type Effect =
  | counted
  | branch_closed
  | superseded
  | rescinded
  | rescinds
  | no_effect
  | defeated
  | struck

// `strike` says who struck the vote out, and why.
pub data Entry {
  vote: Vote,
  branch: Text,
  letter: Text,
  effect: Effect,
  note: Text,
  recorded: Signature,
  strike: (Signature, Text)?,
  may_strike: Bool,
}

pub Entry is fields.Fields

// The original wording is first, and so is the latest vote. `voting_for` is the branch that the
// reader may now act for. `branches` leaves out those that are closed for its meeting.
pub data Resolution {
  id: Text,
  title: Text,
  meeting: AnnualMeeting,
  branches: List<Branch>,
  wordings: List<Wording>,
  entries: List<Entry>,
  voting_for: Text?,
}

export query one(user: User, db: State, now: Now, id: Text) -> Resolution {
  claim if db.resolutions.row(id) is some(saved) and db.meetings.row(saved.meeting_id) is not none {
    succeeds and (result.meeting.phase is :open) == db.is_open(saved.meeting_id, now)
  }

  claim if succeeds {
    every shown in result.wordings {
      db.wordings.row(shown.id) is some(saved)
        and saved.resolution_id == id
        and shown.version == WordingVersion { id: shown.id, words: saved.words }
        and shown.parent_id == saved.parent_id
        and db.has_support(shown.id, shown.support)
    }
  }

  claim if succeeds {
    every wording_id: Text {
      if db.wordings.row(wording_id)?.resolution_id == id {
        any shown in result.wordings { shown.id == wording_id }
      }
    }
  }

  claim if succeeds {
    branches.are_all_open(db, result.branches, result.meeting.schedule.held_on)
  }

  claim if succeeds { result.wordings.all_distinct(it => it.id) }
  claim if succeeds { result.entries.all(it => names_its_signers(db, it)) }

  meeting_id = access.resolution(db, user, id).meeting_id
  meeting = access.meeting(db, user, meeting_id)
  Resolution {
    id,
    title: db.title_of(id),
    meeting: meetings.describe(meeting_id, meeting.schedule, now),
    branches: branches.all(db, user).filter(it => not db.is_closed_for(it.id, meeting)),
    wordings: family_of(db, user, now, id),
    entries: record_of(db, user, now, id, meeting),
    voting_for: access.voting_for(db, user, meeting_id, now),
  }
}

spec fn names_its_signers(db: State, shown: Entry) -> Bool {
  saved = db.entries.row(shown.vote.entry) else return false
  shown.recorded.shows(saved.recorded) and match saved.strike {
    some(strike) => shown.strike is some((signed, _)) and signed.shows(strike.signed)
    none => shown.strike is none
  }
}

fn family_of(db: State, user: User, now: Moment, resolution_id: Str) -> List<Wording> {
  db.count(resolution_id).map((Counted { id, wording, support }) => Wording {
    id,
    letter: letter(wording.number),
    version: WordingVersion(id, wording),
    parent_id: wording.parent_id,
    proposer: db.branch_name(wording.branch_id),
    support,
    is_placed: db.agenda.has(id),
    is_voted_on: db.is_voted_on(id),
    may_edit: access.may_edit(db, user, id, now),
  })
}

fn record_of(
  db: State,
  user: User,
  now: Moment,
  resolution_id: Str,
  meeting: Meeting,
) -> List<Entry> {
  claim if succeeds { result.all(it => names_its_signers(db, it)) }

  rows = db.entries_on(resolution_id)
  effects = effects_of(rows.map(((number, entry)) => entry.vote(number)))
  entries = List.filled_by(rows.size, i => {
    (number, entry) = rows[i]
    Entry {
      vote: entry.vote(number),
      branch: db.branch_name(entry.branch_id),
      letter: letter(access.wording(db, user, entry.wording_id).number),
      effect: match effects[i] {
        :counted if db.is_closed_for(entry.branch_id, meeting) => :branch_closed
        else => effects[i]
      },
      note: entry.hands.note,
      recorded: Signature(db, entry.recorded),
      strike: entry.strike.map(strike => (Signature(db, strike.signed), Text(strike.reason))),
      may_strike: access.may_strike(db, user, number, now),
    }
  })

  prove every shown in entries { names_its_signers(db, shown) }
  entries.sorted_by(entry => (entry.vote.held_on, entry.vote.entry)).reversed()
}

fn effects_of(votes: [Vote]) -> List<Effect> {
  claim result.size == votes.size
  claim every i, vote in votes {
    (result[i] is :counted) == (tally.counted_vote(votes, vote.branch_id) == vote)
      and (result[i] is :struck) == vote.is_struck
      and (result[i] is :defeated) == (not vote.is_struck and vote.in_favour <= vote.against)
  }

  var counted = Map<Text, Vote?>()
  for done, vote in votes {
    invariant every id, latest in counted { latest == tally.counted_vote(votes, id) }
    invariant every earlier in votes[..done] { counted.has(earlier.branch_id) }

    if not counted.has(vote.branch_id) {
      counted[vote.branch_id] = tally.counted_vote(votes, vote.branch_id)
    }
  }

  paired = tally.rescinded_pairs(votes)
  votes.map(vote => {
    if vote.is_struck { return Effect.struck }
    if not vote.is_carried() { return :defeated }
    if counted.get(vote.branch_id) is some(latest) and latest == vote { return :counted }
    match vote.purpose {
      :adopt => if paired.has(vote.entry) { :rescinded } else { :superseded }
      :rescind => if paired.has(vote.entry) { :rescinds } else { :no_effect }
    }
  })
}
