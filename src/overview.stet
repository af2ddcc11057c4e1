// How all of one annual meeting's resolutions stand, without their texts or their votes.
import server/backend { Now, User }
import ../share/tally { Support }
import ../share/words { letter }
import ./access
import ./meetings { AnnualMeeting }
import ./state { State }

pub data Standing { key letter: Text, title: Text, support: Support, is_placed: Bool }
pub data Summary { key id: Text, title: Text, proposer: Text, standings: List<Standing> }

// `voting_for` is the branch that the reader may now act for.
pub data Overview { meeting: AnnualMeeting, resolutions: List<Summary>, voting_for: Text? }

// With no id, this is about the latest meeting, and is none until one has been called.
export query of_meeting(user: User, db: State, now: Now, meeting_id: Text?) -> Overview? {
  claim if succeeds and result is some(shown) {
    every summary in shown.resolutions { has_true_counts(db, summary) }
  }

  id = try access.chosen_meeting_id(db, user, meeting_id)
  meeting = access.meeting(db, user, id)
  Overview {
    meeting: meetings.describe(id, meeting.schedule, now),
    resolutions: access.resolution_ids(db, user, id).map(it => summarize(db, it)),
    voting_for: access.voting_for(db, user, id, now),
  }
}

spec fn has_true_counts(db: State, summary: Summary) -> Bool {
  every shown in summary.standings {
    any wording_id: Text {
      db.wordings.row(wording_id) is some(saved)
        and saved.resolution_id == summary.id
        and shown.letter == letter(saved.number)
        and db.has_support(wording_id, shown.support)
    }
  }
}

fn summarize(db: State, id: Str) -> Summary {
  claim result.id == id and has_true_counts(db, result)

  family = db.count(id)
  original = family[0].wording
  Summary {
    id,
    title: original.words.shown_title(),
    proposer: db.branch_name(original.branch_id),
    standings: family.map(counted => Standing {
      letter: letter(counted.wording.number),
      title: counted.wording.words.shown_title(),
      support: counted.support,
      is_placed: db.agenda.has(counted.id),
    }),
  }
}
