// What a branch takes to its own meeting: all the business for the latest annual meeting, in full.
import server/backend { Now, User }
import ../share/tally { Support, Vote }
import ../share/words { Words, letter }
import ./access
import ./meetings { AnnualMeeting }
import ./state { State }

pub data Wording { key id: Text, letter: Text, words: Words, support: Support }

// `own_votes` are those of the reader's branch, from which the form for its minutes forecasts.
pub data Resolution { key id: Text, title: Text, wordings: List<Wording>, own_votes: List<Vote> }
pub data Paper { meeting: AnnualMeeting, resolutions: List<Resolution> }

// This is none until a meeting has been called.
export query latest(user: User, db: State, now: Now) -> Paper? {
  claim if succeeds and result is some(paper) {
    every shown in paper.resolutions {
      db.resolutions.row(shown.id)?.meeting_id == paper.meeting.id and is_faithful(db, shown)
    }
  }

  claim if succeeds and result is some(paper) {
    every id: Text {
      if db.resolutions.row(id)?.meeting_id == paper.meeting.id {
        any shown in paper.resolutions { shown.id == id }
      }
    }
  }

  id = try access.chosen_meeting_id(db, user, none)
  Paper {
    meeting: meetings.describe(id, access.meeting(db, user, id).schedule, now),
    resolutions: access.resolution_ids(db, user, id)
      .map(it => set_out(db, it, access.own_branch_id(db, user))),
  }
}

// Whether it has each of its wordings once, with the saved words and letter and the true count.
spec fn is_faithful(db: State, resolution: Resolution) -> Bool {
  (every shown in resolution.wordings {
    db.wordings.row(shown.id) is some(saved)
      and saved.resolution_id == resolution.id
      and shown.words == saved.words
      and shown.letter == letter(saved.number)
      and db.has_support(shown.id, shown.support)
  })
    and resolution.wordings.all_distinct(it => it.id)
    and every id: Text {
      if db.wordings.row(id)?.resolution_id == resolution.id {
        any shown in resolution.wordings { shown.id == id }
      }
    }
}

fn set_out(db: State, id: Str, own_branch: Text?) -> Resolution {
  claim result.id == id and is_faithful(db, result)

  family = db.count(id)
  Resolution {
    id,
    title: family[0].wording.words.shown_title(),
    wordings: family.map(counted => Wording {
      id: counted.id,
      letter: letter(counted.wording.number),
      words: counted.wording.words,
      support: counted.support,
    }),
    own_votes: db.votes_on(id).filter(it => it.branch_id == own_branch),
  }
}
