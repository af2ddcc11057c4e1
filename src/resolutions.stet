// What members read about resolutions.
import server/backend { Now, User }
import ../share/tally { Support }
import ../share/words { letter }
import ./access
import ./meetings { AnnualMeeting }
import ./state { State }
import ./wordings { Motion }

pub data Wording {
  key id: Text,
  letter: Text,
  motion: Motion,
  parent_id: Text?,
  proposer: Text,
  support: Support,
  is_voted_on: Bool,
  may_edit: Bool,
}

// The wordings are in the order of their letters, so the original is first.
pub data Resolution { id: Text, title: Text, meeting: AnnualMeeting, wordings: List<Wording> }

export query one(user: User, db: State, now: Now, id: Text) -> Resolution {
  meeting_id = access.resolution(db, user, id).meeting_id
  meeting = access.meeting(db, user, meeting_id)
  votes = db.votes_on(id)
  Resolution {
    id,
    title: db.title_of(id),
    meeting: meetings.describe(meeting_id, meeting.schedule, now),
    wordings: db.wordings_of(id).map(((wording_id, wording)) => Wording {
      id: wording_id,
      letter: letter(wording.number),
      motion: Motion(wording_id, wording),
      parent_id: wording.parent_id,
      proposer: db.branch_name(wording.branch_id),
      support: db.support(meeting, votes, wording_id),
      is_voted_on: db.is_voted_on(wording_id),
      may_edit: access.may_edit(db, user, wording_id, now),
    }),
  }
}
