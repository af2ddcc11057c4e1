// Works out what votes that have been typed will do, if they're saved. The form for a single vote
// and the form for minutes only put this into words.
import time
import ../../share/tally { Outcome, Purpose, Support, Turn, Vote }
import ../../src/branch_minutes { BranchMinutes }
import ../../src/papers { Paper }
import ../../src/resolutions { Resolution }
import ../../src/votes { ShowOfHands }

// ## One resolution

// What a vote is on. A new variation has no id until it's saved along with its vote.
pub type Subject = wording(id: Text) | new_variation

data TypedVote { subject: Subject, purpose: Purpose, in_favour: Int, against: Int }

// They're numbered so as to come after every saved vote.
fn as_votes(typed: [TypedVote], branch_id: Str, held_on: time.Date) -> List<Vote> {
  List.filled_by(typed.size, i => {
    TypedVote { subject, purpose, in_favour, against } = typed[i]
    wording_id = if subject is :wording(id) { id } else { "an id that no saved wording has" }
    entry = Int.max_value() - typed.size + i
    Vote { entry, branch_id, wording_id, held_on, in_favour, against, purpose }
  })
}

// A saved wording, which the two forms are sent in different types.
data Contender { id: Str, letter: Str, support: read Support }

// The entry that the secretary has to be asked about, and its wording's letter.
pub data Overridden { letter: Text, vote: Vote }

// Wordings are named by their letters, so `will_back` is none for a new variation too. `turns` has
// those that will become qualified or fall short.
pub data Forecast {
  title: Text,
  backs: Text?,
  will_back: Text?,
  turns: List<(Text, Turn)>,
  overridden: Overridden?,
}

pub fn Forecast.has_turn(self, turn: Turn) -> Bool { @turns.any(it => it.1 == turn) }

// `saved` and `typed` are one branch's votes on the resolution, and `typed` are all of one day.
fn forecast(title: Str, family: [Contender], saved: [Vote], typed: [Vote]) -> Forecast {
  require not typed.is_empty()

  Vote { branch_id, held_on, .. } = typed[0]
  next = saved + typed
  ending_id = tally.backed_wording(next, branch_id)
  Forecast {
    title,
    backs: letter_of(family, tally.backed_wording(saved, branch_id)),
    will_back: letter_of(family, ending_id),
    turns: family.filter_map(it => {
      turn = it.support.turn(branch_id, will_count: it.id == ending_id)
      if turn is :stays { none } else { some((Text(it.letter), turn)) }
    }),
    overridden: tally.overridden(saved, next, branch_id, held_on).map(vote => Overridden {
      letter: letter_of(family, vote.wording_id)
        else panic("a wording with a vote is never withdrawn"),
      vote,
    }),
  }
}

fn letter_of(family: [Contender], id: Text?) -> Text? {
  family.first_where(it => it.id == id).map(it => Text(it.letter))
}

// ## A single vote

// `outcome` is none for a motion to rescind that would be refused.
pub data VoteForecast { purpose: Purpose, outcome: Outcome?, forecast: Forecast }

// This is none until the vote has been filled in, or if the reader acts for no branch.
pub fn forecast_vote(
  resolution: Resolution,
  subject: Subject,
  purpose: Purpose,
  hands: ShowOfHands?,
) -> VoteForecast? {
  branch_id = try resolution.voting_for
  ShowOfHands { held_on, in_favour, against, .. } = try hands
  typed = as_votes([TypedVote { subject, purpose, in_favour, against }], branch_id, held_on)
  saved =
    resolution.entries.filter_map(it => if it.vote.branch_id == branch_id { it.vote } else { none })
  family =
    resolution.wordings.map(it => Contender { id: it.id, letter: it.letter, support: it.support })
  is_refused = purpose is :rescind and not tally.could_rescind(saved, typed[0])
  VoteForecast {
    purpose,
    outcome: if is_refused { none } else { tally.outcome(saved, typed[0]) },
    forecast: forecast(resolution.title, family, saved, typed),
  }
}

// ## Minutes

// Why a line would be refused, and its number.
pub type Refusal = withdrawn(line: Int) | not_counting(line: Int)

// `first_entry` orders these as the lines first name their resolutions.
pub data Ending { key resolution_id: Text, first_entry: Int, forecast: Forecast }

// `endings` are in the paper's order, and `refusal` is the first.
pub data MinutesForecast { endings: List<Ending>, refusal: Refusal? }

pub fn forecast_minutes(paper: Paper, branch_id: Str, minutes: BranchMinutes) -> MinutesForecast {
  lines = minutes.lines.map(it => TypedVote {
    subject: :wording(it.wording_id),
    purpose: it.purpose,
    in_favour: it.in_favour,
    against: it.against,
  })

  all = as_votes(lines, branch_id, minutes.held_on)
  endings = paper.resolutions.filter_map(resolution => {
    typed = all.filter(vote => is_on(resolution, vote))
    first = try typed.first()
    family =
      resolution.wordings.map(it => Contender { id: it.id, letter: it.letter, support: it.support })
    some(Ending {
      resolution_id: resolution.id,
      first_entry: first.entry,
      forecast: forecast(resolution.title, family, resolution.own_votes, typed),
    })
  })

  MinutesForecast { endings, refusal: first_refusal(paper, all) }
}

fn first_refusal(paper: Paper, typed: [Vote]) -> Refusal? {
  for i, vote in typed {
    resolution = paper.resolutions.first_where(it => is_on(it, vote)) else return :withdrawn(i + 1)
    if vote.purpose is :adopt { continue }
    next = resolution.own_votes + typed.filter(it => is_on(resolution, it))
    if not tally.could_rescind(next, vote) { return :not_counting(i + 1) }
  }

  none
}

fn is_on(resolution: papers.Resolution, vote: Vote) -> Bool {
  resolution.wordings.any(it => it.id == vote.wording_id)
}
