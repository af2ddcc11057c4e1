// What a branch's minutes will do, for its secretary to read before saving them.
import ../../share/tally { Vote }
import ../../share/words { for_showing }
import ../../src/branch_minutes { BranchMinutes }
import ../../src/branches { Branch }
import ../../src/papers { Paper, Resolution, Wording }
import ./order_question { OrderQuestion }

// `minutes` is none until all of the form has been filled in.
pub view Forecast(paper: Paper, branch: Branch, minutes: BranchMinutes?) {
  <div class="alert primary" role="status">
    if minutes is some(filled_in) {
      <ul class="forecast">
        for i, sentence in forecast(paper, branch, filled_in) key i { <li>{sentence}</li> }
      </ul>
    } else {
      <p class="forecast">"Fill in the day and every line to see what these minutes will do."</p>
    }
  </div>
  if minutes is some(filled_in) {
    typed = as_votes(filled_in, branch.id)
    for resolution in paper.resolutions {
      next = votes_after(resolution, typed)
      earlier =
        tally.overridden(resolution.own_votes, next, branch.id, filled_in.held_on) else continue
      wording = resolution.wordings.first_where(it => it.id == earlier.wording_id)
        else panic("a wording that has a vote is never withdrawn")
      <OrderQuestion title={resolution.title} letter={wording.letter} earlier={earlier}/>
    }
  }
}

fn forecast(paper: Paper, branch: Branch, minutes: BranchMinutes) -> List<Text> {
  typed = as_votes(minutes, branch.id)
  var named = List<Resolution>()
  for i, vote in typed {
    resolution = paper.resolutions.first_where(
      it => it.wordings.any(one => one.id == vote.wording_id)
    ) else return ["Line {i + 1} can't be saved, since its wording has been withdrawn."]
    if vote.purpose is :rescind and not tally.could_rescind(votes_after(resolution, typed), vote) {
      return [
        "Line {i + 1} can't be saved, since {branch.name} wasn't then counting toward that wording.",
      ]
    }

    if not named.any(it => it.id == resolution.id) { named.push(resolution) }
  }

  named.flat_map(it => ending(it, branch, votes_after(it, typed)))
}

// They're numbered so as to come after every saved vote.
fn as_votes(minutes: BranchMinutes, branch_id: Str) -> List<Vote> {
  List.filled_by(minutes.lines.size, i => {
    line = minutes.lines[i]
    Vote {
      entry: Int.max_value() - minutes.lines.size + i,
      branch_id,
      wording_id: line.wording_id,
      held_on: minutes.held_on,
      in_favour: line.in_favour,
      against: line.against,
      purpose: line.purpose,
    }
  })
}

// The branch's votes on the resolution, once those that were typed have been saved.
fn votes_after(resolution: Resolution, typed: [Vote]) -> List<Vote> {
  resolution.own_votes
    + typed.filter(vote => resolution.wordings.any(it => it.id == vote.wording_id))
}

fn ending(resolution: Resolution, branch: Branch, votes: [Vote]) -> List<Text> {
  title = "“{resolution.title}”"
  backed_id = tally.backed_wording(votes, branch.id)
  backed: read Wording? = resolution.wordings.first_where(it => it.id == backed_id)
  named = backed.map(it => "wording {it.letter}") else "no wording"

  // This name comes before a title, so an invisible character in it could reverse the title.
  name = for_showing(branch.name)
  var sentences: List<Text> = ["{name} will count toward {named} of {title}."]
  for wording in resolution.wordings {
    match wording.support.turn(branch.id, will_count: wording.id == backed_id) {
      :qualifies => sentences.push("Wording {wording.letter} of {title} will become qualified.")
      :falls_short => sentences.push("Wording {wording.letter} of {title} will fall short.")
      :stays => {}
    }
  }

  sentences
}
