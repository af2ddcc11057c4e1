// Which branches count toward a wording, and which could qualify it by adopting it.
import ../../src/branches { Branch }
import ../../src/resolutions { Effect, Resolution, Wording }
import ./marks { Letter }
import ./phrases
import ./prospects { Camp, backers_of, camps, outlook }

pub view SupportPanel(resolution: Resolution, wording: Wording) {
  live supporters = backers_of(resolution, wording)

  <aside class="stack">
    <div class="stack supporters">
      <h2>"Counting toward {wording.letter}"</h2>
      if @supporters.is_empty() {
        <p class="muted">"No branch counts toward these words."</p>
      } else {
        <ul class="names">
          for branch in @supporters { <li>{branch.name}</li> }
        </ul>
      }
    </div>
    <div class="stack prospects">
      match outlook(resolution, wording) {
        :qualified(spare) => {
          <h2>"It has qualified"</h2>
          <p class="outlook">{margin(resolution, spare)}</p>
          <a href="/agenda?meeting={resolution.meeting.id}">
            if wording.is_placed {
              "It's on the agenda"
            } else {
              "It hasn't been placed on the agenda"
            }
          </a>
        }
        :closed(shortfall) => {
          <h2>"It didn't qualify"</h2>
          <p class="outlook">
            "Voting has closed, and it's {phrases.branch_count(shortfall)} short."
          </p>
        }
        :too_few_branches => {
          <h2>"Who could qualify it"</h2>
          <p class="outlook">
            "Nobody yet, since the cooperative lists only {resolution.branches.size.with_noun("open branch", "open branches")}."
          </p>
        }
        :within_reach(shortfall) => <Prospects
          resolution={resolution}
          wording={wording}
          shortfall={shortfall}
        />
      }
    </div>
  </aside>
}

fn margin(resolution: Resolution, spare: Int) -> Text {
  if spare > 0 { return "It has {phrases.branch_count(spare)} to spare." }
  if resolution.meeting.phase is not :open { return "It has just the branches that it needs." }
  "It has none to spare. If one of these branches rescinds it or carries another wording, it falls short."
}

view Prospects(resolution: Resolution, wording: Wording, shortfall: Int) {
  <h2>"Who could qualify it"</h2>
  <p class="outlook">
    if shortfall == 1 {
      "Any one of these branches, by adopting it."
    } else {
      "Any {shortfall} of these branches, by adopting it."
    }
  </p>
  for camp in camps(resolution, wording) key (camp.rival else "") {
    <div class="camp">
      <CampHeading camp={camp}/>
      <ul class="names">
        for branch in camp.members {
          <li>
            {branch.name}
            match last_decision(resolution, wording, branch) {
              some(:defeated) => <small>" (defeated it)"</small>
              some(:rescinds) => <small>" (rescinded it)"</small>
              else => {}
            }
          </li>
        }
      </ul>
    </div>
  }
}

view CampHeading(camp: Camp) {
  <h3>
    if camp.rival is some(letter) {
      "Would leave " <Letter letter={letter}/>
    } else {
      "Not counting toward any wording"
    }
    if camp.fatal_loss is some(loss) {
      <span class="warning">
        " short of qualifying"
        if loss > 1 { ", if {loss} of them did" }
      </span>
    }
  </h3>
}

// What came of it the last time that this branch rescinded the wording, or voted on adopting it.
fn last_decision(resolution: Resolution, wording: Wording, branch: Branch) -> Effect? {
  decisions = resolution.entries.filter(it => {
    it.vote.branch_id == branch.id
      and it.vote.wording_id == wording.id
      and not it.vote.is_struck
      and (it.vote.purpose is :adopt or it.effect is :rescinds)
  })

  decisions.max_by(it => (it.vote.held_on, it.vote.entry))?.effect
}
