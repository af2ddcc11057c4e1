// Which branches count toward a wording, and which could qualify it by adopting it.
import ../../src/branches { Branch }
import ../../src/resolutions { Resolution, Wording }
import ./marks { Letter }
import ./phrases

pub view SupportPanel(resolution: Resolution, wording: Wording) {
  live supporters = backers_of(resolution, wording)

  <aside class="stack">
    <div class="stack supporters">
      <h2>"Counting toward {wording.letter}"</h2>
      if @supporters.is_empty() {
        <p class="muted">"No branch counts toward these words."</p>
      } else {
        <ul class="names">
          for branch in @supporters { <li>{branch.name}</li> }
        </ul>
      }
    </div>
    <div class="stack prospects">
      if wording.support.is_qualified() {
        <h2>"It has qualified"</h2>
        <p class="outlook">{margin(resolution, wording)}</p>
        <a href="/agenda?meeting={resolution.meeting.id}">
          if wording.is_placed {
            "It's on the agenda"
          } else {
            "It hasn't been placed on the agenda"
          }
        </a>
      } else if resolution.meeting.phase is :open {
        <Prospects resolution={resolution} wording={wording}/>
      } else {
        <h2>"It didn't qualify"</h2>
        <p class="outlook">
          "Voting has closed, and it's {phrases.branch_count(wording.support.shortfall())} short."
        </p>
      }
    </div>
  </aside>
}

fn margin(resolution: Resolution, wording: Wording) -> Text {
  spare = wording.support.branch_ids.size - wording.support.needed
  if spare > 0 { return "It has {phrases.branch_count(spare)} to spare." }
  if resolution.meeting.phase is not :open { return "It has just the branches that it needs." }
  "It has none to spare. If one of these branches carries another wording, it falls short."
}

view Prospects(resolution: Resolution, wording: Wording) {
  live shortfall = wording.support.shortfall()
  live uncommitted = resolution.branches.filter(branch => {
    not resolution.wordings.any(it => it.support.branch_ids.has(branch.id))
  })

  <h2>"Who could qualify it"</h2>
  if resolution.branches.size < wording.support.needed {
    <p class="outlook">
      "Nobody yet, since the cooperative lists only {phrases.branch_count(resolution.branches.size)}."
    </p>
    return
  }
  <p class="outlook">
    if @shortfall == 1 {
      "Any one of these branches, by adopting it."
    } else {
      "Any {@shortfall} of these branches, by adopting it."
    }
  </p>
  if not @uncommitted.is_empty() {
    <Camp resolution={resolution} wording={wording} members={@uncommitted}>
      "Not counting toward any wording"
    </Camp>
  }
  for rival in resolution.wordings
      if rival.id != wording.id and not rival.support.branch_ids.is_empty() {
    <Camp resolution={resolution} wording={wording} members={backers_of(resolution, rival)}>
      "Would leave "
      <Letter letter={rival.letter}/>
      if rival.support.has_none_to_spare() { <span class="warning">" short of qualifying"</span> }
    </Camp>
  }
}

// The branches that stand in the same place. Its children say where that is.
view Camp(resolution: Resolution, wording: Wording, members: [Branch], children: view()) {
  <div class="camp">
    <h3>children()</h3>
    <ul class="names">
      for branch in members {
        <li>
          {branch.name}
          if has_defeated(resolution, wording, branch) { <small>" (defeated it)"</small> }
        </li>
      }
    </ul>
  </div>
}

fn backers_of(resolution: Resolution, wording: Wording) -> List<Branch> {
  resolution.branches.filter(branch => wording.support.branch_ids.has(branch.id))
}

// Whether the wording was lost the last time that this branch voted on it.
fn has_defeated(resolution: Resolution, wording: Wording, branch: Branch) -> Bool {
  votes = resolution.entries.map(entry => entry.vote).filter(vote => {
    vote.branch_id == branch.id and vote.wording_id == wording.id and not vote.is_struck
  })

  votes.max_by(vote => (vote.held_on, vote.entry)) is some(last) and not last.is_carried()
}
