// A meeting's resolutions, as they look from one branch, or from none.
import icons { Icon }
import ../../src/overview { Overview, Standing, Summary }
import ./marks { Letter, Meter, Verdict }
import ./phrases

// The wordings that a branch could qualify by itself. `name` is what to call the branch.
pub view WithinReach(overview: Overview, branch_id: Str, name: Str) {
  live has_any =
    overview.resolutions.any(it => it.standings.any(one => one.support.hinges_on(branch_id)))

  if overview.meeting.phase is not :open or not @has_any { return }
  <div class="within-reach">
    <h2><Icon name={icons.wheat}/>"Wordings that {name} could qualify"</h2>
    <ul>
      for resolution in overview.resolutions {
        for standing in resolution.standings if standing.support.hinges_on(branch_id) {
          <li>
            <Letter letter={standing.letter}/>
            <div>
              <a href="/resolutions/{resolution.id}?wording={standing.letter}">
                {resolution.title}
              </a>
              <small>"{label(standing)}. {cost_of_moving(resolution, branch_id)}"</small>
            </div>
          </li>
        }
      }
    </ul>
  </div>
}

fn cost_of_moving(resolution: Summary, branch_id: Str) -> Text {
  left = resolution.standings.first_where(it => it.support.branch_ids.has(branch_id))
    else return "It's one branch short."
  if left.support.turn(branch_id, will_count: false) is :falls_short {
    "Adopting it would leave {left.letter} short of qualifying."
  } else {
    "Adopting it would mean leaving {left.letter}."
  }
}

fn label(standing: Standing) -> Text {
  if standing.letter == "A" { "The original" } else { standing.title }
}

// Marks the wording of each resolution that the branch counts toward.
pub view ResolutionList(resolutions: [Summary], branch_id: Text?, name: Str) {
  <ul class="resolutions">
    for resolution in resolutions {
      counted = resolution.standings.sum(it => it.support.branch_ids.size)
      <li class="card">
        <div>
          <h2><a href="/resolutions/{resolution.id}">{resolution.title}</a></h2>
          <p class="muted">
            "From {resolution.proposer}. Carried in some form by {phrases.branch_count(counted)}."
          </p>
        </div>
        <div>
          for standing in resolution.standings {
            <a class="standing" href="/resolutions/{resolution.id}?wording={standing.letter}">
              <Letter letter={standing.letter}/>
              <span class="label">
                {label(standing)}
                if branch_id is some(id) and standing.support.branch_ids.has(id) {
                  " " <span class="ours">{name}</span>
                }
              </span>
              <span class="progress"><Meter support={standing.support}/></span>
              <span class="result">
                <Verdict support={standing.support} is_placed={standing.is_placed}/>
              </span>
            </a>
          }
        </div>
      </li>
    }
  </ul>
}
