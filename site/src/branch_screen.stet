// Where one branch stands on the resolutions for the latest annual meeting.
import icons { Icon }
import ../../src/branches
import ../../src/closures { StatusChange }
import ../../src/overview { Summary }
import ./layout { Shell }
import ./marks { Signed }
import ./standings { ResolutionList, WithinReach }

view BranchScreen(id: Text) at "/branches/{id}" in Shell {
  live listing = await Server.branches.one(id)
  live business = await Server.overview.of_meeting(none)
  live history = await Server.closures.history(id)
  live resolutions = @business?.resolutions else []
  live carried = @resolutions.filter(it => has_carried(it, id))
  live others = @resolutions.filter(it => not has_carried(it, id))

  name = @listing.branch.name
  is_closed = @listing.status.is_closed

  <title>{name}</title>
  <header>
    <hgroup>
      <h1>{name}</h1>
      <p>
        if is_closed {
          "It's closed, and has no secretary."
        } else if @listing.secretaries.is_empty() {
          "It has no secretary."
        } else {
          "Its votes are recorded by {@listing.secretaries}."
        }
      </p>
    </hgroup>
    if @business is not none and not is_closed {
      <a class="button" href="/branches/{id}/paper"><Icon name={icons.printer}/>"Meeting paper"</a>
    }
    if @business?.voting_for == id {
      <a class="button primary" href="/branches/{id}/minutes">
        <Icon name={icons.vote}/>"Enter minutes"
      </a>
    }
  </header>
  if not @history.is_empty() { <History changes={@history}/> }
  if @business is some(business) and not is_closed {
    <WithinReach overview={business} branch_id={id} name={name}/>
  }
  <section class="carried">
    <h2>"Resolutions that it has carried"</h2>
    if @carried.is_empty() {
      <p class="empty">"It doesn't count toward any for this annual meeting."</p>
    }
    <ResolutionList resolutions={@carried} branch_id={id} name={name}/>
  </section>
  if not @others.is_empty() {
    <section class="others">
      <h2>"The other resolutions"</h2>
      <ResolutionList resolutions={@others} branch_id={id} name={name}/>
    </section>
  }
}

view History(changes: List<StatusChange>) {
  <section class="history">
    <h2>"Closings and reopenings"</h2>
    <ol>
      for change in changes {
        <li>
          <span>
            if change.is_closing { "Closed: " } else { "Reopened: " } {change.reason}
          </span>
          " " <small class="hint">"By " <Signed signature={change.signed}/></small>
        </li>
      }
    </ol>
  </section>
}

fn has_carried(resolution: Summary, branch_id: Str) -> Bool {
  resolution.standings.any(it => it.support.branch_ids.has(branch_id))
}
