// The paper that a branch prints for its own meeting, with a place to write down each vote.
import icons { Icon }
import locale
import ../../src/branches { Branch }
import ../../src/papers { Paper, Resolution, Wording }
import ./layout { Shell }
import ./marks { Letter }
import ./phrases
import ./shown_text { CheckCode, ShownText }

view PaperScreen(id: Text) at "/branches/{id}/paper" in Shell {
  live listing = await Server.branches.one(id)
  live found = await Server.papers.latest()

  <title>"{@listing.branch.name}'s paper"</title>
  if @listing.status.is_closed {
    <h1>"The paper for a branch meeting"</h1>
    <p class="empty">"{@listing.branch.name} is closed, so it has no paper."</p>
    return
  }
  <header class="screen-only">
    <hgroup>
      <h1>"The paper for a branch meeting"</h1>
      <p>"Untick a wording to leave it off the printout."</p>
    </hgroup>
    <button class="primary" on.click={Window.print()}><Icon name={icons.printer}/>"Print"</button>
  </header>
  if @found is some(found) {
    <Sheets paper={found} branch={@listing.branch}/>
  } else {
    <p class="empty">"No annual meeting has been called yet."</p>
  }
}

view Sheets(paper: Paper, branch: Branch) {
  live schedule = paper.meeting.schedule
  var left_off = Set<Text>()

  <article class="card paper">
    <hgroup>
      <h2>"{branch.name}: resolutions for the {phrases.meeting_name(@schedule)}"</h2>
      <p>
        "Closing day: {locale.date(@schedule.closes_on, :long)}. "
        "Counts as of {locale.date(paper.meeting.today, :long)}."
      </p>
    </hgroup>
    if paper.resolutions.is_empty() {
      <p class="empty">"No branch has brought a resolution to this meeting."</p>
    }
    for resolution in paper.resolutions {
      <div
        class="resolution"
        class.screen-only={resolution.wordings.all(it => @left_off.has(it.id))}
      >
        <h3>{resolution.title}</h3>
        for wording in resolution.wordings {
          <div class="wording" class.left-off={@left_off.has(wording.id)}>
            <header>
              <h4><Letter letter={wording.letter}/> " {wording.words.shown_title()}"</h4>
              <label class="screen-only">
                <input
                  type="checkbox"
                  aria-label="Include {resolution.title}, wording {wording.letter}"
                  checked={not @left_off.has(wording.id)}
                  on.change={
                    _ = if checked {
                      @left_off.swap_remove(wording.id)
                    } else {
                      @left_off.add(wording.id)
                    }
                  }
                />
                "Include"
              </label>
            </header>
            <Ballot
              resolution={resolution}
              wording={wording}
              branch={branch}
              is_open={paper.meeting.phase is :open}
            />
          </div>
        }
      </div>
    }
  </article>
}

view Ballot(resolution: Resolution, wording: Wording, branch: Branch, is_open: Bool) {
  support = wording.support

  <p class="standing">
    <span class="count">"{support.branch_ids.size} of {support.needed}"</span> " branches. "
    if support.branch_ids.has(branch.id) {
      <strong>"{branch.name} counts toward this wording."</strong>
    } else if is_open and support.hinges_on(branch.id) {
      <strong>"{branch.name} would qualify this wording by adopting it."</strong>
      for rival in resolution.wordings {
        if rival.support.turn(branch.id, will_count: false) is :falls_short {
          " That would leave {rival.letter} short of qualifying."
        }
      }
    }
  </p>
  <ShownText text={wording.words.text}/>
  <div class="boxes">
    <span class="blank">"For"</span>
    <span class="blank">"Against"</span>
    <CheckCode text={wording.words.text}/>
  </div>
}
