// The wording that's selected in the family tree.
import calls
import icons { Icon }
import router
import widgets/dialog
import widgets/tabs
import ../../share/tally { Purpose }
import ../../src/resolutions { Resolution, Wording }
import ../../src/wordings
import ./marks { Letter }
import ./shown_text { Changes, ShownText }
import ./vote_form { VoteDialog }

table Reading | label: Str {
  words       | "The words"
  changes     | "What's different"
}

pub view WordingPanel(resolution: Resolution, wording: Wording) {
  live others = resolution.wordings.filter(other => other.id != wording.id)
  var reading = if wording.parent_id is none { Reading.words } else { Reading.changes }
  var voting_to: Purpose? = none

  <article class="card stack">
    <div class="wording-heading">
      <Letter letter={wording.letter}/>
      <hgroup>
        <h2>{wording.version.words.shown_title()}</h2>
        <p>"Proposed by {wording.proposer}"</p>
      </hgroup>
      if wording.is_voted_on {
        <span class="badge end"><Icon name={icons.lock}/>"Words fixed"</span>
      } else {
        <span class="badge end">"No votes yet"</span>
      }
    </div>
    if @others.is_empty() {
      <ShownText text={wording.version.words.text}/>
    } else {
      <tabs.Tabs
        id="reading"
        aria-label="Ways to read it"
        items={Reading.all}
        selected={@reading}
        on.select={@reading = value}
      >
        view label(tab) { {tab.label} }
      </tabs.Tabs>
      <tabs.Panel id="reading" class="stack">
        match @reading {
          :words => <ShownText text={wording.version.words.text}/>
          :changes => <Comparison wording={wording} others={@others}/>
        }
      </tabs.Panel>
    }
    if resolution.voting_for is not none {
      <div class="row">
        <button class="primary" on.click={@voting_to = :adopt}>
          <Icon name={icons.vote}/>"Record our vote"
        </button>
        <a class="button" href="/resolutions/{resolution.id}/{wording.letter}/vary">
          <Icon name={icons.git_branch}/>"Make a variation"
        </a>
        if has_carried(resolution, wording) {
          <button on.click={@voting_to = :rescind}>
            <Icon name={icons.undo_2}/>"Record a motion to rescind"
          </button>
        }
        if wording.may_edit {
          <a class="button ghost end" href="/resolutions/{resolution.id}/{wording.letter}/edit">
            "Edit"
          </a>
          <WithdrawButton resolution={resolution} wording={wording}/>
        }
      </div>
    }
    if @voting_to is some(purpose) {
      <VoteDialog
        resolution={resolution}
        wording={wording}
        purpose={purpose}
        on.close={@voting_to = none}
      />
    }
  </article>
}

// The reader's branch needn't count toward it now, since a motion can be from an earlier day.
fn has_carried(resolution: Resolution, wording: Wording) -> Bool {
  resolution.entries.any(it => {
    it.vote.branch_id == resolution.voting_for
      and it.vote.wording_id == wording.id
      and it.effect is :counted | :superseded | :rescinded
  })
}

view Comparison(wording: Wording, others: [Wording]) {
  var chosen_id: Text = wording.parent_id else ""

  base = others.first_where(other => other.id == @chosen_id) else others.first() else return

  <select aria-label="Compare with" value={base.id} on.change={@chosen_id = value}>
    for other in others {
      <option value={other.id}>
        "Compared with {other.letter}: {other.version.words.shown_title()}"
      </option>
    }
  </select>
  <Changes before={base.version.words.text} after={wording.version.words.text}/>
}

view WithdrawButton(resolution: Resolution, wording: Wording) {
  live decision = calls.deciding_on(wording.version)

  <button
    class="ghost"
    on.click={
      is_original = wording.parent_id is none
      question = if is_original {
        "Withdraw this resolution?"
      } else {
        "Withdraw wording {wording.letter}?"
      }
      if await dialog.confirm(question, accept: "Withdraw it", is_destructive: true) {
        await Server.wordings.withdraw(@decision.seen)
        if is_original {
          router.replace("/")
        } else {
          router.replace("/resolutions/{resolution.id}")
        }
      }
    }
  >
    "Withdraw"
  </button>
}
