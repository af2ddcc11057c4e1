// Where a secretary copies in all the votes of one branch meeting.
import calls { Seen }
import drafts
import editing { Draft }
import icons { Icon }
import router
import extra/sortable { Move, Sortable }
import widgets/toasts
import ../../share/words { Words }
import ../../src/account
import ../../src/branch_minutes { BranchMinutes, Line }
import ../../src/branches { Branch }
import ../../src/papers { Paper, Resolution, Wording }
import ./layout { Field, Shell }
import ./minutes_forecast { MinutesConsequences }
import ./order_question { OrderQuestion }
import ./shown_text { CheckCode, ShownText }
import ./typed_votes { forecast_minutes }

view MinutesScreen(id: Text) at "/branches/{id}/minutes" in Shell {
  live me = await Server.account.me()
  live listing = await Server.branches.one(id)
  live found = await Server.papers.latest()

  <title>"Enter minutes"</title>
  <hgroup>
    <h1>"{@listing.branch.name}'s minutes"</h1>
    <p>"Enter the motions in the order that they were taken. They're all saved together."</p>
  </hgroup>
  match @found {
    none => <p class="empty">"No annual meeting has been called yet."</p>
    some(_) if @listing.status.is_closed => <p class="empty">
      "{@listing.branch.name} is closed, so they can't be entered."
    </p>
    some(_) if @me.branch_id != id => <p class="empty">"Only its secretary can enter them."</p>
    some(paper) => <MinutesForm paper={paper} branch={@listing.branch}/>
  }
}

// The browser's work for each key grows with the fields that are drawn. So with more lines than
// this, those that have been filled in are folded until they're needed.
const most_unfolded = 25

// The form stays if voting closes meanwhile, so that what was typed isn't lost from view.
view MinutesForm(paper: Paper, branch: Branch) {
  var draft = Draft<BranchMinutes>.blank().preset((edit new) => new.lines.add().id.set(0))
  live ids = @draft.lines.filter_map(line => line.id.value())
  var current_id: Int? = none
  live expected = @draft.value().map(minutes => forecast_minutes(paper, branch.id, minutes))

  fn position(id: Int) -> Int {
    @ids.find(id) else panic("only a line that's drawn is named")
  }

  fn add_line() {
    id = Random.below(1 << 50)
    @draft.lines.add().id.set(id)
    @current_id = id
  }

  fn move_line(move: Move<Int>) {
    line = @draft.lines.remove(position(move.id))
    @draft.lines.insert(move.before.map(id => position(id)) else @draft.lines.size, line)
  }

  <form
    class="card branch-minutes"
    edits={edit @draft}
    key={paper.meeting.id}
    on.submit={
      // allow(unchecked-edit): the branch is the one in the address, which no refresh can change
      await Server.branch_minutes.record(paper.meeting.id, Seen.of(some(branch.id)), form)
      toasts.show("Your branch's minutes have been recorded.", kind: :success)
      router.push("/branches/{branch.id}")
    }
  >
    <Field label="Day of your meeting" type="date" value={edit @draft.held_on} required/>
    <Sortable
      items={@ids}
      id={id => id}
      name={id => "Line {(@ids.find(id) else 0) + 1}"}
      label="Lines"
      by_handle_only={true}
      on.move={move_line(value)}
    >
      view row(id) {
        index = @ids.find(id) else return
        <LineFields
          paper={paper}
          number={index + 1}
          line={edit @draft.lines[index]}
          may_fold={@ids.size > most_unfolded and @current_id != id}
          on.use={@current_id = id}
          on.remove={_ = @draft.lines.remove(position(id))}
        />
      }
    </Sortable>
    <div>
      <button type="button" disabled={@draft.lines.size >= 200} on.click={add_line()}>
        <Icon name={icons.plus}/>"Add a line"
      </button>
    </div>
    if paper.meeting.phase is not :open {
      <p class="alert warning" role="status">"Voting has closed, so these can't be recorded."</p>
    } else if not @ids.is_empty() {
      <MinutesConsequences branch_name={branch.name} expected={@expected}/>
      if @expected is some(expected) {
        for ending in expected.endings { <OrderQuestion forecast={ending.forecast}/> }
      }
    }
    <drafts.Autosave name="minutes"/>
    <footer>
      <button type="button" on.click={router.push("/branches/{branch.id}")}>"Cancel"</button>
      <button class="primary" disabled={paper.meeting.phase is not :open}>
        "Save the minutes"
      </button>
    </footer>
  </form>
}

// A wording, and what the form calls it.
data Choice { name: Text, words: Words }

fn name_of(resolution: Resolution, wording: Wording) -> Text {
  name = "{resolution.title}, {wording.letter}"
  if wording.letter == "A" { name } else { "{name}: {wording.words.shown_title()}" }
}

fn find_choice(paper: Paper, id: Str) -> Choice? {
  for resolution in paper.resolutions {
    for wording in resolution.wordings {
      if wording.id == id {
        return Choice { name: name_of(resolution, wording), words: wording.words }
      }
    }
  }

  none
}

view LineFields(
  paper: Paper,
  number: Int,
  edit line: Draft<Line>,
  may_fold: Bool,
  on.use,
  on.remove,
) {
  live chosen_id = Text(@line.wording_id.text())
  live chosen = find_choice(paper, @chosen_id)
  live fingerprint = @chosen?.words.fingerprint() else ""
  live is_folded = may_fold and @chosen is not none and @line.value() is not none

  <div
    class="line"
    id="line-{number}"
    role="group"
    aria-label="Line {number}"
    on.focusin={if not @is_folded { on.use() }}
  >
    <header>
      <h2>"Line {number}"</h2>
      if @is_folded {
        <button
          type="button"
          class="ghost small"
          aria-label="Change line {number}"
          on.click={on.use()}
        >
          "Change"
        </button>
      }
      <button
        type="button"
        class="ghost small"
        aria-label="Remove line {number}"
        on.click={on.remove()}
      >
        "Remove"
      </button>
    </header>
    <div>
      if @is_folded and @line.value() is some(typed) and @chosen is some(choice) {
        <p class="folded" tabindex="-1" form-part={edit @line.wording_id}>
          "To {typed.purpose.name} {choice.name}. {typed.in_favour}–{typed.against}. {typed.note}"
        </p>
      } else {
        <label>
          "Wording"
          <select
            value={edit @line.wording_id}
            on.change={@line.fingerprint.set(@fingerprint)}
            required
          >
            <option value="">"Choose a wording"</option>
            if @chosen is none and not @chosen_id.is_empty() {
              <option value={@chosen_id}>"A wording that has been withdrawn"</option>
            }
            for resolution in paper.resolutions {
              for wording in resolution.wordings {
                <option value={wording.id}>{name_of(resolution, wording)}</option>
              }
            }
          </select>
        </label>
      }
    </div>
    if @chosen is some(choice) {
      <div>
        <div class="quoted" tabindex="0"><ShownText text={choice.words.text}/></div>
        <small class="hint"><CheckCode text={choice.words.text}/></small>
      </div>
      if @line.fingerprint.text() != @fingerprint {
        <div class="stack" role="status">
          <p class="alert warning">
            "This wording has been edited since you chose it. Compare its check code with your paper's."
          </p>
          <button type="button" on.click={@line.fingerprint.set(@fingerprint)}>
            "We voted on these words"
          </button>
        </div>
      }
    }
    if not @is_folded { <VoteFields line={edit @line}/> }
  </div>
}

view VoteFields(edit line: Draft<Line>) {
  <div class="hands">
    <label>
      "Motion"
      <select value={edit @line.purpose}>
        <option value="adopt">"To adopt"</option>
        <option value="rescind">"To rescind"</option>
      </select>
    </label>
    <Field label="In favour" inputmode="numeric" value={edit @line.in_favour} required/>
    <Field label="Against" inputmode="numeric" value={edit @line.against} required/>
  </div>
  <Field label="Note (optional)" value={edit @line.note} autocomplete="off"/>
}
