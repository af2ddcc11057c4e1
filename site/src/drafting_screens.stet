// Where a secretary writes a resolution or a variation, or corrects one that nobody has voted on.
import calls { Seen }
import drafts
import editing { Draft }
import router
import ../../share/words { Words, comparable }
import ../../src/branches { Branch }
import ../../src/overview { Overview }
import ../../src/resolutions { Resolution, Wording }
import ../../src/votes { ShowOfHands }
import ../../src/wordings { Submission }
import ./layout { Field, Shell }
import ./order_question { OrderQuestion }
import ./phrases
import ./shown_text { Changes, CheckCode }
import ./typed_votes { forecast_vote }
import ./vote_form { ShowOfHandsFields, VoteConsequence }

const only_secretaries =
  "Only a branch secretary can propose a wording, and only until voting closes."

view ProposeScreen() at "/propose" in Shell {
  live found = await Server.overview.of_meeting(none)
  live listed = await Server.branches.list()

  <title>"Propose a resolution"</title>
  <h1>"Propose a resolution"</h1>
  if @found is some(found)
      and @listed.first_where(it => it.id == found.voting_for) is some(branch) {
    <ProposalForm key={branch.id} business={found} branch={branch}/>
  } else {
    <p class="empty">{only_secretaries}</p>
  }
}

// This form and the next keep a draft for each branch, since their secretary may be moved.
view ProposalForm(business: Overview, branch: Branch) {
  live schedule = business.meeting.schedule
  var draft = Draft<Submission>.blank()

  <div class="with-aside">
    <form
      class="card branch-draft"
      edits={edit @draft}
      key={business.meeting.id}
      on.submit={
        // allow(unchecked-edit): this view starts over if its branch changes
        added = await Server.wordings.propose(business.meeting.id, Seen.of(some(branch.id)), form)
        show(added.resolution_id, added.letter)
      }
    >
      <h2>"{branch.name}'s resolution"</h2>
      <WordsFields written={edit @draft.words} is_variation={false}/>
      <OwnVote text={@draft.words.text.text()} hands={edit @draft.minutes}/>
      <drafts.Autosave name="resolution for {branch.id}"/>
      <footer>
        <button type="button" on.click={router.push("/")}>"Cancel"</button>
        <button class="primary">"Propose it"</button>
      </footer>
    </form>
    <aside class="stack">
      <h2>"Is it already here?"</h2>
      <p>
        "To reach the {phrases.meeting_name(@schedule)}, the very same words have to be carried by "
        "{phrases.branch_count(@schedule.branches_needed)}. "
        "If another branch has raised the matter, adopt its wording or make a variation of it."
      </p>
      for resolution in business.resolutions {
        <a href="/resolutions/{resolution.id}">{resolution.title}</a>
      }
    </aside>
  </div>
}

view VaryScreen(id: Text, letter: Text) at "/resolutions/{id}/{letter}/vary" in Shell {
  live resolution = await Server.resolutions.one(id)
  live own_branch = @resolution.branches.first_where(it => it.id == @resolution.voting_for)

  <title>"Make a variation"</title>
  <hgroup><h1>"A variation of wording {letter}"</h1><p>{@resolution.title}</p></hgroup>
  match @resolution.wordings.first_where(it => it.letter == letter) {
    none => <p class="empty">"That wording has been withdrawn."</p>
    some(parent) if @own_branch is some(branch) => {
      <VariationForm key={branch.id} resolution={@resolution} parent={parent} branch={branch}/>
    }
    some(_) => <p class="empty">{only_secretaries}</p>
  }
}

view VariationForm(resolution: Resolution, parent: Wording, branch: Branch) {
  live decision = calls.deciding_on(parent.version)
  var draft = Draft<Submission>.blank()
    .preset((edit new) => new.words.text.set(parent.version.words.shown().text))
  live typed = @draft.words.text.text()
  live expected = forecast_vote(resolution, :new_variation, :adopt, @draft.minutes.value())

  <div class="with-aside">
    <form
      class="card branch-draft"
      edits={edit @draft}
      key={parent.id}
      on.submit={
        // allow(unchecked-edit): this view starts over if its branch changes
        added = await Server.wordings.vary(@decision.seen, Seen.of(some(branch.id)), form)
        show(resolution.id, added.letter)
      }
    >
      <h2>"{branch.name}'s variation"</h2>
      <WordsFields written={edit @draft.words} is_variation={true}/>
      <OwnVote text={@typed} hands={edit @draft.minutes}/>
      if @expected is some(expected) {
        <VoteConsequence expected={expected}/>
        <OrderQuestion forecast={expected.forecast}/>
      }
      <drafts.Autosave name="variation for {branch.id}"/>
      <footer>
        <button type="button" on.click={show(resolution.id, parent.letter)}>"Cancel"</button>
        <button class="primary">"Add the variation"</button>
      </footer>
    </form>
    <aside class="stack">
      <h2>"How it differs from {parent.letter}"</h2>
      if comparable(@typed) == comparable(parent.version.words.text) {
        <p class="empty">"So far these are the very same words."</p>
      } else {
        <Changes before={parent.version.words.text} after={@typed}/>
      }
      <p class="muted">
        "A variation starts with none of {parent.letter}'s support. Each branch has to carry the "
        "new words itself."
      </p>
    </aside>
  </div>
}

view CorrectScreen(id: Text, letter: Text) at "/resolutions/{id}/{letter}/edit" in Shell {
  live resolution = await Server.resolutions.one(id)

  <title>"Edit a wording"</title>
  <hgroup><h1>"Edit wording {letter}"</h1><p>{@resolution.title}</p></hgroup>
  match @resolution.wordings.first_where(it => it.letter == letter) {
    none => <p class="empty">"That wording has been withdrawn."</p>
    some(wording) => <CorrectionForm resolution_id={id} wording={wording}/>
  }
}

// The form stays if a vote fixes the wording meanwhile, so that what was typed can be copied.
view CorrectionForm(resolution_id: Str, wording: Wording) {
  var draft = Draft.of(wording.version.words.shown())

  <form
    class="card"
    edits={edit @draft}
    key={wording.id}
    on.submit={
      await Server.wordings.correct(wording.id, form)
      show(resolution_id, wording.letter)
    }
  >
    if not wording.may_edit {
      <p class="alert warning" role="status">
        "You can't edit this wording now. Only the branch that proposed it can, until it has a "
        "vote or a variation, or voting closes."
      </p>
    }
    <WordsFields written={edit @draft} is_variation={wording.parent_id is not none}/>
    <footer>
      <button type="button" on.click={show(resolution_id, wording.letter)}>"Cancel"</button>
      <button class="primary" disabled={not wording.may_edit}>"Save"</button>
    </footer>
  </form>
}

view WordsFields(edit written: Draft<Words>, is_variation: Bool) {
  <Field
    label={if is_variation { "What it changes, in a few words" } else { "Title" }}
    value={edit @written.title}
    required
    autocomplete="off"
  />
  <div>
    <label>
      "The exact words"
      <textarea
        class="motion"
        placeholder="WHEREAS… BE IT RESOLVED that…"
        value={edit @written.text}
        required
      ></textarea>
    </label>
  </div>
}

view OwnVote(text: Str, edit hands: Draft<ShowOfHands?>) {
  <label>
    <input type="checkbox" checked={edit @hands}/>"Our branch has voted on these words"
  </label>
  if @hands.is_on() {
    <ShowOfHandsFields
      held_on={edit @hands.held_on}
      in_favour={edit @hands.in_favour}
      against={edit @hands.against}
      note={edit @hands.note}
    />
    <small class="hint">
      <CheckCode text={text}/> ". "
      "Read the words over first. Once they have a vote, they can't be edited."
    </small>
  }
}

fn show(resolution_id: Str, letter: Str) {
  router.push("/resolutions/{resolution_id}?wording={letter}")
}
