// Where a secretary copies a vote from their minutes, and sees what it will do before it's saved.
import calls { Seen }
import editing { Draft }
import time
import widgets/dialog
import widgets/toasts
import ../../share/tally { Purpose }
import ../../src/resolutions { Resolution, Wording }
import ../../src/votes { Hands, ShowOfHands, Remark }
import ./layout { Field }
import ./order_question { OrderQuestion }
import ./shown_text { CheckCode, ShownText }
import ./typed_votes { VoteForecast, forecast_vote }

pub view VoteDialog(resolution: Resolution, wording: Wording, purpose: Purpose, on.close) {
  live decision = calls.deciding_on(wording.version)
  var opened_for = resolution.voting_for
  var draft = Draft<ShowOfHands>.blank()
  live expected = forecast_vote(resolution, :wording(wording.id), purpose, @draft.value())

  // What was typed is one branch's vote, so it mustn't be there to send as another's.
  task close_if_moved {
    run while resolution.voting_for is not none and resolution.voting_for != @opened_for

    toasts.show("You're now the secretary of another branch, so the form has been closed.")

    // A form that goes in the same draw as new data has its text quoted, even in the next dialog.
    await sleep(1ms)
    await on.close()
  }

  <dialog.Dialog class="roomy" aria-label="Your branch's vote" on.close={on.close()}>
    <h2>
      match purpose {
        :adopt => "Your branch's vote on wording {wording.letter}"
        :rescind => "Your branch's motion to rescind wording {wording.letter}"
      }
    </h2>
    <form
      edits={edit @draft}
      key={"{@opened_for else ""} {wording.id} {purpose.name}"}
      on.submit={
        // allow(unchecked-edit): no refresh can change the branch that this was opened for
        await Server.votes.record(@decision.seen, Seen.of(@opened_for), form, purpose: purpose)
        toasts.show("Your branch's vote has been recorded.", kind: :success)
        on.close()
      }
    >
      <div class="quoted" tabindex="0"><ShownText text={wording.version.words.text}/></div>
      <small class="hint">
        <CheckCode text={wording.version.words.text}/> ". "
        match purpose {
          :adopt => "If your meeting changed even one word, record a variation instead."
          :rescind => "Those in favour are those who voted to rescind it."
        }
      </small>
      <ShowOfHandsFields
        held_on={edit @draft.held_on}
        in_favour={edit @draft.in_favour}
        against={edit @draft.against}
        note={edit @draft.note}
      />
      if @expected is some(expected) {
        <VoteConsequence expected={expected}/>
        <OrderQuestion forecast={expected.forecast}/>
      }
      if resolution.meeting.phase is not :open {
        <p class="alert warning" role="status">"Voting has closed, so this can't be recorded."</p>
      } else if resolution.voting_for is none {
        <p class="alert warning" role="status">"You're no longer a branch secretary."</p>
      }
      <footer>
        <button type="button" on.click={on.close()}>"Cancel"</button>
        <button class="primary" disabled={resolution.voting_for is none}>"Record the vote"</button>
      </footer>
    </form>
  </dialog.Dialog>
}

// The day has no default, since it decides which of a branch's votes counts.
pub view ShowOfHandsFields(
  edit held_on: Draft<time.Date>,
  edit in_favour: Draft<Hands>,
  edit against: Draft<Hands>,
  edit note: Draft<Remark>,
) {
  <div class="show-of-hands">
    <Field label="Day of your meeting" type="date" value={edit @held_on} required/>
    <Field label="In favour" inputmode="numeric" value={edit @in_favour} required/>
    <Field label="Against" inputmode="numeric" value={edit @against} required/>
  </div>
  <Field
    label="Note (optional)"
    placeholder="Who moved and seconded it, or the page of your minutes"
    value={edit @note}
  />
}

pub view VoteConsequence(expected: VoteForecast) {
  <p class="alert primary consequence" role="status">{sentence(expected)}</p>
}

fn sentence(expected: VoteForecast) -> Text {
  VoteForecast { purpose, outcome, forecast } = expected
  stays = forecast.backs.map(letter => "Your branch still counts toward {letter}.")
    else "Your branch won't count toward any wording."

  cost = if forecast.has_turn(:falls_short) { ", which will no longer be qualified" } else { "" }
  leaves = forecast.backs.map(letter => " It leaves {letter}{cost}.") else ""
  gain = if forecast.has_turn(:qualifies) { ", which qualifies them" } else { "" }
  match outcome {
    none =>
      "Your branch wasn't counting toward these words on that day, so it couldn't rescind them."
    some(:tied) => "A tie is a defeat. {stays}"
    some(:defeated) => "Defeated. {stays}"
    some(:carried_again) => "Carried again. {stays}"
    some(:too_early) => "Carried, but a later vote replaces it. {stays}"
    some(:rescinded) if purpose is :adopt => "Carried, but your branch has since rescinded these words, so it won't count toward them.{leaves}"
    some(:rescinded) => "Carried. Your branch won't count toward any wording.{leaves}"
    some(:moves) => "Carried. Your branch will count toward these words{gain}.{leaves}"
  }
}
