// Where a secretary copies a vote from their minutes, and sees what it will do before it's saved.
import calls { Seen }
import editing { Draft }
import time
import widgets/dialog
import widgets/toasts
import ../../share/tally { Purpose, Vote }
import ../../src/resolutions { Resolution, Wording }
import ../../src/votes { Hands, ShowOfHands, Remark }
import ./layout { Field }
import ./shown_text { CheckCode, ShownText }
import ./order_question { OrderQuestion }

pub view VoteDialog(resolution: Resolution, wording: Wording, purpose: Purpose, on.close) {
  live decision = calls.deciding_on(wording.version)
  var opened_for = resolution.voting_for
  var draft = Draft<ShowOfHands>.blank()

  // What was typed is one branch's vote, so it mustn't be there to send as another's.
  task close_if_moved {
    run while resolution.voting_for is not none and resolution.voting_for != @opened_for

    toasts.show("You're now the secretary of another branch, so the form has been closed.")

    // A form that goes in the same draw as new data has its text quoted, even in the next dialog.
    await sleep(1ms)
    await on.close()
  }

  <dialog.Dialog class="roomy" aria-label="Your branch's vote" on.close={on.close()}>
    <h2>
      match purpose {
        :adopt => "Your branch's vote on wording {wording.letter}"
        :rescind => "Your branch's motion to rescind wording {wording.letter}"
      }
    </h2>
    <form
      edits={edit @draft}
      key={"{@opened_for else ""} {wording.id} {purpose.name}"}
      on.submit={
        // allow(unchecked-edit): no refresh can change the branch that this was opened for
        await Server.votes.record(@decision.seen, Seen.of(@opened_for), form, purpose: purpose)
        toasts.show("Your branch's vote has been recorded.", kind: :success)
        on.close()
      }
    >
      <div class="quoted" tabindex="0"><ShownText text={wording.version.words.text}/></div>
      <small class="hint">
        <CheckCode text={wording.version.words.text}/> ". "
        match purpose {
          :adopt => "If your meeting changed even one word, record a variation instead."
          :rescind => "Those in favour are those who voted to rescind it."
        }
      </small>
      <ShowOfHandsFields
        held_on={edit @draft.held_on}
        in_favour={edit @draft.in_favour}
        against={edit @draft.against}
        note={edit @draft.note}
      />
      <Consequence
        resolution={resolution}
        wording_id={wording.id}
        hands={@draft.value()}
        purpose={purpose}
      />
      if resolution.meeting.phase is not :open {
        <p class="alert warning" role="status">"Voting has closed, so this can't be recorded."</p>
      } else if resolution.voting_for is none {
        <p class="alert warning" role="status">"You're no longer a branch secretary."</p>
      }
      <footer>
        <button type="button" on.click={on.close()}>"Cancel"</button>
        <button class="primary" disabled={resolution.voting_for is none}>"Record the vote"</button>
      </footer>
    </form>
  </dialog.Dialog>
}

// The day has no default, since it decides which of a branch's votes counts.
pub view ShowOfHandsFields(
  edit held_on: Draft<time.Date>,
  edit in_favour: Draft<Hands>,
  edit against: Draft<Hands>,
  edit note: Draft<Remark>,
) {
  <div class="show-of-hands">
    <Field label="Day of your meeting" type="date" value={edit @held_on} required/>
    <Field label="In favour" inputmode="numeric" value={edit @in_favour} required/>
    <Field label="Against" inputmode="numeric" value={edit @against} required/>
  </div>
  <Field
    label="Note (optional)"
    placeholder="Who moved and seconded it, or the page of your minutes"
    value={edit @note}
  />
}

// `wording_id` is "" for a variation that's being saved along with this vote.
pub view Consequence(
  resolution: Resolution,
  wording_id: Str,
  hands: ShowOfHands?,
  purpose: Purpose = :adopt,
) {
  branch_id = resolution.voting_for else return
  ShowOfHands { held_on, in_favour, against, .. } = hands else return
  vote = Vote {
    entry: Int.max_value(),
    branch_id,
    wording_id,
    held_on,
    in_favour,
    against,
    purpose,
  }

  <p class="alert primary consequence" role="status">{consequence(resolution, vote)}</p>

  votes = resolution.entries.map(entry => entry.vote)
  earlier = tally.overridden(votes, votes + [vote], branch_id, held_on) else return
  entry = resolution.entries.first_where(it => it.vote == earlier) else panic("it's one of them")

  <OrderQuestion title={resolution.title} letter={entry.letter} earlier={earlier}/>
}

fn consequence(resolution: Resolution, vote: Vote) -> Text {
  votes = resolution.entries.map(entry => entry.vote)
  backed_id = tally.backed_wording(votes, vote.branch_id)
  backed: read Wording? = resolution.wordings.first_where(it => it.id == backed_id)
  stays = backed.map(it => "Your branch still counts toward {it.letter}.")
    else "Your branch won't count toward any wording."

  leaves = backed.map(left => {
    if left.support.has_none_to_spare() {
      " It leaves {left.letter}, which will no longer be qualified."
    } else {
      " It leaves {left.letter}."
    }
  }) else ""

  if vote.purpose is :rescind and not tally.could_rescind(votes, vote) {
    return "Your branch wasn't counting toward these words on that day, so it couldn't rescind them."
  }

  match tally.outcome(votes, vote) {
    :tied => return "A tie is a defeat. {stays}"
    :defeated => return "Defeated. {stays}"
    :carried_again => return "Carried again. {stays}"
    :too_early => return "Carried, but a later vote replaces it. {stays}"
    :rescinded if vote.purpose is :adopt => {
      return "Carried, but your branch has since rescinded these words, so it won't count toward them.{leaves}"
    }
    :rescinded => return "Carried. Your branch won't count toward any wording.{leaves}"
    :moves => {}
  }

  var text = "Carried. Your branch will count toward these words"
  adopted: read Wording? = resolution.wordings.first_where(it => it.id == vote.wording_id)
  text += if adopted?.support.hinges_on(vote.branch_id) == true {
    ", which qualifies them."
  } else {
    "."
  }

  text + leaves
}
