// Every vote on a resolution, and what it counts for now.
import locale
import extra/data_table
import widgets/dialog
import ../../src/resolutions { Effect, Entry }
import ../../src/votes
import ./layout { Field }
import ./marks { Letter, Signed }

pub view VoteRecord(entries: List<Entry>) {
  live columns = [
    data_table.column("branch", "Branch"),
    data_table.column("vote.held_on", "Met on"),
    data_table.column("letter", "Wording"),
    data_table.column("hands", "For–against", has_data: false),
    data_table.column("effect", "Result"),
    data_table.column("note", "Notes", sortable: false, cell_class: "wrap"),
    data_table.actions_column("Corrections", width: 110),
  ]
  live table = data_table.table(entries, entry => "{entry.vote.entry}", @columns)
  var striking: Entry? = none

  <section class="record">
    <h2>"The record of votes"</h2>
    <data_table.Table
      table={@table}
      label="Votes"
      empty="No branch has voted on this resolution yet."
    >
      view cell(entry, field) {
        match field {
          "vote.held_on" => "{locale.date(entry.vote.held_on)}"
          "letter" => {
            if entry.vote.purpose is :rescind { "To rescind " }
            <Letter letter={entry.letter}/>
          }
          "hands" => "{entry.vote.in_favour}–{entry.vote.against}"
          "effect" => <Outcome effect={entry.effect}/>
          "note" => <Notes entry={entry}/>
          "actions" => if entry.may_strike {
            <button
              class="ghost small"
              aria-label="Strike out {describe(entry)}"
              on.click={@striking = entry}
            >
              "Strike out"
            </button>
          }
          else => "{@table.cell_text(entry, field)}"
        }
      }
    </data_table.Table>
    if entries.size > 25 { <data_table.Footer table={@table}/> }
  </section>
  if @striking is some(entry) {
    <StrikeDialog entry={entry} on.close={@striking = none}/>
  }
}

fn describe(entry: Entry) -> Text {
  day = locale.date(entry.vote.held_on)
  match entry.vote.purpose {
    :adopt => "the vote of {day} on {entry.letter}"
    :rescind => "the motion of {day} to rescind {entry.letter}"
  }
}

view Outcome(effect: Effect) {
  match effect {
    :counted | :rescinds => <span class="status success">"Carried"</span>
    :branch_closed => <span class="status">"Carried, branch since closed"</span>
    :superseded => <span class="status">"Carried, since replaced"</span>
    :rescinded => <span class="status">"Carried, since rescinded"</span>
    :no_effect => <span class="status">"Carried, but had no effect"</span>
    :defeated => <span class="status danger">"Defeated"</span>
    :struck => <span class="status warning">"Struck out"</span>
  }
}

view Notes(entry: Entry) {
  <div>
    {entry.note}
    <small class="hint">"Entered by " <Signed signature={entry.recorded}/></small>
    if entry.strike is some((signed, reason)) {
      <small class="hint">"Struck out by " <Signed signature={signed}/> ": {reason}"</small>
    }
  </div>
}

view StrikeDialog(entry: Entry, on.close) {
  <dialog.Dialog aria-label="Strike out a vote" on.close={on.close()}>
    <h2>"Strike out {describe(entry)}?"</h2>
    <form
      on.submit={
        await Server.votes.strike_out(entry.vote.entry, form)
        on.close()
      }
    >
      <p>
        "This is for an entry that was made by mistake. It stays in the record with your reason, "
        "and counts for nothing."
      </p>
      <Field label="Reason" name="reason" required autofocus autocomplete="off"/>
      <footer>
        <button type="button" on.click={on.close()}>"Cancel"</button>
        <button class="danger">"Strike it out"</button>
      </footer>
    </form>
  </dialog.Dialog>
}
