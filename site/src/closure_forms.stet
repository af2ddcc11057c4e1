// Where a general secretary closes a branch, having read what that will cost, or reopens it.
import calls
import widgets/dialog
import ../../src/branches { Listing }
import ../../src/closures { Casualty }
import ./layout { Field }

pub view CloseDialog(listing: Listing, on.close) {
  live casualties = Server.closures.falling_short(listing.branch.id)

  <dialog.Dialog aria-label="Close a branch" on.close={on.close()}>
    <h2>"Close {listing.branch.name}?"</h2>
    if @casualties is some(casualties) {
      <CloseForm listing={listing} casualties={casualties} on.close={on.close()}/>
    } else {
      <p class="muted" role="status">"Finding which wordings will fall short…"</p>
    }
  </dialog.Dialog>
}

view CloseForm(listing: Listing, casualties: List<Casualty>, on.close) {
  live status = calls.deciding_on(listing.status)
  live named = calls.deciding_on(casualties.map(it => it.wording_id))

  <form
    on.submit={
      await Server.closures.close(@status.seen, @named.seen, form)
      on.close()
    }
  >
    <p>
      "It stops counting toward wordings at once, and its secretaries' appointments end. "
      "Its votes and wordings stay in the record."
    </p>
    <div class="alert casualties" class.warning={not casualties.is_empty()} role="status">
      if casualties.is_empty() {
        <p>"No wording will fall short."</p>
      } else {
        <ul>
          for casualty in casualties {
            <li>"Wording {casualty.letter} of “{casualty.title}” will fall short."</li>
          }
        </ul>
      }
    </div>
    <Field label="Reason" name="reason" required autofocus autocomplete="off"/>
    <footer>
      <button type="button" on.click={on.close()}>"Cancel"</button>
      <button class="danger">"Close the branch"</button>
    </footer>
  </form>
}

pub view ReopenDialog(listing: Listing, on.close) {
  live status = calls.deciding_on(listing.status)

  <dialog.Dialog aria-label="Reopen a branch" on.close={on.close()}>
    <h2>"Reopen {listing.branch.name}?"</h2>
    <form
      on.submit={
        await Server.closures.reopen(@status.seen, form)
        on.close()
      }
    >
      <p>"Its votes count again at once. Its secretaries have to be appointed afresh."</p>
      <Field label="Reason" name="reason" required autofocus autocomplete="off"/>
      <footer>
        <button type="button" on.click={on.close()}>"Cancel"</button>
        <button class="primary">"Reopen the branch"</button>
      </footer>
    </form>
  </dialog.Dialog>
}
