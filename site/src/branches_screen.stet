// The list of branches, which the general secretary can change.
import calls
import editing { Draft }
import locale
import extra/data_table
import widgets/dialog
import ../../src/account
import ../../src/branches { Branch }
import ./closure_forms { CloseDialog, ReopenDialog }
import ./layout { Field, Shell }

view BranchesScreen() at "/branches" in Shell {
  live me = await Server.account.me()
  live listed = await Server.branches.directory()
  live columns = [
    data_table.column("branch.name", "Branch"),
    data_table.column("secretaries", "Secretary", cell_class: "wrap"),
    data_table.column("last_voted", "Last voted"),
    data_table.actions_column("Changes", width: 270),
  ]
  live table = data_table.table(@listed, listing => listing.branch.id, @columns)
  var renaming_id: Text? = none
  var closing_id: Text? = none
  var reopening_id: Text? = none

  <title>"Branches"</title>
  <header>
    <h1>"Branches"</h1>
    if @me.is_general_secretary { <NewBranchForm/> }
  </header>
  <data_table.DataTable table={@table} label="Branches" empty="No branches have been added yet.">
    view cell(listing, field) {
      match field {
        "branch.name" => {
          <a href="/branches/{listing.branch.id}">{listing.branch.name}</a>
          if listing.status.is_closed { " " <span class="badge">"Closed"</span> }
        }
        "secretaries" if listing.status.is_closed => <span class="muted">"None"</span>
        "secretaries" if listing.secretaries.is_empty() => <span class="badge warning">"None"</span>
        "last_voted" => "{listing.last_voted.map(day => locale.date(day)) else "Not yet"}"
        "actions" => if @me.is_general_secretary {
          <BranchButtons
            branch={listing.branch}
            is_closed={listing.status.is_closed}
            may_remove={not listing.is_in_use}
            on.rename={@renaming_id = listing.branch.id}
            on.close={@closing_id = listing.branch.id}
            on.reopen={@reopening_id = listing.branch.id}
          />
        }
        else => "{@table.cell_text(listing, field)}"
      }
    }
  </data_table.DataTable>
  if @listed.first_where(it => it.branch.id == @renaming_id) is some(listing) {
    <RenameDialog branch={listing.branch} on.close={@renaming_id = none}/>
  }
  if @listed.first_where(it => it.branch.id == @closing_id) is some(listing) {
    <CloseDialog listing={listing} on.close={@closing_id = none}/>
  }
  if @listed.first_where(it => it.branch.id == @reopening_id) is some(listing) {
    <ReopenDialog listing={listing} on.close={@reopening_id = none}/>
  }
}

view NewBranchForm() {
  <form
    class="row"
    on.submit={
      _ = await Server.branches.add(form)
      form.reset()
    }
  >
    <div><input name="name" aria-label="New branch" placeholder="New branch's name" required/></div>
    <button class="primary">"Add branch"</button>
  </form>
}

view BranchButtons(
  branch: Branch,
  is_closed: Bool,
  may_remove: Bool,
  on.rename,
  on.close,
  on.reopen,
) {
  live decision = calls.deciding_on(branch)

  <button class="ghost small" aria-label="Rename {branch.name}" on.click={on.rename()}>
    "Rename"
  </button>
  if is_closed {
    <button class="ghost small" aria-label="Reopen {branch.name}" on.click={on.reopen()}>
      "Reopen"
    </button>
  } else {
    <button class="ghost small" aria-label="Close {branch.name}" on.click={on.close()}>
      "Close"
    </button>
  }
  if not may_remove { return }
  <button
    class="ghost small"
    aria-label="Remove {branch.name}"
    on.click={
      if await dialog.confirm("Remove {branch.name}?", accept: "Remove it", is_destructive: true) {
        await Server.branches.remove(@decision.seen)
      }
    }
  >
    "Remove"
  </button>
}

view RenameDialog(branch: Branch, on.close) {
  var draft = Draft.of(branch.name)

  <dialog.Dialog aria-label="Rename a branch" on.close={on.close()}>
    <h2>"Rename {branch.name}"</h2>
    <form
      edits={edit @draft}
      key={branch.id}
      on.submit={
        await Server.branches.rename(branch.id, form)
        on.close()
      }
    >
      <Field label="Name" value={edit @draft} required autofocus/>
      <footer>
        <button type="button" on.click={on.close()}>"Cancel"</button>
        <button class="primary">"Save"</button>
      </footer>
    </form>
  </dialog.Dialog>
}
