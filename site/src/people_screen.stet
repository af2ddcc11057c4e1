// The general secretary's list of accounts. For anyone else the query is refused, and they get the
// error page.
import editing { Draft }
import icons { Icon }
import extra/data_table { DataTable }
import widgets/dialog
import widgets/menus { Menu, MenuItem }
import widgets/toasts
import ../../src/branches { Branch }
import ../../src/people { Person }
import ../../src/roles { Role }
import ./layout { Field, Shell }

view PeopleScreen() at "/people" in Shell {
  live everyone = await Server.people.list()
  live all_branches = await Server.branches.list()
  live columns = [
    data_table.column("name", "Name"),
    data_table.column("position", "Position"),
    data_table.column("email", "Email"),
    data_table.actions_column("Changes"),
  ]
  live table = data_table.table(@everyone, person => person.id, @columns, default_sort: "name")
  var is_inviting = false
  var editing_id: Text? = none

  <title>"People"</title>
  <header>
    <hgroup>
      <h1>"People"</h1>
      <p>"Everyone here can read the record. Only a branch's secretaries can record its votes."</p>
    </hgroup>
    <button class="primary" on.click={@is_inviting = true}>
      <Icon name={icons.user_plus}/>"Invite someone"
    </button>
  </header>
  <DataTable table={@table} label="People">
    view cell(person, field) {
      match field {
        "name" => <PersonName person={person}/>
        "actions" => <PersonMenu person={person} on.change_duties={@editing_id = person.id}/>
        else => "{@table.cell_text(person, field)}"
      }
    }
  </DataTable>
  if @is_inviting {
    <InviteDialog choices={@all_branches} on.close={@is_inviting = false}/>
  }
  if @everyone.first_where(it => it.id == @editing_id) is some(person) {
    <DutiesDialog person={person} choices={@all_branches} on.close={@editing_id = none}/>
  }
}

view PersonName(person: Person) {
  {person.name}
  if person.is_invited { " " <span class="badge">"Invited"</span> }
  if person.is_disabled { " " <span class="badge warning">"Disabled"</span> }
}

view PersonMenu(person: Person, on.change_duties) {
  <Menu class="ghost icon small" aria-label="Change {person.email}">
    view label() { <Icon name={icons.ellipsis}/> }
    <MenuItem on.click={on.change_duties()}>"Change duties"</MenuItem>
    if not person.is_me {
      <MenuItem on.click={Server.people.set_disabled(person.id, not person.is_disabled)}>
        if person.is_disabled { "Enable account" } else { "Disable account" }
      </MenuItem>
    }
    if person.is_invited {
      <MenuItem on.click={Server.people.withdraw(person.id)}>"Withdraw invitation"</MenuItem>
    }
  </Menu>
}

view InviteDialog(choices: [Branch], on.close) {
  <dialog.Dialog aria-label="Invitation" on.close={on.close()}>
    <h2>"Invite someone"</h2>
    <form
      on.submit={
        await Server.people.invite(form)
        toasts.show("The invitation is on its way.", kind: :success)
        on.close()
      }
    >
      <Field label="Their name" name="name" required autocomplete="off"/>
      <Field label="Their email" name="email" type="email" required autocomplete="off"/>
      <label>
        "Secretary of" <select name="branch_id"><BranchOptions choices={choices}/></select>
      </label>
      <label>"Role" <select name="role"><RoleOptions/></select></label>
      <RoleWarning/>
      <footer>
        <button type="button" on.click={on.close()}>"Cancel"</button>
        <button class="primary">"Send invitation"</button>
      </footer>
    </form>
  </dialog.Dialog>
}

view DutiesDialog(person: Person, choices: [Branch], on.close) {
  var draft = Draft.of(person.duties)

  <dialog.Dialog aria-label="Duties" on.close={on.close()}>
    <h2>"{person.name}'s duties"</h2>
    <form
      edits={edit @draft}
      key={person.id}
      on.submit={
        await Server.people.set_duties(person.id, form)
        on.close()
      }
    >
      <label>
        "Secretary of"
        <select value={edit @draft.branch_id}><BranchOptions choices={choices}/></select>
      </label>
      if not person.is_me {
        <label>"Role" <select value={edit @draft.role}><RoleOptions/></select></label>
        <RoleWarning/>
      }
      <footer>
        <button type="button" on.click={on.close()}>"Cancel"</button>
        <button class="primary">"Save"</button>
      </footer>
    </form>
  </dialog.Dialog>
}

view BranchOptions(choices: [Branch]) {
  <option value="">"No branch"</option>
  for branch in choices { <option value={branch.id}>{branch.name}</option> }
}

view RoleOptions() {
  for role in Role.all { <option value={role.name}>{role.title}</option> }
}

view RoleWarning() {
  <small class="hint">"A general secretary can demote or disable any other, including you."</small>
}
