// The officers' list of accounts. For anyone else the query is refused, and they get the error
// page.
import icons { Icon }
import extra/data_table { DataTable }
import widgets/dialog
import widgets/menus { MenuItem }
import widgets/toasts
import ../../src/account
import ../../src/contractors { Choice }
import ../../src/people { Person }
import ../../src/roles { Role }
import ./layout { Field, Shell }

view PeopleScreen() at "/people" in Shell {
  live everyone = await Server.people.list()
  live employers = await Server.contractors.choices()
  live me = await Server.account.me()
  live columns = [
    data_table.column("name", "Name", also_shows: ["email"]),
    data_table.column("works_for", "Works for", filter: true, cell_class: "works-for"),
    data_table.actions_column("Change"),
  ]
  live table = data_table.table(@everyone, person => person.id, @columns, default_sort: "name")
  var is_inviting = false

  <title>"People"</title>
  <main class="flow">
    <header>
      <hgroup>
        <h1>"People"</h1>
        <p>"Someone who joins by themselves sees nothing until you put them with a contractor."</p>
      </hgroup>
      <button class="primary" on.click={@is_inviting = true}>
        <Icon name={icons.user_plus}/>"Invite someone"
      </button>
    </header>
    <DataTable table={@table} label="People">
      view cell(person, field) {
        match field {
          "name" => <NameCell person={person}/>
          "works_for" => <span class={if person.is_waiting { "badge warning" }}>
            {person.works_for}
          </span>
          else => <PersonMenu person={person} employers={@employers} is_admin={@me.role is :admin}/>
        }
      }
    </DataTable>
  </main>
  if @is_inviting {
    <InviteDialog
      employers={@employers}
      is_admin={@me.role is :admin}
      on.close={@is_inviting = false}
    />
  }
}

view NameCell(person: Person) {
  <span class="row">
    <span>{person.name} " " <span class="muted">{person.email}</span></span>
    if person.is_invited { <span class="badge">"Invited"</span> }
    if person.is_disabled { <span class="badge danger">"Disabled"</span> }
  </span>
}

view PersonMenu(person: Person, employers: [Choice], is_admin: Bool) {
  if not person.may_change { return }
  <menus.Menu aria-label="Change {person.email}" class="ghost icon">
    view label() { <Icon name={icons.ellipsis}/> }
    for employer in employers
        if person.role is :contractor and person.contractor_id != employer.id {
      <MenuItem on.click={await Server.people.set_contractor(person.id, employer.id)}>
        "Put with {employer.name}"
      </MenuItem>
    }
    for role in Role.all if is_admin and role != person.role {
      <MenuItem on.click={await Server.people.set_role(person.id, role)}>
        "Make {role.name}"
      </MenuItem>
    }
    <MenuItem on.click={await Server.people.set_disabled(person.id, not person.is_disabled)}>
      if person.is_disabled { "Enable" } else { "Disable" }
    </MenuItem>
    if person.is_invited {
      <MenuItem on.click={await Server.people.withdraw(person.id)}>
        "Withdraw the invitation"
      </MenuItem>
    }
  </menus.Menu>
}

view InviteDialog(employers: [Choice], is_admin: Bool, on.close) {
  var role = Role.contractor

  <dialog.Dialog aria-label="Invitation" on.close={on.close()}>
    <h2>"Invitation"</h2>
    <form
      on.submit={
        await Server.people.invite(@role, form)
        toasts.show("They've been mailed a link to choose a password.", kind: :success)
        on.close()
      }
    >
      <Field label="Their name" name="name" required autocomplete="off" autofocus/>
      <Field label="Their email" name="email" type="email" required autocomplete="off"/>
      if is_admin {
        <label>
          "Their role"
          <select value={edit @role}>
            for choice in Role.all { <option value={choice.name}>{choice.name}</option> }
          </select>
        </label>
      }
      <fieldset name="contractor_id" class="optional-field">
        if @role is :contractor {
          <label>
            "Their contractor"
            <select name="contractor_id" required>
              <option value="">"Choose…"</option>
              for employer in employers { <option value={employer.id}>{employer.name}</option> }
            </select>
          </label>
        }
      </fieldset>
      if @role is :admin {
        <p class="muted">"An admin can demote or disable any other admin, including you."</p>
      }
      <footer>
        <button type="button" on.click={on.close()}>"Cancel"</button>
        <button class="primary">"Invite"</button>
      </footer>
    </form>
  </dialog.Dialog>
}
