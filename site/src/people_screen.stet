// The leads' list of accounts. For anyone else the query is refused, and they get the error page.
import avatar { Avatar }
import icons { Icon }
import extra/data_table { DataTable, FilterOption, column }
import widgets/dialog { Dialog }
import widgets/menus { Menu, MenuItem }
import widgets/toasts
import ../../src/account
import ../../src/people { Person }
import ../../src/roles { Role }
import ./frame { Field, Shell }

table role_title(role: Role) -> Str {
  :controller => "Controller"
  :lead       => "Design lead"
  :admin      => "Admin"
}

view PeopleScreen() at "/people" in Shell {
  live everyone = await Server.people.list()
  live me = await Server.account.me()
  var is_inviting = false

  // With these, a search goes by a role's title, and not by its case's name.
  live titles = Role.all.map(role => FilterOption { value: role.name, label: role_title(role) })
  live columns = [
    column("name", "Name"),
    column("email", "Email"),
    column("role", "Role", options: @titles),
    data_table.actions_column("Actions"),
  ]
  live table = data_table.table(@everyone, person => person.id, @columns, default_sort: "name")

  <title>"People"</title>
  <header>
    <hgroup><h1>"People"</h1><p>"Only those who are invited can see the tower."</p></hgroup>
    <button class="primary" on.click={@is_inviting = true}>"Invite someone"</button>
  </header>
  <DataTable table={@table} label="People">
    view cell(person, field) {
      match field {
        "name" => <span class="row"><Avatar name={person.name}/>{person.name}</span>
        "email" => "{person.email}"
        "role" => <RoleCell person={person}/>
        else => {
          if person.may_change { <PersonMenu person={person} is_admin={@me.is_admin}/> }
        }
      }
    }
  </DataTable>
  if @is_inviting {
    <InviteDialog is_admin={@me.is_admin} on.close={@is_inviting = false}/>
  }
}

view RoleCell(person: Person) {
  <span class="row" style.flex-wrap="wrap" style.row-gap="0.15rem">
    {role_title(person.role)}
    if person.is_invited { <span class="badge">"Invited"</span> }
    if person.invited_by is some(sender) { <small class="muted">"by {sender}"</small> }
    if person.is_disabled { <span class="badge danger">"Disabled"</span> }
  </span>
}

view PersonMenu(person: Person, is_admin: Bool) {
  <Menu class="ghost icon" aria-label="Manage {person.email}">
    view label() { <Icon name={icons.ellipsis}/> }
    for role in Role.all.filter(it => is_admin and it != person.role) key role {
      <MenuItem on.click={await Server.people.set_role(person.id, role)}>
        "Make {role_title(role).lower_ascii()}"
      </MenuItem>
    }
    <MenuItem on.click={await Server.people.set_disabled(person.id, not person.is_disabled)}>
      if person.is_disabled { "Enable" } else { "Disable" }
    </MenuItem>
    if person.is_invited {
      <MenuItem on.click={await Server.people.withdraw(person.id)}>
        "Withdraw the invitation"
      </MenuItem>
    }
  </Menu>
}

view InviteDialog(is_admin: Bool, on.close) {
  <Dialog aria-label="Invitation" on.close={on.close()}>
    <form
      on.submit={
        await Server.people.invite(form)
        toasts.show("Their invitation is on its way.", kind: :success)
        on.close()
      }
    >
      <h2>"Invite someone"</h2>
      <Field label="Their name" name="name" required autocomplete="off"/>
      <Field label="Their email" name="email" type="email" required autocomplete="off"/>
      <label>
        "Their role"
        <select name="role">
          for role in Role.all.filter(it => is_admin or it is :controller) key role {
            <option value={role}>{role_title(role)}</option>
          }
        </select>
      </label>
      if is_admin {
        <p class="muted">"An admin can demote or disable any other admin, including you."</p>
      }
      <footer>
        <button class="primary">"Invite"</button>
        <button type="button" on.click={on.close()}>"Cancel"</button>
      </footer>
    </form>
  </Dialog>
}
