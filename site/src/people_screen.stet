// The editors' list of accounts. For anyone else the query is refused, and they get the error page.
import avatar { Avatar }
import icons { Icon }
import extra/data_table
import widgets/dialog
import widgets/menus
import widgets/toasts
import ../../src/account
import ../../src/people { Person }
import ../../src/roles { Role }
import ./layout { Field, FormButtons, Shell }

view PeopleScreen() at "/people" in Shell {
  live everyone = await Server.people.list()
  live me = await Server.account.me()
  live columns = [
    data_table.column("name", "Name"),
    data_table.column("email", "Email"),
    data_table.column("role", "Role"),
    data_table.actions_column("Change"),
  ]
  live table = data_table.table(@everyone, person => person.id, @columns, default_sort: "name")
  var is_inviting = false

  <title>"People"</title>
  <main class="flow">
    <header>
      <hgroup>
        <h1>"People"</h1>
        <p>"Anyone here can be named as an author, even before they accept their invitation."</p>
      </hgroup>
      <button class="primary" on.click={@is_inviting = true}>
        <Icon name={icons.plus}/>"Invite someone"
      </button>
    </header>
    <data_table.Search table={@table}/>
    <data_table.Table table={@table} label="People">
      view cell(person, field) {
        match field {
          "name" => <span class="who"><Avatar name={person.name}/>{person.name}</span>
          "email" => "{person.email}"
          "role" => <RoleCell person={person}/>
          else => if person.may_change { <PersonMenu person={person}/> }
        }
      }
    </data_table.Table>
    <data_table.Footer table={@table}/>
  </main>
  if @is_inviting {
    <InviteDialog is_admin={@me.is_admin} on.close={@is_inviting = false}/>
  }
}

view RoleCell(person: Person) {
  <span class="row">
    {person.role.title}
    if person.is_invited { <span class="badge">"Invited"</span> }
    if person.is_disabled { <span class="badge">"Disabled"</span> }
  </span>
}

view PersonMenu(person: Person) {
  <menus.Menu class="ghost icon" aria-label="Change {person.email}">
    view label() { <Icon name={icons.ellipsis}/> }
    for role in Role.all if role != person.role {
      <menus.MenuItem on.click={await Server.people.set_role(person.id, role)}>
        "Make {role.name}"
      </menus.MenuItem>
    }
    <menus.MenuItem on.click={await Server.people.set_disabled(person.id, not person.is_disabled)}>
      if person.is_disabled { "Enable" } else { "Disable" }
    </menus.MenuItem>
    if person.is_invited {
      <menus.MenuItem on.click={await Server.people.withdraw(person.id)}>
        "Withdraw invitation"
      </menus.MenuItem>
    }
  </menus.Menu>
}

view InviteDialog(is_admin: Bool, on.close) {
  <dialog.Dialog aria-label="Invitation" on.close={on.close()}>
    <form
      on.submit={
        await Server.people.invite(form)
        toasts.show("The invitation is on its way.", kind: :success)
        on.close()
      }
    >
      <h2>"Invite someone"</h2>
      <Field label="Their name" name="name" required autocomplete="off"/>
      <Field label="Their email" name="email" type="email" required autocomplete="off"/>
      <label>
        "Their role"
        <select name="role">
          for role in Role.all if is_admin or role is :member {
            <option value={role}>{role.title}</option>
          }
        </select>
      </label>
      <div class="muted">
        for role in Role.all { <p><small><b>"{role.title}. "</b>{role.duties}</small></p> }
      </div>
      <FormButtons accept="Invite" on.cancel={on.close()}/>
    </form>
  </dialog.Dialog>
}
