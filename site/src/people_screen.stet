// The admins' list of accounts. For anyone else the query is refused, and they get the error page.
import icons { Icon }
import extra/data_table
import widgets/menus
import widgets/toasts
import ../../src/people { Person }
import ../../src/roles { Role }
import ./controls { Field, FormButtons, FormDialog }
import ./layout { Shell }

view PeopleScreen() at "/people" in Shell {
  live everyone = await Server.people.list()
  live columns = [
    data_table.column("name", "Name", also_shows: ["email"]),
    data_table.column("role", "Role", filter: true),
    data_table.actions_column("Changes"),
  ]
  live table = data_table.table(@everyone, person => person.id, @columns, default_sort: "name")
  var is_inviting = false

  <title>"People"</title>
  <header>
    <hgroup><h1>"People"</h1><p>"Everyone who may open the book."</p></hgroup>
    <button class="primary" on.click={@is_inviting = true}>
      <Icon name={icons.plus}/>"Invite someone"
    </button>
  </header>
  <data_table.DataTable table={@table} label="People">
    view cell(person, field) { <Cell person={person} field={field}/> }
  </data_table.DataTable>
  if @is_inviting { <InviteDialog on.close={@is_inviting = false}/> }
}

view Cell(person: Person, field: Str) {
  match field {
    "name" => <div class="two-lines"><b>{person.name}</b> <small>{person.email}</small></div>
    "role" => <div class="row">
      <span class="badge">{person.role.name}</span>
      if person.is_invited { <span class="badge warning">"invited"</span> }
      if person.is_disabled { <span class="badge danger">"disabled"</span> }
      if person.invited_by is some(sender) {
        <small class="muted sender">"Invited by {sender}"</small>
      }
    </div>
    else => if person.may_change { <Changes person={person}/> }
  }
}

view Changes(person: Person) {
  <menus.Menu class="ghost icon" aria-label="Change {person.email}">
    view label() { <Icon name={icons.ellipsis}/> }
    for role in Role.all if role != person.role {
      <menus.MenuItem on.click={Server.people.set_role(person.id, role)}>
        "Make {role.name}"
      </menus.MenuItem>
    }
    <menus.MenuItem on.click={Server.people.set_disabled(person.id, not person.is_disabled)}>
      if person.is_disabled { "Enable" } else { "Disable" }
    </menus.MenuItem>
    if person.is_invited {
      <menus.MenuItem on.click={Server.people.uninvite(person.id)}>
        "Cancel the invitation"
      </menus.MenuItem>
    }
  </menus.Menu>
}

view InviteDialog(on.close) {
  <FormDialog title="Invite someone" on.close={on.close()}>
    <form
      on.submit={
        await Server.people.invite(form)
        toasts.show("They'll be mailed a link to choose a password.", kind: :success)
        await on.close()
      }
    >
      <div class="field-pair">
        <Field label="Their name" name="name" required autofocus autocomplete="off"/>
        <Field label="Their email" name="email" type="email" required autocomplete="off"/>
      </div>
      <label>
        "Their role"
        <select name="role" value="officer">
          for role in Role.all { <option value={role.name}>{describe(role)}</option> }
        </select>
      </label>
      <p class="muted">
        "Give each person just one account, or they could withdraw a notice on their own confirmation."
      </p>
      <FormButtons submit="Invite" on.cancel={on.close()}/>
    </form>
  </FormDialog>
}

table describe(role: Role) -> Str {
  :reader  => "Reader: looks things up"
  :officer => "Officer: also chases contacts and logs news"
  :editor  => "Editor: also withdraws notices"
  :admin   => "Admin: also manages people, including you"
}
