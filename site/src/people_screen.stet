// The list of accounts. For an engineer the query is refused, and they get the error page.
import fields
import icons { Icon }
import extra/data_table
import widgets/dialog
import widgets/menus
import widgets/toasts
import ../../src/account
import ../../src/people { Person }
import ../../src/roles { Role }
import ./layout { Field, Shell }

table role_label(role: Role) -> Str {
  :engineer => "Engineer"
  :team     => "Platform team"
  :lead     => "Platform lead"
}

data PersonRow { name: Text, role: Text, person: Person }

PersonRow is fields.Fields

view PeopleScreen() at "/people" in Shell {
  live everyone = await Server.people.list()
  live is_lead = await Server.account.is_lead()
  live rows =
    @everyone.map(person => PersonRow { name: person.name, role: role_label(person.role), person })
  live columns = [
    data_table.column("name", "Name", also_shows: ["person.email"]),
    data_table.column("role", "Role", filter: true),
    data_table.actions_column("Actions"),
  ]
  live table = data_table.table(@rows, row => row.person.id, @columns, default_sort: "name")
  var is_inviting = false

  <title>"People"</title>
  <header>
    <hgroup>
      <h1>"People"</h1>
      <p>"Engineers answer, the platform team lists features, and leads see the results."</p>
    </hgroup>
    <button class="primary" on.click={@is_inviting = true}>"Invite someone"</button>
  </header>
  <data_table.DataTable table={@table} label="People">
    view cell(row, field) {
      match field {
        "name" => <NameCell person={row.person}/>
        "actions" => if row.person.may_change {
          <PersonMenu person={row.person} is_lead={@is_lead}/>
        }
        else => "{@table.cell_text(row, field)}"
      }
    }
  </data_table.DataTable>
  if @is_inviting {
    <InviteDialog is_lead={@is_lead} on.close={@is_inviting = false}/>
  }
}

view NameCell(person: Person) {
  <div class="two-lines">
    <span>
      <strong>{person.name}</strong>
      if person.is_invited { " " <span class="badge">"Invited"</span> }
      if person.is_disabled { " " <span class="badge danger">"Disabled"</span> }
    </span>
    <small>{person.email}</small>
  </div>
}

view PersonMenu(person: Person, is_lead: Bool) {
  <menus.Menu aria-label="Change {person.email}" class="ghost icon">
    view label() { <Icon name={icons.ellipsis}/> }
    for role in Role.all.filter(it => is_lead and it != person.role) key role {
      <menus.MenuItem on.click={await Server.people.set_role(person.id, role)}>
        "Make {role_label(role).lower_ascii()}"
      </menus.MenuItem>
    }
    <menus.MenuItem on.click={await Server.people.set_disabled(person.id, not person.is_disabled)}>
      if person.is_disabled { "Enable" } else { "Disable" }
    </menus.MenuItem>
    if person.is_invited {
      <menus.MenuItem on.click={await Server.people.withdraw(person.id)}>
        "Withdraw the invitation"
      </menus.MenuItem>
    }
  </menus.Menu>
}

view InviteDialog(is_lead: Bool, on.close) {
  <dialog.Dialog aria-label="Invitation" on.close={on.close()}>
    <form
      on.submit={
        await Server.people.invite(form)
        toasts.show("The invitation is on its way.", kind: :success)
        on.close()
      }
    >
      <h2>"Invite someone"</h2>
      <Field label="Their name" name="name" required autocomplete="off"/>
      <Field label="Their email" name="email" type="email" required autocomplete="off"/>
      <label>
        "Their role"
        <select name="role">
          for role in Role.all.filter(it => is_lead or it is :engineer) key role {
            <option value={role}>{role_label(role)}</option>
          }
        </select>
      </label>
      if is_lead {
        <p class="muted">"A lead can demote or disable any other lead, including you."</p>
      }
      <footer>
        <button type="button" on.click={on.close()}>"Cancel"</button>
        <button class="primary">"Invite"</button>
      </footer>
    </form>
  </dialog.Dialog>
}
