// The crew's accounts, for producers and admins. For anyone else the query is refused.
import avatar { Avatar }
import extra/data_table
import widgets/menus { MenuItem }
import widgets/toasts
import ../../src/account
import ../../src/people { Person }
import ../../src/roles { Role }
import ./controls { Field, MoreMenu }
import ./layout { Studio }

view PeopleScreen() at "/people" in Studio {
  live everyone = await Server.people.list()
  live offered = await Server.people.roles_to_invite()
  live me = await Server.account.me()
  live columns = [
    data_table.column("name", "Name"),
    data_table.column("email", "Email"),
    data_table.column("role", "Role"),
    data_table.actions_column("Actions"),
  ]
  live table = data_table.table(
    @everyone,
    person => person.id,
    @columns,
    default_sort: "name",
    is_paged: false,
  )

  <title>"People"</title>
  <header>
    <hgroup>
      <h1>"People"</h1>
      <p>"The workshop keeps the puppets, producers order the shots, and animators log them."</p>
    </hgroup>
  </header>
  <p class="muted">
    "Disabling someone, or giving them a lower role, withdraws every unused invitation that they sent. Undoing that brings none back."
  </p>
  <data_table.Table table={@table} label="People">
    view cell(person, field) {
      match field {
        "name" => <PersonName person={person}/>
        "actions" => if person.may_change {
          <PersonMenu person={person} may_give_roles={@me.may_give_roles}/>
        }
        else => "{@table.cell_text(person, field)}"
      }
    }
  </data_table.Table>
  <InviteForm offered={@offered}/>
}

view PersonName(person: Person) {
  <span class="row">
    <Avatar name={person.name}/>
    {person.name}
    if person.is_invited { <span class="badge">"Invited"</span> }
    if person.is_disabled { <span class="badge danger">"Disabled"</span> }
  </span>
}

view PersonMenu(person: Person, may_give_roles: Bool) {
  <MoreMenu subject={person.email}>
    for role in Role.all.filter(it => may_give_roles and it != person.role) key role {
      <MenuItem on.click={await Server.people.set_role(person.id, role)}>
        "Make {role.name}"
      </MenuItem>
    }
    <MenuItem on.click={await Server.people.set_disabled(person.id, not person.is_disabled)}>
      if person.is_disabled { "Enable" } else { "Disable" }
    </MenuItem>
    if person.is_invited {
      <MenuItem on.click={await Server.people.withdraw(person.id)}>"Withdraw invitation"</MenuItem>
    }
    if person.role is :producer | :admin and not (person.is_invited or person.is_disabled) {
      <small class="muted menu-note">
        "Disabling them, or a lower role, withdraws their unused invitations."
      </small>
    }
  </MoreMenu>
}

view InviteForm(offered: List<Role>) {
  <form
    class="card"
    on.submit={
      delivery = await Server.people.invite(form)
      form.reset()
      match delivery {
        :mailed => toasts.show("The invitation is on its way.", kind: :success)
        :logged => toasts.show(
          "No mail was sent. The link is in the server's log, and has to be handed over from there.",
          duration: 15s,
        )
      }
    }
  >
    <h2>"Invite someone"</h2>
    <div class="fields">
      <Field label="Their name" name="name" required autocomplete="off"/>
      <Field label="Their email" name="email" type="email" required autocomplete="off"/>
      <label>
        "Their role"
        <select name="role">
          for role in offered key role { <option value={role}>{role.name}</option> }
        </select>
      </label>
    </div>
    if offered.has(:admin) {
      <p class="muted">
        "An admin can do every job, and can demote or disable any other admin, including you."
      </p>
    }
    <footer><button class="primary">"Invite"</button></footer>
  </form>
}
