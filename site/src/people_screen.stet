// The admins' list of accounts. For anyone else the query is refused, and they get the error page.
import avatar { Avatar }
import icons { Icon }
import extra/data_table { DataTable }
import widgets/dialog
import widgets/menus
import widgets/toasts
import ../../share/procedure { final_stage }
import ../../src/people { Account }
import ../../src/roles { Role }
import ../../src/stuck { StuckComplaint }
import ./layout { Field, Shell }

table role_label(role: Role) -> Str {
  :member  => "Member"
  :handler => "Handler"
  :admin   => "Admin"
}

view PeopleScreen() at "/people" in Shell {
  live everyone = await Server.people.list()
  live stuck_complaints = await Server.stuck.list()
  live handler_count =
    @everyone.count(it => it.role != :member and not it.is_invited and not it.is_disabled)
  live columns = [
    data_table.column("name", "Name"),
    data_table.column("email", "Email"),
    data_table.column("role", "Role", filter: true),
    data_table.actions_column("Change"),
  ]
  live table = data_table.table(@everyone, it => it.id, @columns, default_sort: "name")
  var is_inviting = false

  <title>"People"</title>
  <header>
    <hgroup>
      <h1>"People"</h1>
      <p>"Handlers rule on complaints. Admins do too, and also look after these accounts."</p>
    </hgroup>
    <button class="primary" on.click={@is_inviting = true}>"Invite someone"</button>
  </header>
  if not @stuck_complaints.is_empty() { <StuckWarning complaints={@stuck_complaints}/> }
  if @handler_count < final_stage {
    <p class="alert warning">
      "Each of the three stages needs a different handler, and you have {@handler_count}. Appoint more, and a few to spare for when a complaint is about one of them."
    </p>
  }
  <DataTable table={@table} label="People">
    view cell(person, field) {
      match field {
        "name" => <span class="person"><Avatar name={person.name}/>{person.name}</span>
        "email" => "{person.email}"
        "role" => <RoleCell person={person}/>
        else => if person.may_change { <AccountMenu person={person}/> }
      }
    }
  </DataTable>
  if @is_inviting { <InviteDialog on.close={@is_inviting = false}/> }
}

view StuckWarning(complaints: List<StuckComplaint>) {
  live subject = complaints.size.with_noun("complaint has", "complaints have")

  <div id="stuck" class="alert warning">
    <p>"{@subject} no eligible handler. Appoint another."</p>
    <ul>
      for complaint in complaints {
        <li>
          <a href="/complaints/{complaint.id}">{complaint.id}</a>
          " · {complaint.title} · Stage {complaint.stage}"
        </li>
      }
    </ul>
  </div>
}

view RoleCell(person: Account) {
  <span class="person">
    {role_label(person.role)}
    if person.is_invited { <span class="badge">"Invited"</span> }
    if person.is_disabled { <span class="badge danger">"Disabled"</span> }
  </span>
}

view AccountMenu(person: Account) {
  <menus.Menu class="ghost icon" aria-label="Change {person.email}">
    view label() { <Icon name={icons.ellipsis}/> }
    for role in Role.all.filter(it => it != person.role) key role {
      <menus.MenuItem on.click={await Server.people.set_role(person.id, role)}>
        "Make {role.name}"
      </menus.MenuItem>
    }
    <menus.MenuItem on.click={await Server.people.set_disabled(person.id, not person.is_disabled)}>
      if person.is_disabled { "Enable" } else { "Disable" }
    </menus.MenuItem>
  </menus.Menu>
}

view InviteDialog(on.close) {
  <dialog.Dialog aria-label="Invitation" on.close={on.close()}>
    <form
      on.submit={
        await Server.people.invite(form)
        toasts.show("The invitation is on its way.", kind: :success)
        on.close()
      }
    >
      <h2>"Invite someone"</h2>
      <Field label="Their name" name="name" required autocomplete="off"/>
      <Field label="Their email" name="email" type="email" required autocomplete="off"/>
      <label>
        "Their role"
        <select name="role">
          for role in Role.all key role { <option value={role}>{role_label(role)}</option> }
        </select>
      </label>
      <p class="muted">"An admin can demote or disable any other admin, including you."</p>
      <footer>
        <button type="button" on.click={on.close()}>"Cancel"</button>
        <button class="primary">"Invite"</button>
      </footer>
    </form>
  </dialog.Dialog>
}
