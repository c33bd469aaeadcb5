// The supervisors' list of accounts. For anyone else the query is refused, and they get the error
// page.
import avatar { Avatar }
import fields
import icons { Icon }
import locale
import time { Date }
import extra/data_table
import widgets/dialog
import widgets/menus
import widgets/toasts
import ../../src/account
import ../../src/people { Person }
import ../../src/roles { Role }
import ./layout { Field, Shell }
import ./rename_dialog { RenameDialog }
import ./tables { PagedTable, sortable_name }

table title(role: Role) -> Str {
  :sorter     => "Sorter"
  :supervisor => "Supervisor"
  :admin      => "Admin"
}

data Row { id: Text, name: Text, email: Text, role: Role }

Row is fields.Fields

view PeopleScreen() at "/people" in Shell {
  live everyone = await Server.people.list()
  live me = await Server.account.me()
  live rows = @everyone.map(it => Row {
    id: it.id,
    name: sortable_name(it.name),
    email: it.email,
    role: it.role,
  })

  live columns = [
    data_table.column("name", "Name"),
    data_table.column("email", "Email"),
    data_table.column("role", "Role"),
    data_table.actions_column("Change"),
  ]

  live table = data_table.table(@rows, row => row.id, @columns, default_sort: "name")
  var is_inviting = false
  var to_rename: Person? = none

  <title>"People"</title>
  <header>
    <hgroup>
      <h1>"People"</h1><p>"Everyone joins by an invitation, and chooses their own password."</p>
    </hgroup>
    <button class="primary" on.click={@is_inviting = true}>
      <Icon name={icons.user_plus}/>"Invite someone"
    </button>
  </header>
  <div class="slim"><data_table.Search table={@table}/></div>
  <PagedTable table={@table} label="People">
    view cell(row, field) {
      if @everyone.first_where(it => it.id == row.id) is some(person) {
        <Cell
          person={person}
          field={field}
          is_admin={@me.is_admin}
          on.rename={@to_rename = person}
        />
      }
    }
  </PagedTable>
  if @is_inviting {
    <InviteDialog is_admin={@me.is_admin} on.close={@is_inviting = false}/>
  }

  // This isn't in their row, since a new name can move that off the page.
  if @to_rename is some(person) {
    <RenameDialog
      title="Rename {person.email}"
      id={person.id}
      name={person.name}
      on.close={@to_rename = none}
    />
  }
}

view Cell(person: Person, field: Str, is_admin: Bool, on.rename) {
  match field {
    "name" => <span class="row">
      <Avatar name={person.name}/>
      {person.name}
      if person.is_disabled {
        <span class="badge danger">"Disabled"</span>
      } else if person.is_invited {
        <span class="badge">"Invited"</span>
      }
    </span>
    "email" => "{person.email}"
    "role" => "{title(person.role)}"
    else => if person.may_change {
      <PersonMenu person={person} is_admin={is_admin} on.rename={on.rename()}/>
    }
  }
}

fn listed(dates: [Date]) -> Text { dates.map(date => locale.date(date)).join("; ") }

fn disabling_warning(name: Str, dates: [Date]) -> Text {
  if dates.is_empty() { return "" }
  "{name} has {dates.size.with_noun("shift", "shifts")} with no sheet or a returned one: {listed(dates)}. "
    + "{if dates.size == 1 { "It" } else { "Those" }} can't be paid unless {name} is enabled again and hands in. "
}

fn withdrawal_warning(name: Str, dates: [Date]) -> Text {
  if dates.is_empty() { return "" }
  (those_are, nights) = if dates.size == 1 {
    ("It's", "that night")
  } else {
    ("Those are", "those nights")
  }

  "{name} has {dates.size.with_noun("shift that has", "shifts that have")} begun: {listed(dates)}. "
    + "{those_are} paid only if {name} is invited again and added to {nights}. "
}

view PersonMenu(person: Person, is_admin: Bool, on.rename) {
  fn confirm_leaving(question: Str, verb: Str, warning: Str = "") -> Bool {
    detail = "{warning}They'll come off the nights that haven't begun. Their past shifts stay."
    await dialog.confirm(question, detail: detail, accept: verb)
  }

  <menus.Menu class="ghost icon" aria-label="Change {person.email}">
    view label() { <Icon name={icons.ellipsis}/> }
    <menus.MenuItem on.click={on.rename()}>"Rename"</menus.MenuItem>
    for role in Role.all.filter(it => is_admin and it != person.role) key role {
      <menus.MenuItem
        on.click={
          if person.role is not :sorter
              or await confirm_leaving("Make {person.name} {role.name}?", "Promote") {
            await Server.people.set_role(person.id, role)
          }
        }
      >
        "Make {role.name}"
      </menus.MenuItem>
    }
    if person.is_disabled {
      <menus.MenuItem on.click={await Server.people.set_disabled(person.id, false)}>
        "Enable"
      </menus.MenuItem>
    } else {
      <menus.MenuItem
        on.click={
          warning = disabling_warning(person.name, await Server.people.shifts_awaiting(person.id))
          if await confirm_leaving("Disable {person.name}?", "Disable them", warning: warning) {
            await Server.people.set_disabled(person.id, true)
          }
        }
      >
        "Disable"
      </menus.MenuItem>
    }
    if person.is_invited {
      <menus.MenuItem
        on.click={
          warning = withdrawal_warning(person.name, await Server.people.shifts_awaiting(person.id))
          question = "Withdraw {person.name}'s invitation?"
          if await confirm_leaving(question, "Withdraw it", warning: warning) {
            await Server.people.withdraw(person.id)
          }
        }
      >
        "Withdraw invitation"
      </menus.MenuItem>
    }
  </menus.Menu>
}

view InviteDialog(is_admin: Bool, on.close) {
  <dialog.Dialog aria-label="Invite someone" on.close={on.close()}>
    <form
      on.submit={
        await Server.people.invite(form)
        toasts.show("Their invitation is on its way.", kind: :success)
        await on.close()
      }
    >
      <h2>"Invite someone"</h2>
      <Field label="Their name" name="name" required autocomplete="off"/>
      <Field label="Their email" name="email" type="email" required autocomplete="off"/>
      <label>
        "Their role"
        <select name="role">
          for role in Role.all.filter(it => is_admin or it is :sorter) key role {
            <option value={role}>{title(role)}</option>
          }
        </select>
      </label>
      if is_admin {
        <p class="muted">"An admin can demote or disable any other admin, including you."</p>
      }
      <footer>
        <button type="button" on.click={on.close()}>"Cancel"</button>
        <button class="primary">"Invite"</button>
      </footer>
    </form>
  </dialog.Dialog>
}
