// The manager's list of accounts, where riders are added.
import icons { Icon }
import extra/data_table { DataTable }
import widgets/dialog
import widgets/toasts
import ../../src/people { Person }
import ../../src/roles { Role }
import ./form_dialog { FormDialog, dialog_form }
import ./layout { Field, Shell }

view PeopleScreen() at "/people" in Shell {
  live everyone = await Server.people.list()
  live columns = [
    data_table.column("name", "Name"),
    data_table.column("email", "Email"),
    data_table.column("role", "Role", filter: true),
    data_table.actions_column("Actions", width: 100),
  ]
  live table =
    data_table.table(@everyone, person => copy person.id, @columns, default_sort: "-role,name")
  var is_inviting = false
  var managed_id: Text? = none

  <title>"People"</title>
  <header>
    <hgroup>
      <h1>"People"</h1>
      <p>
        "Customers join by themselves. Invite a rider, or give the role to someone who has joined."
      </p>
    </hgroup>
    <button class="primary" on.click={@is_inviting = true}>
      <Icon name={icons.plus}/>"Invite someone"
    </button>
  </header>
  <DataTable table={@table} label="People">
    view cell(person, field) {
      match field {
        "name" => {
          "{person.name} "
          if person.is_invited { <span class="badge">"Invited"</span> }
          if person.is_disabled { <span class="badge danger">"Disabled"</span> }
        }
        "actions" => if person.may_change {
          <button
            class="ghost small"
            aria-label="Manage {person.email}"
            on.click={@managed_id = copy person.id}
          >
            "Manage"
          </button>
        }
        else => "{@table.cell_text(person, field)}"
      }
    }
  </DataTable>
  if @is_inviting { <InviteDialog on.close={@is_inviting = false}/> }
  if @everyone.first_where(person => person.id == @managed_id) is some(person) {
    <PersonDialog person={person} on.close={@managed_id = none}/>
  }
}

const manager_warning = "A manager can demote or disable any other manager, including you."

view InviteDialog(on.close) {
  <FormDialog title="Invite someone" on.close={on.close()}>
    <form
      id={dialog_form}
      on.submit={
        await Server.people.invite(form)
        toasts.show("They'll get a link by email, to choose a password.", kind: :success)
        await on.close()
      }
    >
      <h2>"Invite someone"</h2>
      <Field label="Their name" name="name" required autocomplete="off"/>
      <Field label="Their email" name="email" type="email" required autocomplete="off"/>
      <label>
        "Their role"
        <select name="role" value="rider">
          for role in Role.all key role { <option value={role}>{role.name}</option> }
        </select>
      </label>
      <p class="muted">{manager_warning}</p>
      <footer>
        <button type="button" on.click={on.close()}>"Cancel"</button>
        <button class="primary">"Invite"</button>
      </footer>
    </form>
  </FormDialog>
}

view PersonDialog(person: Person, on.close) {
  <dialog.Dialog aria-label="Manage {person.name}" on.close={on.close()}>
    <div class="stack">
      <h2>"{person.name} is a {person.role.name}"</h2>
      if person.role is :manager and not person.is_invited {
        <p class="alert warning">
          "Disabling them or giving them another role withdraws every invitation of theirs that hasn't been accepted, and any older one whose sender isn't known. Restoring them brings none back."
        </p>
      }
      <div class="row">
        for role in Role.all if role != person.role key role {
          <button on.click={await Server.people.set_role(person.id, role)}>
            "Make them a {role.name}"
          </button>
        }
      </div>
      <p class="muted">
        "{manager_warning} Someone who is disabled can't sign in, and their waiting parcels are on hold."
      </p>
      <div class="row">
        <button on.click={await Server.people.set_disabled(person.id, not person.is_disabled)}>
          if person.is_disabled { "Enable" } else { "Disable" }
        </button>
        if person.is_invited {
          <button on.click={await Server.people.withdraw(person.id)}>
            "Withdraw the invitation"
          </button>
        }
        <button class="primary end" autofocus on.click={on.close()}>"Done"</button>
      </div>
    </div>
  </dialog.Dialog>
}
