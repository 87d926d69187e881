// The lead's list of accounts. For anyone else the query is refused, and they get the error page.
import icons { Icon }
import extra/data_table
import widgets/dialog
import widgets/toasts
import ../../src/people { Person }
import ../../src/roles { Role }
import ./layout { Field, Shell, role_label }

view TeamScreen() at "/team" in Shell {
  live everyone = await Server.people.list()
  live columns = [
    data_table.column("name", "Name"),
    data_table.column("email", "Email"),
    data_table.column("role", "Role"),
    data_table.column("changes", "Account", has_data: false),
  ]
  live table = data_table.table(
    @everyone,
    person => person.id,
    @columns,
    default_sort: "name",
    is_paged: false,
  )
  var is_inviting = false

  <title>"Team"</title>
  <header>
    <hgroup>
      <h1>"Team"</h1>
      <p>"Liaisons can open only their own boats. A lead can open all of them."</p>
    </hgroup>
    <button class="primary" on.click={@is_inviting = true}>
      <Icon name={icons.plus}/>"Invite someone"
    </button>
  </header>
  <data_table.Table table={@table} label="Accounts">
    view cell(person, field) {
      match field {
        "role" => <Position person={person}/>
        "changes" => if person.may_change { <AccountButtons person={person}/> }
        else => "{@table.cell_text(person, field)}"
      }
    }
  </data_table.Table>
  if @everyone.any(person => person.has_invitation_ended) {
    <p class="muted">
      "An invitation ends when the lead who sent it is disabled or demoted. To let that person in, invite their address again."
    </p>
  }
  if @is_inviting { <InviteDialog on.close={@is_inviting = false}/> }
}

view Position(person: Person) {
  <span class="row">
    {role_label(person.role)}
    if person.has_invitation_ended {
      <span class="badge warning">"Invitation ended"</span>
    } else {
      if person.is_invited { <span class="badge">"Invited"</span> }
      if person.is_disabled { <span class="badge danger">"Disabled"</span> }
    }
  </span>
}

view AccountButtons(person: Person) {
  live other_role = if person.role is :lead { Role.liaison } else { Role.lead }
  live verb = if person.is_disabled { "Enable" } else { "Disable" }

  <div class="row">
    <button
      class="small"
      aria-label="Make {person.email} {@other_role.name}"
      on.click={await Server.people.set_role(person.id, @other_role)}
    >
      "Make {@other_role.name}"
    </button>
    if not person.has_invitation_ended {
      <button
        class="small"
        aria-label="{@verb} {person.email}"
        on.click={await Server.people.set_disabled(person.id, not person.is_disabled)}
      >
        {@verb}
      </button>
    }
    if person.is_invited {
      <button
        class="small"
        aria-label="Delete {person.email}"
        on.click={await Server.people.withdraw(person.id)}
      >
        "Delete"
      </button>
    }
  </div>
}

view InviteDialog(on.close) {
  <dialog.Dialog aria-label="Invitation" on.close={on.close()}>
    <form
      on.submit={
        await Server.people.invite(form)
        toasts.show("The invitation is on its way.", kind: :success)
        on.close()
      }
    >
      <h2>"Invitation"</h2>
      <Field label="Their name" name="name" required autofocus autocomplete="off"/>
      <Field label="Their email" name="email" type="email" required autocomplete="off"/>
      <label>
        "Their role"
        <select name="role">
          for role in Role.all { <option value={role}>{role_label(role)}</option> }
        </select>
      </label>
      <p class="muted">"A lead can demote or disable any other lead, including you."</p>
      <footer>
        <button type="button" on.click={on.close()}>"Cancel"</button>
        <button class="primary">"Invite"</button>
      </footer>
    </form>
  </dialog.Dialog>
}
