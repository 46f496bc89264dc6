// The head housekeeper's list of accounts. Anyone else gets the error page.
import editing { Draft }
import icons { Icon }
import extra/data_table
import widgets/dialog
import widgets/menus
import widgets/toasts
import ../../share/roles { Role }
import ../../src/people { Person }
import ./layout { EmailField, Field, Shell }

view PeopleScreen() at "/people" in Shell {
  live everyone = await Server.people.list()
  live columns = [
    data_table.column("name", "Name"),
    data_table.column("email", "Email"),
    data_table.column("role", "Role"),
    data_table.actions_column("Change"),
  ]
  live table = data_table.table(@everyone, person => person.id, @columns, is_paged: false)
  var is_inviting = false

  <title>"People"</title>
  <header>
    <hgroup><h1>"People"</h1><p>"Only those who are invited can sign in."</p></hgroup>
    <button class="primary" on.click={@is_inviting = true}>"Invite someone"</button>
  </header>
  <data_table.Table table={@table} label="People">
    view cell(person, field) {
      match field {
        "name" => <NameAndStatus person={person}/>
        "role" => "{person.role.title}"
        "actions" => <PersonMenu person={person}/>
        else => "{person.email}"
      }
    }
  </data_table.Table>
  if @everyone.any(person => person.is_unlisted_contact) {
    <p class="alert">
      <span>
        <strong>"A contact who is marked Not listed can't answer for the laundry."</strong>
        " If the address is the laundry's, ask whoever runs the server to add it to the LAUNDRY_EMAILS setting and restart. That can't be done in the app. Otherwise, disable the account or give it another role."
      </span>
    </p>
  }
  if @is_inviting { <InviteDialog on.close={@is_inviting = false}/> }
}

view NameAndStatus(person: Person) {
  <span class="row">
    {person.name}
    if person.is_invited { <span class="badge">"Invited"</span> }
    if person.is_disabled { <span class="badge danger">"Disabled"</span> }
    if person.is_unlisted_contact { <span class="badge warning">"Not listed"</span> }
  </span>
}

view PersonMenu(person: Person) {
  var is_renaming = false

  fn give_role(role: Role) {
    detail = if person.role is :head {
      "Any write-off that they've proposed will be withdrawn, and so will their open invitations."
    } else {
      "Any write-off that they've proposed will be withdrawn."
    }

    if await dialog.confirm(
      "Make {person.name} a {role.title.lower_ascii()}?",
      detail: detail,
      accept: "Change role",
    ) {
      tell_of_withdrawn(await Server.people.set_role(person.id, role))
    }
  }

  <menus.Menu class="ghost icon small" aria-label="Change {person.email}">
    view label() { <Icon name={icons.ellipsis}/> }
    <menus.MenuItem on.click={@is_renaming = true}>"Rename"</menus.MenuItem>
    if person.may_change {
      for role in Role.all if role != person.role {
        <menus.MenuItem on.click={await give_role(role)}>
          "Make {role.title.lower_ascii()}"
        </menus.MenuItem>
      }
      <menus.MenuItem
        on.click={tell_of_withdrawn(
          await Server.people.set_disabled(person.id, not person.is_disabled)
        )}
      >
        if person.is_disabled { "Enable" } else { "Disable" }
      </menus.MenuItem>
      if person.is_invited {
        <menus.MenuItem on.click={await Server.people.withdraw(person.id)}>
          "Withdraw invitation"
        </menus.MenuItem>
      }
    }
  </menus.Menu>
  if @is_renaming {
    <RenameDialog person={person} on.close={@is_renaming = false}/>
  }
}

// It stays until it's dismissed, since the addresses are no longer anywhere else.
fn tell_of_withdrawn(addresses: [Text]) {
  if addresses.is_empty() { return }
  toasts.show(
    "Withdrew {addresses.size.with_noun("invitation", "invitations")}: {addresses.join(", ")}",
    duration: 0s,
  )
}

view RenameDialog(person: Person, on.close) {
  var draft = Draft.of(person.name)

  <dialog.Dialog aria-label="Rename {person.email}" on.close={on.close()}>
    <form
      edits={edit @draft}
      key={person.id}
      on.submit={
        await Server.people.rename(person.id, form)
        await on.close()
      }
    >
      <Field label="Their name" value={edit @draft} required autofocus/>
      <footer>
        <button type="button" on.click={on.close()}>"Cancel"</button>
        <button class="primary">"Save"</button>
      </footer>
    </form>
  </dialog.Dialog>
}

view InviteDialog(on.close) {
  <dialog.Dialog aria-label="New invitation" on.close={on.close()}>
    <form
      on.submit={
        await Server.people.invite(form)
        toasts.show("Their invitation is on its way.", kind: :success)
        await on.close()
      }
    >
      <h2>"Invite someone"</h2>
      <Field label="Their name" name="name" required autocomplete="off"/>
      <EmailField label="Their email" data-never-store="" autocomplete="off"/>
      <label>
        "Their role"
        <select name="role">
          for role in Role.all { <option value={role.name}>{role.title}</option> }
        </select>
      </label>
      <p class="muted">
        "Housekeepers count the linen. The laundry's contact sees the figures, and agrees write-offs with the head housekeeper if the server lists their address as the laundry's. A head housekeeper can demote or disable any other, including you."
      </p>
      <footer>
        <button type="button" on.click={on.close()}>"Cancel"</button>
        <button class="primary">"Invite"</button>
      </footer>
    </form>
  </dialog.Dialog>
}
