// What a supervisor can do to an account.
import editing { Draft }
import icons { Icon }
import widgets/dialog
import widgets/menus
import widgets/toasts
import ../../src/people { Person }
import ../../src/roles { Role }
import ./layout { DialogButtons, Field }

pub view PersonMenu(person: Person) {
  var is_renaming = false

  <menus.Menu aria-label="Change {person.email}" class="ghost icon">
    view label() { <Icon name={icons.ellipsis}/> }
    <menus.MenuItem on.click={@is_renaming = true}>"Rename"</menus.MenuItem>
    if person.may_change { <AccountItems person={person}/> }
  </menus.Menu>
  if @is_renaming {
    <RenameDialog person={person} on.close={@is_renaming = false}/>
  }
}

view AccountItems(person: Person) {
  fn set_role(role: Role) {
    if await dialog.confirm(
      "Make {person.name} {role.name}?",
      detail: powers(role),
      accept: "Change role",
    ) {
      await Server.people.set_role(person.id, role)
    }
  }

  fn invite_again() {
    await Server.people.invite(person.name, person.email, person.role)
    toasts.show("A new invitation is on its way.", kind: :success)
  }

  for role in Role.all if role != person.role {
    <menus.MenuItem on.click={await set_role(role)}>"Make {role.name}"</menus.MenuItem>
  }
  if person.is_invited {
    <menus.MenuItem on.click={await invite_again()}>"Invite again"</menus.MenuItem>
    <menus.MenuItem on.click={await Server.people.withdraw(person.id)}>
      "Withdraw invitation"
    </menus.MenuItem>
  }
  <menus.MenuItem on.click={await Server.people.set_disabled(person.id, not person.is_disabled)}>
    if person.is_disabled { "Enable" } else { "Disable" }
  </menus.MenuItem>
}

table powers(role: Role) -> Str {
  :guardian   => "A guardian reads only their own children's diaries."
  :instructor => "An instructor writes the groups' accounts, and can read every diary."
  :supervisor => "A supervisor releases days and runs the club, and can demote or disable you."
}

pub view InviteDialog(on.close) {
  var role = Role.guardian

  <dialog.Dialog aria-label="Invite someone" on.close={on.close()}>
    <form
      on.submit={
        await Server.people.invite(form)
        toasts.show("The invitation is on its way.", kind: :success)
        on.close()
      }
    >
      <h2>"Invite someone"</h2>
      <Field label="Their name" name="name" required autofocus autocomplete="off"/>
      <Field label="Their email" name="email" type="email" required autocomplete="off"/>
      <label>
        "Their role"
        <select name="role" value={edit @role}>
          for choice in Role.all { <option value={choice}>{choice.name}</option> }
        </select>
      </label>
      <p class="muted">{powers(@role)}</p>
      <DialogButtons accept="Invite" on.cancel={on.close()}/>
    </form>
  </dialog.Dialog>
}

view RenameDialog(person: Person, on.close) {
  var draft = Draft.of(person.name)

  <dialog.Dialog aria-label="Rename" on.close={on.close()}>
    <form
      edits={edit @draft}
      key={person.id}
      on.submit={
        await Server.people.rename(person.id, form)
        on.close()
      }
    >
      <Field label="Name for {person.email}" value={edit @draft} required autofocus/>
      <DialogButtons accept="Save" on.cancel={on.close()}/>
    </form>
  </dialog.Dialog>
}
