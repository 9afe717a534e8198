// A user's own account.
import ../../src/account
import ../../src/notices
import ./layout { Field, Shell }

view AccountScreen() at "/account" in Shell {
  live me = await Server.account.me()
  live wants_notices = await Server.notices.is_wanted()

  <title>"Your account"</title>
  <h1>"Your account"</h1>
  if @me.has_children {
    <label>
      <input
        type="checkbox"
        role="switch"
        checked={Server.notices.set_wanted.pending.last()?.args.wanted else @wants_notices}
        on.change={Server.notices.set_wanted(checked)}
      />
      "Email me when a diary is ready"
    </label>
  }
  <PasswordForm/>
}

view PasswordForm() {
  var is_changed = false

  <form
    class="card"
    on.submit={
      @is_changed = false
      await Server.account.change_password(form)
      form.reset()
      @is_changed = true
    }
  >
    <Field
      label="Current password"
      name="old_password"
      type="password"
      required
      autocomplete="current-password"
    />
    <Field
      label="New password"
      name="new_password"
      type="password"
      required
      autocomplete="new-password"
    />
    <button class="primary">"Change password"</button>
    <p role="status">
      if @is_changed { "Your password has been changed." }
    </p>
  </form>
}
