// A user's own account.
import ../../src/account
import ./layout { Field, Shell }
import ./rename_dialog { RenameDialog }

view AccountScreen() at "/account" in Shell {
  live me = await Server.account.me()
  var is_changed = false
  var name_to_change: Text? = none

  <title>"Your account"</title>
  <h1>"Your account"</h1>
  if @me.is_supervisor and @me.has_shifts {
    <p>
      "From your time as a sorter, you still have "
      <a href="/shifts">"shifts"</a>
      " and "
      <a href="/my-hours">"hours"</a>"."
    </p>
  }
  <div class="card slim stack own-name">
    <p>"Your name is " <strong>{@me.name}</strong></p>
    if @me.is_supervisor {
      <button on.click={@name_to_change = @me.name}>"Change name"</button>
    } else {
      <p class="muted">"Payroll reads it, so ask a supervisor to change it."</p>
    }
  </div>
  if @name_to_change is some(name) {
    <RenameDialog
      title="Change your name"
      id={@me.id}
      name={name}
      on.close={@name_to_change = none}
    />
  }
  <form
    class="card slim"
    on.submit={
      @is_changed = false
      await Server.account.change_password(form)
      form.reset()
      @is_changed = true
    }
  >
    <Field
      label="Current password"
      name="old_password"
      type="password"
      required
      autocomplete="current-password"
    />
    <Field
      label="New password"
      name="new_password"
      type="password"
      required
      autocomplete="new-password"
    />
    <button class="primary">"Change password"</button>
    <p role="status">
      if @is_changed { "Your password has been changed." }
    </p>
  </form>
}
