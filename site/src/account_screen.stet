// A user's own account.
import ../../src/account
import ../../src/move_mail
import ./layout { Field, Shell }

view AccountScreen() at "/account" in Shell {
  live wants_mail = await Server.move_mail.is_wanted()
  var is_changed = false

  <title>"Your account"</title>
  <main class="flow narrow">
    <h1>"Your account"</h1>
    <div class="card">
      <label>
        <input
          type="checkbox"
          role="switch"
          checked={@wants_mail}
          on.change={await Server.move_mail.set_wanted(checked)}
        />
        "Email me when it's my move"
      </label>
    </div>
    <form
      class="card"
      on.submit={
        @is_changed = false
        await Server.account.change_password(form)
        form.reset()
        @is_changed = true
      }
    >
      <Field
        label="Current password"
        name="old_password"
        type="password"
        required
        autocomplete="current-password"
      />
      <Field
        label="New password"
        name="new_password"
        type="password"
        required
        autocomplete="new-password"
      />
      <button class="primary">"Change password"</button>
      <p role="status">
        if @is_changed { "Your password has been changed." }
      </p>
    </form>
  </main>
}
