// A user's own account.
import editing { Draft }
import widgets/toasts
import ../../src/account { UserName }
import ../../src/move_mail
import ./layout { Field, Shell }

view AccountScreen() at "/account" in Shell {
  live name = await Server.account.my_name()
  live wants_mail = await Server.move_mail.is_wanted()

  <title>"Your account"</title>
  <main class="flow narrow">
    <h1>"Your account"</h1>
    <NameForm name={@name}/>
    <div class="card">
      <label>
        <input
          type="checkbox"
          role="switch"
          checked={@wants_mail}
          on.change={await Server.move_mail.set_wanted(checked)}
        />
        "Email me when it's my move"
      </label>
    </div>
    <PasswordForm/>
  </main>
}

view NameForm(name: UserName) {
  var draft = Draft.of(name)

  <form
    class="card"
    edits={edit @draft}
    key={1}
    on.submit={
      await Server.account.rename(form)
      toasts.show("Your name has been changed.", kind: :success)
    }
  >
    <Field label="Name" value={edit @draft} required autocomplete="name"/>
    <button>"Change name"</button>
  </form>
}

view PasswordForm() {
  <form
    class="card"
    on.submit={
      await Server.account.change_password(form)
      form.reset()
      toasts.show("Your password has been changed.", kind: :success)
    }
  >
    <Field
      label="Current password"
      name="old_password"
      type="password"
      required
      autocomplete="current-password"
    />
    <Field
      label="New password"
      name="new_password"
      type="password"
      required
      autocomplete="new-password"
    />
    <button>"Change password"</button>
  </form>
}
