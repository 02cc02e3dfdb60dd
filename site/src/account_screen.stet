// A person's own account.
import ../../src/account
import ../../src/household
import ./layout { Field, Shell }
import ./settings_forms { NameForm }

view AccountScreen() at "/account" in Shell {
  live home = await Server.household.home()

  <title>"Your account"</title>
  <h1>"Your account"</h1>
  <div class="columns">
    <NameForm home={@home}/>
    <PasswordForm/>
  </div>
}

view PasswordForm() {
  var is_changed = false

  <form
    class="card"
    on.submit={
      @is_changed = false
      await Server.account.change_password(form)
      form.reset()
      @is_changed = true
    }
  >
    <h2>"Password"</h2>
    <Field
      label="Current password"
      name="old_password"
      type="password"
      required
      autocomplete="current-password"
    />
    <Field
      label="New password"
      name="new_password"
      type="password"
      required
      autocomplete="new-password"
    />
    <footer><button>"Change password"</button></footer>
    <p role="status">
      if @is_changed { "Your password has been changed." }
    </p>
  </form>
}
