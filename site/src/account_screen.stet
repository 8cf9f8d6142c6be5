// A user's own account.
import ../../src/account
import ../../src/families
import ./family_form { FamilyEditor }
import ./layout { Field, Shell }

view AccountScreen() at "/account" in Shell {
  live family = await Server.families.mine()

  <title>"Your account"</title>
  <h1>"Your account"</h1>
  <div class="columns">
    if @family is some(details) { <div class="wide"><FamilyEditor details={details}/></div> }
    <div><PasswordForm/></div>
  </div>
}

view PasswordForm() {
  var is_changed = false

  <form
    class="card"
    on.submit={
      @is_changed = false
      await Server.account.change_password(form)
      form.reset()
      @is_changed = true
    }
  >
    <h2>"Password"</h2>
    <Field
      label="Current password"
      name="old_password"
      type="password"
      required
      autocomplete="current-password"
    />
    <Field
      label="New password"
      name="new_password"
      type="password"
      required
      autocomplete="new-password"
    />
    <button>"Change password"</button>
    <p role="status">
      if @is_changed { "Your password has been changed." }
    </p>
  </form>
}
