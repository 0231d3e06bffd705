// A user's own account.
import ../../src/account
import ../../src/departments
import ./department_picker { DepartmentPicker }
import ./layout { Field, Shell }

view AccountScreen() at "/account" in Shell {
  live choices = await Server.departments.list()
  live current = await Server.departments.mine()

  <title>"Your account"</title>
  <h1>"Your account"</h1>
  <section>
    <h2>"Your department"</h2>
    <p class="muted">"If you move, your answers on open features move with you."</p>
    <DepartmentPicker choices={@choices} current={@current}/>
  </section>
  <section>
    <h2>"Your password"</h2>
    <PasswordForm/>
  </section>
}

view PasswordForm() {
  var is_changed = false

  <form
    class="short-form"
    on.submit={
      @is_changed = false
      await Server.account.change_password(form)
      form.reset()
      @is_changed = true
    }
  >
    <Field
      label="Current password"
      name="old_password"
      type="password"
      required
      autocomplete="current-password"
    />
    <Field
      label="New password"
      name="new_password"
      type="password"
      required
      autocomplete="new-password"
    />
    <button class="primary">"Change password"</button>
    <p role="status">
      if @is_changed { "Your password has been changed." }
    </p>
  </form>
}
