// A user's own account.
import calls { Seen }
import widgets/dialog
import ../../src/account
import ../../src/answers
import ../../src/departments
import ./department_picker { DepartmentPicker }
import ./layout { Field, Shell }

view AccountScreen() at "/account" in Shell {
  live choices = await Server.departments.list()
  live current = await Server.departments.mine()
  live withdrawable = await Server.answers.withdrawable()

  <title>"Your account"</title>
  <h1>"Your account"</h1>
  <section>
    <h2>"Your department"</h2>
    <p class="muted">"If you move, your answers on open features move with you."</p>
    <DepartmentPicker choices={@choices} current={@current}/>
  </section>
  <OwnAnswers has_any={not @withdrawable.feature_ids.is_empty()}/>
  <section>
    <h2>"Your password"</h2>
    <PasswordForm/>
  </section>
}

const what_stays =
  "Answers on decided features and in closed rounds can't be withdrawn, so leads still see those."

view OwnAnswers(has_any: Bool) {
  var outcome = ""

  // This asks the server afresh, and sends back just what the question was about. deciding_on would
  // also refuse it for a change from before the question.
  action withdraw_all() {
    skip if running

    @outcome = ""
    asked = await Server.answers.withdrawable()
    if asked.feature_ids.is_empty() {
      @outcome = "You have no answers to withdraw."
      return
    }

    if await dialog.confirm(
      "Withdraw your {asked.feature_ids.size.with_noun("answer", "answers")}?",
      detail: "Any comments go too. {what_stays} A lead who compares the results before and after may be able to tell which answers were yours.",
      accept: "Withdraw",
      is_destructive: true,
    ) {
      // allow(unchecked-edit): no refresh changes `asked`, which is what the question was about.
      gone = await Server.answers.withdraw_all(Seen.of(asked))
      @outcome = "Withdrew {gone.with_noun("answer", "answers")}."
    }
  }

  // This takes the focus when the button goes.
  <section tabindex="-1">
    <h2>"Your answers"</h2>
    <p class="muted">"Leads no longer see or count an answer that you withdraw. {what_stays}"</p>

    // If the button went while they're being asked, the question would close without saying why.
    if has_any or withdraw_all.running {
      <div>
        <button aria-busy={withdraw_all.running} on.click={withdraw_all()}>
          "Withdraw all my answers"
        </button>
      </div>
    }
    <p role="status">{@outcome}</p>
  </section>
}

view PasswordForm() {
  var is_changed = false

  <form
    class="short-form"
    on.submit={
      @is_changed = false
      await Server.account.change_password(form)
      form.reset()
      @is_changed = true
    }
  >
    <Field
      label="Current password"
      name="old_password"
      type="password"
      required
      autocomplete="current-password"
    />
    <Field
      label="New password"
      name="new_password"
      type="password"
      required
      autocomplete="new-password"
    />
    <button class="primary">"Change password"</button>
    <p role="status">
      if @is_changed { "Your password has been changed." }
    </p>
  </form>
}
