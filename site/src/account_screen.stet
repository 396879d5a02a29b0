// A user's own account.
import widgets/dialog
import widgets/toasts
import /src/account
import /src/answers
import ./layout { Field, Shell }

view AccountScreen() at "/account" in Shell {
  var is_changed = false

  <title>"Your account"</title>
  <h1>"Your account"</h1>
  <form
    class="card short-form"
    on.submit={
      @is_changed = false
      await Server.account.change_password(form)
      form.reset()
      @is_changed = true
    }
  >
    <Field
      label="Current password"
      name="old_password"
      type="password"
      required
      autocomplete="current-password"
    />
    <Field
      label="New password"
      name="new_password"
      type="password"
      required
      autocomplete="new-password"
    />
    <button class="primary">"Change password"</button>
    <p role="status">
      if @is_changed { "Your password has been changed." }
    </p>
  </form>
  <EraseAnswers/>
}

view EraseAnswers() {
  action erase() {
    skip if running

    if await dialog.confirm(
      "Erase your answers in every race?",
      accept: "Erase",
      is_destructive: true,
    ) {
      await Server.answers.erase_all()
      toasts.show("Your answers are erased.", kind: :success)
    }
  }

  <div class="card stack short-form">
    <h2>"Your answers"</h2>
    <p class="muted">
      "They're kept on this site's server so that you can come back to them. No candidate or moderator can see them."
    </p>
    <button on.click={erase()}>"Erase all my answers"</button>
  </div>
}
