// All that someone sees after signing in with a password that a parent set.
import ../../src/password_help
import ./layout { Field }

pub view OwnPasswordForm() {
  <title>"Choose your own password"</title>
  <form class="card" on.submit={await Server.password_help.choose_password(form)}>
    <h1>"Choose your own password"</h1>
    <p class="muted">"A parent set the one that you signed in with, so it's only good for this."</p>
    <Field
      label="New password"
      name="new_password"
      type="password"
      required
      autocomplete="new-password"
      autofocus
      hint="At least 8 characters. Keep it to yourself, and your marks stay yours."
    />
    <button class="primary">"Save my password"</button>
  </form>
  <button class="link" on.click={Server.sign_out("/")}>"Sign out"</button>
}
