// Where a parent helps someone who has forgotten their password.
import widgets/dialog
import widgets/toasts
import ../../src/access { Person }
import ../../src/password_help
import ./layout { Field }

pub view PasswordDialog(person: Person, on.close) {
  <dialog.Dialog aria-label="A new password for {person.name}" on.close={on.close()}>
    <form
      on.submit={
        await Server.password_help.set_password(person.id, form)
        toasts.show("{person.name} can sign in now, and choose their own password.", kind: :success)
        await on.close()
      }
    >
      <h2>"A new password for {person.name}"</h2>
      <p class="muted">
        "This signs {person.name} out everywhere, and seals their name and the marks that they've given. The marks still count, but nobody can change either again. The whole family will see that you did this."
      </p>
      <Field
        label="Your own password"
        name="password"
        type="password"
        required
        autocomplete="current-password"
        autofocus
      />
      <Field
        label="{person.name}'s new password"
        name="new_password"
        type="password"
        required
        autocomplete="new-password"
        hint="It only lets {person.name} sign in and choose their own."
      />
      <footer>
        <button class="primary">"Set password"</button>
        <button type="button" on.click={on.close()}>"Cancel"</button>
      </footer>
    </form>
  </dialog.Dialog>
}
