// Signing in and joining. Either one loads the page afresh, at the same address.
import calls
import router
import ../../share/logins { is_email }
import ../../src/account
import ../../src/joining
import ./layout { Field }

pub view SignInForm() {
  var is_joining = false

  <div class="card stack">
    <h1>"Welcome"</h1>
    if @is_joining {
      <JoinForm/>
    } else {
      <form on.submit={await Server.account.sign_in(form)}>
        <Field
          label="Username or email"
          name="login"
          required
          autocomplete="username"
          autocapitalize="none"
        />
        <Field
          label="Password"
          name="password"
          type="password"
          required
          autocomplete="current-password"
        />
        <button class="primary">"Sign in"</button>
        // This loads a new page, so that SignInAgain doesn't stay over it.
        <a href="/forgot-password" rel="external">"Forgot your password?"</a>
      </form>
    }
    <button on.click={@is_joining = not @is_joining}>
      if @is_joining { "Back" } else { "Create an account" }
    </button>
  </div>
}

// The server first answers by mailing a code. The form is then sent again with that.
view JoinForm() {
  live needs_invitation = Server.joining.needs_invitation()
  var needs_code = false

  action join(
    name: account.UserName,
    login: Text,
    password: Text,
    code: Text?,
    invitation: Text = "",
  ) {
    skip if running

    is_asking_for_code = is_email(login) and code is none
    await Server.account.join(name, login, password, code, invitation) catch error {
      if error.kind is :uncertain and not is_asking_for_code {
        fail calls.invalid("Your account may have been created. If you can't sign in, try again.")
      }

      fail error
    }

    if is_asking_for_code { @needs_code = true }
  }

  <form on.submit={join(form)}>
    <Field
      label="Name"
      name="name"
      required
      autocomplete="nickname"
      autofocus
      hint="What your family calls you."
    />
    <Field
      label="Username or email"
      name="login"
      required
      readonly={@needs_code}
      autocomplete="username"
      autocapitalize="none"
      hint="Children can make up a username. With an email address, you can reset your own password."
    />
    <Field
      label="Password"
      name="password"
      type="password"
      required
      autocomplete="new-password"
      hint="At least 8 characters. Keep it to yourself, and your marks stay yours."
    />
    <fieldset name="invitation">
      if @needs_invitation == true {
        <Field
          label="Family code or invitation phrase"
          name="invitation"
          value={code_in_link()}
          autocomplete="off"
          autocapitalize="none"
          data-never-store=""
          hint="A parent has your family's code. If you're the first, ask whoever runs this site for the phrase."
        />
      }
    </fieldset>
    <fieldset name="code">
      if @needs_code {
        <p role="status">"We've emailed you a code."</p>
        <Field label="Code" name="code" required autocomplete="one-time-code" autofocus/>
      }
    </fieldset>
    <button class="primary">"Join"</button>
  </form>
}

// A visitor who opens a parent's link gets this form at the link's address.
fn code_in_link() -> Text {
  if router.segments() is ["join", code] { code } else { "" }
}

// For a session that ends while a screen is open. The same member signs in with no reload.
pub view SignInAgain() {
  // Escape does nothing, since there's no screen to go back to.
  <dialog aria-label="Sign in again" class="sign-in-again" on.cancel={}>
    <SignInForm/>

    // This follows the form so that it doesn't get the focus, where a typed space would press it.
    <div class="row">
      <p>"Your session has ended."</p>
      <button class="end" on.click={Nav.reload()}>"Continue as a visitor"</button>
    </div>
  </dialog>
}
