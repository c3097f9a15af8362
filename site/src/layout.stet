// The frames that go around the screens.
import avatar { Avatar }
import icons { Icon }
import router
import widgets/dialog
import widgets/toasts
import ../../src/account
import ./round_screen { RoundScreen }
import ./sign_in { SignInAgain }

const app_name = "Fun Even When You Lose"

// Goes around every screen.
pub view Layout(children: view()) {
  <title>{app_name}</title>
  if Server.session_ended { <SignInAgain/> }

  // An invisible screen keeps its typing and its scroll position.
  <div class.signed-out={Server.session_ended}>children()</div>
  <dialog.ConfirmDialog/>
  <toasts.ToastList/>

  // The last title wins, and the screen's may be private.
  if Server.session_ended { <title>"Sign in again"</title> }
}

// Tells a visitor what the app is for. It isn't a layout, because the sign-in form is drawn in
// place of whichever layout was refused.
pub view Porch(children: view()) {
  <div class="porch">
    <aside>
      <Icon name={icons.dices}/>
      <p class="porch-title">{app_name}</p>
      <p>
        "Most people at the table are going to lose. Find the games that your family enjoys anyway."
      </p>
      <ol>
        <li>"A parent records who played, and who won."</li>
        <li>"Everyone gives their own mark."</li>
        <li>"Next time, the games are ranked by the losers."</li>
      </ol>
    </aside>
    <main class="stack">children()</main>
  </div>
}

// Goes around the family's screens.
pub view Shell(children: view()) in Layout {
  live name = await Server.account.my_name()

  // Shows what the rest of the family does, as they do it.
  task live { await Server.follow_changes() }

  if round_screen.passing.value {
    <RoundScreen/>
    return
  }

  <div class="shell">
    <header>
      <a class="brand" href="/"><Icon name={icons.dices}/>{app_name}</a>
      <nav>
        <NavLink href="/" section="" icon={icons.moon_star} label="Tonight"/>
        <NavLink href="/plays" section="plays" icon={icons.calendar_days} label="Plays"/>
        <NavLink href="/games" section="games" icon={icons.library} label="Games"/>
        <NavLink href="/family" section="family" icon={icons.users} label="Family"/>
      </nav>
      <div class="row">
        <a class="person" href="/account" aria-label="Your account">
          <Avatar name={@name}/>
          <span class="wide-only">{@name}</span>
        </a>
        <button
          class="ghost icon"
          aria-label="Sign out"
          title="Sign out"
          on.click={Server.sign_out("/")}
        >
          <Icon name={icons.log_out}/>
        </button>
      </div>
    </header>
    <main class="flow">children()</main>
  </div>
}

view NavLink(section: Str, icon: icons.Drawing, label: Str, ...a) {
  <a aria-current={if (router.segments().first() else "") == section { "page" }} ...>
    <Icon name={icon}/>
    {label}
  </a>
}

// An input and its label. If what's typed is refused, Stet puts the reason after the label, inside
// the div.
pub view Field(label: Str, hint: Str = "", ...input) {
  <div>
    <label>{label} <input .../></label>
    if not hint.is_empty() { <small class="hint">{hint}</small> }
  </div>
}
