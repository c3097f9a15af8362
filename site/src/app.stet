// The page. Each screen is a view with an address, in one of the files that's imported here.
import calls { CallError }
import site
import ./layout { Layout, Porch }
import ./account_screen
import ./family_screen
import ./game_screen
import ./games_screen
import ./history_screen
import ./joining_screens { FindFamily }
import ./mailed_reset_screens
import ./own_password_form { OwnPasswordForm }
import ./person_screen
import ./play_forms
import ./play_screen
import ./round_screen { RoundScreen }
import ./sign_in { SignInForm }
import ./tonight_screen

const config = site.Config {}

// This takes a screen's place if there's no such address, or if a query that the screen awaits is
// refused.
view ErrorPage(error: CallError) at else in Layout {
  // If a session has just ended, the layout is already offering a sign-in.
  if error.kind is :signed_out and not Server.session_ended {
    <Porch><SignInForm/></Porch>
  } else if error.code == "parents_password" {
    <Porch><OwnPasswordForm/></Porch>
  } else if error.code == "passed_round" {
    <RoundScreen/>
  } else if error.code == "no_family" {
    <div class="stack lone"><FindFamily/></div>
  } else {
    <div class="card stack lone">
      <h1>{error.message}</h1>
      <a href="/">"Go to tonight's games"</a>
    </div>
  }
}
