// One player's turn in a round: a face, and then their pictures.
import calls { Seen }
import icons { Icon }
import ../../share/marking { Score, corrected_notice }
import ../../share/pictures { Pictures, locked_notice }
import ../../src/round { Player }
import ./mark_views { FacePicker }
import ./picture_pad { PicturePad, WrongCode }

pub view Turn(player: Player, on.close) {
  // The screen follows a parent's corrections, but a face stands only for what they were asked.
  var asked = player.question
  var face: Score? = none
  var was_corrected = false
  var was_wrong = false
  var is_ready = false

  live outcome = player.question.result.outcome

  fn ask_again() {
    @asked = player.question
    @face = none
    @was_wrong = false
    @was_corrected = true
  }

  fn choose(score: Score) {
    if not @is_ready { return }
    if @asked == player.question { @face = score } else { ask_again() }
  }

  fn go_back() {
    if @face is none or player.code != :working { on.close() }
    @face = none
    @was_wrong = false
  }

  fn give(score: Score, pictures: Pictures) {
    // allow(unchecked-edit): `asked` is what they tapped a face for, and no refresh changes it.
    answer = await Server.round.give(player.id, Seen.of(@asked), score, pictures) catch error {
      if error.code != "changed_elsewhere" { fail error }
      return ask_again()
    }

    if answer == :right { await on.close() } else { @was_wrong = true }
  }

  // A double tap on their name would otherwise choose whichever face came under the finger.
  task get_ready {
    await sleep(400ms)
    @is_ready = true
  }

  // They may have marked on their own device, or the reply may have been lost.
  task finish {
    run while player.has_marked

    on.close()
  }

  if player.code != :working {
    <h1>"{player.name}, use your own account"</h1>
    <p>
      if player.code == :locked {
        "{locked_notice}"
      } else {
        "You have no picture code that works."
      }
      " Sign in as yourself to give your mark, and to choose a code for next time."
    </p>
  } else if @face is some(score) {
    <h1>"{player.name}, tap your four pictures"</h1>
    <WrongCode is_shown={@was_wrong}/>
    <PicturePad on.finish={await give(score, value)}/>
  } else {
    <h1>"{player.name}, you {@outcome.name} at {player.question.game_name}. Did you have fun?"</h1>
    if @was_corrected {
      <p class="alert warning" role="alert">{corrected_notice}</p>
    }
    <FacePicker on.choose={choose(value)}/>
  }
  <button on.click={go_back()}><Icon name={icons.arrow_left}/>"Back"</button>
}
