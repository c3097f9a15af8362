// All that a browser shows while it's being passed round, whatever its address.
import avatar { Avatar }
import icons { Icon }
import storage
import ../../share/pictures { CodeStatus, locked_notice }
import ../../src/round { Player, ShownRound }
import ./layout { Field }
import ./picture_pad { PicturePad, WrongCode }
import ./round_turn { Turn }

// The server is what refuses this browser. This only has its other tabs put away what they've
// already fetched, without waiting for a network that may be off.
pub live passing = storage.slot("is_passed_round", false)

pub view RoundScreen() {
  live answer = Server.round.show()

  task live { await Server.follow_changes() }

  task tell_other_tabs {
    run while @answer is not none

    @passing.set(true)
  }

  task leave {
    run while @answer.failure?.code == "no_round"

    @passing.set(false)
    Server.refresh()
  }

  <title>"Pass it round"</title>
  <main class="round stack">
    if @answer is some(shown) { <Round shown={shown}/> }
    <button class="link" on.click={Server.sign_out("/")}>"Sign out"</button>
  </main>
}

view Round(shown: ShownRound) {
  var turn_of: Text? = none
  var is_ending = false

  live players = if shown.play is :open(_, listed) { listed } else { [] }

  if @is_ending {
    <Ending name={shown.owner_name} code={shown.owner_code} on.back={@is_ending = false}/>
  } else if @players.first_where(it => it.id == @turn_of) is some(player) {
    <Turn key={player.id} player={player} on.close={@turn_of = none}/>
  } else {
    <hgroup>
      match shown.play {
        :open(game_name, _) => {
          <h1>{game_name}</h1>
          <p role="status">
            "{@players.count(it => it.has_marked)} of {@players.size} have marked."
            if @players.any(it => not it.has_marked) { " Tap your name." }
          </p>
        }
        :deleted => {
          <h1>"This play is gone"</h1> <p>"A parent has deleted it."</p>
        }
        :owner_removed => <h1>"{shown.owner_name} has been removed from the family"</h1>
      }
    </hgroup>
    for player in @players { <Name player={player} on.click={@turn_of = player.id}/> }
    <button on.click={@is_ending = true}><Icon name={icons.lock}/>"End the round"</button>
  }
}

view Name(player: Player, ...button) {
  live outcome = player.question.result.outcome

  <button class="plain card player" disabled={player.has_marked} ...>
    <Avatar name={player.name}/>
    <b>{player.name}</b>
    <span class="seat-chip {@outcome.name}">
      if @outcome == :won { <Icon name={icons.crown}/> }
      {@outcome.label}
    </span>
    if player.has_marked {
      <span class="badge success"><Icon name={icons.check}/>"Marked"</span>
    }
  </button>
}

view Ending(name: Str, code: CodeStatus, on.back) {
  var wants_password = false
  var was_wrong = false

  <h1>"{name}, end the round"</h1>
  if code == :working and not @wants_password {
    <WrongCode is_shown={@was_wrong}/>
    <PicturePad on.finish={@was_wrong = (await Server.round.end_by_code(value)) == :wrong}/>
    <button on.click={@wants_password = true}>"Use my password"</button>
  } else {
    if code == :locked {
      <p class="alert warning">{locked_notice}</p>
    }
    <form on.submit={await Server.round.end_by_password(form)}>
      <Field
        label="Your password"
        name="password"
        type="password"
        required
        autocomplete="off"
        autofocus
      />
      <button class="primary">"End the round"</button>
    </form>
  }
  <button on.click={on.back()}><Icon name={icons.arrow_left}/>"Back"</button>
}
