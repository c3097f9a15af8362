// One play: who won, who lost, and their marks.
import avatar { Avatar }
import icons { Icon }
import locale
import ../../share/marking { Outcome }
import ../../src/history { Seat }
import ../../src/reports
import ../../src/round
import ./layout { Shell }
import ./mark_views { BallotCard, Face, score_word }
import ./report_views { RunWarnings }

view PlayScreen(id: Text) at "/plays/{id}" in Shell {
  live detail = await Server.history.detail(id)
  live winners = await Server.reports.winners_after(id)
  live play = @detail.play
  live yet_to_mark = @play.seats.filter(seat => seat.score is none).map(seat => seat.name)

  <title>{@play.game_name}</title>
  <header>
    <hgroup>
      <h1><a href="/games/{@play.game_id}">{@play.game_name}</a></h1>
      <p>{locale.date(@play.date, :full)}</p>
    </hgroup>
    if @detail.may_correct {
      <a class="button" href="/plays/{id}/correct"><Icon name={icons.pencil}/>"Fix a mistake"</a>
    }
  </header>
  <RunWarnings game_name={@play.game_name} players={@winners}/>
  if @detail.ballot is some(ballot) {
    <BallotCard ballot={ballot}/>
  } else {
    <p class="alert">"You didn't play this one, so you can't mark it."</p>
  }
  if not @yet_to_mark.is_empty() {
    <div class="row muted">
      <p>"Still to mark it: {locale.list(@yet_to_mark)}. Sharing one device?"</p>
      <button class="primary" on.click={await Server.round.start(id)}>"Pass it round"</button>
      <button class="small" on.click={Server.sign_out("/plays/{id}")}>
        "Sign out and pass it on"
      </button>
    </div>
  }
  <div class="columns">
    for outcome in Outcome.all {
      <Side outcome={outcome} seats={@play.seats.filter(seat => seat.outcome == outcome)}/>
    }
  </div>
}

view Side(outcome: Outcome, seats: List<Seat>) {
  <section class="card side-{outcome.name}">
    <h2 class={outcome.name}>
      <Icon name={if outcome == :won { icons.crown } else { icons.heart_handshake }}/>
      {outcome.label}
    </h2>
    if seats.is_empty() { <p class="empty">"Nobody in the family {outcome.name}."</p> }
    <ul class="list">
      for seat in seats {
        <li>
          <Avatar name={seat.name}/>
          <div>
            <a href="/family/{seat.person_id}">{seat.name}</a>
            if seat.given_on is some(owner) { <small>"Given on {owner}'s device"</small> }
          </div>
          <span class="given">
            if seat.score is some(score) {
              "{score_word(score)} ({score})" <Face score={score}/>
            } else {
              <span class="muted">"No mark yet"</span>
            }
          </span>
        </li>
      }
    </ul>
  </section>
}
