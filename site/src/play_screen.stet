// One play: who won and who lost.
import avatar { Avatar }
import icons { Icon }
import locale
import ../../share/marking { Outcome }
import ../../src/history { Seat }
import ./layout { Shell }

view PlayScreen(id: Text) at "/plays/{id}" in Shell {
  live detail = await Server.history.detail(id)
  live play = @detail.play

  <title>{@play.game_name}</title>
  <header>
    <hgroup>
      <h1><a href="/games/{@play.game_id}">{@play.game_name}</a></h1>
      <p>{locale.date(@play.date, :full)}</p>
    </hgroup>
  </header>
  <div class="columns">
    for outcome in Outcome.all {
      <Side outcome={outcome} seats={@play.seats.filter(seat => seat.outcome == outcome)}/>
    }
  </div>
}

view Side(outcome: Outcome, seats: List<Seat>) {
  <section class="card side-{outcome.name}">
    <h2 class={outcome.name}>
      <Icon name={if outcome == :won { icons.crown } else { icons.heart_handshake }}/>
      {outcome.label}
    </h2>
    if seats.is_empty() { <p class="empty">"Nobody in the family {outcome.name}."</p> }
    <ul class="list">
      for seat in seats {
        <li>
          <Avatar name={seat.name}/>
          <div><a href="/family/{seat.person_id}">{seat.name}</a></div>
        </li>
      }
    </ul>
  </section>
}
