// Every play, newest first.
import icons { Icon }
import locale
import extra/data_table/pagination
import ../../src/history { ShownPlay }
import ./layout { Shell }
import ./mark_views { Face }

view HistoryScreen(edit page: Int = 1) at "/plays" in Shell {
  live found = await Server.history.page(@page)

  <title>"Plays"</title>
  <header>
    <hgroup>
      <h1>"What we've played"</h1><p>"Who won each game, and what everyone thought of it."</p>
    </hgroup>
    if @found.may_record {
      <a class="button primary" href="/record"><Icon name={icons.plus}/>"Record a play"</a>
    }
  </header>
  <section class="card"><PlayList plays={@found.plays}/></section>
  if @found.page_count > 1 {
    <pagination.Pagination
      page={@found.number}
      page_count={@found.page_count}
      on.change={@page = value}
    />
  }
}

pub view PlayList(plays: List<ShownPlay>) {
  if plays.is_empty() { <p class="empty">"No plays have been recorded yet."</p> }
  <ul class="list plays">
    for play in plays {
      <li>
        <div>
          <a href="/plays/{play.id}">{play.game_name}</a>
          <small>{locale.date(play.date)}</small>
        </div>
        <span class="chips">
          for seat in play.seats {
            <span class="seat-chip {seat.outcome.name}">
              if seat.outcome == :won { <Icon name={icons.crown} role="img" aria-label="Winner"/> }
              {seat.name}
              if seat.score is some(score) { <Face score={score}/> <b>" {score}"</b> }
            </span>
          }
        </span>
      </li>
    }
  </ul>
}
