// Marks are drawn as faces, so that a child who can't read yet can give one.
import calls
import icons { Icon }
import locale
import widgets/toasts
import ../../share/marking { Score }
import ../../src/marks { Ballot }

pub table score_word(score: Score) -> Str {
  1    => "Awful"
  2    => "Not fun"
  3    => "Okay"
  4    => "Fun"
  else => "Loved it"
}

pub view Face(score: Score) {
  live icon = match score {
    1 => icons.angry
    2 => icons.frown
    3 => icons.meh
    4 => icons.smile
    else => icons.laugh
  }

  <Icon name={@icon} class="face score-{score}"/>
}

// `others` is how many more plays are waiting for this person's mark.
pub view BallotCard(ballot: Ballot, others: Int = 0) {
  live decision = calls.deciding_on(ballot.result)
  live kind = if ballot.result.outcome == :won { "winning" } else { "losing" }

  <section class="card ballot">
    <hgroup>
      <h2>"You {ballot.result.outcome.name} at {ballot.game_name}. Did you have fun?"</h2>
      <p>
        "Played on {locale.date(ballot.date, :month_and_day)}. "
        if ballot.is_sealed {
          "Your mark was sealed when a parent set your password."
        } else {
          "Only you can change your mark."
        }
        if others > 0 { " You have {others} more to give." }
      </p>
      if ballot.score is not none and not ballot.is_sealed {
        <p>
          <button class="link" on.click={await Server.marks.take_back(ballot.play_id)}>
            "Take back my mark"
          </button>
        </p>
      }
    </hgroup>
    <div class="faces" role="group" aria-label="Your mark">
      for score in 1..=5 {
        <button
          aria-pressed={ballot.score == score}
          disabled={ballot.is_sealed}
          on.click={
            await Server.marks.give(ballot.play_id, @decision.seen, score)
            toasts.show("Saved as a {@kind} mark for {ballot.game_name}.", kind: :success)
          }
        >
          <Face score={score}/>
          {score_word(score)}
        </button>
      }
    </div>
  </section>
}
