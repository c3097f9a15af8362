// Marks are drawn as faces, so that a child who can't read yet can give one.
import calls
import icons { Icon }
import locale
import widgets/toasts
import ../../share/marking { Score }
import ../../src/marks { Ballot }

pub table score_word(score: Score) -> Str {
  1    => "Awful"
  2    => "Not fun"
  3    => "Okay"
  4    => "Fun"
  else => "Loved it"
}

pub view Face(score: Score) {
  live icon = match score {
    1 => icons.angry
    2 => icons.frown
    3 => icons.meh
    4 => icons.smile
    else => icons.laugh
  }

  <Icon name={@icon} class="face score-{score}"/>
}

// The five faces. Given a ballot, they also show its mark, and can't be pressed if that's sealed.
pub view FacePicker(ballot: Ballot? = none, on.choose: Score) {
  <div class="faces" role="group" aria-label="Your mark">
    for score in 1..=5 {
      <button
        aria-pressed={ballot.map(it => it.score == score)}
        disabled={ballot?.is_sealed == true}
        on.click={await on.choose(score)}
      >
        <Face score={score}/>
        {score_word(score)}
      </button>
    }
  </div>
}

// `others` is how many more plays are waiting for this person's mark.
pub view BallotCard(ballot: Ballot, others: Int = 0) {
  live question = ballot.question
  live decision = calls.deciding_on(@question)
  live kind = if @question.result.outcome == :won { "winning" } else { "losing" }

  <section class="card ballot">
    <hgroup>
      <h2>"You {@question.result.outcome.name} at {@question.game_name}. Did you have fun?"</h2>
      <p>
        "Played on {locale.date(ballot.date, :month_and_day)}. "
        if ballot.is_sealed {
          "Your mark was sealed when a parent set your password."
        } else {
          "Only you can change your mark."
        }
        if others > 0 { " You have {others} more to give." }
      </p>
      if ballot.score is not none and not ballot.is_sealed {
        <p>
          <button class="link" on.click={await Server.marks.take_back(@question.play_id)}>
            "Take back my mark"
          </button>
        </p>
      }
    </hgroup>
    <FacePicker
      ballot={ballot}
      on.choose={
        // The card may have gone on to the next play by the time that this is saved.
        saved: Text = "Saved as a {@kind} mark for {@question.game_name}."
        await Server.marks.give(@decision.seen, value)
        toasts.show(saved, kind: :success)
      }
    />
  </section>
}
