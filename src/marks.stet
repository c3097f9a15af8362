// A player's own marks. No export here takes a person's id, so none can reach anyone else's.
// round.stet has the only other way to give one.
import calls { Seen }
import time
import server/backend { Now, User }
import server/private_rows { Private }
import ../share/marking { Result, Score, corrected_notice }
import ./access { Viewer }
import ./figures
import ./state { Mark, Play, State }

// All that a player has to have seen for their mark to mean what they intended.
pub data Question { play_id: Text, game_name: Text, result: Result }

pub fn question_for(db: State, viewer: Viewer, play_id: Str, result: Result) -> Question {
  Question { play_id, game_name: access.game(db, viewer, result.game_id).name, result }
}

// A play that the viewer may mark, and the mark that they've given it so far.
pub data Ballot { question: Question, date: time.Date, score: Score?, is_sealed: Bool }

pub fn ballot(db: State, viewer: Viewer, play_id: Str, play: Play) -> Ballot? {
  Ballot {
    question: question_for(db, viewer, play_id, try play.result_for(viewer.id)),
    date: play.date,
    score: access.mark(db, viewer, play_id, viewer.id)?.score,
    is_sealed: access.has_sealed_mark(db, viewer, play_id, viewer.id),
  }
}

// After this long, nobody is reminded to mark a game that they may not remember.
const reminder_time = 24h * 14

// The recent plays that the user hasn't marked, newest first.
export query owed(user: User, db: State, now: Now) -> List<Ballot> {
  viewer = access.viewer_for(db, user)
  recent = access.plays(db, viewer).filter(it => it.play.date >= time.date(now - reminder_time))
  recent.filter_map(it => ballot(db, viewer, it.id, it.play)).filter(it => it.score is none)
}

// `seen` stops a mark that was meant for a loss from landing on what has since become a win.
export mutation give(user: User, edit db: State, seen: Seen<Question>, score: Score) {
  // The rules would be kept by refusing everyone, or by saving some other score.
  spec family_id = figures.family_of(old db, user.id) else ""
  spec asked = seen.value
  claim succeeds
    == (may_mark(old db, user.id, asked.play_id)
      and figures.play_at(old db, family_id, asked.play_id)?.result_for(user.id) == asked.result
      and figures.game_name(old db, family_id, asked.result.game_id) == asked.game_name)
  claim if succeeds {
    figures.mark_at(db, family_id, asked.play_id, user.id) == score
  }

  claim db.marks.differs_only_at(old db.marks, (family_id, asked.play_id, user.id))

  viewer = access.viewer_for(db, user)
  play_id = seen.value.play_id
  current = question_for(db, viewer, play_id, access.result_to_mark(db, viewer, play_id, viewer.id))
  seen.check_unchanged(current, message: corrected_notice)
  mark = Mark { score, password_resets: viewer.password_resets }
  db.marks.put(access.own_mark_key(db, viewer, play_id), Private(viewer.family_id, mark))
}

export mutation take_back(user: User, edit db: State, play_id: Text) {
  spec family_id = figures.family_of(old db, user.id) else ""
  claim succeeds == may_mark(old db, user.id, play_id)
  claim if succeeds { figures.mark_at(db, family_id, play_id, user.id) == 0 }
  claim db.marks.differs_only_at(old db.marks, (family_id, play_id, user.id))

  viewer = access.viewer_for(db, user)
  _ = access.result_to_mark(db, viewer, play_id, viewer.id)
  db.marks.remove(access.own_mark_key(db, viewer, play_id))
}

// They're in the family by a password of their own, they played, and they have no sealed mark for
// it.
spec fn may_mark(db: State, person_id: Str, play_id: Str) -> Bool {
  family_id = figures.family_of(db, person_id) else return false
  figures.is_admitted(db, person_id)
    and figures.play_at(db, family_id, play_id) is some(play)
    and play.outcomes.has(person_id)
    and not figures.is_sealed(db, family_id, play_id, person_id)
}
