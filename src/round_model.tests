// Compares codes, locks and rounds with a plain model. That's written from the rules in NOTES.md,
// and calls none of the server's helpers.
import calls
import server/scenarios
import ../share/marking { Score }
import ../share/pictures { CodeStatus }
import ./codes
import ./history
import ./main { with_server }
import ./marks
import ./picture_code { numbered }
import ./round
import ./helpers/families {
  Relative, founder, give_role, help, own_password, relative, signed_in_again,
}
import ./helpers/game_nights { add_game, record_play, seen_loss }
import ./helpers/rounds {
  choose_code, code_status, end_with, give_by_code, is_held, phone_in_round,
}

// Ann is the parent, and it's her phone. Both of them lost the one play.
type Who = ann | cy

table Code | digits: Str {
  first    | "4247"
  second   | "7424"
}

type Tries = Int where 1 <= it <= 5

type Step =
  | choose(Who, Code)
  | remove_code(Who)
  | start
  | give_by_code(Who, Code, Score, Tries)
  | end_by_code(Code, Tries)
  | give(Who, Score)
  | take_back(Who)
  | toggle_cys_removal
  | set_cys_password
  | restart

data Member {
  code: Code? = :first,
  wrong_tries: Int = 0,
  score: Score? = none,
  is_on_anns_device: Bool = false,
  is_sealed: Bool = false,
  is_removed: Bool = false,
}

data Model { members: List<Member> = [Member {}, Member {}], is_in_round: Bool = true }

// Each of these returns "done", "right", "wrong" or "refused".
fn Member.try_code(edit self, code: Code) -> Text {
  if @is_removed or @code is none or @wrong_tries == 5 { return "refused" }
  @wrong_tries = if @code == code { 0 } else { @wrong_tries + 1 }
  if @code == code { "right" } else { "wrong" }
}

fn Member.set_code(edit self, code: Code?) -> Text {
  if @is_removed { return "refused" }
  (@code, @wrong_tries) = (code, 0)
  "done"
}

fn Member.set_mark(edit self, score: Score?) -> Text {
  if @is_removed or @is_sealed { return "refused" }
  (@score, @is_on_anns_device) = (score, false)
  "done"
}

fn Model.take_step(edit self, step: Step) -> Text {
  match step {
    :choose(who, code) => return @members[Int(who)].set_code(code)
    :remove_code(who) => return @members[Int(who)].set_code(none)
    :start => {
      if @is_in_round { return "refused" }
      @is_in_round = true
    }
    :give_by_code(who, code, score, _) => {
      edit member = @members[Int(who)]
      if not @is_in_round or member.score is not none { return "refused" }
      answer = member.try_code(code)
      if answer == "right" {
        (member.score, member.is_on_anns_device) = (score, who != :ann)
      }

      return answer
    }
    :end_by_code(code, _) => {
      if not @is_in_round { return "refused" }
      answer = @members[0].try_code(code)
      @is_in_round = answer != "right"
      return answer
    }
    :give(who, score) => return @members[Int(who)].set_mark(score)
    :take_back(who) => return @members[Int(who)].set_mark(none)
    :toggle_cys_removal => @members[1].is_removed = not @members[1].is_removed
    :set_cys_password => {
      if @members[1].set_code(none) == "refused" { return "refused" }
      @members[1].is_sealed = @members[1].score is not none
    }
    :restart => {}
  }

  "done"
}

data Table {
  people: List<Relative>,
  passwords: List<Text>,
  phone: Relative,
  uno: Text,
  play_id: Text,
}

fn Table.take_step(edit self, model: Model, step: Step) -> Text {
  seen = seen_loss(@play_id, @uno, "Uno")
  match step {
    :choose(who, code) => choose_code(@people[Int(who)], code.digits, @passwords[Int(who)])
    :remove_code(who) => @people[Int(who)].client.send(Server.codes.remove(@passwords[Int(who)]))
    :start => @phone.client.send(Server.round.start(@play_id))
    :give_by_code(who, code, score, _) => {
      call = Server.round.give(@people[Int(who)].id, seen, score, numbered(code.digits))
      return @phone.client.send(call).name
    }
    :end_by_code(code, _) => return end_with(@phone, code.digits).name
    :give(who, score) => @people[Int(who)].client.send(Server.marks.give(seen, score))
    :take_back(who) => @people[Int(who)].client.send(Server.marks.take_back(@play_id))
    :toggle_cys_removal =>
      give_role(@people[0], @people[1], if model.members[1].is_removed { :child } else { :removed })
    :set_cys_password => {
      help(@people[0], @people[1])
      @people[1] = signed_in_again(@people[1], "cy")
      @passwords[1] = own_password

      // Checking that his new password differs counts as a wrong try, and those have to be spaced.
      scenarios.wait(1m)
    }
    :restart => {
      scenarios.kill()
      scenarios.start([])
    }
  }

  "done"
}

fn Table.check_against(self, model: Model) {
  expect is_held(@phone) == model.is_in_round
  seats = @people[0].client.send(Server.history.detail(@play_id)).play.seats
  for i, member in model.members {
    expect seats[i].score == member.score
    expect seats[i].given_on == if member.is_on_anns_device { some("Ann") } else { none }
    expect code_status(@people[i]) == match member {
      Member { is_removed: true, .. } => none
      Member { code: none, .. } => some(CodeStatus.missing)
      Member { wrong_tries: 5, .. } => some(CodeStatus.locked)
      else => some(CodeStatus.working)
    }
  }
}

fn starting_table() -> Table {
  ann = founder("Ann")
  people = [copy ann, relative(ann, "Cy", :child)]
  for person in people { choose_code(person, Code.first.digits) }
  uno = add_game(ann, "Uno")
  play_id = record_play(ann, uno, won: [], lost: people)
  phone = phone_in_round(ann, "ann", play_id)
  Table { people, passwords: ["a-password", "a-password"], phone, uno, play_id }
}

type Steps = List<Step> where it.size <= 30

test "codes, locks and rounds agree with a plain model" (steps: Steps) with scenarios {
  set_time_limit(5m)
  compare_with_model(steps)
}

test "a code can be chosen and removed after many new passwords" with scenarios {
  compare_with_model(
    List.filled(12, Step.set_cys_password) + [:choose(:cy, :second), :remove_code(:cy)]
  )
}

fn compare_with_model(steps: [Step]) {
  with_server(() => {
    var real = starting_table(), model = Model {}
    for step in steps {
      // A try is repeated, or few runs would reach a lock.
      times = if step is :give_by_code(_, _, _, tries) | :end_by_code(_, tries) { tries } else { 1 }
      for _ in 0..times {
        answer = real.take_step(model, step) catch refusal {
          expect refusal.kind is :forbidden
          "refused"
        }

        expect answer == model.take_step(step)
        real.check_against(model)
      }
    }
  })
}
