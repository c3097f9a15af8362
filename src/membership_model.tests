// Compares who is in which family with a plain model. That's written from the table in NOTES.md,
// and calls none of the server's helpers.
import calls { Edit, Seen }
import server/scenarios { TestClient, anonymous }
import ../share/roles { Role }
import ./access { Person, Standing }
import ./account
import ./family
import ./main { with_server }
import ./password_help
import ./reset
import ./helpers/accounts { mailed_code }
import ./helpers/families {
  Relative, asked_to_join, code_of, founder, parents_password, relative, rename,
}
import ./joining

// Ann starts as a parent of Cy, with Di waiting. Gran signs in by email and has no family, and Zed
// has his own.
type Who = ann | cy | di | gran | zed
type Nickname = kit | max

type Step =
  | start_family(Who)
  | ask_to_join(Who, family_of: Who)
  | stop_asking(Who)
  | set_role(Who, whom: Who, role: Role)
  | ann_sets_role(whom: Who, role: Role)  // Most other changes of role are refused.
  | rename(Who, Nickname)
  | set_password(Who, whom: Who)
  | ann_sets_password(whom: Who)
  | choose_password(Who, is_new: Bool)
  | reset_by_mail
  | restart

// A family goes by its founder.
data Member {
  name: Text,
  family: Who? = none,
  role: Role = :waiting,
  helped_by: List<Who> = [],
  has_parents_password: Bool = false,
}

fn is_inside(member: Member) -> Bool {
  member.family is not none and member.role is :child | :parent
}

fn may_manage(model: [Member], who: Who, whom: Who) -> Bool {
  (parent, other) = (model[Int(who)], model[Int(whom)])
  who != whom
    and is_inside(parent)
    and parent.role == :parent
    and not parent.has_parents_password
    and other.family == parent.family
}

fn is_taken(model: [Member], who: Who, name: Str) -> Bool {
  Who.all.any(other => {
    member = model[Int(other)]
    other != who
      and member.family == model[Int(who)].family
      and member.role != :waiting
      and member.name == name
  })
}

// Returns whether the step is allowed, and takes it if so.
fn take_in_model(edit model: List<Member>, step: Step) -> Bool {
  match step {
    :start_family(who) => {
      if model[Int(who)].family is not none { return false }
      (model[Int(who)].family, model[Int(who)].role) = (who, :parent)
    }
    :ask_to_join(who, founder) => {
      if model[Int(who)].family is not none or model[Int(founder)].family != founder {
        return false
      }

      model[Int(who)].family = founder
    }
    :stop_asking(who) => {
      if model[Int(who)].role != :waiting { return false }
      model[Int(who)].family = none
    }
    :ann_sets_role(whom, role) => return take_in_model(edit model, :set_role(:ann, whom, role))
    :set_role(who, whom, role) => {
      was_waiting = model[Int(whom)].role == :waiting
      if not may_manage(model, who, whom) or role == :waiting { return false }
      if was_waiting and role == :removed { return take_in_model(edit model, :stop_asking(whom)) }
      if was_waiting and is_taken(model, whom, model[Int(whom)].name) { return false }
      model[Int(whom)].role = role
    }
    :rename(who, nickname) => {
      member = model[Int(who)]
      if not member.helped_by.is_empty() or member.role == :removed { return false }
      if is_inside(member) and is_taken(model, who, nickname.name) { return false }
      model[Int(who)].name = nickname.name
    }
    :set_password(who, whom) => {
      if not may_manage(model, who, whom) or not is_inside(model[Int(whom)]) or whom == :gran {
        return false
      }

      model[Int(whom)].helped_by.push(who)
      model[Int(whom)].has_parents_password = true
    }
    :ann_sets_password(whom) => return take_in_model(edit model, :set_password(:ann, whom))
    :choose_password(who, is_new) => {
      if not model[Int(who)].has_parents_password or not is_new { return false }
      model[Int(who)].has_parents_password = false
    }
    :reset_by_mail | :restart => {}
  }

  true
}

data Household { people: List<Relative>, codes: Map<Who, Text> }

// Returns the reply's status.
fn Household.take_step(edit self, model: [Member], step: Step) -> Int {
  match step {
    :start_family(who) => {
      status = @client(who).post_call(Server.joining.start_family(who.name)).status()
      if status == 200 { @codes[who] = code_of(@people[Int(who)]) }
      status
    }
    :ask_to_join(who, founder) =>
      @client(who).post_call(Server.joining.ask_to_join(@codes.get(founder) else "none")).status()
    :stop_asking(who) => @client(who).post_call(Server.joining.stop_asking()).status()
    :ann_sets_role(whom, role) => @take_step(model, :set_role(:ann, whom, role))
    :set_role(who, whom, role) => {
      other = model[Int(whom)]
      seen = Seen.of(Person { id: @people[Int(whom)].id, name: other.name, role: other.role })
      @client(who).post_call(Server.family.set_role(seen, role)).status()
    }
    :rename(who, nickname) => @client(who)
      .post_call(Server.account.rename(Edit.of(model[Int(who)].name, nickname.name)))
      .status()
    :set_password(who, whom) => {
      password = if model[Int(who)].has_parents_password { parents_password } else { "a-password" }
      helping = Server.password_help.set_password(@people[Int(whom)].id, password, parents_password)
      status = @client(who).post_call(helping).status()
      if status == 200 { @sign_in_again(whom, whom.name, parents_password) }
      status
    }
    :ann_sets_password(whom) => @take_step(model, :set_password(:ann, whom))
    :choose_password(who, is_new) => {
      password = if is_new { "a-password" } else { parents_password }
      status = @client(who).post_call(Server.password_help.choose_password(password)).status()
      if status == 200 { @sign_in_again(who, who.name) }
      status
    }
    :reset_by_mail => {
      scenarios.wait(1h)  // Links are only mailed so often.
      since = scenarios.checkpoint()
      anonymous().send(Server.reset.send_link("gran@example.com"))
      reply =
        anonymous().post_call(Server.reset.set_password(mailed_code("gran", since), "a-password"))
      @sign_in_again(:gran, "gran@example.com")
      reply.status()
    }
    :restart => {
      scenarios.kill()
      scenarios.start([])
      200
    }
  }
}

fn Household.client(self, who: Who) -> TestClient { @people[Int(who)].client }

fn Household.sign_in_again(edit self, who: Who, login: Str, password: Str = "a-password") {
  expect @client(who).send(Server.account.my_name()) fails e and e.kind is :signed_out
  reply = anonymous().post_call(Server.account.sign_in(login, password))
  @people[Int(who)].client = scenarios.as_user(who.name).with_login(reply)
}

fn Household.check_view(self, model: [Member], who: Who) {
  (client, member) = (@client(who), model[Int(who)])
  if member.has_parents_password {
    expect client.send(Server.account.my_name()) fails e and e.code == "parents_password"
    expect client.send(Server.joining.my_standing()) fails e and e.code == "parents_password"
    expect client.send(Server.family.overview()) fails e and e.code == "parents_password"
    return
  }

  expect client.send(Server.account.my_name()) == member.name
  expect client.send(Server.joining.my_standing()) == match (member.family, member.role) {
    (none, _) => Standing.unattached
    (some(founder), :waiting) => :waiting(founder.name)
    (_, :removed) => :removed
    else => :inside
  }

  if not is_inside(member) {
    expect client.send(Server.family.overview()) fails e and e.code == "no_family"
    return
  }

  shown = client.send(Server.family.overview())
  expect (shown.code is not none) == (member.role == :parent)
  expect shown.people.any(person => person.role == :parent)
  expected = Who.all.filter_map(other => {
    (id, them) = (@people[Int(other)].id, model[Int(other)])
    is_shown = them.family == member.family and (them.role != :waiting or member.role == :parent)
    if is_shown { some(Person { id, name: them.name, role: them.role }) } else { none }
  })

  expect shown.people.sorted_by(person => person.id[..])
    == expected.sorted_by(person => person.id[..])

  resets = model
    .filter(them => them.family == member.family)
    .flat_map(them => them.helped_by.map(parent => "{model[Int(parent)].name} for {them.name}"))
  expect shown.resets.map(it => "{it.parent_name} for {it.person_name}").sorted() == resets.sorted()
}

fn starting_household() -> Household {
  (ann, zed) = (founder("ann", "ann"), founder("zed", "zed"))
  gran = asked_to_join(ann, "gran", by_email: true)
  gran.client.send(Server.joining.stop_asking())
  Household {
    codes: Map.of([(Who.ann, code_of(ann)), (Who.zed, code_of(zed))], it => it),
    people: [copy ann, relative(ann, "cy", :child), asked_to_join(ann, "di"), gran, zed],
  }
}

type Steps = List<Step> where it.size <= 30

test "joining, roles, names and passwords agree with a plain model" (steps: Steps) with scenarios {
  set_time_limit(5m)
  with_server(() => {
    var household = starting_household()
    var model: List<Member> = [
      Member { name: "ann", family: :ann, role: :parent },
      Member { name: "cy", family: :ann, role: :child },
      Member { name: "di", family: :ann },
      Member { name: "gran" },
      Member { name: "zed", family: :zed, role: :parent },
    ]

    for step in steps {
      status = household.take_step(model, step)
      expect if take_in_model(edit model, step) { status == 200 } else { status is 400 | 403 | 404 }
      for who in Who.all { household.check_view(model, who) }
    }
  })
}
