// What may be seen of a family's people, and who may change their names or try their codes.
part of access

fn name_of(db: State, id: Str) -> Name {
  trimmed(db.names.get(id) else panic("joining saves a name"))
}

fn family_by_id(db: State, id: Str) -> Family {
  db.families.get(id) else panic("a family is never removed")
}

pub fn family_name(db: State, viewer: Viewer) -> Text { family_by_id(db, viewer.family_id).name }

pub fn family_code(db: State, viewer: Viewer) -> Text? {
  if viewer.is_parent() { family_by_id(db, viewer.family_id).code } else { none }
}

pub data Person { key id: Text, name: Text, role: Role }

// In the order of their names. This has those who were removed, since they're still in old plays.
// Only a parent sees who is waiting.
pub fn people(db: State, viewer: Viewer) -> List<Person> {
  claim result.all_distinct(person => person.id)
  claim every person in result {
    figures.role_in(db, viewer.family_id, person.id) == person.role
      and figures.name_of(db, person.id) == person.name
  }

  claim every id: Text {
    if figures.role_in(db, viewer.family_id, id) is some(role) and role != :waiting {
      any person in result { person.id == id }
    }
  }

  claim identical(result, listed_for(viewer, members(db, viewer)))

  listed_for(viewer, members(db, viewer))
}

pub fn person(db: State, viewer: Viewer, id: Str) -> Person {
  people(db, viewer).first_where(it => it.id == id)
    else fail calls.not_found("They aren't in your family.")
}

// In the order of their ids.
fn members(db: State, viewer: Viewer) -> List<Person> {
  claim result.strictly_sorted((first, second) => first.id < second.id)
  claim every person in result {
    figures.role_in(db, viewer.family_id, person.id) == person.role
      and figures.name_of(db, person.id) == person.name
  }

  claim every id: Text {
    if figures.role_in(db, viewer.family_id, id) is not none {
      any person in result { person.id == id }
    }
  }

  db.memberships
    .all_with_key(it => it.family, viewer.family_id)
    .to_list()
    .map(((id, membership)) => Person { id, name: name_of(db, id), role: membership.role })
}

fn listed_for(viewer: Viewer, take everyone: List<Person>) -> List<Person> {
  claim is_permutation(
    result,
    (old everyone).filter(person => person.role != :waiting or viewer.role == :parent),
  )

  everyone.retain(person => person.role != :waiting or viewer.is_parent())
  sorted_people(everyone)
}

pub fn others_membership(db: State, viewer: Viewer, id: Str) -> Membership {
  if id == viewer.id {
    fail calls.forbidden("Another parent has to do that for you.")
  }

  if db.memberships.get(id) is some(membership) and membership.family_id == viewer.family_id {
    return membership
  }

  fail calls.not_found("They aren't in your family, or asking to join it.")
}

// ## Names

pub fn own_name(db: State, user: User) -> Name {
  check_password_is_own(db, user)
  name_of(db, user.id)
}

// A parent who has set someone's password could sign in as them, and put another name on their
// marks.
pub fn check_may_rename(db: State, user: User) {
  membership = db.memberships.get(user.id) else return
  if membership.password_resets > 0 {
    fail calls.forbidden("Your name was sealed with your marks when a parent set your password.")
  }

  if membership.role == :removed {
    fail calls.forbidden("A parent has to let you back in before you can change your name.")
  }
}

// Someone who is waiting may have any name, since a refusal would tell them who is in the family.
pub fn check_own_name_differs(db: State, user: User) {
  if standing(db, user) is :inside and names.has_namesake(db, user.id) {
    fail calls.invalid("Someone in your family already has that name.")
  }
}

pub fn check_newcomers_name_differs(db: State, viewer: Viewer, id: Str) {
  _ = others_membership(db, viewer, id)
  if names.has_namesake(db, id) {
    fail calls.invalid("Someone in the family already has that name. Ask them to change theirs.")
  }
}

// ## Logins

fn login_of(accounts: Members, id: Str) -> Text {
  accounts.get(id)?.name else panic("an account is never removed")
}

pub fn own_login(db: State, accounts: Members, user: User) -> Text {
  claim if succeeds { accounts.get(user.id)?.name == result }

  check_password_is_own(db, user)
  login_of(accounts, user.id)
}

// What a parent is told of someone's login.
pub type ShownLogin = username(Text) | email

// By person, with those who are waiting or removed. A child gets none.
pub fn family_logins(db: State, accounts: Members, viewer: Viewer) -> Map<Text, ShownLogin> {
  claim every id: Text {
    result.has(id)
      == (viewer.role == :parent and figures.role_in(db, viewer.family_id, id) is not none)
  }

  claim every id, shown in result {
    accounts.get(id) is some(account) and match shown {
      :username(name) => name == account.name and not name.has('@')
      :email => account.name.has('@')
    }
  }

  if not viewer.is_parent() { return Map() }
  Map.of(members(db, viewer), person => {
    login = login_of(accounts, person.id)
    (person.id, if is_email(login) { ShownLogin.email } else { ShownLogin.username(login) })
  })
}

// ## The passwords that parents have set

// The whole family may see these. They come with their keys, and in that order.
pub fn parent_resets(db: State, viewer: Viewer) -> List<((Text, Text, Int), Reset)> {
  claim result.strictly_sorted((first, second) => first.0 < second.0)
  claim every (key, reset) in result { key.0 == viewer.family_id and db.resets.row(key) == reset }
  claim every id: Text {
    every number: Int {
      if db.resets.row((viewer.family_id, id, number)) is not none {
        any listed in result { listed.0 == (viewer.family_id, id, number) }
      }
    }
  }

  db.resets.all().under(viewer.family_id).to_list()
}

// ## Picture codes

// Someone who has been removed keeps their code, but it does nothing until they're let back in.
fn picture_code_of(db: State, viewer: Viewer, person_id: Str) -> PictureCode? {
  membership = try db.memberships.get(person_id)
  if membership.family_id != viewer.family_id or not membership.role.is_inside { return none }
  db.codes.get(person_id)
}

pub fn code_status(db: State, viewer: Viewer, person_id: Str) -> CodeStatus {
  code = picture_code_of(db, viewer, person_id) else return :missing
  if code.is_locked() { :locked } else { :working }
}

pub fn code_to_try(db: State, viewer: Viewer, person_id: Str) -> PictureCode {
  code = picture_code_of(db, viewer, person_id)
    else fail calls.forbidden("There's no picture code to try.").with_code("no_code")
  if code.is_locked() {
    fail calls.forbidden("That picture code is locked, after five wrong tries.")
      .with_code("code_locked")
  }

  code
}

// Returns none if they aren't in a family, and so can't have a code.
pub fn own_code_status(db: State, user: User) -> CodeStatus? {
  if standing(db, user) is not :inside { return none }
  code_status(db, viewer_for(db, user), user.id)
}
