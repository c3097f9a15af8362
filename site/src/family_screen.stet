// Who is in the family. Parents invite people here, let them in and change their roles.
import avatar { Avatar }
import browser
import calls
import icons { Icon }
import locale
import widgets/dialog
import widgets/menus
import widgets/toasts
import ../../share/roles { Role }
import ../../src/access { Person, ShownLogin }
import ../../src/family { ShownParentReset }
import ./layout { Shell }
import ./password_dialog { PasswordDialog }

view FamilyScreen() at "/family" in Shell {
  live overview = await Server.family.overview()
  live logins = await Server.family.logins()

  <title>{@overview.name}</title>
  <header>
    <hgroup>
      <h1>{@overview.name}</h1>
      <p>"Everyone has their own account, so everyone's marks are their own."</p>
    </hgroup>
  </header>
  <div class="with-aside">
    <div class="stack">
      if @overview.is_parent {
        <Outsiders
          title="Asking to join"
          role={:waiting}
          people={@overview.people}
          logins={@logins}
        />
      }
      <section class="card">
        <ul class="list">
          for person in @overview.people if person.role.is_inside {
            is_me = person.id == @overview.my_id
            <li>
              <Avatar name={person.name}/>
              <div>
                <a href="/family/{person.id}">{person.name}</a>
                <small>
                  {person.role.label} if is_me { " (you)" }
                </small>
                <LoginNote login={@logins.get(person.id)}/>
              </div>
              if @overview.is_parent and not is_me { <ManageMenu person={person}/> }
            </li>
          }
        </ul>
      </section>
      if @overview.is_parent {
        <Outsiders title="Removed" role={:removed} people={@overview.people} logins={@logins}/>
      }
      if not @overview.resets.is_empty() { <ParentResets resets={@overview.resets}/> }
    </div>
    if @overview.code is some(code) { <InviteCard code={code}/> }
  </div>
}

view LoginNote(login: ShownLogin?) {
  match login {
    some(:username(username)) => <small class="login">"Username: {username}"</small>
    some(:email) => <small class="login">"Signs in by email"</small>
    none => {}
  }
}

view ManageMenu(person: Person) {
  live decision = calls.deciding_on(person)
  live other_role = if person.role == :parent { Role.child } else { Role.parent }
  var is_helping = false

  action set_role(role: Role) {
    skip if running

    if role == :removed and not await confirm_removal(person.name) { return }
    await Server.family.set_role(@decision.seen, role)
  }

  <menus.Menu class="ghost icon" aria-label="Manage {person.name}">
    view label() { <Icon name={icons.ellipsis}/> }
    <menus.MenuItem on.click={set_role(@other_role)}>
      "Make them a {@other_role.name}"
    </menus.MenuItem>
    <menus.MenuItem on.click={@is_helping = true}>"Help with their password"</menus.MenuItem>
    <menus.MenuItem on.click={set_role(:removed)}>"Remove from the family"</menus.MenuItem>
  </menus.Menu>
  if @is_helping {
    <PasswordDialog person={person} on.close={@is_helping = false}/>
  }
}

fn confirm_removal(name: Text) -> Bool {
  await dialog.confirm(
    "Remove {name}?",
    detail: "They won't see the family any more. Their old plays and marks are kept.",
    accept: "Remove",
    is_destructive: true,
  )
}

view Outsiders(title: Str, role: Role, people: List<Person>, logins: Map<Text, ShownLogin>) {
  if people.any(person => person.role == role) {
    <section class="card">
      <h2>{title}</h2>
      <ul class="list">
        for person in people if person.role == role {
          <OutsiderRow person={person} login={logins.get(person.id)}/>
        }
      </ul>
    </section>
  }
}

view OutsiderRow(person: Person, login: ShownLogin?) {
  live decision = calls.deciding_on(person)

  <li>
    <Avatar name={person.name}/>
    <div>{person.name} <LoginNote login={login}/></div>
    <span class="chips">
      for role in [Role.child, Role.parent] {
        <button
          class="small"
          aria-label="Let {person.name} in as a {role.name}"
          on.click={await Server.family.set_role(@decision.seen, role)}
        >
          "Let in as a {role.name}"
        </button>
      }
      if person.role == :waiting {
        <button
          class="small ghost"
          aria-label="Turn {person.name} away"
          on.click={await Server.family.set_role(@decision.seen, :removed)}
        >
          "Turn away"
        </button>
      }
    </span>
  </li>
}

view ParentResets(resets: List<ShownParentReset>) {
  <section class="card password-help">
    <h2>"Passwords that parents have set"</h2>
    <ul class="list">
      for i, reset in resets key i {
        <li>
          <div>
            <span>"{reset.parent_name} set {reset.person_name}'s password"</span>
            <small>{locale.moment_date(reset.at)}</small>
          </div>
        </li>
      }
    </ul>
  </section>
}

view InviteCard(code: Text) {
  action copy_link() {
    skip if running

    if await Clipboard.write("{window.origin}/join/{code}") {
      toasts.show("The link has been copied.", kind: :success)
    } else {
      toasts.show("This browser won't copy it. Give them the code instead.", kind: :error)
    }
  }

  <aside class="card stack">
    <h2><Icon name={icons.user_plus}/>"Invite the others"</h2>
    <p class="muted">
      "Each person creates their own account and enters this code. Then you let them in here. Children don't need an email address."
    </p>
    <p class="family-code">{code}</p>
    <button on.click={copy_link()}><Icon name={icons.link}/>"Copy a link"</button>
  </aside>
}
