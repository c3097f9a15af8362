// What someone sees once they have an account, until they're in a family.
import router
import ../../src/access { Standing }
import ../../src/joining
import ./layout { Field, Layout, Porch }

// A parent hands out this address, so that nobody has to type the code.
view Invitation(code: Text) at "/join/{code}" in Layout {
  live standing = await Server.joining.my_standing()

  task live { await Server.follow_changes() }

  task go_inside {
    run while @standing is :inside

    router.replace("/")
  }

  <Porch>
    <Doorstep standing={@standing} code={code}/>
    <button class="link" on.click={Server.sign_out("/")}>"Sign out"</button>
  </Porch>
}

// This takes the place of any screen that needs a family.
pub view FindFamily() {
  live answer = Server.joining.my_standing()

  if @answer is some(standing) { <Doorstep standing={standing}/> }
}

view Doorstep(standing: Standing, code: Str = "") {
  match standing {
    :unattached => <JoinOrStart code={code}/>
    :waiting(family_name) => {
      <div class="card stack">
        <h1>"You've asked to join {family_name}"</h1>
        <p>"Now a parent has to let you in, from their Family screen."</p>
        <button on.click={await Server.joining.stop_asking()}>"Stop asking"</button>
      </div>
    }
    :removed => {
      <div class="card stack">
        <h1>"You've been removed from the family"</h1>
        <p>"If that's a mistake, a parent can let you back in."</p>
      </div>
    }
    :inside => <p>"You're in!"</p>
  }
}

view JoinOrStart(code: Str) {
  // allow(unchecked-edit): the code comes from the link, and replaces nothing that's saved.
  <form class="card" on.submit={await Server.joining.ask_to_join(form)}>
    <h1>"Join your family"</h1>
    <Field
      label="Family code"
      name="code"
      value={code}
      required
      autocomplete="off"
      hint="A parent can find it on their Family screen."
    />
    <button class="primary">"Ask to join"</button>
  </form>
  if code.is_empty() { <StartForm/> }
}

view StartForm() {
  live needs_invitation = Server.joining.needs_invitation()

  <form class="card" on.submit={await Server.joining.start_family(form)}>
    <h2>"Are you the first one here?"</h2>
    <Field
      label="Family name"
      name="name"
      placeholder="The Parks"
      required
      hint="You'll be its first parent. An account has just one family, so if yours is here already, ask for its code instead."
    />
    if @needs_invitation == true {
      <Field
        label="Invitation phrase"
        name="invitation"
        autocomplete="off"
        autocapitalize="none"
        data-never-store=""
        hint="Whoever runs this site can give it to you."
      />
    }
    <button>"Start our family"</button>
  </form>
}
