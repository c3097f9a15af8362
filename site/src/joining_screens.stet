// What someone sees once they have an account, until they're in a family.
import ../../src/joining
import ./layout { Field }

pub view FindFamily() {
  <form class="card" on.submit={await Server.joining.start_family(form)}>
    <h2>"Start a family"</h2>
    <Field
      label="Family name"
      name="name"
      placeholder="The Parks"
      required
      hint="You'll be its first parent, and can invite the others."
    />
    <button>"Start our family"</button>
  </form>
  <button class="link" on.click={Server.sign_out("/")}>"Sign out"</button>
}
