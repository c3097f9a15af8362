// Where someone chooses, replaces or removes their picture code.
import widgets/dialog
import widgets/toasts
import ../../share/pictures { CodeStatus, Pictures, locked_notice }
import ../../src/codes
import ./layout { Field }
import ./picture_pad { PicturePad }

pub view CodeCard(status: CodeStatus) {
  var is_choosing = false
  var is_removing = false

  <section class="card stack">
    <h2>"Picture code"</h2>
    <p>
      match status {
        :missing => "You have no picture code."
        :working => "You have a picture code."
        :locked => "{locked_notice}"
      }
    </p>
    <p class="muted">"It lets you give your own mark when a phone is passed round the table."</p>
    <div class="row">
      <button on.click={@is_choosing = true}>
        if status == :missing { "Choose a code" } else { "Choose a new code" }
      </button>
      if status != :missing {
        <button on.click={@is_removing = true}>"Remove my code"</button>
      }
    </div>
  </section>
  if @is_choosing { <ChoiceDialog on.close={@is_choosing = false}/> }
  if @is_removing { <RemovalDialog on.close={@is_removing = false}/> }
}

// The password comes last, so that a phone's keyboard doesn't cover the pictures.
view ChoiceDialog(on.close) {
  var entries: List<Pictures> = []
  var did_differ = false

  fn enter(code: Pictures) {
    @did_differ = @entries.any(earlier => earlier != code)
    if @did_differ { @entries = [] } else { @entries.push(code) }
  }

  <dialog.Dialog aria-label="Choose a picture code" on.close={on.close()}>
    if @entries is [first, again] {
      <form
        on.submit={
          await Server.codes.choose(first, again, form)
          toasts.show("Your picture code has been saved.", kind: :success)
          await on.close()
        }
      >
        <h2>"Now give your password"</h2>
        <OwnPassword/>
        <footer>
          <button class="primary">"Save my code"</button>
          <button type="button" on.click={on.close()}>"Cancel"</button>
        </footer>
      </form>
    } else {
      <div class="stack">
        <h2 aria-live="polite">
          if @entries.is_empty() { "Tap four pictures" } else { "Tap the same four again" }
        </h2>
        <p class={if @did_differ { "danger" } else { "muted" }} role="status">
          if @did_differ {
            "Those weren't the same. Start again."
          } else {
            "Don't let anyone watch."
          }
        </p>
        <PicturePad on.finish={enter(value)}/>
        <button on.click={on.close()}>"Cancel"</button>
      </div>
    }
  </dialog.Dialog>
}

view RemovalDialog(on.close) {
  <dialog.Dialog aria-label="Remove your picture code" on.close={on.close()}>
    <form
      on.submit={
        await Server.codes.remove(form)
        toasts.show("Your picture code has been removed.", kind: :success)
        await on.close()
      }
    >
      <h2>"Remove your picture code"</h2>
      <OwnPassword/>
      <footer>
        <button class="primary">"Remove it"</button>
        <button type="button" on.click={on.close()}>"Cancel"</button>
      </footer>
    </form>
  </dialog.Dialog>
}

view OwnPassword() {
  <Field
    label="Your password"
    name="password"
    type="password"
    required
    autocomplete="current-password"
    autofocus
  />
}
