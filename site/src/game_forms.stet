// The dialogs in which a parent adds a game or changes one.
import editing { Draft }
import widgets/dialog
import ../../src/games { Details }
import ./layout { Field }

pub view NewGameDialog(on.add: Text, on.close) {
  var draft = Draft<Details>.blank()

  <dialog.Dialog aria-label="New game" on.close={on.close()}>
    <form
      edits={edit @draft}
      key={1}
      on.submit={
        id = await Server.games.add(form)
        form.reset()
        await on.add(id)
      }
    >
      <h2>"New game"</h2>
      <GameFields game={edit @draft}/>
      <footer>
        <button class="primary">"Add"</button>
        <button type="button" on.click={on.close()}>"Cancel"</button>
      </footer>
    </form>
  </dialog.Dialog>
}

view GameFields(edit game: Draft<Details>) {
  <Field label="Name" value={edit @game.name} required autofocus autocomplete="off"/>
  <div class="pair">
    <Field
      label="Most players"
      value={edit @game.max_players}
      inputmode="numeric"
      placeholder="Optional"
    />
    <Field
      label="Minutes to play"
      value={edit @game.minutes}
      inputmode="numeric"
      placeholder="Optional"
    />
  </div>
}
