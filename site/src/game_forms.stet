// The dialogs in which a parent adds a game or changes one.
import editing { Draft }
import widgets/dialog
import ../../src/games { Details }
import ./layout { Field }

pub view NewGameDialog(on.add: Text, on.close) {
  var draft = Draft<Details>.blank()

  <dialog.Dialog aria-label="New game" on.close={on.close()}>
    <form
      edits={edit @draft}
      key={1}
      on.submit={
        id = await Server.games.add(form)
        form.reset()
        await on.add(id)
      }
    >
      <h2>"New game"</h2>
      <GameFields game={edit @draft}/>
      <footer>
        <button class="primary">"Add"</button>
        <button type="button" on.click={on.close()}>"Cancel"</button>
      </footer>
    </form>
  </dialog.Dialog>
}

pub view EditGameDialog(id: Text, details: Details, on.close) {
  var draft = Draft.of(details)

  <dialog.Dialog aria-label="Edit this game" on.close={on.close()}>
    <form
      edits={edit @draft}
      key={id}
      on.submit={
        await Server.games.change(id, form)
        await on.close()
      }
    >
      <h2>"Edit this game"</h2>
      <GameFields game={edit @draft}/>
      <label>
        <input type="checkbox" checked={edit @draft.is_put_away}/>
        "Put it away, so that it isn't suggested"
      </label>
      <footer>
        <button class="primary">"Save"</button>
        <button type="button" on.click={on.close()}>"Cancel"</button>
      </footer>
    </form>
  </dialog.Dialog>
}

view GameFields(edit game: Draft<Details>) {
  <Field label="Name" value={edit @game.name} required autofocus autocomplete="off"/>
  <div class="pair">
    <Field
      label="Most players"
      value={edit @game.max_players}
      inputmode="numeric"
      placeholder="Optional"
    />
    <Field
      label="Minutes to play"
      value={edit @game.minutes}
      inputmode="numeric"
      placeholder="Optional"
    />
  </div>
}
