// The screens on which a parent records a play or corrects one.
import avatar { Avatar }
import calls
import editing { Draft }
import form_state
import icons { Icon }
import locale
import router
import text_search
import widgets/combobox
import widgets/dialog
import ../../share/lineup
import ../../share/marking { Outcome }
import ../../share/spaces
import ../../src/access { Person }
import ../../src/games { ShelfGame }
import ../../src/history
import ../../src/plays { Choices, Entry }
import ./game_forms { NewGameDialog }
import ./layout { Field, Shell }

// The first screen fills in the game's id, and who is away.
view RecordScreen(game: Text = "", away: Text = "") at "/record" in Shell {
  live choices = await Server.plays.choices()
  var today = locale.local_date(Clock.now())
  var draft = Draft<Entry>.blank().preset((edit entry) => {
    entry.game_id.set(game)
    entry.outcomes.set(everyone_lost(@choices.people, away))
    if @today is some(date) { entry.date.set(date) }
  })

  live adder = game_adder(on.add: @draft.game_id.set(value))

  action record(entry: Entry) {
    skip if running

    if not await is_meant(entry) { return }
    id = await Server.plays.record(entry)
    router.replace("/plays/{id}")
  }

  <title>"Record a play"</title>
  <h1>"Record a play"</h1>
  <form class="card play-form" edits={edit @draft} key={1} on.submit={record(form)}>
    <EntryFields entry={edit @draft} choices={@choices} adder={@adder}/>
    <footer>
      <button class="primary">"Record it"</button>
      <button type="button" on.click={router.push("/")}>"Cancel"</button>
    </footer>
  </form>
  <GameAdderDialog adder={@adder}/>
}

view CorrectScreen(id: Text) at "/plays/{id}/correct" in Shell {
  live choices = await Server.plays.choices()
  live detail = await Server.history.detail(id)
  live decision = calls.deciding_on(@detail.entry)
  var draft = Draft.of(@detail.entry)
  live adder = game_adder(on.add: @draft.game_id.set(value))

  action correct(edited: calls.Edit<Entry>) {
    skip if running

    if has_winner(@detail.entry) and not await is_meant(form_state.typed(edited)) { return }
    await Server.plays.correct(id, edited)
    router.push("/plays/{id}")
  }

  action delete() {
    skip if running

    if not await dialog.confirm("Delete this play?", accept: "Delete", is_destructive: true) {
      return
    }

    await Server.plays.delete(id, @decision.seen)
    router.replace("/plays")
  }

  <title>"Correct a play"</title>
  <header>
    <hgroup>
      <h1>"Correct a play"</h1>
      <p>
        "Once someone else has marked it, the game, the date and their result stay as they are, unless they take their mark back."
      </p>
    </hgroup>
  </header>
  <form class="card play-form" edits={edit @draft} key={id} on.submit={correct(form)}>
    <EntryFields
      entry={edit @draft}
      choices={@choices}
      adder={@adder}
      saved_players={@detail.entry.outcomes.keys()}
    />
    <footer>
      <button class="primary">"Save"</button>
      <button type="button" on.click={router.push("/plays/{id}")}>"Cancel"</button>
      <button type="button" class="ghost danger end" on.click={delete()}>"Delete this play"</button>
    </footer>
  </form>
  <GameAdderDialog adder={@adder}/>
}

// Most players lose, so a parent usually has only the winner to pick.
fn everyone_lost(people: [Person], away: Str) -> Map<Text, Outcome> {
  players = people.filter(person => person.role.is_inside and not lineup.is_away(away, person.id))
  Map.of(players, person => (person.id, Outcome.lost))
}

fn has_winner(entry: Entry) -> Bool { entry.outcomes.any((_, outcome) => outcome == :won) }

// A forgotten winner would turn their mark into a losing one, so this asks first.
fn is_meant(entry: Entry) -> Bool {
  if entry.outcomes.size == 0 or has_winner(entry) { return true }
  await dialog.confirm(
    "Did nobody win?",
    detail: "That's right if a guest won, or if the game beat you all.",
    accept: "Nobody won",
    decline: "Pick a winner",
  )
}

// Adds a game to the shelf from a play's form, and tells that form its id.
helper game_adder(on.add: Text) {
  pub var is_open = false
  pub var last_added = ""

  pub fn open() { @is_open = true }

  pub fn close() { @is_open = false }

  pub fn finish(game_id: Text) {
    on.add(game_id)
    @last_added = game_id
    @is_open = false
  }
}

// This has a form of its own, so it's drawn after the play's form, and not among its fields.
view GameAdderDialog(adder: game_adder) {
  if adder.is_open {
    <NewGameDialog on.add={adder.finish(value)} on.close={adder.close()}/>
  }
}

view EntryFields(
  edit entry: Draft<Entry>,
  choices: Choices,
  adder: game_adder,
  saved_players: List<Text> = [],
) {
  live outcomes = @entry.outcomes.value() else Map()

  fn choose(person_id: Str, outcome: Outcome?) {
    var changed = @entry.outcomes.value() else Map()
    if outcome is some(chosen) {
      changed[person_id] = chosen
    } else {
      _ = changed.swap_remove(person_id)
    }

    @entry.outcomes.set(changed)
  }

  <div class="pair">
    <div>
      // The field keeps what was typed when its game is set, so it starts over for each new one.
      <GameField key={adder.last_added} game_id={edit @entry.game_id} shelf={choices.games}/>
      <button type="button" class="link hint" on.click={adder.open()}>"Add a new game"</button>
    </div>
    <Field label="Date" type="date" value={edit @entry.date} required/>
  </div>
  <hgroup>
    <h2>"Who played, and who won?"</h2>
    <p>"If they shared the win, choose Won for each of them."</p>
  </hgroup>
  <ul class="list">
    for person in choices.people {
      is_in_play = saved_players.has(person.id) or @outcomes.has(person.id)
      if not person.role.is_inside and not is_in_play { continue }
      <OutcomePicker
        name={person.name}
        chosen={@outcomes.get(person.id)}
        on.choose={choose(person.id, value)}
      />
    }
  </ul>
}

view GameField(edit game_id: Draft<Text>, shelf: List<ShelfGame>) {
  var search = ""
  live options = shelf.map(game => combobox.Option { value: game.id, label: game.details.name })

  <label>
    "Game"
    // "No matches" would cover "Add a new game", just when that's wanted.
    <combobox.SelectField
      value={edit @game_id}
      options={found_by(@search, @options)}
      saved={@options.first_where(option => option.value == @game_id.text())}
      on.search={@search = value}
      no_options=""
      not_an_option="Choose a game from your shelf, or add a new one."
      placeholder="Search the shelf"
      required
    />
  </label>
}

fn found_by(search: Str, options: [combobox.Option]) -> List<combobox.Option> {
  words = spaces.trimmed(search)
  options
    .filter(option => text_search.contains(option.label, words))
    .map(option => combobox.Option { ..option, label: spaces.label_to_offer(option.label, search) })
}

view OutcomePicker(name: Str, chosen: Outcome?, on.choose: Outcome?) {
  <li>
    <Avatar name={name} class="wide-only"/>
    <div>{name}</div>
    <span class="segmented" role="group" aria-label="How {name} did">
      <button
        type="button"
        aria-label="{name} sat out"
        aria-pressed={chosen is none}
        on.click={on.choose(none)}
      >
        "Sat out"
      </button>
      for outcome in Outcome.all {
        <button
          type="button"
          class="pick-{outcome.name}"
          aria-label="{name} {outcome.name}"
          aria-pressed={chosen == outcome}
          on.click={on.choose(outcome)}
        >
          if outcome == :won { <Icon name={icons.crown}/> }
          {outcome.label}
        </button>
      }
    </span>
  </li>
}
