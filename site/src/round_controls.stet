// Where a lead picks, renames and starts rounds, and how others hear that one has started.
import editing { Draft }
import icons { Icon }
import router
import widgets/dialog
import widgets/menus
import ../../src/rounds { Round }
import ./layout { Field }

pub view RoundPicker(choices: [Round], shown: Round) {
  <select
    class="round-picker"
    aria-label="Round"
    value={shown.number}
    on.change={router.push("/results?round={value}")}
  >
    for round in choices {
      <option value={round.number}>
        if round.is_closed { "{round.name}" } else { "{round.name} (current)" }
      </option>
    }
  </select>
}

pub view RoundMenu(current: Round) {
  // A dialog stays with the round that it was opened for, even if another lead starts the next.
  var renaming: Round? = none
  var closing: Round? = none

  <menus.Menu aria-label="Manage rounds">
    view label() { "Manage rounds" <Icon name={icons.chevron_down}/> }
    <menus.MenuItem on.click={@renaming = current}>"Rename the current round"</menus.MenuItem>
    <menus.MenuItem on.click={@closing = current}>"Start the next round"</menus.MenuItem>
  </menus.Menu>
  if @renaming is some(round) {
    <RenameDialog
      round={if round.number == current.number { current } else { round }}
      on.close={@renaming = none}
    />
  }
  if @closing is some(round) {
    <StartDialog closing={round} on.close={@closing = none}/>
  }
}

view RenameDialog(round: Round, on.close) {
  var draft = Draft.of(round.name)

  <dialog.Dialog aria-label="Rename the round" on.close={on.close()}>
    <form
      edits={edit @draft}
      key={round.number}
      on.submit={
        await Server.rounds.rename(round.number, form)
        on.close()
      }
    >
      <h2>"Rename the round"</h2>
      <Field label="Name" value={edit @draft} required autofocus autocomplete="off"/>
      <footer>
        <button type="button" on.click={on.close()}>"Cancel"</button>
        <button class="primary">"Save"</button>
      </footer>
    </form>
  </dialog.Dialog>
}

view StartDialog(closing: Round, on.close) {
  <dialog.Dialog aria-label="Start the next round" on.close={on.close()}>
    <form
      key={closing.number}
      on.submit={
        await Server.rounds.start(closing.number, form)
        on.close()
        router.push("/results")
      }
    >
      <h2>"Start the next round"</h2>
      <p class="muted">
        "Everyone will be asked afresh about each open feature. The results of {closing.name} will stay as they are now, and nobody will be able to answer in it again."
      </p>
      <Field label="The next round's name" name="name" required autofocus autocomplete="off"/>
      <label><input type="checkbox" required/>"Close {closing.name} for good"</label>
      <footer>
        <button type="button" on.click={on.close()}>"Cancel"</button>
        <button class="primary">"Start it"</button>
      </footer>
    </form>
  </dialog.Dialog>
}

// Goes above a form that starts over with each round, to say why it has.
pub view NewRoundNotice(round: Round) {
  var first = round

  if round.number > @first.number {
    <p class="alert warning" role="alert">
      "{@first.name} has closed, so nothing in it can be changed now. This form has started over for {round.name}."
    </p>
  }
}
