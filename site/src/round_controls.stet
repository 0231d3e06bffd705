// Where a lead renames the current round.
import editing { Draft }
import icons { Icon }
import widgets/dialog
import widgets/menus
import ../../src/rounds { Round }
import ./layout { Field }

pub view RoundMenu(current: Round) {
  var is_renaming = false

  <menus.Menu aria-label="Manage rounds">
    view label() { "Manage rounds" <Icon name={icons.chevron_down}/> }
    <menus.MenuItem on.click={@is_renaming = true}>"Rename this round"</menus.MenuItem>
  </menus.Menu>
  if @is_renaming {
    <RenameDialog round={current} on.close={@is_renaming = false}/>
  }
}

view RenameDialog(round: Round, on.close) {
  var draft = Draft.of(round.name)

  <dialog.Dialog aria-label="Rename the round" on.close={on.close()}>
    <form
      edits={edit @draft}
      key={round.number}
      on.submit={
        await Server.rounds.rename(round.number, form)
        on.close()
      }
    >
      <h2>"Rename the round"</h2>
      <Field label="Name" value={edit @draft} required autofocus autocomplete="off"/>
      <footer>
        <button type="button" on.click={on.close()}>"Cancel"</button>
        <button class="primary">"Save"</button>
      </footer>
    </form>
  </dialog.Dialog>
}
