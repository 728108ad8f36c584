// Lets its author correct or delete an entry of work.
import calls
import editing { Draft }
import icons { Icon }
import widgets/dialog
import widgets/menus
import ../../src/work
import ../../src/work_log { ShownWork }
import ./layout { Field }

pub view WorkMenu(project_id: Text, entry: ShownWork) {
  live decision = calls.deciding_on(entry.details)
  var is_correcting = false

  action delete() {
    skip if running

    if await dialog.confirm(
      "Delete “{entry.details.summary}”?",
      detail: "Its hours will stop counting, but everyone will still see it, struck out. It can't be brought back.",
      accept: "Delete it",
      is_destructive: true,
    ) {
      await Server.work.delete(project_id, entry.id, @decision.seen)
    }
  }

  <menus.Menu class="ghost icon small" aria-label="Change {entry.details.summary}">
    view label() { <Icon name={icons.ellipsis}/> }
    <menus.MenuItem on.click={@is_correcting = true}>"Correct"</menus.MenuItem>
    if entry.may_delete {
      <menus.MenuItem on.click={delete()}>"Delete"</menus.MenuItem>
    }
  </menus.Menu>
  if @is_correcting {
    <CorrectionDialog project_id={project_id} entry={entry} on.close={@is_correcting = false}/>
  }
}

view CorrectionDialog(project_id: Text, entry: ShownWork, on.close) {
  var draft = Draft.of(entry.details)

  <dialog.Dialog class="in-cell" aria-label="Correct this entry" on.close={on.close()}>
    <form
      edits={edit @draft}
      key={entry.id}
      on.submit={
        await Server.work.correct(project_id, entry.id, form)
        on.close()
      }
    >
      <h2>"Correct this entry"</h2>
      <Field label="What did you build?" value={edit @draft.summary} required/>
      <div class="pair">
        <Field label="Hours" inputmode="decimal" value={edit @draft.hours} required/>
        <Field label="Day" type="date" value={edit @draft.day} required/>
      </div>
      <p class="muted">
        if entry.may_delete {
          "It stays on the same guesses, and everyone can still see the hours that you first logged."
        } else {
          "The client has answered since this was logged, so only its description and its day can change."
        }
      </p>
      <footer>
        <button class="primary">"Save"</button>
        <button type="button" on.click={on.close()}>"Cancel"</button>
      </footer>
    </form>
  </dialog.Dialog>
}
