// The menu from which its author corrects an entry of work, adds a guess to it or deletes it.
import calls
import icons { Icon }
import widgets/dialog
import widgets/menus
import ../../src/work
import ../../src/work_log { ShownWork }
import ./work_dialogs { AdditionDialog, CorrectionDialog }

pub view WorkMenu(project_id: Text, entry: ShownWork) {
  live decision = calls.deciding_on(entry.details)
  var is_correcting = false
  var is_adding = false

  action delete() {
    skip if running

    if await dialog.confirm(
      "Delete “{entry.details.summary}”?",
      detail: "Its hours will stop counting, but everyone will still see it, struck out. It can't be brought back.",
      accept: "Delete it",
      is_destructive: true,
    ) {
      await Server.work.delete(project_id, entry.id, @decision.seen)
    }
  }

  <menus.Menu class="ghost icon small" aria-label="Change {entry.details.summary}">
    view label() { <Icon name={icons.ellipsis}/> }
    <menus.MenuItem on.click={@is_correcting = true}>"Correct"</menus.MenuItem>
    <menus.MenuItem on.click={@is_adding = true}>"Add a guess"</menus.MenuItem>
    if entry.may_delete {
      <menus.MenuItem on.click={delete()}>"Delete"</menus.MenuItem>
    }
  </menus.Menu>
  if @is_correcting {
    <CorrectionDialog project_id={project_id} entry={entry} on.close={@is_correcting = false}/>
  }
  if @is_adding {
    <AdditionDialog project_id={project_id} entry={entry} on.close={@is_adding = false}/>
  }
}
