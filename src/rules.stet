// How the saved rows may change. Each function compares the State before a change with the one
// after it, and `State.rules` runs them all.
import ./state { State }

pub fn leads_change_settings(before: State, after: State, user_id: Str) -> Bool {
  after.projects.all_changes(before.projects, (id, old_project, new_project) => {
    new_project is not none and (old_project is none or before.part_of(id, user_id) == :lead)
  })
}
