// Who may see and do what. Queries and mutations get their rows from these functions, and don't
// test the user themselves.
import calls
import server/backend { User }
import ../share/project { Part, Settings }
import ./state { State }

// Someone who is on a project. Only this module can make one, so an export can't skip the check.
pub check Viewer {
  pub readonly project_id: Text,
  pub readonly user_id: Text,
  pub readonly part: Part,
}

// A stranger gets the same refusal whether or not the project exists.
pub fn viewer(db: State, user: User, project_id: Str) -> Viewer {
  claim succeeds == (db.part_of(project_id, user.id) is not none)

  part = db.part_of(project_id, user.id)
    else fail calls.not_found("There's no such project, or you aren't on it.")
  Viewer { project_id, user_id: user.id, part }
}

// One Viewer for each project that the user is on, oldest first.
pub fn viewers(db: State, user: User) -> List<Viewer> {
  db.seats.all_with_key(it => it.user, user.id).keys().map(key => viewer(db, user, key.0))
}

pub fn Viewer.settings(self, db: State) -> Settings {
  db.projects.get(@project_id)?.settings else panic("a seat's project exists")
}
