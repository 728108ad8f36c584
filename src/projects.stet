// Starting a project, and listing those that someone is on.
import server/backend { Tx, User }
import ../share/project { Part, Settings }
import ./access
import ./state { Project, Seat, State }

pub data ListedProject { key id: Text, settings: Settings, my_part: Part }

export query mine(user: User, db: State) -> List<ListedProject> {
  access.viewers(db, user).map(viewer => ListedProject {
    id: viewer.project_id,
    settings: viewer.settings(db),
    my_part: viewer.part,
  })
}

// Returns the new project's id. Whoever starts it is its first lead.
export mutation start(user: User, edit db: State, edit tx: Tx, settings: Settings) -> Text {
  id = tx.new_id()
  db.projects.insert(id, Project { settings })
  db.seats.insert((id, user.id), Seat { part: :lead })
  id
}
