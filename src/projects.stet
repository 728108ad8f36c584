// Starting a project, changing its settings, and listing those that someone is on.
import calls { Edit }
import server/backend { Tx, User }
import ../share/project { Part, Settings }
import ./access
import ./logbook { Logbook }
import ./morning_mail
import ./state { Project, Seat, State }
import ./tally { Totals }

pub data ListedProject {
  key id: Text,
  settings: Settings,
  my_part: Part,
  open_questions: Int,
  totals: Totals,
}

export query mine(user: User, db: State) -> List<ListedProject> {
  // It has only the user's own projects, each with its own figures.
  claim if succeeds {
    every listed in result { db.part_of(listed.id, user.id) == listed.my_part }
  }

  claim if succeeds {
    every listed in result {
      any log: Logbook {
        log.is_log_of(db, listed.id) and log.has_totals(listed.totals)
      }
    }
  }

  access.viewers(db, user).map(viewer => {
    book = Logbook(db, viewer)
    ListedProject {
      id: viewer.project_id,
      settings: viewer.settings(db),
      my_part: viewer.part,
      open_questions: book.ranking().size,
      totals: book.totals(),
    }
  })
}

// A project, and what the user may do in it.
pub data OpenProject { settings: Settings, may_build: Bool, may_answer: Bool, may_manage: Bool }

export query open(user: User, db: State, project_id: Text) -> OpenProject {
  viewer = access.viewer(db, user, project_id, :see)
  OpenProject {
    settings: viewer.settings(db),
    may_build: viewer.may(:build),
    may_answer: viewer.may(:answer),
    may_manage: viewer.may(:manage),
  }
}

// Returns the new project's id. Whoever starts it is its first lead.
export mutation start(user: User, edit db: State, edit tx: Tx, settings: Settings) -> Text {
  id = tx.new_id()
  db.projects.insert(id, Project { settings })
  db.seats.insert((id, user.id), Seat { part: :lead })
  id
}

export mutation update(
  user: User,
  edit db: State,
  edit tx: Tx,
  project_id: Text,
  change: Edit<Settings>,
) -> Settings {
  viewer = access.viewer(db, user, project_id, :manage)
  was = viewer.settings(db)
  settings = change.over(was)
  db.projects.put(project_id, Project { settings })
  if settings.client_place != was.client_place { morning_mail.reschedule(edit db, viewer, tx.now) }
  settings
}
