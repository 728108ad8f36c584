// What the server saves. Rows are held in memory, and each change is synced to a log on disk before
// the reply is sent. rules.stet has the rules that every change has to follow.
import server/members
import server/saved_state
import server/store
import ../share/project { Part, Settings }
import ./roles { Role }
import ./rules

pub type UserName = Text
  where not it.is_blank() and it.char_count() <= 100, "Enter a name of up to 100 characters."

pub data Project { settings: Settings }

// Someone's place on a project. It's kept when they're removed, so that they can't come back on the
// other side.
pub data Seat { part: Part, is_removed: Bool = false }

pub data SeatIndexes { user: store.Index<Text> }

pub SeatIndexes is store.Indexes<(Text, Text), Seat> {
  fn add_keys(edit self, key: (Text, Text), seat: Seat) {
    if not seat.is_removed { @user.add(key.1) }
  }
}

pub type State {
  pub names: store.Table<Text, UserName> = store.Table(),    // by user id
  pub projects: store.Table<Text, Project> = store.Table(),  // by id

  // By project and user.
  pub seats: store.Table<(Text, Text), Seat, store.InMemory, SeatIndexes> = store.Table(),
}

pub State is store.Tables

// Returns none for someone who isn't on the project, or no longer is.
pub fn State.part_of(self, project_id: Str, user_id: Str) -> Part? {
  // The rules and the code both call this, so only this claim would notice a mistake in it.
  claim if @seats.row((project_id, user_id)) is some(saved) and not saved.is_removed {
    result == some(saved.part)
  } else {
    result is none
  }

  seat = try @seats.get((project_id, user_id))
  if seat.is_removed { none } else { seat.part }
}

pub const database = saved_state.Database<State>.new()

// Users sign in with an email address that they've shown is theirs. Their session is in a cookie.
pub const store_options: saved_state.Options = saved_state.Options {
  members: members.Options {
    token_transport: :cookie,
    names: :confirmed_emails,
    top_role: Role.admin.rank(),  // so that an admin who leaves can be removed by another
  },
}

pub State is saved_state.Stored {
  keeps_members = true
  keeps_jobs = true
  staff_role = Role.staff.rank()  // The lowest rank for an export that takes `Staff`.

  // This runs after every change, whichever mutation, job or sign-up made it. If a rule is broken,
  // nothing is saved. Each `proved require` has `stet prove` show that no change breaks its rule.
  fn rules(before: State, after: State, edit tx: saved_state.Tx) {
    // A new table won't compile until it's listed here, as a reminder to give it a rule.
    State { names, projects: _, seats: _ } = after

    only_own_name = names.all_changes(before.names, (member_id, _, _) => member_id == tx.user_id)
    tx.guard_rule(
      "only staff can set someone else's name",
      only_own_name or tx.role >= Role.staff.rank(),
    )

    kept_settings = tx.keeps_rule(
      "only a lead can change a project's settings",
      rules.leads_change_settings(before, after, tx.user_id),
    )
    proved require kept_settings
  }
}
