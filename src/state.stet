// What the server saves. Rows are held in memory, and each change is synced to a log on disk before
// the reply is sent. `State.rules`, below, runs the rules that every change has to follow.
import time
import server/members
import server/private_rows { Private }
import server/saved_state
import server/store
import ../share/project { Part, Settings }
import ./account
import ./records { Comment, Question, Work }
import ./roles { Role }
import ./rulebook

pub type UserName = Text
  where not it.is_blank() and it.char_count() <= 100, "Enter a name of up to 100 characters."

pub data Project { settings: Settings }

// Someone's place on a project. It's kept when they're removed, so that they can't come back on the
// other side.
pub data Seat { part: Part, is_removed: Bool = false }

pub data SeatIndexes { user: store.Index<Text> }

pub SeatIndexes is store.Indexes<(Text, Text), Seat> {
  fn add_keys(edit self, key: (Text, Text), seat: Seat) {
    if not seat.is_removed { @user.add(key.1) }
  }
}

pub data Invitation { part: Part, sender_id: Text }
pub data InvitationIndexes { address: store.Index<Text>, sender: store.Index<Text> }

pub InvitationIndexes is store.Indexes<(Text, Text), Invitation> {
  fn add_keys(edit self, key: (Text, Text), invitation: Invitation) {
    @address.add(key.1)
    @sender.add(invitation.sender_id)
  }
}

pub data DayCount { day: time.Date, count: Int }

pub data MorningMail { due: Moment }
pub data MorningMailIndexes { due: store.Due }

pub MorningMailIndexes is store.Indexes<Text, MorningMail> {
  fn add_keys(edit self, _project_id: Text, mail: MorningMail) { @due.add(mail.due) }
}

pub type State {
  pub names: store.Table<Text, UserName> = store.Table(),    // by user id
  pub projects: store.Table<Text, Project> = store.Table(),  // by id

  // Each account's email address, in lower case, by user id. A query can't read the accounts.
  pub addresses: store.Table<Text, Text> = store.Table(),

  // By project and user.
  pub seats: store.Table<(Text, Text), Seat, store.InMemory, SeatIndexes> = store.Table(),

  // By project and email address, which is in lower case.
  pub invitations: store.Table<(Text, Text), Invitation, store.InMemory, InvitationIndexes> =
    store.Table(),

  // How many each user sent on the last day that they sent any.
  pub invitations_sent: store.Table<Text, DayCount> = store.Table(),

  // By project, while its client has a mail coming.
  pub morning_mails: store.Table<Text, MorningMail, store.InMemory, MorningMailIndexes> =
    store.Table(),

  // A private row's owner is its project, whose id also begins its key.
  pub questions: store.Table<(Text, Int), Private<Question>> = store.Table(),  // by number
  pub work: store.Table<(Text, Text), Private<Work>> = store.Table(),          // by id

  // By question and id.
  pub comments: store.Table<(Text, Int, Text), Private<Comment>> = store.Table(),
}

pub State is store.Tables

// Returns none for someone who isn't on the project, or no longer is.
pub fn State.part_of(self, project_id: Str, user_id: Str) -> Part? {
  // The rules and the code both call this, so only this claim would notice a mistake in it.
  claim if @seats.row((project_id, user_id)) is some(saved) and not saved.is_removed {
    result == some(saved.part)
  } else {
    result is none
  }

  seat = try @seats.get((project_id, user_id))
  if seat.is_removed { none } else { seat.part }
}

pub fn State.is_on_team(self, project_id: Str, user_id: Str) -> Bool {
  @part_of(project_id, user_id) is some(:lead | :developer)
}

pub fn State.has_enabled_lead(self, project_id: Str, accounts: members.Members) -> Bool {
  // The rules and the code both call this, so only this claim would notice a mistake in it.
  claim result == (any user_id: Text {
    @part_of(project_id, user_id) == :lead and not account.is_disabled(accounts, user_id)
  })

  for row in @seats.all().under(project_id) {
    invariant every other: Text {
      _rest.rows_left().has((project_id, other))
        or @part_of(project_id, other) != :lead
        or account.is_disabled(accounts, other)
    }

    user_id = row.key().1
    if @part_of(project_id, user_id) == :lead and not account.is_disabled(accounts, user_id) {
      return true
    }
  }

  false
}

pub fn State.address_of(self, user_id: Str) -> Text {
  // The rules and the code both call this, so only this claim would notice a mistake in it.
  claim result == (@addresses.row(user_id) else "")

  @addresses.get(user_id) else ""
}

// Rules look inside every project's rows. A claim in main.stet keeps other code from calling this.
pub fn inside<T: Copy + Owned>(stored: Private<T>) -> T {
  stored.read(private_rows.read_as(stored.owner)) else panic("it's read as its owner")
}

// What a project has saved, for claims to compare the code's results with.
pub spec fn State.saved_question(self, project_id: Str, number: Int) -> Question? {
  inside(try @questions.row((project_id, number)))
}

pub spec fn State.saved_work(self, project_id: Str, id: Str) -> Work? {
  inside(try @work.row((project_id, id)))
}

// What one person has for a day, in hundredths of an hour.
pub spec fn State.saved_hours(self, project_id: Str, author_id: Str, day: time.Date) -> Int {
  @work.all().under(project_id).values().sum(row => {
    work = inside(row)
    counts = work.author_id == author_id and work.details.day == day and work.deleted_at is none
    if counts { work.details.hours.units } else { 0 }
  })
}

pub const database = saved_state.Database<State>.new()

// Users sign in with an email address that they've shown is theirs. Their session is in a cookie.
pub const store_options: saved_state.Options = saved_state.Options {
  members: members.Options {
    token_transport: :cookie,
    names: :confirmed_emails,
    top_role: Role.admin.rank(),  // so that an admin who leaves can be removed by another
  },
}

pub State is saved_state.Stored {
  keeps_members = true
  keeps_jobs = true
  staff_role = Role.staff.rank()  // The lowest rank for an export that takes `Staff`.

  // This runs after every change, whichever mutation, job or sign-up made it. If a rule is broken,
  // nothing is saved.
  fn rules(before: State, after: State, edit tx: saved_state.Tx) {
    // A new table won't compile until it's listed here, as a reminder to give it a rule.
    State {
      names: _,
      addresses: _,
      projects: _,
      seats: _,
      invitations: _,
      invitations_sent: _,
      morning_mails: _,
      questions: _,
      work: _,
      comments: _,
    } = after

    rulebook.check_accounts(before, after, edit tx)
    rulebook.check_projects_and_places(before, after, edit tx)
    rulebook.check_questions_and_comments(before, after, edit tx)
    rulebook.check_answers(before, after, edit tx)
    rulebook.check_entries_and_hours(before, after, edit tx)
    rulebook.check_guesses_under_work(before, after, edit tx)
    rulebook.check_redone_ticks(before, after, edit tx)
    rulebook.check_which_came_first(before, after, edit tx)

    // With such a line of its own, this passes the rulebook's on, for each change to prove.
    proved require true
  }
}
