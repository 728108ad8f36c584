// Who may see and do what. Queries and mutations get their rows from these functions, and don't
// test the user themselves.
import calls
import time
import server/backend { User }
import server/members { Members }
import server/private_rows { Private, Reader }
import ../share/hours { Hours }
import ../share/project { Part, Settings, Side }
import ./account
import ./records { Comment, Question, Work }
import ./state { Invitation, Seat, State }

// Someone who is on a project. Only this module can make one, so an export can't skip the check.
pub check Viewer {
  pub readonly project_id: Text,
  pub readonly user_id: Text,
  pub readonly part: Part,
  reader: Reader,
}

pub type Action = see | build | answer | manage

// Returns why someone with this part may not do `action`, or none if they may. The first row that
// matches wins.
table refusal(part: Part, action: Action) -> Str? {
  _       | :see    => none
  :client | :build  => "Only the team can do that."
  _       | :build  => none
  :client | :answer => none
  _       | :answer => "Only the client can answer a question."
  :lead   | :manage => none
  _       | :manage => "Only one of the project's leads can do that."
}

// The page asks this too, so that it offers only what the server would allow.
pub fn Viewer.may(self, action: Action) -> Bool { refusal(@part, action) is none }

// A stranger gets the same refusal whether or not the project exists.
pub fn viewer(db: State, user: User, project_id: Str, action: Action) -> Viewer {
  spec own_part = db.part_of(project_id, user.id)
  claim succeeds == match action {
    :see => own_part is not none
    :build => own_part == :lead or own_part == :developer
    :answer => own_part == :client
    :manage => own_part == :lead
  }

  // A Viewer can only look inside the rows of the project that it was checked for.
  claim if succeeds { result.reader.owner == project_id }
  claim if succeeds {
    result.project_id == project_id and result.user_id == user.id and own_part == result.part
  }

  part = db.part_of(project_id, user.id)
    else fail calls.not_found("There's no such project, or you aren't on it.")
  if refusal(part, action) is some(reason) { fail calls.forbidden(reason) }
  Viewer { project_id, user_id: user.id, part, reader: private_rows.read_as(project_id) }
}

// For a mail to someone who isn't making a call. Returns none unless they're still on that side,
// and aren't disabled.
pub fn mail_reader(
  db: State,
  accounts: Members,
  user_id: Str,
  project_id: Str,
  side: Side,
) -> Viewer? {
  spec own_part = db.part_of(project_id, user_id)
  spec is_on_side = match side {
    :team => own_part == :lead or own_part == :developer
    :client => own_part == :client
  }

  claim (result is not none) == (is_on_side and not account.is_disabled(accounts, user_id))
  claim if result is some(found) {
    found.reader.owner == project_id and found.user_id == user_id
  }

  part = try db.part_of(project_id, user_id)
  if (part is :client) != (side is :client) or account.is_disabled(accounts, user_id) {
    return none
  }

  Viewer { project_id, user_id, part, reader: private_rows.read_as(project_id) }
}

// One Viewer for each project that the user is on, oldest first.
pub fn viewers(db: State, user: User) -> List<Viewer> {
  claim if succeeds {
    every found in result { db.part_of(found.project_id, user.id) == found.part }
  }

  db.seats.all_with_key(it => it.user, user.id).keys().map(key => viewer(db, user, key.0, :see))
}

pub fn Viewer.settings(self, db: State) -> Settings {
  db.projects.get(@project_id)?.settings else panic("a seat's project exists")
}

// The people who are on the project, by id.
pub fn Viewer.people(self, db: State) -> List<(Text, Part)> {
  seats = db.seats.all().under(@project_id).to_list()
  seats.filter(((_, seat)) => not seat.is_removed).map(((key, seat)) => (key.1, seat.part))
}

// This works for someone who has left too, since a seat is kept, and never changes sides.
pub fn Viewer.side_of(self, db: State, author_id: Str) -> Side {
  seat = db.seats.get((@project_id, author_id)) else panic("an author has a seat")
  if seat.part is :client { :client } else { :team }
}

// A developer may make themselves a lead while every lead is disabled.
pub fn Viewer.may_take_over(self, db: State, accounts: Members) -> Bool {
  @part is :developer and not db.has_enabled_lead(@project_id, accounts)
}

// The seat of someone else who is on the project, for a lead to change.
pub fn Viewer.seat_to_change(self, db: State, user_id: Str) -> Seat {
  if user_id == @user_id {
    fail calls.forbidden("You can't change your own place. Ask another lead to.")
  }

  Seat {
    part: db.part_of(@project_id, user_id)
      else fail calls.not_found("They aren't on this project any more."),
  }
}

// The invitations that haven't been accepted yet, by address. Only leads see them.
pub fn Viewer.invitations(self, db: State) -> List<(Text, Invitation)> {
  if not @may(:manage) { return [] }
  db.invitations.all().under(@project_id).map(row => (row.key().1, row.value()))
}

// An invitation counts only while its sender is a lead, and isn't disabled.
pub fn invitation(db: State, accounts: Members, project_id: Str, address: Str) -> Invitation {
  if db.invitations.get((project_id, address)) is some(found)
      and db.part_of(project_id, found.sender_id) == :lead
      and not account.is_disabled(accounts, found.sender_id) {
    return found
  }

  fail calls.not_found("That invitation has been withdrawn.")
}

// ## The log
// Everyone on a project may read all of its log.

fn Viewer.inside<T: Copy + Owned>(self, stored: Private<T>) -> T {
  stored.read(@reader) else panic("a row's key begins with its owner")
}

pub fn Viewer.question(self, db: State, number: Int) -> Question {
  stored =
    db.questions.get((@project_id, number)) else fail calls.not_found("There's no such question.")
  @inside(stored)
}

// A question that's waiting for its first answer.
pub fn Viewer.open_question(self, db: State, number: Int) -> Question {
  question = @question(db, number)
  match question.status {
    :open => question
    :answered(_) => fail calls.invalid("Q{number} has already been answered.")
    :withdrawn => fail calls.invalid("Q{number} has been withdrawn.")
  }
}

pub fn Viewer.answered_question(self, db: State, number: Int) -> Question {
  question = @question(db, number)
  match question.status {
    :open => fail calls.invalid("Q{number} hasn't been answered yet.")
    :answered(_) => question
    :withdrawn => fail calls.invalid("Q{number} has been withdrawn.")
  }
}

// By number, oldest first.
pub fn Viewer.questions(self, db: State) -> Map<Int, Question> {
  claim every number: Int { result.get(number) == db.saved_question(@project_id, number) }

  var questions = Map<Int, Question>()
  for row in db.questions.all().under(@project_id) {
    invariant every number: Int {
      is_to_come = _rest.rows_left().has((@project_id, number))
      questions.get(number)
        == if is_to_come { none } else { db.saved_question(@project_id, number) }
    }

    questions[row.key().1] = @inside(row.value())
  }

  questions
}

// Just those that this work is built on, which saves reading the rest.
pub fn Viewer.questions_under(self, db: State, work: Work) -> Map<Int, Question> {
  claim every guess in work.guesses {
    result.get(guess.question) == db.saved_question(@project_id, guess.question)
  }

  var questions = Map<Int, Question>()
  for guess in work.guesses {
    stored = db.questions.get((@project_id, guess.question)) else continue
    questions[guess.question] = @inside(stored)
  }

  questions
}

pub fn Viewer.comments(self, db: State, number: Int) -> List<Comment> {
  db.comments.all().under((@project_id, number)).map(row => @inside(row.value()))
}

// By id, oldest first.
pub fn Viewer.all_work(self, db: State) -> Map<Text, Work> {
  claim every id: Text { result.get(id) == db.saved_work(@project_id, id) }

  var work = Map<Text, Work>()
  for row in db.work.all().under(@project_id) {
    invariant every id: Text {
      is_to_come = _rest.rows_left().has((@project_id, id))
      work.get(id) == if is_to_come { none } else { db.saved_work(@project_id, id) }
    }

    work[row.key().1] = @inside(row.value())
  }

  work
}

// What their own entries for that day add up to.
pub fn Viewer.hours_on(self, db: State, day: time.Date) -> Hours {
  claim result.units == db.saved_hours(@project_id, @user_id, day)

  db.work.all().under(@project_id).values().sum(row => @inside(row).hours_for(@user_id, day))
}

// An entry that can still be changed.
pub fn Viewer.work(self, db: State, id: Str) -> Work {
  work = @inside(db.work.get((@project_id, id)) else fail calls.not_found("There's no such entry."))
  if work.is_deleted() { fail calls.invalid("That entry has been deleted.") }
  work
}

pub fn Viewer.is_author_of(self, work: Work) -> Bool { work.author_id == @user_id }

pub fn Viewer.own_work(self, db: State, id: Str) -> Work {
  work = @work(db, id)
  if not @is_author_of(work) {
    fail calls.forbidden("Only the person who logged that can change it.")
  }

  work
}
