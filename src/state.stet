// What the server saves. Rows are held in memory, and each change is synced to a log on disk before
// the reply is sent. `State.rules`, below, lists the rules that every change has to follow.
import time
import server/members
import server/private_rows { Private }
import server/saved_state
import server/store
import ../share/project { Part, Settings }
import ./account
import ./project_rules
import ./question_rules
import ./records { Comment, Question, Work }
import ./roles { Role }
import ./work_rules

pub type UserName = Text
  where not it.is_blank() and it.char_count() <= 100, "Enter a name of up to 100 characters."

pub data Project { settings: Settings }

// Someone's place on a project. It's kept when they're removed, so that they can't come back on the
// other side.
pub data Seat { part: Part, is_removed: Bool = false }

pub data SeatIndexes { user: store.Index<Text> }

pub SeatIndexes is store.Indexes<(Text, Text), Seat> {
  fn add_keys(edit self, key: (Text, Text), seat: Seat) {
    if not seat.is_removed { @user.add(key.1) }
  }
}

pub data Invitation { part: Part, sender_id: Text }
pub data InvitationIndexes { address: store.Index<Text>, sender: store.Index<Text> }

pub InvitationIndexes is store.Indexes<(Text, Text), Invitation> {
  fn add_keys(edit self, key: (Text, Text), invitation: Invitation) {
    @address.add(key.1)
    @sender.add(invitation.sender_id)
  }
}

pub data DayCount { day: time.Date, count: Int }

pub data MorningMail { due: Moment }
pub data MorningMailIndexes { due: store.Due }

pub MorningMailIndexes is store.Indexes<Text, MorningMail> {
  fn add_keys(edit self, _project_id: Text, mail: MorningMail) { @due.add(mail.due) }
}

pub type State {
  pub names: store.Table<Text, UserName> = store.Table(),    // by user id
  pub projects: store.Table<Text, Project> = store.Table(),  // by id

  // Each account's email address, in lower case, by user id. A query can't read the accounts.
  pub addresses: store.Table<Text, Text> = store.Table(),

  // By project and user.
  pub seats: store.Table<(Text, Text), Seat, store.InMemory, SeatIndexes> = store.Table(),

  // By project and email address, which is in lower case.
  pub invitations: store.Table<(Text, Text), Invitation, store.InMemory, InvitationIndexes> =
    store.Table(),

  // How many each user sent on the last day that they sent any.
  pub invitations_sent: store.Table<Text, DayCount> = store.Table(),

  // By project, while its client has a mail coming.
  pub morning_mails: store.Table<Text, MorningMail, store.InMemory, MorningMailIndexes> =
    store.Table(),

  // A private row's owner is its project, whose id also begins its key.
  pub questions: store.Table<(Text, Int), Private<Question>> = store.Table(),  // by number
  pub work: store.Table<(Text, Text), Private<Work>> = store.Table(),          // by id

  // By question and id.
  pub comments: store.Table<(Text, Int, Text), Private<Comment>> = store.Table(),
}

pub State is store.Tables

// Returns none for someone who isn't on the project, or no longer is.
pub fn State.part_of(self, project_id: Str, user_id: Str) -> Part? {
  // The rules and the code both call this, so only this claim would notice a mistake in it.
  claim if @seats.row((project_id, user_id)) is some(saved) and not saved.is_removed {
    result == some(saved.part)
  } else {
    result is none
  }

  seat = try @seats.get((project_id, user_id))
  if seat.is_removed { none } else { seat.part }
}

pub fn State.is_on_team(self, project_id: Str, user_id: Str) -> Bool {
  @part_of(project_id, user_id) is some(:lead | :developer)
}

pub fn State.has_enabled_lead(self, project_id: Str, accounts: members.Members) -> Bool {
  // The rules and the code both call this, so only this claim would notice a mistake in it.
  claim result == (any user_id: Text {
    @part_of(project_id, user_id) == :lead and not account.is_disabled(accounts, user_id)
  })

  for row in @seats.all().under(project_id) {
    invariant every other: Text {
      _rest.rows_left().has((project_id, other))
        or @part_of(project_id, other) != :lead
        or account.is_disabled(accounts, other)
    }

    user_id = row.key().1
    if @part_of(project_id, user_id) == :lead and not account.is_disabled(accounts, user_id) {
      return true
    }
  }

  false
}

pub fn State.address_of(self, user_id: Str) -> Text {
  // The rules and the code both call this, so only this claim would notice a mistake in it.
  claim result == (@addresses.row(user_id) else "")

  @addresses.get(user_id) else ""
}

// What a project has saved, for claims to compare the code's results with.
pub spec fn State.saved_question(self, project_id: Str, number: Int) -> Question? {
  question_rules.inside(try @questions.row((project_id, number)))
}

pub spec fn State.saved_work(self, project_id: Str, id: Str) -> Work? {
  question_rules.inside(try @work.row((project_id, id)))
}

// What one person has for a day, in hundredths of an hour.
pub spec fn State.saved_hours(self, project_id: Str, author_id: Str, day: time.Date) -> Int {
  @work.all().under(project_id).values().sum(row => {
    work = question_rules.inside(row)
    counts = work.author_id == author_id and work.details.day == day and work.deleted_at is none
    if counts { work.details.hours.units } else { 0 }
  })
}

pub const database = saved_state.Database<State>.new()

// Users sign in with an email address that they've shown is theirs. Their session is in a cookie.
pub const store_options: saved_state.Options = saved_state.Options {
  members: members.Options {
    token_transport: :cookie,
    names: :confirmed_emails,
    top_role: Role.admin.rank(),  // so that an admin who leaves can be removed by another
  },
}

pub State is saved_state.Stored {
  keeps_members = true
  keeps_jobs = true
  staff_role = Role.staff.rank()  // The lowest rank for an export that takes `Staff`.

  // This runs after every change, whichever mutation, job or sign-up made it. If a rule is broken,
  // nothing is saved. Each `proved require` has `stet prove` show that no change breaks its rule.
  fn rules(before: State, after: State, edit tx: saved_state.Tx) {
    // A new table won't compile until it's listed here, as a reminder to give it a rule.
    State {
      names,
      addresses,
      projects: _,
      seats: _,
      invitations: _,
      invitations_sent: _,
      morning_mails: _,
      questions: _,
      work: _,
      comments: _,
    } = after

    only_own_name = names.all_changes(before.names, (member_id, _, _) => member_id == tx.user_id)
    tx.guard_rule(
      "only staff can set someone else's name",
      only_own_name or tx.role >= Role.staff.rank(),
    )

    // Whoever has an address can accept the invitations to it.
    are_confirmed = addresses.all_changes(before.addresses, (member_id, _, address) => {
      address is none or address == tx.members.get(member_id)?.name.lower_ascii()
    })

    tx.guard_rule("a saved address is the account's own", are_confirmed)

    kept_settings = tx.keeps_rule(
      "only a lead can change a project's settings",
      project_rules.leads_change_settings(before, after, tx.user_id),
    )
    proved require kept_settings

    kept_starters = tx.keeps_rule(
      "whoever starts a project is its first lead",
      project_rules.starters_lead(before, after, tx.user_id),
    )
    proved require kept_starters

    kept_sides = tx.keeps_rule("nobody changes sides", project_rules.sides_are_kept(before, after))
    proved require kept_sides

    kept_invitations = tx.keeps_rule(
      "only a lead can invite someone",
      project_rules.leads_invite(before, after, tx.user_id, tx.members),
    )
    proved require kept_invitations

    kept_seats = tx.keeps_rule(
      "only a lead gives or changes a place, unless a developer takes over from disabled leads",
      project_rules.leads_give_seats(before, after, tx.user_id, tx.members),
    )
    proved require kept_seats

    kept_senders = tx.keeps_rule(
      "nobody gets onto a project by an invitation whose sender is disabled",
      project_rules.disabled_senders_let_nobody_in(before, after, tx.members),
    )
    proved require kept_senders

    kept_closed = tx.keeps_rule(
      "no answer is erased or edited, and a closed question neither reopens nor changes its guess",
      question_rules.answers_are_only_added(before, after),
    )
    proved require kept_closed

    kept_wording = tx.keeps_rule(
      "a question is never reworded or deleted, and no guess is erased",
      question_rules.questions_are_not_rewritten(before, after),
    )
    proved require kept_wording

    kept_answers = tx.keeps_rule(
      "only a client gives or changes an answer",
      question_rules.clients_answer(before, after, tx.user_id),
    )
    proved require kept_answers

    kept_choices = tx.keeps_rule(
      "an answer is one of its question's other options, or really differs from them all",
      question_rules.answers_fit_their_questions(before, after),
    )
    proved require kept_choices

    kept_reasons = tx.keeps_rule(
      "a change of answer has a reason",
      question_rules.changes_have_reasons(before, after),
    )
    proved require kept_reasons

    kept_turns = tx.keeps_rule(
      "an answer's turn comes after those of the answers to its project's other questions",
      question_rules.answers_take_turns(before, after),
    )
    proved require kept_turns

    kept_own_turns = tx.keeps_rule(
      "a change's turn comes after that of the answer that it replaces",
      question_rules.changes_take_turns(before, after),
    )
    proved require kept_own_turns

    kept_guesses = tx.keeps_rule(
      "only the team can ask, guess or withdraw",
      question_rules.developers_guess(before, after, tx.user_id),
    )
    proved require kept_guesses

    kept_history = tx.keeps_rule(
      "each guess is saved when it's made, with that time",
      question_rules.guesses_are_stamped(before, after, tx.now),
    )
    proved require kept_history

    kept_comments = tx.keeps_rule(
      "people comment on their own projects, in their own names, and for good",
      question_rules.comments_are_signed(before, after, tx.user_id),
    )
    proved require kept_comments

    kept_entries =
      tx.keeps_rule("no entry of work disappears", work_rules.work_is_never_erased(before, after))
    proved require kept_entries

    kept_deletions = tx.keeps_rule(
      "deleted work records when it was deleted, and never changes again",
      work_rules.deletions_are_final(before, after, tx.now),
    )
    proved require kept_deletions

    kept_authors = tx.keeps_rule(
      "nobody logs, corrects, adds a guess to or deletes work in someone else's name",
      work_rules.authors_keep_their_work(before, after, tx.user_id),
    )
    proved require kept_authors

    kept_bases = tx.keeps_rule(
      "work is built on guesses and answers that were really given, stays on them, and keeps its hours when it gains one",
      work_rules.work_stays_on_its_guesses(before, after, tx.now),
    )
    proved require kept_bases

    kept_safe = tx.keeps_rule(
      "adding a guess never takes work out of safe",
      work_rules.additions_keep_work_safe(before, after),
    )
    proved require kept_safe

    kept_single = tx.keeps_rule(
      "work is built on at most one guess for each question",
      work_rules.work_has_one_guess_per_question(before, after),
    )
    proved require kept_single

    kept_ticks = tx.keeps_rule(
      "work is ticked off as redone only for guesses that were wrong",
      work_rules.ticks_cover_only_wrong_guesses(before, after),
    )
    proved require kept_ticks

    kept_tick_stamps = tx.keeps_rule(
      "a tick records how many changes of answer came before it",
      work_rules.ticks_are_stamped(before, after),
    )
    proved require kept_tick_stamps

    kept_redone = tx.keeps_rule(
      "a tick covers as much as it did, unless it's taken away or an answer has changed",
      work_rules.ticks_never_shrink(before, after),
    )
    proved require kept_redone

    kept_stamps = tx.keeps_rule(
      "new work records when it was logged, and with how many hours",
      work_rules.new_work_is_stamped(before, after, tx.now),
    )
    proved require kept_stamps

    kept_days = tx.keeps_rule(
      "nothing that's logged or corrected takes one person's day on a project over 24 hours",
      work_rules.days_are_not_overfilled(before, after),
    )
    proved require kept_days

    kept_work_turns = tx.keeps_rule(
      "new work is logged after a turn that has already come",
      work_rules.new_work_follows_a_real_turn(before, after),
    )
    proved require kept_work_turns

    kept_order = tx.keeps_rule(
      "an answer records when it was given, which is never before the work that waited on it",
      work_rules.answers_follow_their_work(before, after, tx.now),
    )
    proved require kept_order

    kept_work = tx.keeps_rule(
      "work keeps its hours once the client has given or changed an answer to one of its questions",
      work_rules.judged_work_is_kept(before, after),
    )
    proved require kept_work

    kept_waiting = tx.keeps_rule(
      "a question that has work on it isn't withdrawn",
      work_rules.withdrawn_questions_have_no_work(before, after),
    )
    proved require kept_waiting
  }
}
