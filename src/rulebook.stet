// Every rule that a change has to follow, by subject. `State.rules` runs them all, and the files
// named *_rules.stet define them. Each `proved require` has `stet prove` show that no change breaks
// its rule.
import server/saved_state { Tx }
import ./project_rules
import ./question_rules
import ./roles { Role }
import ./state { State }
import ./work_rules

// These two are checked on every change, but aren't proved.
pub fn check_accounts(before: State, after: State, edit tx: Tx) {
  only_own_name =
    after.names.all_changes(before.names, (member_id, _, _) => member_id == tx.user_id)
  tx.guard_rule(
    "only staff can set someone else's name",
    only_own_name or tx.role >= Role.staff.rank(),
  )

  // Whoever has an address can accept the invitations to it.
  are_confirmed = after.addresses.all_changes(before.addresses, (member_id, _, address) => {
    address is none or address == tx.members.get(member_id)?.name.lower_ascii()
  })

  tx.guard_rule("a saved address is the account's own", are_confirmed)
}

pub fn check_projects_and_places(before: State, after: State, edit tx: Tx) {
  leads_change_settings = tx.keeps_rule(
    "only a lead can change a project's settings",
    project_rules.leads_change_settings(before, after, tx.user_id),
  )
  proved require leads_change_settings

  starters_lead = tx.keeps_rule(
    "whoever starts a project is its first lead",
    project_rules.starters_lead(before, after, tx.user_id),
  )
  proved require starters_lead

  sides_are_kept =
    tx.keeps_rule("nobody changes sides", project_rules.sides_are_kept(before, after))
  proved require sides_are_kept

  leads_invite = tx.keeps_rule(
    "only a lead can invite someone",
    project_rules.leads_invite(before, after, tx.user_id, tx.members),
  )
  proved require leads_invite

  leads_give_seats = tx.keeps_rule(
    "only a lead gives or changes a place, unless a developer takes over from disabled leads",
    project_rules.leads_give_seats(before, after, tx.user_id, tx.members),
  )
  proved require leads_give_seats

  disabled_senders_let_nobody_in = tx.keeps_rule(
    "nobody gets onto a project by an invitation whose sender is disabled",
    project_rules.disabled_senders_let_nobody_in(before, after, tx.members),
  )
  proved require disabled_senders_let_nobody_in
}

pub fn check_questions_and_comments(before: State, after: State, edit tx: Tx) {
  questions_are_not_rewritten = tx.keeps_rule(
    "a question is never reworded or deleted, and no guess is erased",
    question_rules.questions_are_not_rewritten(before, after),
  )
  proved require questions_are_not_rewritten

  team_asks_guesses_and_withdraws = tx.keeps_rule(
    "only the team can ask, guess or withdraw",
    question_rules.team_asks_guesses_and_withdraws(before, after, tx.user_id),
  )
  proved require team_asks_guesses_and_withdraws

  guesses_are_stamped = tx.keeps_rule(
    "each guess is saved when it's made, with that time",
    question_rules.guesses_are_stamped(before, after, tx.now),
  )
  proved require guesses_are_stamped

  withdrawn_questions_have_no_work = tx.keeps_rule(
    "a question that has work on it isn't withdrawn",
    work_rules.withdrawn_questions_have_no_work(before, after),
  )
  proved require withdrawn_questions_have_no_work

  comments_are_signed = tx.keeps_rule(
    "people comment on their own projects, in their own names, and for good",
    question_rules.comments_are_signed(before, after, tx.user_id),
  )
  proved require comments_are_signed
}

pub fn check_answers(before: State, after: State, edit tx: Tx) {
  answers_are_only_added = tx.keeps_rule(
    "no answer is erased or edited, and a closed question neither reopens nor changes its guess",
    question_rules.answers_are_only_added(before, after),
  )
  proved require answers_are_only_added

  clients_answer = tx.keeps_rule(
    "only a client gives or changes an answer",
    question_rules.clients_answer(before, after, tx.user_id),
  )
  proved require clients_answer

  answers_fit_their_questions = tx.keeps_rule(
    "an answer is one of its question's other options, or really differs from them all",
    question_rules.answers_fit_their_questions(before, after),
  )
  proved require answers_fit_their_questions

  changes_have_reasons = tx.keeps_rule(
    "a change of answer has a reason",
    question_rules.changes_have_reasons(before, after),
  )
  proved require changes_have_reasons
}

pub fn check_entries_and_hours(before: State, after: State, edit tx: Tx) {
  work_is_never_erased =
    tx.keeps_rule("no entry of work disappears", work_rules.work_is_never_erased(before, after))
  proved require work_is_never_erased

  deletions_are_final = tx.keeps_rule(
    "deleted work records when it was deleted, and never changes again",
    work_rules.deletions_are_final(before, after, tx.now),
  )
  proved require deletions_are_final

  authors_keep_their_work = tx.keeps_rule(
    "nobody logs, corrects, adds a guess to or deletes work in someone else's name",
    work_rules.authors_keep_their_work(before, after, tx.user_id),
  )
  proved require authors_keep_their_work

  new_work_is_stamped = tx.keeps_rule(
    "new work records when it was logged, and with how many hours",
    work_rules.new_work_is_stamped(before, after, tx.now),
  )
  proved require new_work_is_stamped

  days_are_not_overfilled = tx.keeps_rule(
    "nothing that's logged or corrected takes one person's day on a project over 24 hours",
    work_rules.days_are_not_overfilled(before, after),
  )
  proved require days_are_not_overfilled
}

pub fn check_guesses_under_work(before: State, after: State, edit tx: Tx) {
  work_keeps_its_origin_and_only_gains_real_guesses = tx.keeps_rule(
    "work is built on guesses and answers that were really given, stays on them, and keeps its hours when it gains one",
    work_rules.work_keeps_its_origin_and_only_gains_real_guesses(before, after, tx.now),
  )
  proved require work_keeps_its_origin_and_only_gains_real_guesses

  additions_keep_work_safe = tx.keeps_rule(
    "adding a guess never takes work out of safe",
    work_rules.additions_keep_work_safe(before, after),
  )
  proved require additions_keep_work_safe

  work_has_one_guess_per_question = tx.keeps_rule(
    "work is built on at most one guess for each question",
    work_rules.work_has_one_guess_per_question(before, after),
  )
  proved require work_has_one_guess_per_question
}

pub fn check_redone_ticks(before: State, after: State, edit tx: Tx) {
  ticks_cover_only_wrong_guesses = tx.keeps_rule(
    "work is ticked off as redone only for guesses that were wrong",
    work_rules.ticks_cover_only_wrong_guesses(before, after),
  )
  proved require ticks_cover_only_wrong_guesses

  ticks_are_stamped = tx.keeps_rule(
    "a tick records how many changes of answer came before it",
    work_rules.ticks_are_stamped(before, after),
  )
  proved require ticks_are_stamped

  ticks_never_shrink = tx.keeps_rule(
    "a tick covers as much as it did, unless it's taken away or an answer has changed",
    work_rules.ticks_never_shrink(before, after),
  )
  proved require ticks_never_shrink
}

// chronology.stet tells how these fit together.
pub fn check_which_came_first(before: State, after: State, edit tx: Tx) {
  answers_take_turns = tx.keeps_rule(
    "an answer's turn comes after those of the answers to its project's other questions",
    question_rules.answers_take_turns(before, after),
  )
  proved require answers_take_turns

  changes_take_turns = tx.keeps_rule(
    "a change's turn comes after that of the answer that it replaces",
    question_rules.changes_take_turns(before, after),
  )
  proved require changes_take_turns

  new_work_follows_a_real_turn = tx.keeps_rule(
    "new work is logged after a turn that has already come",
    work_rules.new_work_follows_a_real_turn(before, after),
  )
  proved require new_work_follows_a_real_turn

  answers_follow_their_work = tx.keeps_rule(
    "an answer records when it was given, which is never before the work that waited on it",
    work_rules.answers_follow_their_work(before, after, tx.now),
  )
  proved require answers_follow_their_work

  judged_work_is_kept = tx.keeps_rule(
    "work keeps its hours once the client has given or changed an answer to one of its questions",
    work_rules.judged_work_is_kept(before, after),
  )
  proved require judged_work_is_kept
}
