// Proves that a call about a project tells an outsider nothing, not even whether it exists. Nothing
// runs this code. main.stet imports it so that `stet prove` covers it.
import calls { CallError, Edit, Seen }
import email { Email }
import extra/data_table { Query }
import server/backend { Tx, User }
import server/members { Members }
import ../share/project { Part, Settings }
import ../share/standing { Choice, Guess }
import ../share/wording { Message, Remark, Wording }
import ../share/work_details { WorkDetails }
import ./answers { ChangePreview }
import ./board
import ./comments
import ./decisions
import ./invitations { Offer }
import ./projects
import ./questions
import ./rework
import ./shown_questions { ShownGuess, ShownQuestion }
import ./state { State }
import ./team
import ./work
import ./work_log
import ./work_sheet

// Every read and every write that's about one project, with its other arguments. Add a case for
// each new one.
pub type Read =
  | open_project
  | get_board
  | get_counts
  | get_story(Int)
  | list_decisions
  | list_rework
  | list_team
  | list_candidates
  | search_work(Query)
  | download_sheet

pub type Write =
  | update_project(Edit<Settings>)
  | invite(Email, Part)
  | withdraw_invitation(Text)
  | set_lead(Text, Bool)
  | take_over
  | remove_person(Text)
  | ask(Wording, Int, Remark)
  | change_guess(Int, Seen<ShownGuess>, Int, Remark)
  | withdraw_question(Int)
  | answer(Seen<ShownQuestion>, Choice, Remark)
  | change_answer(Seen<ChangePreview>, Choice, Remark)
  | comment(Int, Message)
  | log_work(WorkDetails, List<Guess>)
  | correct_work(Text, Edit<WorkDetails>)
  | add_guess(Text, Guess)
  | delete_work(Text, Seen<WorkDetails>)
  | set_redone(Text, Int, Int)

// The refusal is a constant, so it's the same whatever has been saved.
pub fn outsider_reads_nothing(
  user: User,
  db: State,
  accounts: Members,
  project_id: Text,
  call: Read,
) -> ProofOnly<Bool> fails nothing {
  claim result

  if is_seated(db, project_id, user.id) { return proof_only(true) }
  _ = read_from(user, db, accounts, project_id, call) catch refusal {
    return proof_only(refusal is CallError(given) and identical(given, no_such_project()))
  }

  proof_only(false)
}

pub fn outsider_writes_nothing(
  user: User,
  edit db: State,
  edit tx: Tx,
  project_id: Text,
  call: Write,
) -> ProofOnly<Bool> fails nothing {
  claim result

  if is_seated(db, project_id, user.id) { return proof_only(true) }
  _ = write_to(user, edit db, edit tx, project_id, call) catch refusal {
    return proof_only(refusal is CallError(given) and identical(given, no_such_project()))
  }

  proof_only(false)
}

// Without an invitation, declining always succeeds and accepting always gets the same refusal.
pub fn uninvited_learns_nothing(
  user: User,
  edit db: State,
  edit tx: Tx,
  seen: Seen<Offer>,
) -> ProofOnly<Bool> fails nothing {
  claim result

  project_id = seen.value.project_id
  if db.invitations.has((project_id, db.addresses.get(user.id) else "")) { return proof_only(true) }

  invitations.decline(user, edit db, project_id) catch _ { return proof_only(false) }
  invitations.accept(user, edit db, edit tx, seen) catch refusal {
    expected = calls.not_found("That invitation has been withdrawn.")
    return proof_only(refusal is CallError(given) and identical(given, expected))
  }

  proof_only(false)
}

// This doesn't call `part_of`, or a mistake there would change the rule along with the code.
fn is_seated(db: State, project_id: Str, user_id: Str) -> Bool {
  db.seats.get((project_id, user_id)) is some(seat) and not seat.is_removed
}

fn no_such_project() -> CallError {
  calls.not_found("There's no such project, or you aren't on it.")
}

fn read_from(user: User, db: State, accounts: Members, id: Text, call: Read) {
  match call {
    :open_project => _ = projects.open(user, db, id)
    :get_board => _ = board.get(user, db, id)
    :get_counts => _ = board.counts(user, db, id)
    :get_story(number) => _ = board.story(user, db, id, number)
    :list_decisions => _ = decisions.list(user, db, id)
    :list_rework => _ = rework.list(user, db, id)
    :list_team => _ = team.team_for(user, db, accounts, id)
    :list_candidates => _ = work.candidates(user, db, id)
    :search_work(query) => _ = work_log.search(user, db, id, query)
    :download_sheet => _ = work_sheet.sheet_for(user, db, id)
  }
}

fn write_to(user: User, edit db: State, edit tx: Tx, id: Text, call: Write) {
  match call {
    :update_project(change) => _ = projects.update(user, edit db, edit tx, id, change)
    :invite(email, part) => invitations.send(user, edit db, edit tx, id, email, part)
    :withdraw_invitation(address) => invitations.withdraw(user, edit db, id, address)
    :set_lead(person_id, is_lead) => team.set_lead(user, edit db, id, person_id, is_lead)
    :take_over => team.take_over(user, edit db, edit tx, id)
    :remove_person(person_id) => team.remove(user, edit db, edit tx, id, person_id)
    :ask(wording, guess, reason) =>
      _ = questions.ask(user, edit db, edit tx, id, wording, guess, reason)
    :change_guess(number, seen, guess, reason) =>
      questions.change_guess(user, edit db, edit tx, id, number, seen, guess, reason)
    :withdraw_question(number) => questions.withdraw(user, edit db, id, number)
    :answer(seen, choice, note) => answers.give(user, edit db, edit tx, id, seen, choice, note)
    :change_answer(seen, choice, reason) =>
      answers.change(user, edit db, edit tx, id, seen, choice, reason)
    :comment(number, text) => comments.add(user, edit db, edit tx, id, number, text)
    :log_work(details, guesses) => _ = work.log(user, edit db, edit tx, id, details, guesses)
    :correct_work(work_id, change) => _ = work.correct(user, edit db, edit tx, id, work_id, change)
    :add_guess(work_id, guess) => _ = work.add_guess(user, edit db, edit tx, id, work_id, guess)
    :delete_work(work_id, seen) => work.delete(user, edit db, edit tx, id, work_id, seen)
    :set_redone(work_id, redone_for, redone_after) =>
      rework.set_redone(user, edit db, work_id, id, redone_for, redone_after)
  }
}
