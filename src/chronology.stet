// Which came first, an entry of work or an answer. Work that came first is "on the record": it
// can't be deleted, and its hours can't change (rule 10 in NOTES.md).
//
// The server's clock can be set back, so the order is saved in two ways, and an answer counts as
// later if either says so.
// - By turn. A project's answers are numbered in the order that they're saved, in `Answer.turn`,
//   and new work notes the latest of those numbers, in `Work.logged_after`. No clock can upset
//   this.
// - By time, in `Answer.at` and `Work.logged_at`, where a tie counts as the answer coming later.
//   `time_of_answer` dates an answer no earlier than the work that's then on its question, but it
//   can't allow for work that only gains that question afterward.
//
// Older data has only the times. An answer from before answers could be changed has turn 0, and
// work from before guesses could be added has no `logged_after`.
//
// Whose rework an entry is also goes by the answers' turns, in `Logbook.blame`.
import ./records { Question, Work }

// ## Saving the order

// New work's `logged_after`. This is 0 if there's no answer yet.
pub fn latest_turn(questions: Map<Int, Question>) -> Int {
  claim result >= 0
  claim result == 0 or any number: Int { questions.get(number)?.answer()?.turn == result }
  claim every number: Int {
    if questions.get(number)?.status is some(:answered(answer)) { answer.turn <= result }
  }

  var latest = 0
  for _, question in questions {
    invariant latest == 0 or any number: Int { questions.get(number)?.answer()?.turn == latest }

    if question.status is :answered(answer) { latest = max(latest, answer.turn) }
  }

  latest
}

// A new answer's `turn`.
pub fn next_turn(questions: Map<Int, Question>) -> Int {
  claim result > 0
  claim every number: Int {
    if questions.get(number)?.status is some(:answered(answer)) { answer.turn < result }
  }

  latest_turn(questions) + 1
}

// A new answer's `at`. This is `now`, unless the clock has been set back.
pub fn time_of_answer(number: Int, all_work: Map<Text, Work>, now: Moment) -> Moment {
  claim result >= now
  claim every id: Text {
    if all_work.get(id) is some(work) and work.is_built_on(number) { work.logged_at <= result }
  }

  claim result == now or any id: Text {
    all_work.get(id) is some(work) and work.is_built_on(number) and work.logged_at == result
  }

  var latest = now
  for _, work in all_work {
    if work.is_built_on(number) and work.logged_at > latest { latest = work.logged_at }
  }

  latest
}

// ## Reading it back

// Whether the client has given or changed an answer to one of its questions since it was logged.
// `questions` has to have those that it's built on.
pub fn is_on_record(work: Work, questions: Map<Int, Question>) -> Bool {
  work.guesses.any(guess => {
    questions.get(guess.question) is some(question) and was_answered_since(question, work)
  })
}

pub fn was_answered_since(question: Question, work: Work) -> Bool {
  // Only an answer that came strictly before the work leaves it free to be deleted.
  claim result
    == (question.answer() is some(given)
      and not (given.at < work.logged_at and given.turn <= (work.logged_after else given.turn)))

  :answered(answer) = question.status else return false
  answer.at >= work.logged_at or (work.logged_after is some(turn) and answer.turn > turn)
}
