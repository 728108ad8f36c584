// Each test breaks a rule on purpose, as those in state.tests do.
import server/private_rows { Private }
import ../share/standing { Choice }
import ./helpers { worded }
import ./records { Answer, Comment, Pick, Status }
import ./rule_helpers { answered_by, asked_by, broken_rule, changed, pick, put_question, staffed }

fn guessed_again(question: Question, author_id: Str) -> Question {
  Question { ..question, guess: pick(author_id, 1), earlier_guesses: [question.guess] }
}

fn may_change(user_id: Str, was: Question?, question: Question) -> Bool {
  var before = staffed()
  if was is some(saved) { put_question(edit before, 1, saved) }
  broken_rule(before, user_id, db => put_question(edit db, 1, question)) is none
}

test "only the client can answer, and only in their own name" {
  (user_id, name) = (each("lead", "dev", "client", "stranger"), each("lead", "dev", "client"))
  expect may_change(user_id, asked_by("dev"), answered_by(name, 0))
    == (user_id == "client" and name == "client")
  expect not may_change(user_id, none, answered_by(name, 0))
}

test "an answer is one of its question's options, or really differs from them all" {
  expect may_answer(:option(each(0, 2))) and may_answer(:other("Reddish"))
  expect not may_answer(each(Choice.option(-1), :option(3), :other("Red"), :other(" blue\u{a0}")))
}

fn may_answer(choice: Choice) -> Bool {
  answer = Answer { choice, note: "", author_id: "client", at: Moment.epoch(), turn: 1 }
  may_change("client", asked_by("dev"), Question { ..asked_by("dev"), status: :answered(answer) })
}

test "once an answer is saved, neither it nor the guess can be edited" {
  (user_id, answered) = (each("lead", "dev", "client"), answered_by("client", 1))
  expect not may_change(user_id, answered, guessed_again(answered, user_id))
  expect not may_change(user_id, answered, answered_by("client", 0))
  expect not may_change(user_id, answered, asked_by("dev"))
}

test "only a client changes an answer, in their own name and with a reason" {
  (user_id, name) = (each("lead", "dev", "client", "stranger"), each("lead", "client"))
  was = answered_by("client", 0)
  expect may_change(user_id, was, changed(was, :option(1), author_id: name))
    == (user_id == "client" and name == "client")
  expect not may_change("client", was, changed(was, :option(1), note: each("", " \u{a0}\u{200b}")))
}

test "a change is to another option, which may be earlier words, or else to new words" {
  was = changed(changed(answered_by("client", 0), :other("Pink")), :option(1))
  allowed = each(Choice.option(0), :option(3), :other("Gray"))
  refused = each(Choice.option(1), :option(4), :other("pink"), :other("Red"))
  expect may_change("client", was, changed(was, allowed))
  expect not may_change("client", was, changed(was, refused))
}

test "a change erases and makes up no answer, and a closed question stays closed" {
  (asked, first) = (asked_by("dev"), answered_by("client", 0))
  was = changed(first, :option(1))
  next = changed(was, :option(2))
  for earlier_answers in [[], first.answers(), was.answers().reversed(), next.answers()] {
    expect not may_change("client", was, Question { ..next, earlier_answers })
  }

  user_id = each("client", "dev")
  expect not may_change(user_id, was, Question { ..next, status: each(Status.open, :withdrawn) })
  expect not may_change(user_id, was, guessed_again(next, user_id))
  expect not may_change(user_id, asked, was)
  expect not may_change(user_id, none, Question { ..asked, earlier_answers: first.answers() })
  expect not may_change(user_id, Question { ..asked, status: :withdrawn }, each(asked, first))
}

test "an answer's turn comes after those of its project's other answers" {
  (turn, is_alone) = (each(0..=3), each(true, false))
  var before = staffed()
  put_question(edit before, 1, asked_by("dev"))
  if not is_alone {
    put_question(edit before, 2, changed(answered_by("client", 0), :option(1)))
  }

  answer = Answer { choice: :option(0), note: "", author_id: "client", at: Moment.epoch(), turn }
  question = Question { ..asked_by("dev"), status: :answered(answer) }
  expect (broken_rule(before, "client", db => put_question(edit db, 1, question)) is none)
    == (turn > if is_alone { 0 } else { 2 })
}

test "a change's turn comes after that of the answer that it replaces" {
  (turn, was) = (each(1..=3), changed(answered_by("client", 0), :option(1)))
  answer = Answer { choice: :option(0), note: "Why", author_id: "client", at: Moment.epoch(), turn }
  question = Question { ..was, status: :answered(answer), earlier_answers: was.answers() }
  expect may_change("client", was, question) == (turn == 3)
}

test "only the team can ask, guess or withdraw" {
  (user_id, asked) = (each("lead", "client", "gone", "stranger"), asked_by("dev"))
  is_on_team = user_id == "lead"
  expect may_change(user_id, none, asked_by(user_id)) == is_on_team
  expect may_change(user_id, asked, guessed_again(asked, user_id)) == is_on_team
  expect may_change(user_id, asked, Question { ..asked, status: :withdrawn }) == is_on_team
  expect not may_change(user_id, none, asked)
  expect not may_change(user_id, asked, guessed_again(asked, "dev"))
  expect not may_change(user_id, asked, guessed_again(answered_by("client", 1), user_id))
}

test "a question is never reworded, deleted or given away, and no guess is erased" {
  asked = asked_by("dev")
  expect not may_change("dev", asked, Question { ..asked, wording: worded("Size?") })
  expect not may_change("dev", asked, Question { ..asked, guess: pick("dev", 1) })
  var before = staffed()
  put_question(edit before, 1, asked)
  expect broken_rule(before, "dev", db => db.questions.remove(("p", 1))) is not none
  expect broken_rule(before, "dev", db => db.questions.put(("p", 1), Private("q", asked)))
    is not none
}

test "each guess is saved when it's made, with that time" {
  (asked, other_time) = (asked_by("dev"), Moment.epoch() + each(-1ms, 1ms))
  misdated = Pick { ..pick("dev", 1), at: other_time }
  expect not may_change("dev", none, Question { ..asked, earlier_guesses: [pick("lead", 1)] })
  expect not may_change("dev", none, Question { ..asked, asked_at: other_time })
  expect not may_change("dev", none, Question { ..asked, guess: misdated })
  expect not may_change("dev", asked, Question { ..guessed_again(asked, "dev"), guess: misdated })
}

test "people comment on their own projects, in their own names, and for good" {
  (user_id, author_id) = (each("dev", "client", "gone"), each("dev", "client", "gone"))
  row = Private("p", Comment { text: "Hello", author_id, at: Moment.epoch() })
  var before = staffed()
  broken = broken_rule(before, user_id, db => db.comments.put(("p", 1, "c"), row))
  expect (broken is none) == (user_id == author_id and user_id != "gone")
  before.comments.put(("p", 1, "c"), row)
  expect broken_rule(before, user_id, db => db.comments.remove(("p", 1, "c"))) is not none
}
