// The tick that marks an entry of rework as redone.
//
// A tick notes two counts that its entry had when it was ticked off, and holds for as long as the
// entry still has both. So nothing has to take a tick off: it lapses when another of the entry's
// guesses turns out wrong, or when one of its answers is changed.
part of records

// `changes` is how many changes of answer the entry's questions have had. With no wrong guesses,
// it stands for no tick.
pub data RedoneTick { wrong_guesses: Int, changes: Int }

// The saved rows and `rework.set_redone` know the two counts as `redone_for` and `redone_after`.
pub fn Work.tick(self) -> RedoneTick {
  RedoneTick { wrong_guesses: @redone_for, changes: @redone_after }
}

pub fn Work.set_tick(edit self, tick: RedoneTick) {
  @redone_for = tick.wrong_guesses
  @redone_after = tick.changes
}

// The tick that would cover it as it now stands.
pub fn Work.full_tick(self, questions: Map<Int, Question>, answers: Answers) -> RedoneTick {
  RedoneTick { wrong_guesses: @wrong_guesses(answers), changes: @changes(questions) }
}

pub fn Work.is_redone(self, questions: Map<Int, Question>, answers: Answers) -> Bool {
  not @is_deleted() and @tick().wrong_guesses > 0 and @tick() == @full_tick(questions, answers)
}

pub fn Work.wrong_guesses(self, answers: Answers) -> Int {
  @guesses.count(guess => verdict(guess, answers) is :wrong)
}

pub fn Work.changes(self, questions: Map<Int, Question>) -> Int {
  @guesses.sum(guess => Int(questions.get(guess.question)?.earlier_answers.size else 0))
}
