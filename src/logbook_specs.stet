// What each figure should come to, worked out slowly from a Logbook's own rows. Only claims use
// these.
part of logbook

// It has each of the project's saved questions and entries, under its own key, and no others.
pub spec fn Logbook.is_log_of(self, db: State, project_id: Str) -> Bool {
  opaque

  (every number: Int {
    @questions.get(number) == db.saved_question(project_id, number)
  }) and (every id: Text { @work.get(id) == db.saved_work(project_id, id) })
}

// The hours of the entries that pass, in hundredths. Each counts once, unless it's been deleted.
pub spec fn Logbook.hours(self, counts: fn(Work) -> Bool) -> Int {
  @work.values().sum(work => if work.deleted_at is none and counts(work) {
    work.details.hours.units
  } else {
    0
  })
}

pub spec fn Logbook.hours_that_are(self, wanted: Standing) -> Int {
  @hours(work => standing(work.guesses, @answers) == wanted)
}

pub spec fn Logbook.hours_at_stake(self, number: Int) -> Int {
  @hours(work => work.is_built_on(number) and standing(work.guesses, @answers) is :at_risk)
}

pub spec fn Logbook.has_totals(self, totals: Totals) -> Bool {
  totals.safe.units == @hours_that_are(:safe)
    and totals.at_risk.units == @hours_that_are(:at_risk)
    and totals.rework.units == @hours_that_are(:rework)
    and totals.safe.units + totals.at_risk.units + totals.rework.units == @hours(_ => true)
}

// Each open question is there once, with its hours. The most come first, and then the oldest.
pub spec fn Logbook.has_ranking(self, stakes: [Stake]) -> Bool {
  open = @questions.keys().filter(number => @questions.get(number)?.status is some(:open))
  is_permutation(stakes.map(stake => stake.question), open)
    and (every stake in stakes { stake.hours.units == @hours_at_stake(stake.question) })
    and (every i in 1..stakes.size {
      (above, below) = (stakes[i - 1], stakes[i])
      above.hours > below.hours or (above.hours == below.hours and above.question <= below.question)
    })
}

pub spec fn Logbook.hours_sent_to(self, wanted: Standing, number: Int, option: Int) -> Int {
  @hours(work => tally.is_sent_to(wanted, number, option, work.guesses, @answers))
}

pub spec fn Logbook.hours_put_back(self, number: Int, option: Int) -> Int {
  @hours(
    work => work.is_redone(@questions, @answers)
      and tally.is_left_to_redo(number, option, work.guesses, @answers)
  )
}

pub spec fn Logbook.has_effect(self, number: Int, option: Int, effect: Effect) -> Bool {
  effect.to_safe.units == @hours_sent_to(:safe, number, option)
    and effect.to_at_risk.units == @hours_sent_to(:at_risk, number, option)
    and effect.to_rework.units == @hours_sent_to(:rework, number, option)
    and effect.back_to_redo.units == @hours_put_back(number, option)
}

// `after` has this log's questions, with that one answered or its answer changed.
spec fn Logbook.is_answered_in(self, after: Logbook, number: Int, option: Int) -> Bool {
  was = @questions.get(number) else return false
  question = after.questions.get(number) else return false
  @answers.get(number) != option
    and after.answers.get(number) == option
    and (every other: Int {
      other == number or after.questions.get(other) == @questions.get(other)
    })
    and question.earlier_answers.size
      == was.earlier_answers.size + if @answers.has(number) { 1 } else { 0 }
}

// The redone entries that `hours_put_back` counts are just those that are then on the list to redo.
pub proof fn shown_work_goes_back(
  before: Logbook,
  after: Logbook,
  number: Int,
  option: Int,
  work: Work,
) {
  require before.is_answered_in(after, number, option)
    and work.is_redone(before.questions, before.answers)
  claim tally.is_left_to_redo(number, option, work.guesses, before.answers)
    == (after.is_rework(work) and not work.is_redone(after.questions, after.answers))

  counts_grow(before, after, number, option, work.guesses)
  prove standing(work.guesses, after.answers)
    == tally.standing_if(number, option, work.guesses, before.answers)
  prove (work.guesses.count(it => it.question == number) > 0) == work.is_built_on(number)
  if before.answers.has(number) {
    prove work.is_built_on(number)
      == (work.changes(after.questions) != work.changes(before.questions))
    prove work.is_built_on(number)
      or work.wrong_guesses(after.answers) == work.wrong_guesses(before.answers)
  } else {
    prove work.changes(after.questions) == work.changes(before.questions)
    prove (work.wrong_guesses(after.answers) != work.wrong_guesses(before.answers))
      == (any guess in work.guesses { guess.question == number and guess.option != option })
  }
}

// What an answer does to the two counts that a tick is compared with.
proof fn counts_grow(before: Logbook, after: Logbook, number: Int, option: Int, guesses: [Guess]) {
  require before.is_answered_in(after, number, option)

  spec own = guesses.count(it => it.question == number)
  spec changes_before =
    guesses.sum(it => Int(before.questions.get(it.question)?.earlier_answers.size else 0))
  spec changes_after =
    guesses.sum(it => Int(after.questions.get(it.question)?.earlier_answers.size else 0))
  claim changes_after == changes_before + if before.answers.has(number) { own } else { 0 }
  claim own > 0
    or guesses.count(it => verdict(it, after.answers) is :wrong)
      == guesses.count(it => verdict(it, before.answers) is :wrong)
  claim before.answers.has(number)
    or guesses.count(it => verdict(it, after.answers) is :wrong)
      == guesses.count(it => verdict(it, before.answers) is :wrong)
        + guesses.count(it => it.question == number and it.option != option)

  if not guesses.is_empty() {
    counts_grow(before, after, number, option, guesses[..guesses.size - 1])
  }
}

// The guess is wrong, and is put down to a changed answer just if the client once gave it.
pub spec fn Logbook.is_to_blame(self, guess: Guess, blame: Blame) -> Bool {
  question = @questions.get(guess.question) else return false
  blame.question == guess.question
    and verdict(guess, @answers) is :wrong
    and (blame.cause is :changed_answer) == question.chosen().has(guess.option)
}

// Each hour of rework is under the cause that its entry has, and no other hour is under either.
pub spec fn Logbook.has_causes(self, sums: ByCause) -> Bool {
  sums.wrong_guesses.units == @hours(work => @blame(work)?.cause == :wrong_guess)
    and sums.changed_answers.units == @hours(work => @blame(work)?.cause == :changed_answer)
    and sums.wrong_guesses.units + sums.changed_answers.units == @hours_that_are(:rework)
}

// An answer moves no work that isn't built on its question.
proof fn only_its_own_work_moves(book: Logbook, wanted: Standing, number: Int, option: Int) {
  spec own = book.efforts.filter(effort => effort.guesses.any(guess => guess.question == number))
  claim tally.hours_sent_to(wanted, number, option, own, book.answers)
    == book.hours_sent_to(wanted, number, option)

  prove every effort in book.efforts {
    effort.guesses.any(guess => guess.question == number)
      or tally.standing_if(number, option, effort.guesses, book.answers)
        == standing(effort.guesses, book.answers)
  }

  prove tally.hours_sent_to(wanted, number, option, own, book.answers)
    == tally.hours_sent_to(wanted, number, option, book.efforts, book.answers)
}

proof fn only_its_own_work_goes_back(book: Logbook, number: Int, option: Int) {
  spec own = book.efforts.filter(effort => effort.guesses.any(guess => guess.question == number))
  claim tally.hours_put_back(number, option, own, book.answers)
    == book.hours_put_back(number, option)

  prove tally.hours_put_back(number, option, own, book.answers)
    == tally.hours_put_back(number, option, book.efforts, book.answers)
}

proof fn only_its_own_work_is_built(book: Logbook, guess: Guess) {
  spec own = book.efforts.filter(effort => effort.guesses.any(it => it.question == guess.question))
  claim own.filter(effort => effort.guesses.has(guess)).sum(effort => effort.hours.units)
    == book.hours(work => work.guesses.has(guess))

  prove own.filter(effort => effort.guesses.has(guess)).sum(effort => effort.hours.units)
    == book.efforts.sum(effort => if effort.guesses.has(guess) { effort.hours.units } else { 0 })
  prove book.efforts.sum(effort => if effort.guesses.has(guess) { effort.hours.units } else { 0 })
    == book.hours(work => work.guesses.has(guess))
}
