// The rows of a project's log. State keeps each of them private to its project.
part redone_tick

import time
import ../share/hours { DayHours, Hours }
import ../share/standing { Answers, Choice, Guess, verdict }
import ../share/wording { Line, Message, Remark, Wording }
import ../share/work_details { WorkDetails }

// The option that someone picked for the team to proceed on.
pub data Pick { option: Int, reason: Remark, author_id: Text, at: Moment }

// If it changes an earlier answer, its `note` is the reason. chronology.stet explains `at` and
// `turn`.
pub data Answer { choice: Choice, note: Remark, author_id: Text, at: Moment, turn: Int = 0 }

pub type Status = open | answered(Answer) | withdrawn

// `status` has the latest answer. `earlier_guesses` and `earlier_answers` have the oldest first.
pub data Question {
  wording: Wording,
  asker_id: Text,
  asked_at: Moment,
  guess: Pick,
  earlier_guesses: List<Pick> = [],
  status: Status = :open,
  earlier_answers: List<Answer> = [],
} where 0 <= guess.option < wording.options.size

// Every guess that has been made, oldest first.
pub fn Question.guesses(self) -> List<Pick> { @earlier_guesses + [@guess] }

pub fn Question.answer(self) -> Answer? {
  if @status is :answered(answer) { answer } else { none }
}

// Every answer that has been given, oldest first.
pub fn Question.answers(self) -> List<Answer> {
  if @status is :answered(answer) { @earlier_answers + [answer] } else { [] }
}

// The team's possible answers, and then those that the client gave in their own words.
pub fn Question.options(self) -> List<Line> {
  @wording.options + @answers().filter_map(answer => {
    if answer.choice is :other(words) { some(words) } else { none }
  })
}

// This and `answer_at` copy no answer, since they're called for each entry of work.
pub fn Question.answer_count(self) -> Int {
  claim result == @answers().size

  if @status is :answered(_) { @earlier_answers.size + 1 } else { 0 }
}

fn Question.answer_at(self, position: Int) -> read Answer {
  require 0 <= position < @answer_count()
  claim result == @answers()[position]

  if position < @earlier_answers.size { return @earlier_answers[position] }
  match @status {
    :answered(latest) => latest
    else => panic("it has an answer")
  }
}

// The option that the latest answer chose.
pub fn Question.latest_option(self) -> Int? {
  :answered(latest) = @status else return none
  match latest.choice {
    :option(option) => option
    :other(_) => @wording.options.size + @earlier_answers.count(it => it.choice is :other(_))
  }
}

// The option that each of `answers` chose, as a position in `options`.
pub fn Question.chosen(self) -> List<Int> {
  // The rules and the code both call this, so only these claims would notice a mistake in it.
  claim result.size == @answers().size and result.last() == @latest_option()
  claim every i, answer in @answers() {
    result[i] == match answer.choice {
      :option(option) => option
      :other(_) => @wording.options.size + @answers()[..i].count(it => it.choice is :other(_))
    }
  }

  var chosen = List<Int>(), next_free: Int = @wording.options.size
  for position in 0..@answer_count() {
    invariant chosen.size == position
    invariant next_free
      == @wording.options.size + @answers()[..position].count(it => it.choice is :other(_))
    invariant every i in 0..position {
      chosen[i] == match @answers()[i].choice {
        :option(option) => option
        :other(_) => @wording.options.size + @answers()[..i].count(it => it.choice is :other(_))
      }
    }

    match @answer_at(position).choice {
      :option(option) => chosen.push(option)
      :other(_) => {
        chosen.push(next_free)
        next_free += 1
      }
    }
  }

  chosen
}

pub fn Question.text_of(self, option: Int) -> Text {
  if option < @wording.options.size { return @wording.options[option] }
  first = @chosen().find(option) else panic("any other option was given as an answer")
  if @answer_at(first).choice is :other(words) {
    words
  } else {
    panic("it was first given in words")
  }
}

// The option that this choice would be, if it were the next answer.
pub fn Question.option_for(self, choice: Choice) -> Int {
  if choice is :option(option) { return option }
  @wording.options.size + @answers().count(it => it.choice is :other(_))
}

// The answer since which this option has been wrong without a break, or none if it isn't wrong.
pub fn Question.wrong_since(self, option: Int) -> Answer? {
  last_right = @chosen().find_last_where(it => it == option) else -1
  if last_right + 1 < @answer_count() { @answer_at(last_right + 1) } else { none }
}

// Whether work may be built on this option.
pub fn Question.was_guessed_or_chosen(self, option: Int) -> Bool {
  // The rules and the code both call this, so only this claim would notice a mistake in it.
  claim result == ((any pick in @guesses() { pick.option == option }) or @chosen().has(option))

  @guess.option == option
    or @earlier_guesses.any(pick => pick.option == option)
    or @chosen().has(option)
}

// An entry's guess on this question wasn't logged with it, but added at this time.
pub data Addition { question: Int, at: Moment }

// Work names the option that each of its guesses had, and not just the question, so it stays on
// that option if the team changes its guess. `guesses` includes those that were added later, and
// `additions` only says which they are. `first_hours` is what was logged before any correction.
// Deleted work stays on show, and counts for nothing.
//
// redone_tick.stet explains `redone_for` and `redone_after`, and chronology.stet explains
// `logged_at` and `logged_after`.
pub data Work {
  details: WorkDetails,
  guesses: List<Guess>,
  author_id: Text,
  logged_at: Moment,
  first_hours: DayHours,
  redone_for: Int = 0,
  deleted_at: Moment? = none,
  redone_after: Int = 0,
  additions: List<Addition> = [],
  logged_after: Int? = none,
} where not guesses.is_empty()

pub fn Work.is_deleted(self) -> Bool { @deleted_at is not none }

// What it adds to that person's day.
pub fn Work.hours_for(self, author_id: Str, day: time.Date) -> Hours {
  if @author_id == author_id and @details.day == day and not @is_deleted() {
    @details.hours
  } else {
    0
  }
}

// When its guess on this question was added, or none if it was logged with it.
pub fn Work.added_at(self, number: Int) -> Moment? {
  @additions.first_where(addition => addition.question == number)?.at
}

pub fn Work.is_built_on(self, number: Int) -> Bool {
  // The rules and the code both call this, so only this claim would notice a mistake in it.
  claim result == (any guess in @guesses { guess.question == number })

  @guesses.any(guess => guess.question == number)
}

pub data Comment { text: Message, author_id: Text, at: Moment }
