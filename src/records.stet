// The rows of a project's log. State keeps each of them private to its project.
import ../share/hours { DayHours }
import ../share/standing { Choice, Guess }
import ../share/wording { Message, Remark, Wording }
import ../share/work_details { WorkDetails }

// The option that someone picked for the team to proceed on.
pub data Pick { option: Int, reason: Remark, author_id: Text, at: Moment }

pub data Answer { choice: Choice, note: Remark, author_id: Text, at: Moment }

pub type Status = open | answered(Answer) | withdrawn

// `earlier_guesses` has the oldest first.
pub data Question {
  wording: Wording,
  asker_id: Text,
  asked_at: Moment,
  guess: Pick,
  earlier_guesses: List<Pick> = [],
  status: Status = :open,
} where 0 <= guess.option < wording.options.size

// Every guess that has been made, oldest first.
pub fn Question.guesses(self) -> List<Pick> { @earlier_guesses + [@guess] }

pub fn Question.answer(self) -> Answer? {
  if @status is :answered(answer) { answer } else { none }
}

pub fn Question.text_of(self, choice: Choice) -> Text {
  match choice {
    :option(option) => @wording.options[option]
    :other(text) => text
  }
}

// Whether the team has proceeded on this option, now or earlier.
pub fn Question.was_guessed(self, option: Int) -> Bool {
  claim result == (any pick in @guesses() { pick.option == option })

  @guess.option == option or @earlier_guesses.any(pick => pick.option == option)
}

// Work names the option that each of its guesses had, and not just the question, so it stays on
// that option if the team changes its guess. `first_hours` is what was logged before any
// correction. `redone_for` is how many of its guesses were wrong when it was ticked off as redone.
// Deleted work stays on show, and counts for nothing.
pub data Work {
  details: WorkDetails,
  guesses: List<Guess>,
  author_id: Text,
  logged_at: Moment,
  first_hours: DayHours,
  redone_for: Int = 0,
  deleted_at: Moment? = none,
} where not guesses.is_empty()

pub fn Work.is_deleted(self) -> Bool { @deleted_at is not none }

pub fn Work.is_built_on(self, number: Int) -> Bool {
  // The rules and the code both call this, so only this claim would notice a mistake in it.
  claim result == (any guess in @guesses { guess.question == number })

  @guesses.any(guess => guess.question == number)
}

// Whether the client answered this question after that work was logged.
pub fn Question.was_answered_since(self, work: Work) -> Bool {
  // Only an answer that came strictly before the work leaves it free to be deleted.
  claim result == (@answer() is some(given) and not (given.at < work.logged_at))

  @status is :answered(answer) and answer.at >= work.logged_at
}

pub data Comment { text: Message, author_id: Text, at: Moment }
