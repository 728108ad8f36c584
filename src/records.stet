// The rows of a project's log. State keeps each of them private to its project.
import ../share/standing { Choice }
import ../share/wording { Remark, Wording }

// The option that someone picked for the team to proceed on.
pub data Pick { option: Int, reason: Remark, author_id: Text, at: Moment }

pub data Answer { choice: Choice, note: Remark, author_id: Text, at: Moment }

pub type Status = open | answered(Answer) | withdrawn

// `earlier_guesses` has the oldest first.
pub data Question {
  wording: Wording,
  asker_id: Text,
  asked_at: Moment,
  guess: Pick,
  earlier_guesses: List<Pick> = [],
  status: Status = :open,
} where 0 <= guess.option < wording.options.size

// Every guess that has been made, oldest first.
pub fn Question.guesses(self) -> List<Pick> { @earlier_guesses + [@guess] }
