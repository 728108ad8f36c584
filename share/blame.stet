// Whose rework an entry is, and why.

pub table Cause  | label: Str {
  wrong_guess    | "wrong guess"
  changed_answer | "changed answer"
}

pub data Blame { question: Int, cause: Cause }

// Such as "Q1 changed answer".
pub fn Blame.label(self) -> Text { "Q{@question} {@cause.label}" }
