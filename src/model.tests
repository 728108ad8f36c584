// A plain model of one project's log, written from SPEC.md and NOTES.md, for logbook.tests. It
// shares no code with the server. Where that works everything out afresh and compares times, this
// marks each entry as the answers come. Each change returns whether it's allowed.
import time
import ../share/hours { Hours }
import ../share/standing { Guess }
import ../share/work_details { WorkDetails }
import ./work_log { ShownStanding }

pub type Fate = open | withdrawn | answered

// The current guess and the latest answer come last. The client's own words are added to `texts`.
pub data Asked {
  guesses: List<Int> = [0],
  fate: Fate = :open,
  answers: List<Int> = [],
  texts: List<Text> = ["Red", "Green", "Blue"],
}

// No question gets as many options as this in a day.
const option_count = 40

// `waiting`, `wrong` and `added` list questions, and `answered_since` has any question that was
// answered after it was logged. `changes` counts those that came to its questions. `id` is the one
// that the server gave it.
pub data Entry {
  id: Text,
  author: Text,
  details: WorkDetails,
  first_hours: Hours,
  guesses: List<Guess>,
  waiting: List<Int>,
  wrong: List<Int> = [],
  added: List<Int> = [],
  answered_since: List<Int> = [],
  changes: Int = 0,
  is_on_record: Bool = false,
  is_redone: Bool = false,
  is_deleted: Bool = false,
}

pub fn Entry.standing(self) -> ShownStanding {
  if @is_deleted { return :deleted }
  if not @wrong.is_empty() { :rework } else if @waiting.is_empty() { :safe } else { :at_risk }
}

fn Entry.cross_off(edit self, number: Int, answer: Int) {
  @waiting.retain(it => it != number)
  @wrong.retain(it => it != number)
  if @guesses.any(guess => guess.question == number and answer != guess.option) {
    @wrong.push(number)
    @is_redone = false
  }
}

// Entries have the oldest first, and `answered` goes by each question's latest answer.
// `discredited` has every guess that's wrong now, whether or not anyone made it, in the order that
// they became so.
pub data Model {
  questions: Map<Int, Asked>,
  answered: List<Int> = [],
  entries: List<Entry> = [],
  discredited: List<Guess> = [],
}

pub fn Model.asked(self, number: Int) -> Asked { @questions.get(number) else panic("it was asked") }

pub fn Model.numbers_that_are(self, fate: Fate) -> List<Int> {
  @questions.keys().filter(number => @asked(number).fate == fate)
}

pub fn Model.hours(self, counts: fn(Entry) -> Bool) -> Hours {
  @entries
    .filter(entry => not entry.is_deleted and counts(entry))
    .sum(entry => Hours(entry.details.hours))
}

fn Model.hours_on(self, author: Str, day: time.Date) -> Hours {
  @hours(entry => entry.author == author and entry.details.day == day)
}

// Such as "Q1 wrong guess", or else empty.
pub fn Model.blame(self, entry: Entry) -> Text {
  if entry.is_deleted { return "" }
  guess = @discredited.first_where(it => entry.guesses.has(it)) else return ""
  was_given = @asked(guess.question).answers.has(guess.option)
  "Q{guess.question} {if was_given { "changed answer" } else { "wrong guess" }}"
}

// The latest day comes first, and then the latest entry.
pub fn Model.listed(self) -> List<Entry> {
  @entries.sorted_by(entry => entry.details.day).reversed()
}

pub fn Model.guess(edit self, number: Int, option: Int) -> Bool {
  Asked { guesses, fate, .. } = @asked(number)
  if fate is not :open or guesses.last() == option { return false }
  @questions[number] = Asked { guesses: guesses + [option] }
  true
}

pub fn Model.withdraw(edit self, number: Int) -> Bool {
  if @asked(number).fate is not :open { return false }
  if @entries.any(it => not it.is_deleted and it.waiting.has(number)) { return false }
  @questions[number] = Asked { ..@asked(number), fate: :withdrawn }
  true
}

pub fn Model.answer(edit self, number: Int, text: Str) -> Bool {
  if @asked(number).fate is not :open { return false }
  @add_answer(number, text)
  true
}

pub fn Model.change(edit self, number: Int, text: Str, is_typed: Bool) -> Bool {
  Asked { answers, texts, .. } = @asked(number)
  latest = answers.last() else return false
  if texts[latest] == text or (is_typed and texts.has(text)) { return false }
  @add_answer(number, text)
  for edit entry in @entries {
    if not entry.guesses.any(guess => guess.question == number) { continue }
    entry.is_redone = false
    entry.changes += 1
  }

  true
}

fn Model.add_answer(edit self, number: Int, text: Str) {
  var asked = @asked(number)
  if not asked.texts.has(text) { asked.texts.push(text) }
  answer = asked.texts.find(text) else panic("it's there now")
  @questions[number] = Asked { ..asked, fate: :answered, answers: asked.answers + [answer] }
  @answered.retain(it => it != number)
  @answered.push(number)

  for option in 0..option_count {
    guess = Guess { question: number, option }
    if not @discredited.has(guess) { @discredited.push(guess) }
  }

  @discredited.retain(guess => guess != Guess { question: number, option: answer })
  for edit entry in @entries {
    entry.answered_since.push(number)
    if not entry.guesses.any(guess => guess.question == number) { continue }
    entry.cross_off(number, answer)
    entry.is_on_record = true
  }
}

pub fn Model.log(edit self, id: Str, author: Str, details: WorkDetails, guesses: [Guess]) -> Bool {
  waiting = guesses.map(guess => guess.question)
  var entry = Entry { id, author, details, first_hours: details.hours, guesses, waiting }
  for guess in guesses {
    Asked { guesses: made, fate, answers, .. } = @asked(guess.question)
    if fate is :withdrawn or not (made + answers).has(guess.option) { return false }
    if answers.last() is some(latest) {
      entry.cross_off(guess.question, latest)
      entry.changes += answers.size - 1
    }
  }

  if @hours_on(author, details.day) + details.hours > 24 { return false }
  @entries.push(entry)
  true
}

pub fn Model.add_guess(edit self, position: Int, user: Str, guess: Guess) -> Bool {
  var entry = @entries[position]
  Asked { guesses: made, fate, answers, .. } = @asked(guess.question)
  if entry.author != user or entry.is_deleted { return false }
  if entry.guesses.any(it => it.question == guess.question) { return false }
  if fate is :withdrawn or not (made + answers).has(guess.option) { return false }

  entry.guesses.push(guess)
  entry.added.push(guess.question)
  entry.waiting.push(guess.question)
  if answers.last() is some(latest) {
    entry.cross_off(guess.question, latest)
    entry.changes += answers.size - 1
  }

  if entry.answered_since.has(guess.question) { entry.is_on_record = true }
  if @entries[position].standing() is :safe and entry.standing() is not :safe { return false }
  @entries[position] = entry
  true
}

pub fn Model.correct(edit self, position: Int, user: Str, details: WorkDetails) -> Bool {
  entry = @entries[position]
  if entry.author != user or entry.is_deleted { return false }
  if entry.is_on_record and details.hours != entry.details.hours { return false }
  (was, had) = (entry.details, @hours_on(user, details.day))
  added: Hours = if details.day == was.day { details.hours - was.hours } else { details.hours }
  if added > 0 and had + added > 24 { return false }
  @entries[position].details = details
  true
}

pub fn Model.delete(edit self, position: Int, user: Str) -> Bool {
  entry = @entries[position]
  if entry.author != user or entry.is_on_record or entry.is_deleted { return false }
  @entries[position] = Entry { ..entry, is_deleted: true, is_redone: false }
  true
}

pub fn Model.tick(edit self, position: Int, is_redone: Bool) -> Bool {
  if @entries[position].is_deleted { return false }
  if is_redone and @entries[position].wrong.is_empty() { return false }
  @entries[position].is_redone = is_redone
  true
}
