// A plain model of one project's log, written from SPEC.md and NOTES.md, for logbook.tests. It
// shares no code with the server. Where that works everything out afresh and compares times, this
// marks each entry as the answers come. Each change returns whether it's allowed.
import ../share/hours { Hours }
import ../share/standing { Guess }
import ../share/work_details { WorkDetails }
import ./work_log { ShownStanding }

// An answer with no option is in the client's own words.
pub type Fate = open | withdrawn | answered(Int?)

// `guesses` has the current one last.
pub data Asked { guesses: List<Int> = [0], fate: Fate = :open }

// `waiting` and `wrong` list questions. `id` is the one that the server gave it.
pub data Entry {
  id: Text,
  author: Text,
  details: WorkDetails,
  first_hours: Hours,
  guesses: List<Guess>,
  waiting: List<Int>,
  wrong: List<Int> = [],
  is_on_record: Bool = false,
  is_redone: Bool = false,
  is_deleted: Bool = false,
}

pub fn Entry.standing(self) -> ShownStanding {
  if @is_deleted { return :deleted }
  if not @wrong.is_empty() { :rework } else if @waiting.is_empty() { :safe } else { :at_risk }
}

fn Entry.cross_off(edit self, number: Int, answer: Int?) {
  @waiting.retain(it => it != number)
  if @guesses.any(guess => guess.question == number and answer != guess.option) {
    @wrong.push(number)
    @is_redone = false
  }
}

// Entries and `answered` have the oldest first.
pub data Model { questions: Map<Int, Asked>, answered: List<Int> = [], entries: List<Entry> = [] }

pub fn Model.asked(self, number: Int) -> Asked { @questions.get(number) else panic("it was asked") }

pub fn Model.numbers_that_are(self, fate: Fate) -> List<Int> {
  @questions.keys().filter(number => @asked(number).fate == fate)
}

pub fn Model.hours(self, counts: fn(Entry) -> Bool) -> Hours {
  @entries
    .filter(entry => not entry.is_deleted and counts(entry))
    .sum(entry => Hours(entry.details.hours))
}

pub fn Model.first_wrong(self, entry: Entry) -> Int? {
  @answered.first_where(number => entry.wrong.has(number)).map(number => Int(number))
}

// The latest day comes first, and then the latest entry.
pub fn Model.listed(self) -> List<Entry> {
  @entries.sorted_by(entry => entry.details.day).reversed()
}

pub fn Model.guess(edit self, number: Int, option: Int) -> Bool {
  Asked { guesses, fate } = @asked(number)
  if fate is not :open or guesses.last() == option { return false }
  @questions[number] = Asked { guesses: guesses + [option] }
  true
}

pub fn Model.withdraw(edit self, number: Int) -> Bool {
  if @asked(number).fate is not :open { return false }
  if @entries.any(it => not it.is_deleted and it.waiting.has(number)) { return false }
  @questions[number] = Asked { ..@asked(number), fate: :withdrawn }
  true
}

pub fn Model.answer(edit self, number: Int, option: Int?) -> Bool {
  if @asked(number).fate is not :open { return false }
  @questions[number] = Asked { ..@asked(number), fate: :answered(option) }
  @answered.push(number)
  for edit entry in @entries {
    if not entry.waiting.has(number) { continue }
    entry.cross_off(number, option)
    entry.is_on_record = true
  }

  true
}

pub fn Model.log(edit self, id: Str, author: Str, details: WorkDetails, guesses: [Guess]) -> Bool {
  waiting = guesses.map(guess => guess.question)
  var entry = Entry { id, author, details, first_hours: details.hours, guesses, waiting }
  for guess in guesses {
    match @asked(guess.question).fate {
      :open => {}
      :withdrawn => return false
      :answered(option) => entry.cross_off(guess.question, option)
    }
  }

  @entries.push(entry)
  true
}

pub fn Model.correct(edit self, position: Int, user: Str, details: WorkDetails) -> Bool {
  entry = @entries[position]
  if entry.author != user or entry.is_deleted { return false }
  if entry.is_on_record and details.hours != entry.details.hours { return false }
  @entries[position].details = details
  true
}

pub fn Model.delete(edit self, position: Int, user: Str) -> Bool {
  entry = @entries[position]
  if entry.author != user or entry.is_on_record or entry.is_deleted { return false }
  @entries[position] = Entry { ..entry, is_deleted: true, is_redone: false }
  true
}

pub fn Model.tick(edit self, position: Int, is_redone: Bool) -> Bool {
  if @entries[position].is_deleted { return false }
  if is_redone and @entries[position].wrong.is_empty() { return false }
  @entries[position].is_redone = is_redone
  true
}
