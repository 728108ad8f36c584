// The work that has been logged, as the screens show it.
import fields
import text_search
import extra/data_table { Query, ServerPage }
import server/backend { User }
import ../share/blame { Blame }
import ../share/hours { Hours }
import ../share/standing { Standing, standing }
import ../share/work_details { WorkDetails }
import ./access { Viewer }
import ./authors { Author }
import ./chronology
import ./logbook { Basis, Logbook }
import ./records { Work }
import ./state { State }

pub table ShownStanding | label: Str {
  safe                  | "Safe"
  at_risk               | "At risk"
  rework                | "Rework"
  deleted               | "Deleted"
}

table shown_standing(is_deleted: Bool, by_guesses: Standing) -> ShownStanding {
  true | _        => :deleted
  _    | :safe    => :safe
  _    | :at_risk => :at_risk
  _    | :rework  => :rework
}

// `counted_hours` is what it adds to a sum, which is 0 once it's been deleted. `changes` is the
// count that a RedoneTick needs, which the page sends back with one.
pub data ShownWork {
  key id: Text,
  details: WorkDetails,
  first_hours: Hours,
  counted_hours: Hours,
  author: Author,
  logged_at: Moment,
  bases: List<Basis>,
  standing: ShownStanding,
  blame: Blame?,
  deleted_at: Moment?,
  is_redone: Bool,
  changes: Int,
  may_correct: Bool,
  may_delete: Bool,
}

pub ShownWork is fields.Fields

spec fn ShownWork.agrees_with(self, book: Logbook) -> Bool {
  book.work.get(@id) is some(work)
    and @details == work.details
    and @first_hours == work.first_hours
    and @logged_at == work.logged_at
    and @blame == book.blame(work)
    and @deleted_at == work.deleted_at
    and @counted_hours.units == (if work.deleted_at is none { work.details.hours.units } else { 0 })
    and match @standing {
      :deleted => work.deleted_at is not none
      :safe => work.deleted_at is none and standing(work.guesses, book.answers) is :safe
      :at_risk => work.deleted_at is none and standing(work.guesses, book.answers) is :at_risk
      :rework => work.deleted_at is none and standing(work.guesses, book.answers) is :rework
    }
}

fn ShownWork.new(db: State, viewer: Viewer, book: Logbook, id: Text, work: Work) -> ShownWork {
  claim result.counted_hours.units
    == (if work.deleted_at is none { work.details.hours.units } else { 0 })
  claim if book.work.get(id) is some(saved) and identical(saved, work) { result.agrees_with(book) }

  may_correct = viewer.is_author_of(work) and not work.is_deleted()
  ShownWork {
    id,
    details: work.details,
    first_hours: work.first_hours,
    counted_hours: if work.is_deleted() { 0 } else { work.details.hours },
    author: Author(db, work.author_id),
    logged_at: work.logged_at,
    bases: work.guesses
      .sorted_by(guess => guess.question)
      .map(guess => book.basis(guess, added_at: work.added_at(guess.question))),
    standing: shown_standing(work.is_deleted(), standing(work.guesses, book.answers)),
    blame: book.blame(work),
    deleted_at: work.deleted_at,
    is_redone: work.is_redone(book.questions, book.answers),
    changes: work.changes(book.questions),
    may_correct,
    may_delete: may_correct and not chronology.is_on_record(work, book.questions),
  }
}

// The work that passes `is_wanted`, with the latest day first.
pub fn entries(
  db: State,
  viewer: Viewer,
  book: Logbook,
  is_wanted: pure fn(Work) -> Bool,
) -> List<ShownWork> {
  claim result.sum(entry => entry.counted_hours.units) == book.hours(is_wanted)
  claim every entry in result { entry.agrees_with(book) }

  var found = List<ShownWork>()
  for id, work in book.work {
    invariant every entry in found { entry.agrees_with(book) }

    if not is_wanted(work) { continue }
    found.push(ShownWork(db, viewer, book, id, work))
  }

  prove found.sum(entry => entry.counted_hours.units) == book.hours(is_wanted)
  found.sort_by(entry => entry.details.day)
  prove found.sum(entry => entry.counted_hours.units) == book.hours(is_wanted)
  found.reversed()
}

pub fn total_hours(found: [ShownWork]) -> Hours { found.sum(entry => entry.counted_hours) }

// `hours` and `deleted_count` are for all the entries that match, and not just this page's.
pub data WorkPage { page: ServerPage<ShownWork>, hours: Hours, deleted_count: Int }

export query search(user: User, db: State, project_id: Text, query: Query) -> WorkPage {
  viewer = access.viewer(db, user, project_id, :see)
  (words, standings) = (query.search_words(), query.filter_values("standing"))
  var found = entries(db, viewer, Logbook(db, viewer), _ => true)
  found.retain(entry => standings.is_empty() or standings.has(entry.standing.name))
  found.retain(entry => words.all(word => mentions(entry, word)))
  put_in_order(edit found, query.order("-day"))
  WorkPage {
    page: query.page_of(found),
    hours: total_hours(found),
    deleted_count: found.count(entry => entry.standing is :deleted),
  }
}

// A question's number has to match in full, so that Q1 doesn't find Q12.
fn mentions(entry: ShownWork, word: Str) -> Bool {
  text_search.contains(entry.details.summary, word)
    or text_search.contains(entry.author.name, word)
    or entry.bases.any(basis => word == "q{basis.guess.question}")
}

// Entries that tie keep the latest day first.
fn put_in_order(edit found: List<ShownWork>, order: data_table.Sort) {
  if order.is_descending { found.reverse() }
  match order.field {
    "summary" => found.sort_by(entry => text_search.fold(entry.details.summary))
    "author" => found.sort_by(entry => text_search.fold(entry.author.name))
    "hours" => found.sort_by(entry => entry.details.hours.units)
    "standing" => found.sort_by(entry => Int(entry.standing))
    else => found.sort_by(entry => entry.details.day)
  }

  if order.is_descending { found.reverse() }
}
