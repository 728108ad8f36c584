// The work that has been logged, as the screens show it.
import fields
import text_search
import extra/data_table { Query, ServerPage }
import server/backend { User }
import ../share/hours { Hours }
import ../share/standing { Standing, standing }
import ../share/work_details { WorkDetails }
import ./access { Viewer }
import ./account
import ./logbook { Basis, Logbook }
import ./records { Work }
import ./state { State }

pub data ShownWork {
  key id: Text,
  details: WorkDetails,
  first_hours: Hours,
  author: Text,
  bases: List<Basis>,
  standing: Standing,
  is_redone: Bool,
  may_correct: Bool,
  may_delete: Bool,
}

pub ShownWork is fields.Fields

spec fn ShownWork.agrees_with(self, book: Logbook) -> Bool {
  book.work.get(@id) is some(work)
    and @details == work.details
    and @first_hours == work.first_hours
    and @standing == standing(work.guesses, book.answers)
}

// The work that passes `is_wanted`, with the latest day first.
pub fn entries(
  db: State,
  viewer: Viewer,
  book: Logbook,
  is_wanted: pure fn(Work) -> Bool,
) -> List<ShownWork> {
  claim result.sum(entry => entry.details.hours.units) == book.hours(is_wanted)
  claim every entry in result { entry.agrees_with(book) }

  var found = List<ShownWork>()
  for id, work in book.work {
    invariant every entry in found { entry.agrees_with(book) }

    if not is_wanted(work) { continue }
    found.push(ShownWork {
      id,
      details: work.details,
      first_hours: work.first_hours,
      author: account.name_of(db, work.author_id),
      bases: work.guesses.sorted_by(guess => guess.question).map(guess => book.basis(guess)),
      standing: standing(work.guesses, book.answers),
      is_redone: book.is_redone(work),
      may_correct: viewer.is_author_of(work),
      may_delete: viewer.is_author_of(work) and not viewer.is_on_record(db, work),
    })
  }

  found.sort_by(entry => entry.details.day)
  found.reversed()
}

pub fn total_hours(found: [ShownWork]) -> Hours { found.sum(entry => Hours(entry.details.hours)) }

// `hours` adds up all the entries that match, and not just this page's.
pub data WorkPage { page: ServerPage<ShownWork>, hours: Hours }

export query search(user: User, db: State, project_id: Text, query: Query) -> WorkPage {
  viewer = access.viewer(db, user, project_id, :see)
  (words, standings) = (query.search_words(), query.filter_values("standing"))
  var found = entries(db, viewer, Logbook(db, viewer), _ => true)
  found.retain(entry => standings.is_empty() or standings.has(entry.standing.name))
  found.retain(entry => words.all(word => mentions(entry, word)))
  put_in_order(edit found, query.order("-day"))
  WorkPage { page: query.page_of(found), hours: total_hours(found) }
}

// A question's number has to match in full, so that Q1 doesn't find Q12.
fn mentions(entry: ShownWork, word: Str) -> Bool {
  text_search.contains(entry.details.summary, word)
    or text_search.contains(entry.author, word)
    or entry.bases.any(basis => word == "q{basis.guess.question}")
}

// Entries that tie keep the latest day first.
fn put_in_order(edit found: List<ShownWork>, order: data_table.Sort) {
  if order.is_descending { found.reverse() }
  match order.field {
    "summary" => found.sort_by(entry => text_search.fold(entry.details.summary))
    "author" => found.sort_by(entry => text_search.fold(entry.author))
    "hours" => found.sort_by(entry => entry.details.hours.units)
    "standing" => found.sort_by(entry => Int(entry.standing))
    else => found.sort_by(entry => entry.details.day)
  }

  if order.is_descending { found.reverse() }
}
