// A project's work as a spreadsheet, for an invoice or a review.
import csv
import error
import server/backend { Request, User }
import server/http
import server/sheets
import server/verbs { Verbs }
import ../share/places { Place }
import ../share/wording
import ./access
import ./local_time
import ./logbook { Basis, Logbook }
import ./state { State, database }
import ./work_log { ShownWork }

pub fn add_download(edit router: backend.Router) {
  router.read("GET /projects/:project_id/work.csv", download)
}

fn download(user: User, request: Request, project_id: Str) -> http.Response {
  database.read(request, db => {
    sheet = sheet_for(user, db, project_id) catch _ { fail error.not_found() }
    sheets.download("work.csv", sheet)
  })
}

pub fn sheet_for(user: User, db: State, project_id: Str) -> csv.Writer {
  viewer = access.viewer(db, user, project_id, :see)
  sheet_of(
    work_log.entries(db, viewer, Logbook(db, viewer), _ => true),
    viewer.settings(db).team_place,
  )
}

fn sheet_of(entries: [ShownWork], team_place: Place) -> csv.Writer {
  var sheet = csv.Writer.for_people(',', [
    :general, :words, :words, :general, :general, :words, :words, :words, :words, :words, :general,
  ])
  sheet.write_row([
    "Day", "Developer", "Work", "Hours", "First logged", "Standing", "Redone", "Built on",
    "Address", "Cause", "Logged",
  ])
  for entry in entries {
    sheet.write_row([
      "{entry.details.day}",
      entry.author.name,
      entry.details.summary,
      "{entry.counted_hours}",
      "{entry.first_hours}",
      entry.standing.label,
      if entry.is_redone { "Yes" } else { "" },
      entry.bases.map(describe).join("; "),
      entry.author.address,
      entry.blame?.label() else "",
      local_time.text(team_place, entry.logged_at),
    ])
  }

  sheet
}

fn describe(basis: Basis) -> Text {
  fate = if basis.is_withdrawn { "withdrawn" } else { basis.verdict.name }
  mark = if basis.added_at is none { "" } else { " (added later)" }
  "Q{basis.guess.question} {wording.letter(basis.guess.option)} {fate}{mark}"
}
