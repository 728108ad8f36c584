// The pieces of an entry of work that several screens show.
import icons { Icon }
import locale
import ../../share/hours
import ../../share/places { Place }
import ../../share/standing { Standing, Verdict }
import ../../share/wording
import ../../src/logbook { Basis }
import ../../src/work_log { ShownStanding, ShownWork }

table standing_tone(standing: ShownStanding) -> Literal {
  :safe    => "success"
  :at_risk => "warning"
  :rework  => "danger"
  :deleted => ""
}

pub table outlook(standing: Standing) -> Str {
  :safe    => "It's safe, since it's built on the client's latest answers."
  :at_risk => "It's at risk until the client answers."
  :rework  => "It needs rework, since the client has chosen a different answer."
}

pub view StandingBadge(entry: ShownWork) {
  <span class="badge standing {standing_tone(entry.standing)}">
    {entry.standing.label}
    if entry.is_redone { ", redone" }
  </span>
}

// Strikes the text out if the entry has been deleted.
pub view WorkText(entry: ShownWork, text: Str) {
  if entry.standing is :deleted { <del>{text}</del> } else { "{text}" }
}

// This is in the team's time zone, as the entry's day is.
pub view LoggingTime(entry: ShownWork, team_place: Place) {
  <small class="logged-at">
    "Logged {locale.date_time(entry.logged_at, zone: team_place.zone)}, {team_place.label} time"
  </small>
}

pub view DeletionTime(entry: ShownWork) {
  if entry.deleted_at is some(at) {
    <small class="deleted-at">"Deleted {locale.date_time(at)}"</small>
  }
}

pub view WorkHours(entry: ShownWork) {
  <span class="work-hours">
    <WorkText entry={entry} text={hours.text(entry.details.hours)}/>
    if entry.first_hours != entry.details.hours {
      <small>"was {hours.text(entry.first_hours)}"</small>
    }
  </span>
}

// A chip for each guess, which links to its question.
pub view BasisChips(project_id: Text, bases: List<Basis>) {
  <span class="chips">
    for basis in bases key basis.guess.question {
      if basis.added_at is some(at) {
        <span class="added">
          <BasisChip project_id={project_id} basis={basis}/>
          <AddedLater at={at}/>
        </span>
      } else {
        <BasisChip project_id={project_id} basis={basis}/>
      }
    }
  </span>
}

view BasisChip(project_id: Text, basis: Basis) {
  fate = if basis.is_withdrawn { "withdrawn" } else { basis.verdict.name }
  when = if basis.added_at is some(at) { " · {added_text(at)}" } else { "" }

  <a
    class="basis {basis.verdict.name}"
    href="/projects/{project_id}/questions/{basis.guess.question}"
    data-tip="{basis.title} {basis.text}{when}"
  >
    if not basis.is_withdrawn { <VerdictIcon verdict={basis.verdict}/> }
    "Q{basis.guess.question}·{wording.letter(basis.guess.option)}"
    <span class="sr-only">" {fate}"</span>
  </a>
}

// The time is a tooltip. A phone has none, so a press shows it too.
pub view AddedLater(at: Moment) {
  var is_open = false

  <span class="added-later">
    <button
      type="button"
      class="link"
      data-tip={added_text(at)}
      aria-expanded={@is_open}
      on.click={@is_open = not @is_open}
    >
      "added later"
    </button>
    if @is_open { " " <time datetime="{at}">{locale.date_time(at)}</time> }
  </span>
}

fn added_text(at: Moment) -> Text { "Added {locale.date_time(at)}" }

view VerdictIcon(verdict: Verdict) {
  match verdict {
    :waiting => <Icon name={icons.hourglass}/>
    :confirmed => <Icon name={icons.check}/>
    :wrong => <Icon name={icons.x}/>
  }
}
