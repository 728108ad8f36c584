// The pieces of an entry of work that several screens show.
import icons { Icon }
import ../../share/hours
import ../../share/standing { Standing, Verdict }
import ../../share/wording
import ../../src/logbook { Basis }
import ../../src/work_log { ShownWork }

table standing_tone(standing: Standing) -> Literal {
  :safe    => "success"
  :at_risk => "warning"
  :rework  => "danger"
}

pub view StandingBadge(entry: ShownWork) {
  <span class="badge standing {standing_tone(entry.standing)}">
    {entry.standing.label}
    if entry.is_redone { ", redone" }
  </span>
}

pub view WorkHours(entry: ShownWork) {
  <span class="work-hours">
    {hours.text(entry.details.hours)}
    if entry.first_hours != entry.details.hours {
      <small>"was {hours.text(entry.first_hours)}"</small>
    }
  </span>
}

// A chip for each guess, which links to its question.
pub view BasisChips(project_id: Text, bases: List<Basis>) {
  <span class="chips">
    for basis in bases key basis.guess.question {
      <a
        class="basis {basis.verdict.name}"
        href="/projects/{project_id}/questions/{basis.guess.question}"
        data-tip="{basis.title} {basis.text}"
      >
        <VerdictIcon verdict={basis.verdict}/>
        "Q{basis.guess.question}·{wording.letter(basis.guess.option)}"
        <span class="sr-only">" {basis.verdict.name}"</span>
      </a>
    }
  </span>
}

view VerdictIcon(verdict: Verdict) {
  match verdict {
    :waiting => <Icon name={icons.hourglass}/>
    :confirmed => <Icon name={icons.check}/>
    :wrong => <Icon name={icons.x}/>
  }
}
