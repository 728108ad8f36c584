// What the client has decided, as a table, and as a short list for the project's first screen.
import locale
import extra/data_table { DataTable, FilterOption }
import ../../share/hours
import ../../src/decisions { Decision, Outcome }
import ../../src/projects
import ./project_layout { ProjectLayout }
import ./time_ago { TimeAgo }

fn columns() -> List<data_table.Column> {
  outcomes = Outcome.all.map(it => FilterOption { value: it.name, label: it.label })
  [
    data_table.column("title", "Question", cell_class: "wrap", also_shows: ["label"]),
    data_table.column("answer", "Latest answer", cell_class: "wrap"),
    data_table.column("answered_at", "Answered", also_shows: ["author", "address"]),
    data_table.column("lost", "Rework"),
    data_table.column("outcome", "Outcome", options: outcomes),
  ]
}

view AnswersScreen(project_id: Text) at "/projects/{project_id}/answers" in ProjectLayout {
  live project = await Server.projects.open(project_id)
  live closed = await Server.decisions.list(project_id)
  live table =
    data_table.table(@closed, it => "{it.number}", columns(), default_sort: "-answered_at")
  live answered = @closed.count(decision => decision.outcome is not :withdrawn)
  live right = @closed.count(decision => decision.outcome is :guessed_right)

  <title>"Answers · {@project.settings.name}"</title>
  <main class="flow">
    <header>
      <hgroup>
        <h1>"Answers"</h1>
        if @answered > 0 {
          <p>
            "The team guessed right on {@right} of {@answered.with_noun("question", "questions")}."
          </p>
        }
      </hgroup>
    </header>
    <DataTable
      table={@table}
      label="Answers"
      class="in-pane"
      empty="The client hasn't answered a question yet."
    >
      view cell(decision, field) {
        <DecisionCell project_id={project_id} decision={decision} field={field}/>
      }
    </DataTable>
  </main>
}

view DecisionCell(project_id: Text, decision: Decision, field: Str) {
  match field {
    "title" => <a class="row-link" href="/projects/{project_id}/questions/{decision.number}">
      "{decision.label} · {decision.title}"
    </a>
    "answer" => <strong>{decision.answer}</strong>
    "answered_at" => if decision.answered_at is some(at) {
      <span class="when">
        {locale.moment_date(at)}
        <small>{decision.author}</small>
        <small>{decision.address}</small>
      </span>
    }
    "lost" => if decision.lost > 0 { <span class="lost">{hours.text(decision.lost)}</span> }
    else => <OutcomeBadges decision={decision}/>
  }
}

pub view LatestAnswers(project_id: Text, latest: List<Decision>) {
  if latest.is_empty() {
    <p class="muted">"The client's answers will show up here."</p>
  }
  <ul class="list latest">
    for decision in latest {
      <li>
        <div>
          <a href="/projects/{project_id}/questions/{decision.number}">
            "{decision.label} · {decision.title}"
          </a>
          <strong>{decision.answer}</strong>
          <small>
            <OutcomeBadges decision={decision}/>
            if decision.lost > 0 {
              <span class="lost danger">"{hours.text(decision.lost)} of rework"</span>
            }
            if decision.answered_at is some(at) { <TimeAgo at={at}/> }
          </small>
        </div>
      </li>
    }
  </ul>
}

view OutcomeBadges(decision: Decision) {
  <span class="outcome">
    <span
      class="badge"
      class.success={decision.outcome is :guessed_right}
      class.danger={decision.outcome is :guessed_wrong}
    >
      {decision.outcome.label}
    </span>
    if decision.is_changed { <span class="badge primary">"Changed"</span> }
  </span>
}
