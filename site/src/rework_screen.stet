// What has to be redone, and why.
import locale
import ../../share/hours
import ../../share/places { Place }
import ../../src/logbook { Basis }
import ../../src/projects
import ../../src/rework
import ../../src/work_log { ShownWork }
import ./author_parts { AuthorName }
import ./project_layout { ProjectLayout }
import ./work_parts { AddedLater, LoggingTime, WorkHours }

view ReworkScreen(project_id: Text) at "/projects/{project_id}/rework" in ProjectLayout {
  live project = await Server.projects.open(project_id)
  live list = await Server.rework.list(project_id)

  <title>"Rework · {@project.settings.name}"</title>
  <main class="flow">
    <header>
      <hgroup>
        <h1>"Rework"</h1>
        <p>"{hours.text(@list.to_redo)} still to redo, and {hours.text(@list.redone)} redone"</p>
        <p class="causes">
          "{hours.text(@list.by_cause.wrong_guesses)} from wrong guesses, and {hours.text(@list.by_cause.changed_answers)} from changed answers"
        </p>
      </hgroup>
    </header>
    if @list.entries.is_empty() {
      <p class="empty">
        "Nothing needs rework. No work is built on a wrong guess or a changed answer."
      </p>
    }
    <ul class="rework">
      for entry in @list.entries.sorted_by(entry => entry.is_redone) {
        <ReworkCard
          project_id={project_id}
          team_place={@project.settings.team_place}
          entry={entry}
          may_tick={@project.may_build}
        />
      }
    </ul>
  </main>
}

view ReworkCard(project_id: Text, team_place: Place, entry: ShownWork, may_tick: Bool) {
  live wrong = entry.bases.filter(basis => basis.verdict is :wrong)
  live saving = Server.rework.set_redone.pending_for(entry.id)
  live is_redone = if @saving is some(call) { call.redone_for > 0 } else { entry.is_redone }

  <li class="card stack" class.redone={@is_redone}>
    <div class="row">
      <hgroup>
        <h2>{entry.details.summary}</h2>
        <p class="byline">
          <AuthorName author={entry.author}/>" · {locale.date(entry.details.day)}"
        </p>
        <LoggingTime entry={entry} team_place={team_place}/>
      </hgroup>
      if entry.blame is some(blame) {
        <span class="badge cause" class.primary={blame.cause is :changed_answer}>
          {blame.label()}
        </span>
      }
      <WorkHours entry={entry}/>
      if may_tick {
        <label>
          <input
            type="checkbox"
            aria-label="Redone: {entry.details.summary}"
            checked={@is_redone}
            on.change={Server.rework.set_redone(
              entry.id,
              project_id,
              if checked { @wrong.size } else { 0 },
              entry.changes,
            )}
          />
          "Redone"
        </label>
      } else if @is_redone {
        <span class="badge success">"Redone"</span>
      }
    </div>
    if not @is_redone {
      for basis in @wrong key basis.guess.question {
        <WrongGuess project_id={project_id} basis={basis}/>
      }
    }
  </li>
}

view WrongGuess(project_id: Text, basis: Basis) {
  <div class="wrong-guess">
    <a href="/projects/{project_id}/questions/{basis.guess.question}">
      "Q{basis.guess.question} · {basis.title}"
    </a>
    <dl>
      <dt>"Built on"</dt>
      <dd>
        <del>{basis.text}</del>
        if basis.added_at is some(at) { " " <AddedLater at={at}/> }
      </dd>
      <dt>"Latest answer"</dt>
      <dd><strong>{basis.answer else ""}</strong></dd>
    </dl>
  </div>
}
