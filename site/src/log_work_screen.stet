// The form that logs hours of work.
import drafts
import editing { Draft }
import locale
import router
import widgets/toasts
import ../../share/hours
import ../../share/standing { Guess }
import ../../share/work_details { WorkDetails }
import ../../src/projects
import ../../src/work
import ./guess_picker { GuessPicker }
import ./layout { Field }
import ./project_layout { ProjectLayout }
import ./work_parts { outlook }

data WorkForm { details: WorkDetails, guesses: List<Guess> }

// With a `question`, the form starts with that one's guess ticked.
view LogWorkScreen(
  project_id: Text,
  question: Int? = none,
) at "/projects/{project_id}/log-work" in ProjectLayout {
  live project = await Server.projects.open(project_id)
  live candidates = await Server.work.candidates(project_id)
  var today = locale.local_date(Clock.now(), @project.settings.team_place.zone)
  var first_ticks: List<Guess> = @candidates
    .filter(it => it.is_current and it.basis.guess.question == question)
    .map(it => it.basis.guess)
  var draft = Draft<WorkForm>.blank().preset((edit new) => {
    if @today is some(day) { new.details.day.set(day) }
    new.guesses.set(@first_ticks)
  })

  fn save(filled: WorkForm) {
    // A question that has been withdrawn since it was ticked has no box left to untick.
    ticked = filled.guesses.filter(guess => @candidates.any(it => it.basis.guess == guess))
    standing = await Server.work.log(project_id, filled.details, ticked)
    toasts.show("Logged {hours.text(filled.details.hours)}. {outlook(standing)}")
  }

  <title>"Log work"</title>
  <main class="flow narrow">
    <hgroup>
      <h1>"Log work"</h1>
      <p>
        "Build on the team's guesses or the client's answers. It's safe while the latest answers confirm them all, and needs rework as soon as one is wrong."
      </p>
    </hgroup>
    if @candidates.is_empty() {
      <drafts.UnsavedDrafts/>
      <p class="empty">
        "There are no guesses to build on yet."
        <a href="/projects/{project_id}/ask">"Ask a question"</a>
      </p>
    } else {
      <form
        class="card"
        edits={edit @draft}
        key={project_id}
        on.submit={
          await save(form)
          form.reset()
          router.push("/projects/{project_id}")
        }
      >
        <drafts.Autosave name="work"/>
        <Field
          label="What did you build?"
          value={edit @draft.details.summary}
          required
          autofocus
          autocomplete="off"
        />
        <div class="pair">
          <Field
            label="Hours"
            value={edit @draft.details.hours}
            inputmode="decimal"
            placeholder="Such as 2.5"
            required
            autocomplete="off"
          />
          <Field label="Day" type="date" value={edit @draft.details.day} required/>
        </div>
        <GuessPicker candidates={@candidates} ticked={edit @draft.guesses}/>
        <footer>
          <button class="primary">"Log the hours"</button>
          <button
            type="button"
            on.click={
              form.reset()
              router.push("/projects/{project_id}")
            }
          >
            "Cancel"
          </button>
        </footer>
      </form>
    }
  </main>
}
