// The form that logs hours of work.
import locale
import router
import widgets/toasts
import ../../share/hours
import ../../share/standing { Guess, Standing }
import ../../share/work_details { WorkDetails }
import ../../src/projects
import ../../src/work
import ./guess_picker { GuessPicker }
import ./layout { Field }
import ./project_layout { ProjectLayout }

// With a `question`, the form starts with that one's guess ticked.
view LogWorkScreen(
  project_id: Text,
  question: Int? = none,
) at "/projects/{project_id}/log-work" in ProjectLayout {
  live project = await Server.projects.open(project_id)
  live candidates = await Server.work.candidates(project_id)
  var today = locale.local_date(Clock.now(), @project.settings.team_place.zone)
  var guesses: List<Guess> = @candidates
    .filter(it => it.is_current and it.basis.guess.question == question)
    .map(it => it.basis.guess)

  action save(details: WorkDetails) {
    skip if running

    // A question that has been withdrawn since it was ticked has no box left to untick.
    ticked = @guesses.filter(guess => @candidates.any(it => it.basis.guess == guess))
    standing = await Server.work.log(project_id, details, ticked)
    toasts.show("Logged {hours.text(details.hours)}. {outlook(standing)}")
    router.push("/projects/{project_id}")
  }

  <title>"Log work"</title>
  <main class="flow narrow">
    <hgroup>
      <h1>"Log work"</h1>
      <p>
        "It's safe once all its guesses are confirmed, and needs rework as soon as one is wrong."
      </p>
    </hgroup>
    if @candidates.is_empty() {
      <p class="empty">
        "There are no guesses to build on yet."
        <a href="/projects/{project_id}/ask">"Ask a question"</a>
      </p>
    } else {
      <form class="card" on.submit={save(form)}>
        <Field label="What did you build?" name="summary" required autofocus autocomplete="off"/>
        <div class="pair">
          <Field
            label="Hours"
            name="hours"
            inputmode="decimal"
            placeholder="Such as 2.5"
            required
            autocomplete="off"
          />
          <Field label="Day" name="day" type="date" value={@today} required/>
        </div>
        <GuessPicker candidates={@candidates} ticked={edit @guesses}/>
        <footer>
          <button class="primary">"Log the hours"</button>
          <button type="button" on.click={router.push("/projects/{project_id}")}>"Cancel"</button>
        </footer>
      </form>
    }
  </main>
}

table outlook(standing: Standing) -> Str {
  :safe    => "It's safe, since the client has confirmed its guesses."
  :at_risk => "It's at risk until the client answers."
  :rework  => "It needs rework, since the client has chosen a different answer."
}
