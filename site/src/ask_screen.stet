// The form for a new question.
import icons { Icon }
import router
import ../../share/wording { max_options }
import ../../src/projects
import ../../src/questions
import ./layout { Field }
import ./project_layout { ProjectLayout }

view AskScreen(project_id: Text) at "/projects/{project_id}/ask" in ProjectLayout {
  live project = await Server.projects.open(project_id)

  <title>"Ask a question"</title>
  <main class="flow narrow">
    <hgroup>
      <h1>"Ask a question"</h1>
      <p>
        "Write it so that {@project.settings.client} can answer with one click. It can't be reworded later."
      </p>
    </hgroup>
    <form
      class="card"
      on.submit={
        number = await Server.questions.ask(project_id, form)
        router.push("/projects/{project_id}/questions/{number}")
      }
    >
      <Field label="Question" name="title" required autofocus autocomplete="off"/>
      <label>
        "Background (optional)"
        <textarea name="context" rows="3"></textarea>
      </label>
      <OptionFields/>
      <label>
        "Why that guess? (optional)"
        <textarea name="reason" rows="2"></textarea>
      </label>
      <footer>
        <button class="primary">"Post the question"</button>
        <button type="button" on.click={router.push("/projects/{project_id}")}>"Cancel"</button>
      </footer>
    </form>
  </main>
}

view OptionFields() {
  // Each row has an id that's never used again, so that its text stays with it when another goes.
  var rows: List<Int> = [0, 1]
  var next_id = 2

  fn add_row() {
    @rows.push(@next_id)
    @next_id += 1
  }

  <fieldset name="guess" class="option-fields">
    <legend>"Possible answers"</legend>
    <small class="muted">"Mark the one that you'll proceed on."</small>
    for position, id in @rows key id {
      letter = wording.letter(position)
      <div class="option-field">
        <input
          type="radio"
          name="guess"
          value="{position}"
          aria-label="Proceed on {letter}"
          required
        />
        <div>
          <input
            name="options"
            aria-label="Answer {letter}"
            placeholder="Answer {letter}"
            required
            autocomplete="off"
          />
        </div>
        if @rows.size > 2 {
          <button
            type="button"
            class="ghost icon"
            aria-label="Remove answer {letter}"
            on.click={@rows.retain(row => row != id)}
          >
            <Icon name={icons.x}/>
          </button>
        }
      </div>
    }
    if @rows.size < max_options {
      <button type="button" class="ghost small" on.click={add_row()}>
        <Icon name={icons.plus}/>"Add an answer"
      </button>
    }
  </fieldset>
}
