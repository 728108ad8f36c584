// The form for a new question.
import calls
import drafts
import editing { Draft }
import icons { Icon }
import router
import ../../share/wording { Line, Options, Remark, Wording, max_options }
import ../../src/projects
import ../../src/questions
import ./layout { Field }
import ./project_layout { ProjectLayout }

// The mark is on a row's id, so that it stays with its answer when another is removed.
data OptionRow { key id: Int, text: Line }

data AskForm {
  title: Line,
  context: Remark,
  rows: List<OptionRow>,
  marked_id: Int?,
  reason: Remark,
}

view AskScreen(project_id: Text) at "/projects/{project_id}/ask" in ProjectLayout {
  live project = await Server.projects.open(project_id)
  var draft = Draft<AskForm>.blank().preset((edit new) => {
    for id in 0..2 { new.rows.add().id.set(id) }
  })

  fn post(filled: AskForm) -> Int {
    AskForm { title, context, rows, marked_id, reason } = filled
    guess = rows.find_where(row => row.id == marked_id)
      else fail calls.invalid("Mark the answer that you'll proceed on.")
    asked = Wording { title, context, options: rows.map(row => row.text) }
    await Server.questions.ask(project_id, asked, guess, reason)
  }

  <title>"Ask a question"</title>
  <main class="flow narrow">
    <hgroup>
      <h1>"Ask a question"</h1>
      <p>
        "Write it so that {@project.settings.client} can answer with one click. It can't be reworded later."
      </p>
    </hgroup>
    <form
      class="card"
      edits={edit @draft}
      key={project_id}
      on.submit={
        number = await post(form)
        form.reset()
        router.push("/projects/{project_id}/questions/{number}")
      }
    >
      <drafts.Autosave name="question"/>
      <Field label="Question" value={edit @draft.title} required autofocus autocomplete="off"/>
      <label>
        "Background (optional)"
        <textarea value={edit @draft.context} rows="3"></textarea>
      </label>
      <OptionFields draft={edit @draft}/>
      <label>
        "Why that guess? (optional)"
        <textarea value={edit @draft.reason} rows="2"></textarea>
      </label>
      <footer>
        <button class="primary">"Post the question"</button>
        <button
          type="button"
          on.click={
            form.reset()
            router.push("/projects/{project_id}")
          }
        >
          "Cancel"
        </button>
      </footer>
    </form>
  </main>
}

view OptionFields(edit draft: Draft<AskForm>) {
  // An id mustn't be used again, and a counter would start over at a reload.
  fn add_row() { @draft.rows.add().id.set(Random.below(1 << 50)) }

  <fieldset name="guess" class="option-fields">
    <legend>"Possible answers"</legend>
    <small class="muted">"Mark the one that you'll proceed on."</small>
    for position, row in @draft.rows {
      id = row.id.value() else panic("a row is given its id when it's added")
      letter = wording.letter(position)
      <div class="option-field">
        <input
          type="radio"
          name="guess"
          value="{id}"
          checked={edit @draft.marked_id}
          aria-label="Proceed on {letter}"
          required
        />
        <div>
          <input
            value={edit @draft.rows[position].text}
            aria-label="Answer {letter}"
            placeholder="Answer {letter}"
            required
            autocomplete="off"
          />
        </div>
        if @draft.rows.size > 2 {
          <button
            type="button"
            class="ghost icon"
            aria-label="Remove answer {letter}"
            on.click={_ = @draft.rows.remove(position)}
          >
            <Icon name={icons.x}/>
          </button>
        }
      </div>
    }
    if @draft.rows.size < max_options {
      <button type="button" class="ghost small" on.click={add_row()}>
        <Icon name={icons.plus}/>"Add an answer"
      </button>
    }
  </fieldset>
}
