// What the team can do with a question while it's open.
import calls
import icons { Icon }
import widgets/dialog
import ../../share/hours
import ../../share/wording
import ../../src/questions
import ../../src/shown_questions { ShownQuestion }
import ./question_parts { OptionText }

pub view TeamActions(project_id: Text, question: ShownQuestion) {
  var is_changing = false

  action withdraw() {
    skip if running

    detail = "The client won't be asked any more, and it can't be reopened."
    if await dialog.confirm(
      "Withdraw Q{question.number}?",
      detail: detail,
      accept: "Withdraw it",
      is_destructive: true,
    ) {
      await Server.questions.withdraw(project_id, question.number)
    }
  }

  <div class="row">
    <a class="button primary" href="/projects/{project_id}/log-work?question={question.number}">
      <Icon name={icons.clock_plus}/>"Log work on this guess"
    </a>
    <button on.click={@is_changing = true}>"Change the guess"</button>
    if question.options.all(option => option.built == 0) {
      <button class="ghost" on.click={withdraw()}>"Withdraw"</button>
    }
  </div>
  if @is_changing {
    <GuessDialog project_id={project_id} question={question} on.close={@is_changing = false}/>
  }
}

view GuessDialog(project_id: Text, question: ShownQuestion, on.close) {
  live decision = calls.deciding_on(question.guess)
  live current = question.options[question.guess.option]

  <dialog.Dialog aria-label="Change the guess" on.close={on.close()}>
    <form
      on.submit={
        await Server.questions.change_guess(project_id, question.number, @decision.seen, form)
        on.close()
      }
    >
      <h2>"Change the guess"</h2>
      <fieldset name="guess">
        <legend>"Proceed on"</legend>
        for option in question.options if option.position != @current.position {
          <label>
            <input type="radio" name="guess" value="{option.position}" required/>
            <OptionText option={option.position} text={option.text}/>
          </label>
        }
      </fieldset>
      <label>
        "Why? (optional)"
        <textarea name="reason" rows="2"></textarea>
      </label>
      if @current.built > 0 {
        <p class="alert warning">
          "The {hours.text(@current.built)} already built on {wording.letter(@current.position)} will stay on it."
        </p>
      }
      <footer>
        <button class="primary">"Save the guess"</button>
        <button type="button" on.click={on.close()}>"Cancel"</button>
      </footer>
    </form>
  </dialog.Dialog>
}
