// Shows the client what an answer will do before it's saved.
import calls
import widgets/dialog
import widgets/toasts
import ../../share/standing { Choice }
import ../../share/wording { Line, Remark }
import ../../src/answers
import ../../src/shown_questions { ShownQuestion }
import ../../src/tally { Effect }
import ./layout { Field }
import ./question_parts { EffectText, OptionText }

pub type Picked = option(Int) | own_words

pub fn Picked.effect(self, question: ShownQuestion) -> Effect {
  match self {
    :option(position) => question.options[position].effect
    :own_words => question.effect_of_own_words
  }
}

// A form has a field for `own_words` only when the client has asked for one.
pub fn Picked.choice(self, own_words: Line?) -> Choice {
  match self {
    :option(position) => :option(position)
    :own_words =>
      :other(own_words else fail calls.invalid("Enter your answer.", field: "own_words"))
  }
}

pub view PickedAnswer(question: ShownQuestion, picked: Picked) {
  match picked {
    :option(position) => <p class="picked">
      <OptionText option={position} text={question.options[position].text}/>
    </p>
    :own_words => <Field label="Your answer" name="own_words" required autocomplete="off"/>
  }
}

pub view AnswerDialog(project_id: Text, question: ShownQuestion, picked: Picked, on.close) {
  live decision = calls.deciding_on(question)

  action save(own_words: Line?, note: Remark) {
    skip if running

    await Server.answers.give(project_id, @decision.seen, picked.choice(own_words), note)
    toasts.show("Your answer to Q{question.number} has been saved.", kind: :success)
  }

  <dialog.Dialog aria-label="Answer Q{question.number}" on.close={on.close()}>
    <form on.submit={save(form)}>
      <hgroup>
        <p>"Your answer to Q{question.number}"</p>
        <h2>{question.title}</h2>
      </hgroup>
      <PickedAnswer question={question} picked={picked}/>
      <p><EffectText effect={picked.effect(question)}/></p>
      <label>
        "Note for the team (optional)"
        <textarea name="note" rows="2"></textarea>
      </label>
      <p class="muted">
        "You can change it later on the question's screen, but that may cost rework."
      </p>
      <footer>
        <button class="primary">"Save the answer"</button>
        <button type="button" on.click={on.close()}>"Cancel"</button>
      </footer>
    </form>
  </dialog.Dialog>
}
