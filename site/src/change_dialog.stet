// Shows the client what changing an answer will cost, and asks them why.
import calls
import widgets/dialog
import widgets/toasts
import ../../share/hours
import ../../share/wording { Line, Remark }
import ../../src/answers { ChangePreview }
import ../../src/shown_questions { ShownQuestion }
import ./answer_dialog { Picked, PickedAnswer }
import ./question_parts { OptionText }

pub view ChangeDialog(project_id: Text, question: ShownQuestion, picked: Picked, on.close) {
  live effect = picked.effect(question)
  live decision = calls.deciding_on(ChangePreview {
    number: question.number,
    answer_count: question.answers.size,
    effect: @effect,
  })

  action save(own_words: Line?, reason: Remark) {
    skip if running

    await Server.answers.change(project_id, @decision.seen, picked.choice(own_words), reason)
    toasts.show("Your answer to Q{question.number} has been changed.", kind: :success)
    await on.close()
  }

  <dialog.Dialog aria-label="Change the answer to Q{question.number}" on.close={on.close()}>
    <form on.submit={save(form)}>
      <hgroup>
        <p>"Change the answer to Q{question.number}"</p>
        <h2>{question.title}</h2>
      </hgroup>
      <PickedAnswer question={question} picked={picked}/>
      if question.answers.last() is some(latest) {
        <p class="replaced">
          <span class="muted">"In place of "</span>
          <OptionText option={latest.option} text={latest.text}/>
        </p>
      }
      <dl class="cost">
        <dt>"Goes to rework"</dt>
        <dd class.danger={@effect.to_rework > 0}>{hours.text(@effect.to_rework)}</dd>
        <dt>"Becomes safe"</dt>
        <dd class.success={@effect.to_safe > 0}>{hours.text(@effect.to_safe)}</dd>
        <dt>"Goes back to being at risk"</dt>
        <dd>{hours.text(@effect.to_at_risk)}</dd>
        <dt>"Redone work that goes back to redo"</dt>
        <dd class.danger={@effect.back_to_redo > 0}>{hours.text(@effect.back_to_redo)}</dd>
      </dl>
      <div>
        <label>
          "Reason for the change"
          <textarea name="reason" rows="2" required></textarea>
        </label>
      </div>
      <p class="muted">"The earlier answer stays on the record."</p>
      <footer>
        <button class="primary">"Change the answer"</button>
        <button type="button" on.click={on.close()}>"Cancel"</button>
      </footer>
    </form>
  </dialog.Dialog>
}
