// The pieces of a question that several screens show.
import ../../share/hours
import ../../share/wording
import ../../src/shown_questions { ShownQuestion }
import ../../src/tally { Effect }
import ./author_parts { AuthorName }
import ./time_ago { TimeAgo }

pub view Byline(question: ShownQuestion) {
  <p class="byline">
    "Q{question.number} · asked by "
    <AuthorName author={question.asker}/>
    " "
    <TimeAgo at={question.asked_at}/>
  </p>
}

pub view OptionText(option: Int, text: Str) {
  <span class="option-text">
    <span class="letter">{wording.letter(option)}</span> <span>{text}</span>
  </span>
}

pub view EffectText(effect: Effect) {
  put_back = "{hours.text(effect.back_to_redo)} of redone work back to redo"

  <span class="effect">
    if effect.to_rework > 0 {
      <span class="danger">"Sends {hours.text(effect.to_rework)} to rework"</span>
      if effect.back_to_redo > 0 {
        <span class="muted">" · "</span>
        <span class="danger">"puts {put_back}"</span>
      }
    } else if effect.back_to_redo > 0 {
      <span class="danger">"Puts {put_back}"</span>
    } else {
      <span class="muted">"No rework"</span>
    }
    if effect.to_safe > 0 {
      <span class="muted">" · "</span>
      <span class="success">"makes {hours.text(effect.to_safe)} safe"</span>
    }
  </span>
}
