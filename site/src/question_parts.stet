// The pieces of a question that several screens show.
import widgets/relative_time { RelativeTime }
import ../../share/wording
import ../../src/shown_questions { ShownQuestion }

pub view Byline(question: ShownQuestion) {
  <p class="byline">
    "Q{question.number} · asked by {question.asker} "
    <RelativeTime at={question.asked_at} is_past={true}/>
  </p>
}

pub view OptionText(option: Int, text: Str) {
  <span class="option-text">
    <span class="letter">{wording.letter(option)}</span> <span>{text}</span>
  </span>
}
