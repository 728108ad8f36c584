// A question's possible answers.
import ../../src/shown_questions { ShownOption, ShownQuestion }
import ./question_parts { OptionText }

pub view OptionList(question: ShownQuestion) {
  <ul class="options">
    for option in question.options { <OptionRow question={question} option={option}/> }
  </ul>
}

view OptionRow(question: ShownQuestion, option: ShownOption) {
  live is_guess = option.position == question.guess.option

  <li class.guessed={@is_guess}>
    <div>
      <p>
        <OptionText option={option.position} text={option.text}/>
        if @is_guess { <span class="badge primary">"Team's guess"</span> }
      </p>
    </div>
  </li>
}
