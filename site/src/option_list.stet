// A question's possible answers, and what each would cost. The client answers from here, and
// changes their answer.
import ../../share/hours
import ../../share/wording
import ../../src/shown_questions { ShownOption, ShownQuestion }
import ./answer_dialog { AnswerDialog, Picked }
import ./change_dialog { ChangeDialog }
import ./question_parts { EffectText, OptionText }

pub view OptionList(project_id: Text, question: ShownQuestion, may_answer: Bool) {
  var picked: Picked? = none
  live is_asked = may_answer and question.is_open

  // This is apart from `picked`, so that a first answer never turns into a change of someone
  // else's.
  var picked_instead: Picked? = none
  live may_change = may_answer and not question.answers.is_empty()

  <ul class="options">
    for option in question.options {
      <OptionRow question={question} option={option}>
        if @is_asked {
          <button
            aria-label="Choose {wording.letter(option.position)} for Q{question.number}"
            on.click={@picked = :option(option.position)}
          >
            if option.position == question.guess.option { "Confirm" } else { "Choose" }
          </button>
        } else if @may_change and question.answers.last()?.option != option.position {
          <button
            aria-label="Change to {wording.letter(option.position)} for Q{question.number}"
            on.click={@picked_instead = :option(option.position)}
          >
            "Change to {wording.letter(option.position)}"
          </button>
        }
      </OptionRow>
    }
  </ul>
  if @is_asked {
    <button
      class="link"
      aria-label="Give another answer to Q{question.number}"
      on.click={@picked = :own_words}
    >
      "None of these? Give another answer"
    </button>
    if has_redone_work(question) {
      <small class="own-cost">
        "Another answer: "<EffectText effect={question.effect_of_own_words}/>
      </small>
    }
    if @picked is some(picked) {
      <AnswerDialog
        project_id={project_id}
        question={question}
        picked={picked}
        on.close={@picked = none}
      />
    }
  } else if @may_change {
    <button class="link" on.click={@picked_instead = :own_words}>
      "Change to an answer in your own words"
    </button>
    if @picked_instead is some(instead) {
      <ChangeDialog
        project_id={project_id}
        question={question}
        picked={instead}
        on.close={@picked_instead = none}
      />
    }
  }
}

// An answer in the client's own words would put all of it back.
fn has_redone_work(question: ShownQuestion) -> Bool {
  question.effect_of_own_words.back_to_redo > 0
}

view OptionRow(question: ShownQuestion, option: ShownOption, children: view()) {
  live is_guess = option.position == question.guess.option
  live is_chosen = question.answers.last()?.option == option.position

  <li class.guessed={@is_guess} class.chosen={@is_chosen}>
    <div>
      <p>
        <OptionText option={option.position} text={option.text}/>
        if @is_guess { <span class="badge primary">"Team's guess"</span> }
        if @is_chosen { <span class="badge success">"Client's answer"</span> }
      </p>
      if @is_guess and not question.guess.reason.is_blank() {
        <small class="written">"“{question.guess.reason}”"</small>
      }
      if question.is_open and (question.at_stake > 0 or has_redone_work(question)) {
        <small><EffectText effect={option.effect}/></small>
      } else if not question.is_open and option.built > 0 {
        <small class="built">"{hours.text(option.built)} built on this"</small>
      }
    </div>
    children()
  </li>
}
