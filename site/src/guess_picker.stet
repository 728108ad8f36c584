// Picks the guesses and answers that some work is built on.
import editing { Draft }
import text_search
import widgets/combobox
import ../../share/standing { Guess }
import ../../src/work { Candidate }
import ./question_parts { OptionText }

const max_suggestions = 30

// The current guesses have a box each, and the rest are found by typing. A ticked guess stays
// listed even if it's answered or changed meanwhile, since the work was still built on it.
pub view GuessPicker(
  candidates: List<Candidate>,
  edit ticked: Draft<List<Guess>>,
  is_single: Bool = false,
) {
  var search = ""
  live guesses = @ticked.value() else []
  live withdrawn = @guesses.filter(guess => not candidates.any(it => it.basis.guess == guess))
  live listed = candidates.filter(it => it.is_current or @guesses.has(it.basis.guess))
  live others = candidates.filter(it => not @listed.has(it))
  live found = @others.filter(
    it => text_search.contains(
      "Q{it.basis.guess.question} {it.basis.title} {it.basis.text}",
      @search,
    )
  )

  // Work can only be built on one guess for each question.
  fn set_ticked(guess: Guess, is_ticked: Bool) {
    var kept = @guesses.filter(other => not is_single and other.question != guess.question)
    if is_ticked { kept.push(guess) }
    @ticked.set(kept)
  }

  <fieldset>
    <legend>
      if is_single {
        "Which guess or answer is it also built on?"
      } else {
        "Which guesses or answers is it built on?"
      }
    </legend>
    for guess in @withdrawn key guess.question {
      <p class="alert warning">"Q{guess.question} has been withdrawn, so its tick is left out."</p>
    }
    for candidate in @listed key (candidate.basis.guess.question, candidate.basis.guess.option) {
      guess = candidate.basis.guess
      name = "Q{guess.question}: {candidate.basis.text}"
      <label class="candidate">
        if is_single {
          <input
            type="radio"
            name="guess"
            aria-label={name}
            checked={@guesses.has(guess)}
            on.change={set_ticked(guess, true)}
          />
        } else {
          <input
            type="checkbox"
            aria-label={name}
            checked={@guesses.has(guess)}
            on.change={set_ticked(guess, checked)}
          />
        }
        <CandidateText candidate={candidate}/>
      </label>
    }
    if not @others.is_empty() {
      <combobox.Combobox
        aria-label="Find another guess or answer"
        placeholder="Find a client's answer or an earlier guess"
        mode={:auto_highlight}
        text={@search}
        options={@found[..min(@found.size, max_suggestions)]}
        on.input={@search = value}
        on.pick={
          set_ticked(value.basis.guess, true)
          @search = ""
        }
      >
        view row(candidate) { <CandidateText candidate={candidate}/> }
      </combobox.Combobox>
    }
  </fieldset>
}

view CandidateText(candidate: Candidate) {
  basis = candidate.basis

  <span class="candidate-text">
    <small>"Q{basis.guess.question} · {basis.title}"</small>
    <span>
      <OptionText option={basis.guess.option} text={basis.text}/>
      if basis.verdict is :confirmed {
        <span class="badge success">"Latest answer"</span>
      } else if candidate.was_given {
        <span class="badge danger">"Earlier answer"</span>
      } else if basis.verdict is :wrong {
        <span class="badge danger">"Wrong"</span>
      } else if not candidate.is_current {
        <span class="badge">"Earlier guess"</span>
      }
    </span>
  </span>
}
