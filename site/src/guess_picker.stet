// Picks the guesses and answers that some work is built on.
import editing { Draft }
import text_search
import widgets/combobox
import ../../share/standing { Guess }
import ../../share/wording
import ../../src/work { Candidate }
import ./question_parts { OptionText }

const max_suggestions = 30
const digits = ascii_set("0123456789")

// The current guesses have a box each, and the rest are found by typing. A ticked guess stays
// listed even if it's answered or changed meanwhile, since the work was still built on it.
pub view GuessPicker(
  candidates: List<Candidate>,
  edit ticked: Draft<List<Guess>>,
  is_single: Bool = false,
) {
  var search = ""
  live guesses = @ticked.value() else []
  live withdrawn = @guesses.filter(guess => not candidates.any(it => it.basis.guess == guess))
  live listed = candidates.filter(it => it.is_current or @guesses.has(it.basis.guess))
  live found = find(candidates, @listed, @search)

  // Work can only be built on one guess for each question.
  fn set_ticked(guess: Guess, is_ticked: Bool) {
    var kept = @guesses.filter(other => not is_single and other.question != guess.question)
    if is_ticked { kept.push(guess) }
    @ticked.set(kept)
  }

  <fieldset>
    <legend>
      if is_single {
        "Which guess or answer is it also built on?"
      } else {
        "Which guesses or answers is it built on?"
      }
    </legend>
    for guess in @withdrawn key guess.question {
      <p class="alert warning">"Q{guess.question} has been withdrawn, so its tick is left out."</p>
    }
    for candidate in @listed key (candidate.basis.guess.question, candidate.basis.guess.option) {
      guess = candidate.basis.guess
      name = "Q{guess.question}: {candidate.basis.text}"
      <label class="candidate">
        if is_single {
          <input
            type="radio"
            name="guess"
            aria-label={name}
            checked={@guesses.has(guess)}
            on.change={set_ticked(guess, true)}
          />
        } else {
          <input
            type="checkbox"
            aria-label={name}
            checked={@guesses.has(guess)}
            on.change={set_ticked(guess, checked)}
          />
        }
        <CandidateText candidate={candidate}/>
      </label>
    }
    // An Enter that the list doesn't use would otherwise save the form.
    <div class="search" on.keydown={if event.key == "Enter" { event.prevent_default() }}>
      <combobox.Combobox
        aria-label="Find another guess or answer"
        placeholder="Find a client's answer or an earlier guess"
        mode={:auto_highlight}
        text={@search}
        options={@found[..min(@found.size, max_suggestions)]}
        no_options=""
        on.input={@search = value}
        on.pick={
          set_ticked(value.basis.guess, true)
          @search = ""
        }
      >
        view heading(_, position) {
          if position == 0 and @found.size > max_suggestions {
            <small class="more" role="status">
              "Showing {max_suggestions} of {@found.size.with_commas()} matches. Type more to narrow them down."
            </small>
          }
        }
        view row(candidate) { <CandidateText candidate={candidate}/> }
      </combobox.Combobox>
      // The list's own notice would go when Enter closes it.
      <small role="status">
        if @found.is_empty() and not @search.is_blank() {
          if find(candidates, [], @search).is_empty() {
            "Nothing matches."
          } else {
            "Nothing matches, apart from what's listed above."
          }
        }
      </small>
    </div>
  </fieldset>
}

// "Q2 A" finds just that guess, and "Q2" finds that question's first, even if they're `listed`.
// Words find only the others.
fn find(candidates: [Candidate], listed: [Candidate], search: Str) -> List<Candidate> {
  by_words = candidates.filter(it => {
    words = "Q{it.basis.guess.question} {it.basis.title} {it.basis.text}"
    text_search.contains(words, search) and not listed.has(it)
  })

  (number, letter) = split_name(search) else return by_words
  own = candidates.filter(it => it.basis.guess.question == number)
  if letter.is_empty() {
    return own.sorted_by(it => not it.is_current)
      + by_words.filter(it => it.basis.guess.question != number)
  }

  // "Q2 B" mustn't find Q2 A by a title that begins with B, but "Q2 Button" may.
  named = own.filter(it => wording.letter(it.basis.guess.option) == letter)
  if named.is_empty() and letter.size > 1 { by_words } else { named }
}

// Splits text such as "q2·a" into its number and whatever follows, in capitals.
fn split_name(search: Str) -> (Int, Text)? {
  rest = try search.trim().upper_ascii().strip_prefix("Q")
  digit_count = rest.bytes.skip(0, digits)
  (try rest[..digit_count].to_int(), rest[digit_count..].replace("·", "").trim())
}

view CandidateText(candidate: Candidate) {
  basis = candidate.basis

  <span class="candidate-text">
    <small>"Q{basis.guess.question} · {basis.title}"</small>
    <span>
      <OptionText option={basis.guess.option} text={basis.text}/>
      if basis.verdict is :confirmed {
        <span class="badge success">"Latest answer"</span>
      } else if candidate.was_given {
        <span class="badge danger">"Earlier answer"</span>
      } else if basis.verdict is :wrong {
        <span class="badge danger">"Wrong"</span>
      } else if not candidate.is_current {
        <span class="badge">"Earlier guess"</span>
      }
    </span>
  </span>
}
