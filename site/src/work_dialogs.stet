// The dialogs in which its author corrects an entry of work, or adds a guess to it.
import calls
import editing { Draft }
import widgets/dialog
import widgets/toasts
import ../../share/hours
import ../../share/standing { Guess }
import ../../src/logbook { Basis }
import ../../src/work
import ../../src/work_log { ShownWork }
import ./guess_picker { GuessPicker }
import ./layout { Field }
import ./work_parts { outlook }

pub view CorrectionDialog(project_id: Text, entry: ShownWork, on.close) {
  var draft = Draft.of(entry.details)

  <dialog.Dialog class="in-cell" aria-label="Correct this entry" on.close={on.close()}>
    <form
      edits={edit @draft}
      key={entry.id}
      on.submit={
        await Server.work.correct(project_id, entry.id, form)
        on.close()
      }
    >
      <h2>"Correct this entry"</h2>
      <Field label="What did you build?" value={edit @draft.summary} required/>
      <div class="pair">
        <Field label="Hours" inputmode="decimal" value={edit @draft.hours} required/>
        <Field label="Day" type="date" value={edit @draft.day} required/>
      </div>
      <p class="muted">
        if entry.may_delete {
          "It stays on the same guesses, and everyone can still see the hours that you first logged."
        } else {
          "The client has answered since this was logged, so only its description and its day can change."
        }
      </p>
      <footer>
        <button class="primary">"Save"</button>
        <button type="button" on.click={on.close()}>"Cancel"</button>
      </footer>
    </form>
  </dialog.Dialog>
}

// Only a change of answer takes work out of safe, so a safe entry takes only a latest answer.
fn can_take(entry: ShownWork, basis: Basis) -> Bool {
  entry.bases.all(it => it.guess.question != basis.guess.question)
    and (entry.standing is not :safe or basis.verdict is :confirmed)
}

pub view AdditionDialog(project_id: Text, entry: ShownWork, on.close) {
  live candidates = Server.work.candidates(project_id)
  var ticked = Draft.of(List<Guess>())
  live picked = @ticked.value()?.first()

  // What's picked stays if the entry can no longer take it, or it would seem to be withdrawn.
  live offered =
    (@candidates else []).filter(it => it.basis.guess == @picked or can_take(entry, it.basis))

  action save() {
    skip if running

    guess = @picked else fail calls.invalid("Choose the guess or answer to add.")
    standing = await Server.work.add_guess(project_id, entry.id, guess)
    toasts.show("Added Q{guess.question} to the entry. {outlook(standing)}")
    await on.close()
  }

  <dialog.Dialog class="in-cell" aria-label="Add a guess" on.close={on.close()}>
    <form data-never-store="" on.submit={save()}>
      <hgroup>
        <h2>"Add a guess"</h2>
        <p>"{entry.details.summary} · {hours.text(entry.details.hours)}"</p>
      </hgroup>
      if entry.standing is :safe {
        <p class="alert">
          "This work is already safe, so you can add only one of the client's latest answers."
        </p>
      }
      if not @offered.is_empty() {
        <GuessPicker candidates={@offered} ticked={edit @ticked} is_single={true}/>
        <p class="muted">
          "It will count as though you'd ticked it when you logged the work, and can't be taken off. Everyone will see that it was added later."
        </p>
      } else if @candidates is not none {
        <p class="empty">
          if entry.standing is :safe {
            "There's no other question that the client has answered."
          } else {
            "There's no other question to add a guess from."
          }
        </p>
      }
      <footer>
        <button class="primary" disabled={@offered.is_empty()}>"Add it"</button>
        <button type="button" on.click={on.close()}>"Cancel"</button>
      </footer>
    </form>
  </dialog.Dialog>
}
