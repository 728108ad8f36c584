// One question, and all that has happened to it.
import avatar { Avatar }
import widgets/relative_time { RelativeTime }
import ../../src/board
import ../../src/shown_questions { ShownGuess }
import ./option_list { OptionList }
import ./project_layout { ProjectLayout }
import ./question_parts { Byline, OptionText }

view QuestionScreen(
  project_id: Text,
  number: Int,
) at "/projects/{project_id}/questions/{number}" in ProjectLayout {
  live story = await Server.board.story(project_id, number)
  live question = @story.question

  <title>"Q{number} · {@question.title}"</title>
  <main class="flow">
    <header>
      <hgroup>
        <h1>{@question.title}</h1>
        <Byline question={@question}/>
      </hgroup>
    </header>
    if not @question.context.is_blank() { <p class="written">{@question.context}</p> }
    <div class="columns">
      <section class="wide">
        <h2>"Possible answers"</h2>
        <OptionList question={@question}/>
      </section>
      <section>
        <h2>"Guesses"</h2>
        <ol class="thread guesses">
          for i, guess in @story.guesses key i { <GuessRow guess={guess} is_first={i == 0}/> }
        </ol>
      </section>
    </div>
  </main>
}

view GuessRow(guess: ShownGuess, is_first: Bool) {
  <li>
    <Avatar name={guess.author}/>
    <div>
      <p class="byline">
        <strong>{guess.author}</strong>
        if is_first { " guessed " } else { " changed the guess " }
        <RelativeTime at={guess.at} is_past={true}/>
      </p>
      <p><OptionText option={guess.option} text={guess.text}/></p>
      if not guess.reason.is_blank() { <p class="written muted">{guess.reason}</p> }
    </div>
  </li>
}
