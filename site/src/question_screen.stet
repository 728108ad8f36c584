// One question, and all that has happened to it.
import locale
import ../../src/board
import ../../share/hours
import ../../src/projects
import ../../src/shown_questions { ShownAnswer }
import ../../src/work_log { ShownWork }
import ./author_parts { AuthorName }
import ./discussion { Discussion, GuessHistory }
import ./option_list { OptionList }
import ./project_layout { ProjectLayout }
import ./question_parts { Byline, OptionText }
import ./team_actions { TeamActions }
import ./time_ago { TimeAgo }
import ./work_parts { BasisChips, DeletionTime, StandingBadge, WorkHours, WorkText }

view QuestionScreen(
  project_id: Text,
  number: Int,
) at "/projects/{project_id}/questions/{number}" in ProjectLayout {
  live project = await Server.projects.open(project_id)
  live story = await Server.board.story(project_id, number)
  live question = @story.question

  <title>"Q{number} · {@question.title}"</title>
  <main class="flow">
    <header>
      <hgroup>
        <h1>{@question.title}</h1>
        <Byline question={@question}/>
      </hgroup>
      if @question.is_open {
        <span class="badge warning">"Open, with {hours.text(@question.at_stake)} at stake"</span>
      } else if @question.answers.is_empty() {
        <span class="badge">"Withdrawn"</span>
      }
    </header>
    if not @question.context.is_blank() { <p class="written">{@question.context}</p> }
    if not @question.answers.is_empty() {
      <ol class="answers" aria-label="Answers, oldest first">
        for i, answer in @question.answers key i {
          <AnswerCard
            answer={answer}
            is_first={i == 0}
            is_latest={i == @question.answers.size - 1}
          />
        }
      </ol>
    }
    <div class="with-side">
      <section>
        <h2>"Possible answers"</h2>
        <OptionList project_id={project_id} question={@question} may_answer={@project.may_answer}/>
        if @project.may_build and @question.is_open {
          <TeamActions project_id={project_id} question={@question}/>
        }
        <h2>"Work built on it"</h2>
        if @story.work.is_empty() {
          <p class="muted">"No work has been logged on this question."</p>
        }
        <ul class="list">
          for entry in @story.work { <WorkRow project_id={project_id} entry={entry}/> }
        </ul>
      </section>
      <section>
        <h2>"Guesses"</h2>
        <GuessHistory guesses={@story.guesses}/>
        <h2>"Discussion"</h2>
        <Discussion project_id={project_id} number={number} thread={@story.comments}/>
      </section>
    </div>
  </main>
}

view AnswerCard(answer: ShownAnswer, is_first: Bool, is_latest: Bool) {
  live is_confirmed = answer.verdict is :confirmed

  <li
    class="answer"
    class.confirmed={@is_confirmed}
    class.changed={not is_first}
    class.replaced={not is_latest}
  >
    <p class="byline">
      <strong><bdi>{answer.author}</bdi></strong>
      " ({answer.address})"
      if not is_first {
        " changed the answer "
      } else if @is_confirmed {
        " confirmed the team's guess "
      } else {
        " chose a different answer "
      }
      <TimeAgo at={answer.at}/>
      if is_latest and not is_first { " " <span class="badge">"Latest answer"</span> }
    </p>
    <h2><OptionText option={answer.option} text={answer.text}/></h2>
    if not answer.note.is_blank() { <p class="written">{answer.note}</p> }
  </li>
}

view WorkRow(project_id: Text, entry: ShownWork) {
  <li>
    <div>
      <WorkText entry={entry} text={entry.details.summary}/>
      <small>
        <AuthorName author={entry.author}/>
        " · {locale.date(entry.details.day, :month_and_day)} "
        <BasisChips project_id={project_id} bases={entry.bases}/>
      </small>
      <DeletionTime entry={entry}/>
    </div>
    <StandingBadge entry={entry}/>
    <WorkHours entry={entry}/>
  </li>
}
