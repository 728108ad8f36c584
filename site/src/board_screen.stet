// A project's first screen, which has its open questions.
import icons { Icon }
import ../../share/hours { Hours }
import ../../src/board { OpenQuestion }
import ../../src/projects
import ./answers_screen { LatestAnswers }
import ./author_parts { Signature }
import ./option_list { OptionList }
import ./project_layout { ProjectLayout }
import ./question_parts { Byline, OptionText }
import ./totals { TotalsPanel }

view BoardScreen(project_id: Text) at "/projects/{project_id}" in ProjectLayout {
  live project = await Server.projects.open(project_id)
  live board = await Server.board.get(project_id)
  live most_at_stake = @board.open.first()?.question.at_stake else 0

  <title>{@project.settings.name}</title>
  <main class="flow">
    <header>
      <hgroup>
        <h1>{@project.settings.name}</h1>
        <p>
          "{@board.open.size.with_noun("question", "questions")} waiting for {@project.settings.client}"
        </p>
      </hgroup>
      if @project.may_build {
        <div class="row">
          <a class="button" href="/projects/{project_id}/log-work">
            <Icon name={icons.clock_plus}/>"Log work"
          </a>
          <a class="button primary" href="/projects/{project_id}/ask">
            <Icon name={icons.plus}/>"Ask a question"
          </a>
        </div>
      }
    </header>
    <TotalsPanel totals={@board.totals} by_cause={@board.by_cause}/>
    <div class="with-side">
      <section>
        <hgroup>
          <h2>"Open questions"</h2>
          <p>
            "Ranked by the hours at stake. Work that rests on several guesses is at stake on each."
          </p>
        </hgroup>
        if @board.open.is_empty() {
          <p class="empty">"No questions are waiting for an answer."</p>
        }
        <ol class="ranking">
          for open in @board.open key open.question.number {
            <QuestionCard
              project_id={project_id}
              open={open}
              most={@most_at_stake}
              may_answer={@project.may_answer}
            />
          }
        </ol>
      </section>
      <section>
        <h2>"Latest answers"</h2>
        <LatestAnswers project_id={project_id} latest={@board.latest}/>
      </section>
    </div>
  </main>
}

view QuestionCard(project_id: Text, open: OpenQuestion, most: Hours, may_answer: Bool) {
  question = open.question

  <li class="card">
    <div class="stake" class.idle={question.at_stake == 0}>
      <strong>{hours.text(question.at_stake)}</strong>
      <small>"at stake"</small>
      <div class="gauge"><div style.width="{hours.percent(question.at_stake, most)}%"></div></div>
    </div>
    <div class="stack">
      <hgroup>
        <h3><a href="/projects/{project_id}/questions/{question.number}">{question.title}</a></h3>
        <Byline question={question}/>
      </hgroup>
      if may_answer {
        if not question.context.is_blank() { <p class="written">{question.context}</p> }
        <OptionList project_id={project_id} question={question} may_answer={true}/>
      } else {
        <p class="proceeding">
          <span class="muted">"Proceeding on"</span>
          <OptionText option={question.guess.option} text={question.guess.text}/>
        </p>
      }
      if open.last_comment is some(comment) {
        <a class="last-comment" href="/projects/{project_id}/questions/{question.number}">
          <Icon name={icons.message_square}/>
          <div>
            <p><Signature comment={comment}/></p>
            <p class="excerpt">{comment.text}</p>
          </div>
        </a>
      }
    </div>
  </li>
}
