// A project's first screen, which has its open questions.
import icons { Icon }
import ../../src/board
import ../../src/logbook { ShownQuestion }
import ../../src/projects
import ./project_layout { ProjectLayout }
import ./question_parts { Byline, OptionText }

view BoardScreen(project_id: Text) at "/projects/{project_id}" in ProjectLayout {
  live project = await Server.projects.open(project_id)
  live board = await Server.board.get(project_id)

  <title>{@project.settings.name}</title>
  <main class="flow">
    <header>
      <hgroup>
        <h1>{@project.settings.name}</h1>
        <p>
          "{@board.open.size.with_noun("question", "questions")} waiting for {@project.settings.client}"
        </p>
      </hgroup>
      if @project.may_build {
        <a class="button primary" href="/projects/{project_id}/ask">
          <Icon name={icons.plus}/>"Ask a question"
        </a>
      }
    </header>
    <section>
      <h2>"Open questions"</h2>
      if @board.open.is_empty() {
        <p class="empty">"No questions are waiting for an answer."</p>
      }
      <ol class="ranking">
        for question in @board.open {
          <QuestionCard project_id={project_id} question={question}/>
        }
      </ol>
    </section>
  </main>
}

view QuestionCard(project_id: Text, question: ShownQuestion) {
  <li class="card">
    <div class="stack">
      <hgroup>
        <h3><a href="/projects/{project_id}/questions/{question.number}">{question.title}</a></h3>
        <Byline question={question}/>
      </hgroup>
      <p class="proceeding">
        <span class="muted">"Proceeding on"</span>
        <OptionText option={question.guess.option} text={question.guess.text}/>
      </p>
    </div>
  </li>
}
