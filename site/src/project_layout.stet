// The frame around each of a project's screens.
import icons { Icon }
import router
import ../../src/account
import ../../src/board
import ../../src/projects
import ./clocks { Clocks }
import ./layout { AccountMenu, Brand, Layout }

pub view ProjectLayout(project_id: Text, children: view()) at "/projects/{project_id}" in Layout {
  live name = await Server.account.my_name()
  live project = await Server.projects.open(project_id)
  live counts = await Server.board.counts(project_id)
  live section = router.segments().get(2) else ""

  task live { await Server.follow_changes() }

  <div class="shell side">
    <header>
      <Brand/>
      <hgroup class="current-project wide-only">
        <strong>{@project.settings.name}</strong>
        <p>"For {@project.settings.client}"</p>
      </hgroup>
      <nav>
        <NavLink
          href="/projects/{project_id}"
          is_current={@section is "" | "ask" | "questions"}
          count={@counts.open_questions}
        >
          <Icon name={icons.message_circle_question_mark}/>"Questions"
        </NavLink>
        <NavLink href="/projects/{project_id}/answers" is_current={@section == "answers"}>
          <Icon name={icons.circle_check}/>"Answers"
        </NavLink>
        <NavLink href="/projects/{project_id}/work" is_current={@section is "work" | "log-work"}>
          <Icon name={icons.clock}/>"Work"
        </NavLink>
        <NavLink
          href="/projects/{project_id}/rework"
          is_current={@section == "rework"}
          count={@counts.to_redo}
        >
          <Icon name={icons.rotate_ccw}/>"Rework"
        </NavLink>
        <NavLink href="/projects/{project_id}/people" is_current={@section == "people"}>
          <Icon name={icons.users}/>"People"
        </NavLink>
      </nav>
      <Clocks settings={@project.settings}/>
      <div class="row"><AccountMenu name={@name}/></div>
    </header>
    children()
  </div>
}

view NavLink(is_current: Bool, count: Int = 0, children: view(), ...a) {
  <a aria-current={if is_current { "page" }} ...>
    children()
    if count > 0 { <span class="count" aria-hidden="true">"{count}"</span> }
  </a>
}
