// The frame around each of a project's screens.
import icons { Icon }
import router
import ../../src/account
import ../../src/projects
import ./clocks { Clocks }
import ./layout { AccountMenu, Brand, Layout }

pub view ProjectLayout(project_id: Text, children: view()) at "/projects/{project_id}" in Layout {
  live name = await Server.account.my_name()
  live project = await Server.projects.open(project_id)
  live section = router.segments().get(2) else ""

  task live { await Server.follow_changes() }

  <div class="shell side">
    <header>
      <Brand/>
      <hgroup class="current-project wide-only">
        <strong>{@project.settings.name}</strong>
        <p>"For {@project.settings.client}"</p>
      </hgroup>
      <nav>
        <a
          href="/projects/{project_id}"
          aria-current={if @section is "" | "ask" | "questions" { "page" }}
        >
          <Icon name={icons.message_circle_question_mark}/>"Questions"
        </a>
        <a
          href="/projects/{project_id}/work"
          aria-current={if @section is "work" | "log-work" { "page" }}
        >
          <Icon name={icons.clock}/>"Work"
        </a>
        <a href="/projects/{project_id}/people" aria-current={if @section == "people" { "page" }}>
          <Icon name={icons.users}/>"People"
        </a>
      </nav>
      <Clocks settings={@project.settings}/>
      <div class="row"><AccountMenu name={@name}/></div>
    </header>
    children()
  </div>
}
