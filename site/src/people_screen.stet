// The people on a project. Its leads also invite others here, and change its settings.
import avatar { Avatar }
import editing { Draft }
import icons { Icon }
import widgets/dialog
import widgets/menus
import widgets/toasts
import ../../share/project { Part, Settings }
import ../../src/invitations
import ../../src/projects
import ../../src/team { Invitee, Teammate }
import ./layout { Field }
import ./project_layout { ProjectLayout }
import ./settings_fields { SettingsFields }

view PeopleScreen(project_id: Text) at "/projects/{project_id}/people" in ProjectLayout {
  live project = await Server.projects.open(project_id)
  live team = await Server.team.list(project_id)

  <title>"People · {@project.settings.name}"</title>
  <main class="flow">
    <hgroup>
      <h1>"People"</h1>
      <p>"Leads and developers ask, guess and log work. Only the client answers."</p>
    </hgroup>
    if not @team.people.any(person => person.part is :client) {
      <p class="alert warning">"Nobody can answer questions until a client has joined."</p>
    }
    if @team.may_take_over {
      <div class="alert warning">
        <div class="row">
          <span>"Every lead's account is disabled, so nobody can invite or remove people."</span>
          <button class="end" on.click={await Server.team.take_over(project_id)}>
            "Take over as a lead"
          </button>
        </div>
      </div>
    }
    <div class="with-side">
      <section>
        <h2>"On this project"</h2>
        <ul class="list people">
          for person in @team.people { <PersonRow project_id={project_id} person={person}/> }
        </ul>
        if not @team.invited.is_empty() {
          <h2>"Invited"</h2>
          <ul class="list invited">
            for invitee in @team.invited { <InviteeRow project_id={project_id} invitee={invitee}/> }
          </ul>
        }
      </section>
      if @project.may_manage {
        <section>
          <h2>"Invite someone"</h2>
          <InviteForm project_id={project_id}/>
          <h2>"Settings"</h2>
          <SettingsForm project_id={project_id} settings={@project.settings}/>
        </section>
      }
    </div>
  </main>
}

view PersonRow(project_id: Text, person: Teammate) {
  action remove() {
    skip if running

    detail = "Their questions and their work will stay."
    if await dialog.confirm(
      "Remove {person.name}?",
      detail: detail,
      accept: "Remove",
      is_destructive: true,
    ) {
      await Server.team.remove(project_id, person.id)
    }
  }

  <li>
    <Avatar name={person.name}/>
    <div>{person.name} <small>{person.address}</small></div>
    if person.is_disabled { <span class="badge warning">"Disabled"</span> }
    <span class="badge" class.primary={person.part is :client}>{person.part.label}</span>
    if person.may_change {
      <menus.Menu class="ghost icon" aria-label="Change {person.name}'s place">
        view label() { <Icon name={icons.ellipsis}/> }
        if person.part is not :client {
          is_lead = person.part is :lead
          <menus.MenuItem on.click={Server.team.set_lead(project_id, person.id, not is_lead)}>
            if is_lead { "Make a developer" } else { "Make a lead" }
          </menus.MenuItem>
        }
        <menus.MenuItem on.click={remove()}>"Remove from the project"</menus.MenuItem>
      </menus.Menu>
    }
  </li>
}

view InviteeRow(project_id: Text, invitee: Invitee) {
  <li>
    <div>{invitee.address} <small>"Invited as a {invitee.part.name}"</small></div>
    <button
      class="ghost small"
      aria-label="Withdraw the invitation to {invitee.address}"
      on.click={await Server.invitations.withdraw(project_id, invitee.address)}
    >
      "Withdraw"
    </button>
  </li>
}

view InviteForm(project_id: Text) {
  <form
    class="card"
    on.submit={
      await Server.invitations.send(project_id, form)
      form.reset()
      toasts.show("The invitation is on its way.", kind: :success)
    }
  >
    <Field label="Their email" name="email" type="email" required autocomplete="off"/>
    <label>
      "Their part"
      <select name="part" value="developer">
        for part in Part.all {
          <option value={part.name}>{part.label}</option>
        }
      </select>
    </label>
    <footer><button class="primary">"Invite"</button></footer>
  </form>
}

view SettingsForm(project_id: Text, settings: Settings) {
  var draft = Draft.of(settings)

  <form
    class="card"
    edits={edit @draft}
    key={project_id}
    on.submit={
      await Server.projects.update(project_id, form)
      toasts.show("The settings have been saved.", kind: :success)
    }
  >
    <SettingsFields settings={edit @draft}/>
    <footer><button>"Save settings"</button></footer>
  </form>
}
