// The projects that someone is on, and the form that starts another.
import calls
import editing { Draft }
import icons { Icon }
import router
import ../../share/places { Place }
import ../../share/project { Settings }
import ../../src/invitations { Offer }
import ../../src/projects { ListedProject }
import ./layout { Lobby }
import ./settings_fields { SettingsFields }
import ./totals { TotalsBar, TotalsLegend }

view Home() at "/" in Lobby {
  live mine = await Server.projects.mine()
  live offers = await Server.invitations.mine()

  <main class="flow">
    <header>
      <h1>"Your projects"</h1>
      <a class="button" href="/new-project"><Icon name={icons.plus}/>"Start a project"</a>
    </header>
    for offer in @offers { <OfferRow offer={offer}/> }
    if @mine.is_empty() and @offers.is_empty() {
      <p class="empty">
        "You aren't on a project yet. Start one, or ask your team's lead to invite you."
      </p>
    }
    <div class="projects">
      for listed in @mine { <ProjectCard listed={listed}/> }
    </div>
  </main>
}

view OfferRow(offer: Offer) {
  live decision = calls.deciding_on(offer)

  <article class="card row offer">
    <Icon name={icons.mail}/>
    <p>
      "{offer.sender} has invited you to "
      <strong>{offer.project}</strong>
      " as a {offer.part.name}."
    </p>
    <div class="row end">
      <button class="primary" on.click={await Server.invitations.accept(@decision.seen)}>
        "Accept"
      </button>
      <button class="ghost" on.click={await Server.invitations.decline(offer.project_id)}>
        "Decline"
      </button>
    </div>
  </article>
}

view ProjectCard(listed: ListedProject) {
  <article class="card stack project">
    <div class="row">
      <hgroup>
        <h2><a href="/projects/{listed.id}">{listed.settings.name}</a></h2>
        <p>"For {listed.settings.client}"</p>
      </hgroup>
      <span class="badge end">{listed.my_part.label}</span>
    </div>
    <p class="waiting">"{listed.open_questions.with_noun("question", "questions")} waiting"</p>
    <TotalsBar totals={listed.totals}/>
    <TotalsLegend totals={listed.totals}/>
  </article>
}

view NewProject() at "/new-project" in Lobby {
  var draft = Draft<Settings>.blank().preset((edit new) => {
    new.team_place.set(Place.india)
    new.client_place.set(Place.new_york)
  })

  <title>"Start a project"</title>
  <main class="flow narrow">
    <hgroup>
      <h1>"Start a project"</h1>
      <p>"You'll be its lead. Next, you invite your developers and the client's product owner."</p>
    </hgroup>
    <form
      class="card"
      edits={edit @draft}
      key={1}
      on.submit={
        id = await Server.projects.start(form)
        router.push("/projects/{id}/people")
      }
    >
      <SettingsFields settings={edit @draft}/>
      <footer>
        <button class="primary">"Start the project"</button>
        <button type="button" on.click={router.push("/")}>"Cancel"</button>
      </footer>
    </form>
  </main>
}
