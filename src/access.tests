import server/access_test { Customer }
import server/request_search
import server/scenarios { TestClient, anonymous }
import server/two_worlds
import ../share/project { Settings }
import ./comments
import ./helpers {
  Cast, accept_first, adding, ask_about, cast, change_to, choose, correcting, deleting, details_of,
  disable, guessing, id_of, invite, invited, joined, log_on, newest_entry, portal, seated,
  signed_in, ticking,
}
import ./main { play }
import ./people
import ./projects
import ./questions
import ./team

// This fails if a user can see or change what's another's, or use what's only for staff. It finds
// each export by itself.
test "each route keeps users apart" with scenarios {
  set_time_limit(5m)
  access_test.run(play, set_up_users, [
    :shared("/_calls/account/join"),
    :shared("/_calls/reset/*"),
  ])
}

// The test above lets a `:shared` route send anything. This one plays a scene twice, changing only
// a secret, and fails if any route then sends an outsider something different.
test "only staff can tell what a member's email address is" with scenarios {
  set_time_limit(5m)
  two_worlds.run(play, worlds => {
    (admin, (bo, _)) = (signed_in("admin"), invited("bo"))
    _ = worlds.secretly_either(
      owner: admin,
      outsiders: [bo, anonymous()],
      () => admin.post_call(Server.people.invite("Ann", "ann@example.com", :member)),
      () => admin.post_call(Server.people.invite("Ann", "amy@example.com", :member)),
    )
  })
}

test "nobody outside a project can tell what happens in it, not even an admin or a leaver"
    with scenarios {
  set_time_limit(5m)
  two_worlds.run(play, worlds => {
    Cast { id, asha, dev, carol } = cast()
    log_on(dev, id, 2, [ask_about(dev, id, "Color?")])
    (entry, changing) = (newest_entry(dev, id), guessing(dev, id, 1, 2))
    asha.send(Server.team.remove(id, id_of(asha, id, "dev")))
    outsiders = [dev, joined("mal"), signed_in("admin"), anonymous()]
    _ = worlds.secretly(owner: asha, outsiders: outsiders, () => {
      log_on(asha, id, 3, [ask_about(asha, id, "Merger date?")])
      choose(carol, id, 1, 1)
      change_to(carol, id, 1, :other("Gold"))
      asha.post_call(Server.comments.add(id, 2, "Keep this quiet."))
    })

    correction = correcting(id, entry, details_of(1))
    for outsider in outsiders {
      _ = outsider.post_call(correction)
      _ = outsider.post_call(changing)
    }
  })
}

// privacy.stet doesn't cover a project's figures or people showing up in the replies about another.
test "nobody can tell from their own project that another exists, even if they share a client"
    with scenarios {
  set_time_limit(5m)
  two_worlds.run(play, worlds => {
    Cast { id, asha, dev, carol } = cast()
    log_on(dev, id, 2, [ask_about(dev, id, "Color?")])
    ravi = joined("ravi")
    _ = worlds.secretly(owner: ravi, outsiders: [copy asha, copy dev], () => {
      hidden = ravi.send(Server.projects.start(Settings { ..portal(), name: "Merger" }))
      invite(ravi, hidden, "carol", :client)
      accept_first(carol)
      log_on(ravi, hidden, 3, [ask_about(ravi, hidden, "Merger date?")])
      choose(carol, hidden, 1, 1)
      ravi.post_call(Server.comments.add(hidden, 1, "Keep this quiet."))
    })

    expect ask_about(dev, id, "Size?") == 2
  })
}

test "disabling an account doesn't tell staff whether it had a project or invitations"
    with scenarios {
  set_time_limit(5m)
  two_worlds.run(play, worlds => {
    ((asha, asha_id), ravi, admin) = (invited("asha"), joined("ravi"), signed_in("admin"))
    _ = worlds.secretly(owner: ravi, outsiders: [copy admin], () => {
      id = ravi.send(Server.projects.start(portal()))
      invite(ravi, id, "asha", :lead)
      accept_first(asha)
      invite(asha, id, "dina", :developer)
      ravi.post_call(Server.team.list(id))
    })

    admin.send(Server.people.set_disabled(asha_id, true))
  })
}

// Each seed takes most of a minute, so this tries two of the 128.
test "no request breaks a rule or panics" with scenarios {
  set_time_limit(10m)
  request_search.run(play, each(0, 1), set_up_users)
}

const only_for_the_team =
  "/_calls/questions/* /_calls/work/* /_calls/rework/set_redone /_calls/team/take_over"

// List what a lower role may use after `except`, so that a route that's added later is refused too.
const only_for_admins = """
  /_calls/people/* except /_calls/people/list /_calls/people/invite /_calls/people/withdraw
  /_calls/people/set_disabled
  """

// This is called for each of two users, on one server. If the test can't make an export work, it
// prints a line to add here, and a release waits for that.
fn set_up_users(name: Str) -> Customer {
  (user, signed_out, admin) = (joined(name), joined("old-{name}"), signed_in("admin"))
  expect signed_out.post("/_calls/sign_out", "").status() == 204
  ((clerk, _), (leaver, leaver_id)) =
    (invited("clerk-{name}", :staff), invited("left-{name}", :staff))

  // With no example to copy, the test would disable the lead, who is needed to remove the spare.
  admin.send(Server.people.set_disabled(invited("idle-{name}").1, true))

  id = user.send(Server.projects.start(Settings { ..portal(), name: "{name}'s portal" }))
  (client, developer) =
    (seated(user, id, "client-{name}", :client), seated(user, id, "dev-{name}", :developer))
  (spare, spare_id) =
    (seated(user, id, "spare-{name}", :developer), id_of(user, id, "spare-{name}"))
  user.send(Server.team.set_lead(id, spare_id, true))
  (heir, leaderless) = stranded_developer(name, client)
  fill_log(user, client, id, name)
  invite(
    user,
    user.send(Server.projects.start(Settings { ..portal(), name })),
    "client-{name}",
    :client,
  )
  heir.send(Server.team.take_over(leaderless))

  // A new password replaces their session.
  new_login = heir.post_call(Server.account.change_password("a-password", "another-password"))
  Customer {
    people: [copy user, copy developer, copy client, copy spare, heir.with_login(new_login)],
    staff: [copy admin, copy clerk],
    staff_only: ["/_calls/people/*"],
    refused: [
      (signed_out, "/_calls/account/my_name /_calls/account/change_password"),
      (clerk, only_for_admins),
      (developer, "/_calls/answers/*"),
      (client, only_for_the_team),
    ],
    leavers: [
      (leaver, admin.new_call(Server.people.set_disabled(leaver_id, true))),
      (spare, user.new_call(Server.team.remove(id, spare_id))),
    ],
  }
}

// Returns a developer whose only lead has been disabled, and their project's id.
fn stranded_developer(name: Str, client: TestClient) -> (TestClient, Text) {
  lead = joined("away-{name}")
  id = lead.send(Server.projects.start(Settings { ..portal(), name: "{name}'s archive" }))
  developer = seated(lead, id, "heir-{name}", :developer)
  invite(lead, id, "client-{name}", :client)
  accept_first(client)
  disable("away-{name}")
  (developer, id)
}

// Uses each export whose arguments the test couldn't work out by itself.
fn fill_log(lead: TestClient, client: TestClient, id: Str, name: Str) {
  log_on(lead, id, 2, [ask_about(lead, id, "What color is {name}?")])
  client.send(Server.comments.add(id, 1, "Which {name}?"))
  lead.send(guessing(lead, id, 1, 2))
  choose(client, id, 1, 1)
  change_to(client, id, 1, :other("Like {name}"))
  lead.send(ticking(id, newest_entry(lead, id).id, changes: 1))
  lead.send(Server.questions.withdraw(id, ask_about(lead, id, "Is {name} needed?")))
  log_on(lead, id, 3, [ask_about(lead, id, "What size is {name}?")])
  log_on(lead, id, 4, [3])
  entry = newest_entry(lead, id)
  _ = lead.send(adding(id, entry, ask_about(lead, id, "What shape is {name}?"), 0))
  _ = lead.send(correcting(id, entry, details_of(5)))
  lead.send(deleting(id, newest_entry(lead, id)))
}
