import server/access_test { Customer }
import server/scenarios { TestClient, anonymous }
import server/two_worlds
import ../share/project { Settings }
import ./account { joined, signed_in }
import ./answers { choose }
import ./invitations { invite, seated }
import ./main { play }
import ./people { invited }
import ./projects { portal }
import ./questions { ask_about, guessing }
import ./team { id_of }
import ./work { deleting, log_on, newest_entry }
import ./rework

// This fails if a user can see or change what's another's, or use what's only for staff. It finds
// each export by itself, so keep it when you replace the example. If the app is meant to share
// something, list that here.
test "each route keeps users apart" with scenarios {
  set_time_limit(5m)
  access_test.run(play, set_up_users, [
    :shared("/_calls/account/join"),
    :shared("/_calls/reset/*"),
  ])
}

// The test above lets a `:shared` route send anything. This one plays a scene twice, changing only
// a secret, and fails if any route then sends an outsider something different. Copy it for each
// thing that your app hides, such as a private title or a bid.
test "only staff can tell what a member's email address is" with scenarios {
  set_time_limit(5m)
  two_worlds.run(play, worlds => {
    (admin, (bo, _)) = (signed_in("admin"), invited("bo"))
    _ = worlds.secretly_either(
      owner: admin,
      outsiders: [bo, anonymous()],
      () => admin.post_call(Server.people.invite("Ann", "ann@example.com", :member)),
      () => admin.post_call(Server.people.invite("Ann", "amy@example.com", :member)),
    )
  })
}

// List what a lower role may use after `except`, so that a route that's added later is refused too.
const only_for_admins = """
  /_calls/people/* except /_calls/people/list /_calls/people/invite /_calls/people/withdraw
  /_calls/people/set_disabled
  """

// This is called for each of two users, on one server. If the test can't make an export work, it
// prints a line to add here, and a release waits for that.
fn set_up_users(name: Str) -> Customer {
  (user, signed_out, admin) = (joined(name), joined("old-{name}"), signed_in("admin"))
  expect signed_out.post("/_calls/sign_out", "").status() == 204
  ((clerk, _), (leaver, leaver_id)) =
    (invited("clerk-{name}", :staff), invited("left-{name}", :staff))
  Customer {
    people: project_people(user, name),
    staff: [copy admin, copy clerk],  // They may see every user's data.
    staff_only: ["/_calls/people/*"],
    refused: [(signed_out, "/_calls/account/my_name"), (clerk, only_for_admins)],
    leavers: [(leaver, admin.new_call(Server.people.set_disabled(leaver_id, true)))],
  }
}

// Has `lead` start a project and use each export that the test couldn't work out by itself. Returns
// the lead and the client.
fn project_people(lead: TestClient, name: Str) -> List<TestClient> {
  id = lead.send(Server.projects.start(Settings { ..portal(), name: "{name}'s portal" }))
  client = seated(lead, id, "client-{name}", :client)
  _ = seated(lead, id, "dev-{name}", :developer)
  dev_id = id_of(lead, id, "dev-{name}")
  lead.send(Server.team.set_lead(id, dev_id, true))
  lead.send(Server.team.remove(id, dev_id))
  invite(
    lead,
    lead.send(Server.projects.start(Settings { ..portal(), name })),
    "client-{name}",
    :client,
  )
  log_on(lead, id, 2, [ask_about(lead, id, "What color is {name}?")])
  lead.send(guessing(lead, id, 1, 2))
  choose(client, id, 1, 1)
  lead.send(Server.rework.set_redone(newest_entry(lead, id).id, id, true))
  lead.send(Server.questions.withdraw(id, ask_about(lead, id, "Is {name} needed?")))
  log_on(lead, id, 3, [ask_about(lead, id, "What size is {name}?")])
  log_on(lead, id, 4, [3])
  lead.send(deleting(id, newest_entry(lead, id)))
  [lead, client]
}
