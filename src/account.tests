// Scenes get their users from `joined`, `signed_in` and `join_by_form`, and from people.tests.
import json
import test_tabs { BrowserTab, open_tab }
import server/scenarios {
  Checkpoint, Reply, TestClient, anonymous, as_user, becomes_true, checkpoint, last_as_reply, kill,
  run_command, start, wait,
}
import ./invitations { Cast, accept_first, cast, invite }
import ./main { play }
import ./people { invited }

// `Server.FILE.NAME(…)` makes the call that the page would. A client's `send` sends it and returns
// the result, or fails as it would on the page. `post_call` returns the whole reply.
pub fn joined(name: Str) -> TestClient {
  if not anyone_may_join { return invited(name).0 }
  since = checkpoint()
  _ = post_join(name, none)
  as_user(name).with_login(post_join(name, mailed_code(name, since)))
}

fn post_join(name: Str, code: Text?) -> Reply {
  anonymous().post_call(Server.account.join(name, "{name}@example.com", "a-password", code))
}

// Returns the code in the newest mail to them, which starts with that or with a link that ends in
// it.
pub fn mailed_code(name: Str, since: Checkpoint) -> Text {
  to_them: Text = "MAIL {name.lower_ascii()}@example.com"
  expect becomes_true(20s, () => not since.outgoing_calls(to_them).is_empty())
  line = copy last_as_reply(since.outgoing_calls(to_them)).body.lines()[0]
  Text(line.cut('#').1 else line)
}

// The settings in `play` add an admin, who is `signed_in("admin")`.
pub fn signed_in(name: Str) -> TestClient {
  signing_in = Server.account.sign_in("{name}@example.com", "a-password")
  as_user(name).with_login(anonymous().post_call(signing_in))
}

pub fn join_by_form(tab: BrowserTab, name: Str) {
  if not anyone_may_join {
    _ = invited(name)
    return sign_in_by_form(tab, name, "a-password")
  }

  tab.click("Create an account")
  tab.type("Email", "{name}@example.com")
  tab.type("Name", name)
  tab.type("Password", "a-password")
  since = checkpoint()
  tab.click("Join")
  tab.type("Code", mailed_code(name, since))
  tab.click("Join")
}

pub fn sign_in_by_form(tab: BrowserTab, name: Str, password: Str) {
  tab.type("Email", "{name}@example.com")
  tab.type("Password", password)
  tab.click("Sign in")
}

test "signing in takes the right password, which its owner can change" with scenarios, test_tabs {
  play(() => {
    (_, tab) = (joined("ann"), open_tab("/"))
    sign_in_by_form(tab, "ann", "a-wrong-one")
    expect tab.is_visible("Those details don't match an account.")
    sign_in_by_form(tab, "ann", "a-password")
    tab.visit("/account")
    tab.type("Current password", "a-password")
    tab.type("New password", "another-password")
    tab.click("Change password")
    expect tab.is_visible("Your password has been changed.")
  })
}

test "nobody else changes someone's password, even from their session or with their password"
    with scenarios {
  play(() => {
    (ann, signed_out, bo) = (joined("ann"), signed_in("ann"), joined("bo"))
    expect signed_out.post("/_calls/sign_out", "").status() == 204
    changing = Server.account.change_password("a-password", "another-password")
    for stranger in [signed_out, anonymous()] {
      expect stranger.post_call(changing).status() == 401
    }

    expect ann.send(Server.account.change_password("a-wrong-one", "another-password")) fails _
    bo.send(changing)
    expect signed_in("ann").send(Server.account.my_name()) == "ann"
  })
}

test "nobody joins without the code that was mailed to their address" with scenarios {
  play(() => {
    since = checkpoint()
    _ = post_join("ann", none)
    code = if anyone_may_join { mailed_code("ann", since) } else { "" }
    refusal = if anyone_may_join { "That code is wrong" } else { "You need an invitation" }
    expect post_join("bo", code).contains(refusal)
    expect anonymous().send(Server.account.sign_in("bo@example.com", "a-password")) fails _
  })
}

test "someone changes their name" with scenarios, test_tabs {
  play(() => {
    admin = signed_in("admin")
    tab = admin.open_tab("/account")
    tab.type("Your name", "Asha")
    tab.click("Change name")
    expect admin.send(Server.account.my_name()) == "Asha"
  })
}

test "an address with an accent can't join or be invited by staff, though a name may have one"
    with scenarios {
  play(() => {
    (Cast { id, asha, .. }, since) = (cast(), checkpoint())
    refusal = "Enter a plain email address"
    expect post_join("josé", none)
      .contains(if anyone_may_join { refusal } else { "You need an invitation" })
    expect signed_in("admin").send(Server.people.invite("Zoë", "zoë@example.com", :member)) fails e
      and e.message.contains(refusal)
    wait(1m)
    expect since.outgoing_calls("MAIL").is_empty()

    jose = joined("jose")
    _ = jose.send(Server.account.rename(Edit.of("jose", "José")))
    invite(asha, id, "jose", :developer)
    accept_first(jose)
  })
}

test "joining and staff refuse just the addresses that a project's invitation does" with scenarios {
  set_time_limit(2m)
  local_part = each("Jo.B+x", "josé", "राम", "\u{212a}im")
  domain = each("example.com", "müller.de", "xn--mller-kva.de", "1.2.3.4", "intranet")
  address = "{local_part}@{domain}"
  play(() => {
    Cast { id, asha, .. } = cast()

    // The page's own call can't hold an address that it would refuse.
    inviting = `{"project_id":"` + id + `","part":"client","email":` + json.encode(address) + "}"
    status = asha.with_header("idempotency-key", "first")
      .post("/_calls/invitations/send", inviting)
      .status()
    expect status is 200 | 400
    joining = Server.account.join("Jo", address, "a-password", none)
    expect anonymous().post_call(joining).status() == if anyone_may_join { status } else { 403 }
    expect signed_in("admin").post_call(Server.people.invite("Jo", address, :member)).status()
      == status
  })
}

test "an account that already has such an address still signs in" with scenarios, test_tabs {
  play(() => {
    _ = joined("asha")
    kill()
    expect run_command("", program: "earlier_release").exit_code == 0
    start([])
    tab = open_tab("/")
    sign_in_by_form(tab, "josé", "a-password")
    expect tab.is_visible("Your projects")
  })
}
