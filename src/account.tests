import json
import test_tabs { open_tab }
import server/scenarios { anonymous, checkpoint, kill, run_command, start, wait }
import ./helpers {
  Cast, accept_first, cast, invite, joined, mailed_code, post_join, sign_in_by_form, signed_in,
}
import ./main { play }
import ./people

test "signing in takes the right password, which its owner can change" with scenarios, test_tabs {
  play(() => {
    (_, tab) = (joined("ann"), open_tab("/"))
    sign_in_by_form(tab, "ann", "a-wrong-one")
    expect tab.is_visible("Those details don't match an account.")
    sign_in_by_form(tab, "ann", "a-password")
    tab.visit("/account")
    tab.type("Current password", "a-password")
    tab.type("New password", "another-password")
    tab.click("Change password")
    expect tab.is_visible("Your password has been changed.")
  })
}

test "nobody else changes someone's password, even from their session or with their password"
    with scenarios {
  play(() => {
    (ann, signed_out, bo) = (joined("ann"), signed_in("ann"), joined("bo"))
    expect signed_out.post("/_calls/sign_out", "").status() == 204
    changing = Server.account.change_password("a-password", "another-password")
    for stranger in [signed_out, anonymous()] {
      expect stranger.post_call(changing).status() == 401
    }

    expect ann.send(Server.account.change_password("a-wrong-one", "another-password")) fails _
    bo.send(changing)
    expect signed_in("ann").send(Server.account.my_name()) == "ann"
  })
}

test "nobody joins without the code that was mailed to their address" with scenarios {
  play(() => {
    since = checkpoint()
    _ = post_join("ann", none)
    code = if anyone_may_join { mailed_code("ann", since) } else { "" }
    refusal = if anyone_may_join { "That code is wrong" } else { "You need an invitation" }
    expect post_join("bo", code).contains(refusal)
    expect anonymous().send(Server.account.sign_in("bo@example.com", "a-password")) fails _
  })
}

test "someone changes their name" with scenarios, test_tabs {
  play(() => {
    admin = signed_in("admin")
    tab = admin.open_tab("/account")
    tab.type("Your name", "Asha")
    tab.click("Change name")
    expect admin.send(Server.account.my_name()) == "Asha"
  })
}

test "an address with an accent can't join or be invited by staff, though a name may have one"
    with scenarios {
  play(() => {
    (Cast { id, asha, .. }, since) = (cast(), checkpoint())
    refusal = "Enter a plain email address"
    expect post_join("josé", none)
      .contains(if anyone_may_join { refusal } else { "You need an invitation" })
    expect signed_in("admin").send(Server.people.invite("Zoë", "zoë@example.com", :member)) fails e
      and e.message.contains(refusal)
    wait(1m)
    expect since.outgoing_calls("MAIL").is_empty()

    jose = joined("jose")
    _ = jose.send(Server.account.rename(Edit.of("jose", "José")))
    invite(asha, id, "jose", :developer)
    accept_first(jose)
  })
}

test "joining and staff refuse just the addresses that a project's invitation does" with scenarios {
  set_time_limit(2m)
  local_part = each("Jo.B+x", "josé", "राम", "\u{212a}im")
  domain = each("example.com", "müller.de", "xn--mller-kva.de", "1.2.3.4", "intranet")
  address = "{local_part}@{domain}"
  play(() => {
    Cast { id, asha, .. } = cast()

    // The page's own call can't hold an address that it would refuse.
    inviting = `{"project_id":"` + id + `","part":"client","email":` + json.encode(address) + "}"
    status = asha.with_header("idempotency-key", "first")
      .post("/_calls/invitations/send", inviting)
      .status()
    expect status is 200 | 400
    joining = Server.account.join("Jo", address, "a-password", none)
    expect anonymous().post_call(joining).status() == if anyone_may_join { status } else { 403 }
    expect signed_in("admin").post_call(Server.people.invite("Jo", address, :member)).status()
      == status
  })
}

test "an account that already has such an address still signs in" with scenarios, test_tabs {
  play(() => {
    _ = joined("asha")
    kill()
    expect run_command("", program: "earlier_release").exit_code == 0
    start([])
    tab = open_tab("/")
    sign_in_by_form(tab, "josé", "a-password")
    expect tab.is_visible("Your projects")
  })
}
