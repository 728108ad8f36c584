import tasks
import server/scenarios { kill, run_command, start, checkpoint, wait }
import ./helpers {
  Cast, accept_first, cast, disable, enable, first_offer, id_of, invite, joined, mails_to, portal,
  signed_in,
}
import ./main { play }
import ./people
import ./projects
import ./team

test "an invitation works once, for the address that it went to, in any case" with scenarios {
  play(() => {
    Cast { id, asha, .. } = cast()
    invite(asha, id, "RAVI", :developer)
    (ravi, mal) = (joined("ravi"), joined("mal"))
    accepting = Server.invitations.accept(first_offer(ravi))
    expect mal.send(Server.invitations.mine()).is_empty()
    expect mal.send(accepting) fails e and e.kind is :not_found
    ravi.send(accepting)
    expect ravi.send(Server.projects.mine())[0].my_part is :developer
    expect ravi.send(accepting) fails e and e.kind is :not_found
  })
}

test "an invitation that's withdrawn, declined or replaced can't be accepted" with scenarios {
  play(() => {
    (Cast { id, asha, .. }, ravi) = (cast(), joined("ravi"))
    invite(asha, id, "ravi", :developer)
    accepting = Server.invitations.accept(first_offer(ravi))
    match each(1, 2, 3) {
      1 => asha.send(Server.invitations.withdraw(id, "ravi@example.com"))
      2 => ravi.send(Server.invitations.decline(id))
      else => invite(asha, id, "ravi", :client)
    }

    expect ravi.send(accepting) fails e and (e.kind is :not_found or e.code == "changed_elsewhere")
    expect ravi.send(Server.projects.mine()).is_empty()
  })
}

test "only a lead invites, and not someone who's already there" with scenarios {
  play(() => {
    Cast { id, asha, dev, carol } = cast()
    for person in [dev, carol] {
      expect invite(person, id, "ravi", :client) fails e and e.kind is :forbidden
      expect person.send(Server.invitations.withdraw(id, "a@b.c")) fails e and e.kind is :forbidden
    }

    expect invite(asha, id, "asha", :client) fails e and e.message.contains("already on")
  })
}

test "an invitation is mailed, and nobody can send more than fifty in a day" with scenarios {
  play(() => {
    (asha, since) = (joined("asha"), checkpoint())
    id = asha.send(Server.projects.start(portal()))
    for number in 1..=50 { invite(asha, id, "guest{number}", :client) }
    mail = copy mails_to("guest1", since)[0]
    expect mail.starts_with("asha has invited you to Claims portal as a client")
    expect mail.contains("https://app.example")

    other = asha.send(Server.projects.start(portal()))
    expect invite(asha, other, "late", :client) fails e
      and e.message.contains("50 invitations today")
    expect asha.send(Server.team.list(other)).invited.is_empty()
    wait(15h)
    invite(asha, other, "late", :client)
  })
}

test "disabling an account ends its invitations, and enabling it doesn't bring them back"
    with scenarios {
  play(() => {
    (Cast { id, asha, .. }, dina) = (cast(), joined("dina"))
    invite(asha, id, "dina", :developer)
    accepting = Server.invitations.accept(first_offer(dina))
    disable("asha")
    expect dina.send(accepting) fails e and e.message == "That invitation has been withdrawn."
    expect dina.send(Server.invitations.mine()).is_empty()
    enable("asha")
    expect dina.send(accepting) fails e and e.message == "That invitation has been withdrawn."
    expect dina.send(Server.invitations.mine()).is_empty()
    invite(signed_in("asha"), id, "dina", :developer)
    accept_first(dina)
  })
}

test "all of a disabled lead's invitations end, and nobody else's, even in an earlier release's data"
    with scenarios {
  play(() => {
    (Cast { id, asha, dev, .. }, dina) = (cast(), joined("dina"))
    asha.send(Server.team.set_lead(id, id_of(asha, id, "dev"), true))
    invite(asha, id, "dina", :developer)
    invite(asha, asha.send(Server.projects.start(portal())), "dina", :client)
    invite(dev, id, "ravi", :developer)
    if each(true, false) {
      disable("asha")
    } else {
      kill()
      expect run_command("", program: "earlier_release").exit_code == 0
      start([])
    }

    expect dina.send(Server.invitations.mine()).is_empty()
    enable("asha")
    expect dina.send(Server.invitations.mine()).is_empty()
    expect dev.send(Server.team.list(id)).invited.map(it => it.address) == ["ravi@example.com"]
  })
}

test "an invitation that races its sender's being disabled is never left" with scenarios {
  set_time_limit(2m)
  play(() => {
    simulate(only: [], () => {
      (asha, dina, admin) = (joined("asha"), joined("dina"), signed_in("admin"))
      id = asha.send(Server.projects.start(portal()))
      (asha_id, address) = (id_of(asha, id, "asha"), Email.read("dina@example.com") else never)
      replies = tasks.map_index(2, i => match i {
        0 => asha.post_call(Server.invitations.send(id, address, :developer))
        else => admin.post_call(Server.people.set_disabled(asha_id, true))
      })

      expect replies[0].status() is 200 | 401 and replies[1].status() == 200
      expect dina.send(Server.invitations.mine()).is_empty()
    })
  })
}
