import server/scenarios { TestClient }
import ./account { joined }
import ./main { play }
import ./projects { portal }

// A project whose lead is Asha, with Dev as a developer and Carol as the client.
pub data Cast { id: Text, asha: TestClient, dev: TestClient, carol: TestClient }

pub fn cast() -> Cast {
  asha = joined("asha")
  id = asha.send(Server.projects.start(portal()))
  Cast {
    id,
    asha,
    dev: seated(asha, id, "dev", :developer),
    carol: seated(asha, id, "carol", :client),
  }
}

// Has someone join, and accept the lead's invitation.
pub fn seated(lead: TestClient, project_id: Str, name: Str, part: Part) -> TestClient {
  invite(lead, project_id, name, part)
  newcomer = joined(name)
  accept_first(newcomer)
  newcomer
}

pub fn invite(lead: TestClient, project_id: Str, name: Str, part: Part) {
  address = Email.read("{name}@example.com") else panic("that's an address")
  lead.send(Server.invitations.send(project_id, address, part))
}

pub fn first_offer(invitee: TestClient) -> Seen<Offer> {
  Seen.of(invitee.send(Server.invitations.mine())[0])
}

pub fn accept_first(invitee: TestClient) {
  invitee.send(Server.invitations.accept(first_offer(invitee)))
}

test "an invitation works once, for the address that it went to, in any case" with scenarios {
  play(() => {
    Cast { id, asha, .. } = cast()
    invite(asha, id, "RAVI", :developer)
    (ravi, mal) = (joined("ravi"), joined("mal"))
    accepting = Server.invitations.accept(first_offer(ravi))
    expect mal.send(Server.invitations.mine()).is_empty()
    expect mal.send(accepting) fails e and e.kind is :not_found
    ravi.send(accepting)
    expect ravi.send(Server.projects.mine())[0].my_part is :developer
    expect ravi.send(accepting) fails e and e.kind is :not_found
  })
}

test "an invitation that's withdrawn, declined or replaced can't be accepted" with scenarios {
  play(() => {
    (Cast { id, asha, .. }, ravi) = (cast(), joined("ravi"))
    invite(asha, id, "ravi", :developer)
    accepting = Server.invitations.accept(first_offer(ravi))
    match each(1, 2, 3) {
      1 => asha.send(Server.invitations.withdraw(id, "ravi@example.com"))
      2 => ravi.send(Server.invitations.decline(id))
      else => invite(asha, id, "ravi", :client)
    }

    expect ravi.send(accepting) fails e and (e.kind is :not_found or e.code == "changed_elsewhere")
    expect ravi.send(Server.projects.mine()).is_empty()
  })
}

test "only a lead invites, and not someone who's already there" with scenarios {
  play(() => {
    Cast { id, asha, dev, carol } = cast()
    for person in [dev, carol] {
      expect invite(person, id, "ravi", :client) fails e and e.kind is :forbidden
      expect person.send(Server.invitations.withdraw(id, "a@b.c")) fails e and e.kind is :forbidden
    }

    expect invite(asha, id, "asha", :client) fails e and e.message.contains("already on")
  })
}
