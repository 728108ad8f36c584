import tasks
import test_tabs { becomes_true, css, wait }
import server/scenarios
import ./helpers {
  Cast, accept_first, cast, disable, enable, id_of, invite, joined, portal, seated, signed_in,
}
import ./invitations
import ./main { play }
import ./projects

test "someone who is removed sees nothing, and can only come back on the same side" with scenarios {
  play(() => {
    Cast { id, asha, dev, .. } = cast()
    asha.send(Server.team.remove(id, id_of(asha, id, "dev")))
    expect dev.send(Server.team.list(id)) fails e and e.kind is :not_found
    expect dev.send(Server.projects.mine()).is_empty()
    expect invite(asha, id, "dev", :client) fails e and e.message.contains("both the team's side")
    invite(asha, id, "dev", :lead)
    accept_first(dev)
    expect dev.send(Server.projects.mine())[0].my_part is :lead
  })
}

test "a lead can't remove themselves or promote the client, and nobody else may try"
    with scenarios {
  play(() => {
    Cast { id, asha, dev, carol } = cast()
    (asha_id, carol_id) = (id_of(asha, id, "asha"), id_of(asha, id, "carol"))
    expect asha.send(Server.team.set_lead(id, carol_id, true)) fails e and e.kind is :invalid
    for person in [asha, dev, carol] {
      expect person.send(Server.team.remove(id, asha_id)) fails e and e.kind is :forbidden
      expect person.send(Server.team.set_lead(id, asha_id, false)) fails e and e.kind is :forbidden
    }
  })
}

test "a lead's invitations go when they stop being one, and only leads see them" with scenarios {
  play(() => {
    Cast { id, asha, dev, carol } = cast()
    dev_id = id_of(asha, id, "dev")
    asha.send(Server.team.set_lead(id, dev_id, true))
    invite(dev, id, "friend", :client)
    invite(asha, id, "ravi", :developer)
    expect carol.send(Server.team.list(id)).invited.is_empty()
    asha.send(each(Server.team.set_lead(id, dev_id, false), Server.team.remove(id, dev_id)))
    expect asha.send(Server.team.list(id)).invited.map(it => it.address) == ["ravi@example.com"]
    expect joined("friend").send(Server.invitations.mine()).is_empty()
  })
}

test "when two leads remove each other at once, one is left" with scenarios {
  play(() => {
    Cast { id, asha, dev, carol } = cast()
    ids = [id_of(asha, id, "dev"), id_of(asha, id, "asha")]
    asha.send(Server.team.set_lead(id, ids[0], true))
    leads = [asha, dev]
    _ = tasks.map_index(2, i => leads[i].post_call(Server.team.remove(id, ids[i])))
    expect carol.send(Server.team.list(id)).people.count(person => person.part is :lead) == 1
  })
}

test "a lead invites the client, who accepts, and is later removed" with scenarios, test_tabs {
  play(() => {
    asha = joined("asha")
    lead = asha.open_tab("/projects/{asha.send(Server.projects.start(portal()))}/people")
    expect lead.has_text(css(".alert"), "Nobody can answer")
    lead.type("Their email", "carol@example.com")
    lead.type("Their part", "Client")
    lead.click("Invite")
    expect lead.texts(css(".invited li div")) == ["carol@example.com Invited as a client"]

    wait(5s)
    client = joined("carol").open_tab("/")
    expect client.is_visible("asha has invited you to Claims portal as a client.")
    client.click("Accept")
    client.click("Claims portal")
    client.click("People")
    expect client.texts(css(".people .badge")) == ["Lead", "Client"]
    expect client.count(css("main button")) == 0

    wait(3s)
    lead.click("Change carol's place")
    lead.click("Remove from the project")
    lead.click("Remove")
    wait(3s)
    expect client.is_visible("There's no such project, or you aren't on it.")
  })
}

test "a developer takes over when the only lead is disabled, who is still a lead when they're back"
    with scenarios, test_tabs {
  play(() => {
    Cast { id, dev, carol, .. } = cast()
    (tab, client) = (dev.open_tab("/projects/{id}/people"), carol.open_tab("/projects/{id}/people"))
    expect not tab.is_visible("Take over as a lead")
    disable("asha")
    wait(3s)
    expect client.texts(css(".people .badge")) == ["Disabled", "Lead", "Developer", "Client"]
    expect not client.is_visible("Take over as a lead")
    tab.click("Take over as a lead")
    expect tab.is_visible("Invite") and not tab.is_visible("Take over as a lead")
    enable("asha")
    expect becomes_true(3s, () => client.texts(css(".people .badge")) == ["Lead", "Lead", "Client"])
  })
}

type SecondLead = stays | is_disabled | is_back | was_demoted | was_removed

test "a developer is offered the lead just when no enabled lead is left" with scenarios, test_tabs {
  set_time_limit(2m)
  (is_asha_disabled, ravi) = (each(true, false), each(SecondLead.all))
  play(() => {
    Cast { id, asha, dev, .. } = cast()
    _ = seated(asha, id, "ravi", :lead).send(Server.projects.start(portal()))
    match ravi {
      :stays => {}
      :is_disabled | :is_back => disable("ravi")
      :was_demoted => asha.send(Server.team.set_lead(id, id_of(asha, id, "ravi"), false))
      :was_removed => asha.send(Server.team.remove(id, id_of(asha, id, "ravi")))
    }

    if is_asha_disabled { disable("asha") }
    if ravi is :is_back { enable("ravi") }
    tab = dev.open_tab("/projects/{id}/people")
    is_stranded = is_asha_disabled and not (ravi is :stays | :is_back)
    expect tab.is_visible("Take over as a lead") == is_stranded
    expect dev.post_call(Server.team.take_over(id)).status() == if is_stranded { 200 } else { 403 }
    expect dev.send(Server.projects.open(id)).may_manage == is_stranded
  })
}

test "only a developer who is on the project takes over, and only the first" with scenarios {
  play(() => {
    Cast { id, asha, dev, carol } = cast()
    (esha, leaver) = (seated(asha, id, "esha", :developer), seated(asha, id, "ravi", :developer))
    asha.send(Server.team.remove(id, id_of(asha, id, "ravi")))
    taking_over = Server.team.take_over(id)
    expect dev.send(taking_over) fails e and e.kind is :forbidden
    disable("asha")
    expect carol.send(taking_over) fails e and e.kind is :forbidden
    for outsider in [leaver, signed_in("admin")] {
      (reply, for_nothing) =
        (outsider.post_call(taking_over), outsider.post_call(Server.team.take_over("x")))
      expect reply.status() == 404 and reply.body == for_nothing.body
    }

    dev.send(taking_over)
    expect esha.send(taking_over) fails e and e.kind is :forbidden
    _ = seated(dev, id, "dina", :developer)
    dev.send(Server.team.remove(id, id_of(dev, id, "dina")))
    dev.send(Server.team.set_lead(id, id_of(dev, id, "asha"), false))
    enable("asha")
    expect signed_in("asha").send(Server.projects.mine())[0].my_part is :developer
  })
}

test "of two developers who take over at once, one becomes a lead" with scenarios {
  play(() => {
    Cast { id, asha, dev, .. } = cast()
    developers = [dev, seated(asha, id, "esha", :developer)]
    disable("asha")
    replies = tasks.map_index(2, i => developers[i].post_call(Server.team.take_over(id)))
    expect replies.map(reply => Int(reply.status())).sorted() == [200, 403]
  })
}
