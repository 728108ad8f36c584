import server/scenarios { checkpoint, kill, last_as_reply, set_peer, start, wait }
import ./helpers { Cast, ask_about, cast, change_to, choose, disable, enable, id_of, mails_to }
import ./main { play }
import ./team

type Meanwhile = nothing | disabled | enabled | removed | restart

// Carol has a morning mail coming, and Dev has one about a change.
test "a held-up mail goes to just those who are enabled and on the project when it's sent"
    with scenarios {
  set_time_limit(2m)
  (name, events) = (each("carol", "dev"), [each(Meanwhile.all), each(Meanwhile.all)])
  play(() => {
    Cast { id, asha, dev, carol } = cast()
    for title in ["Color?", "Font?"] { _ = ask_about(dev, id, title) }
    choose(carol, id, 1, 0)
    (person_id, since) = (id_of(asha, id, name), checkpoint())
    wait(4h + 50m)
    set_peer("smtp", :down)
    change_to(carol, id, 1, :option(1))
    wait(15m)

    var is_enabled = true, is_on_project = true
    for event in events {
      match event {
        :nothing => {}
        :disabled => {
          disable(name)
          is_enabled = false
        }
        :enabled => {
          enable(name)
          is_enabled = true
        }
        :removed => if is_on_project {
          asha.send(Server.team.remove(id, person_id))
          is_on_project = false
        }
        :restart => {
          kill()
          start([])
        }
      }
    }

    set_peer("smtp", :ok)
    wait(1h)
    expect mails_to(name, since).size == if is_enabled and is_on_project { 1 } else { 0 }
  })
}

test "a project's mail comes in the app's name, and a code to join in none" with scenarios {
  play(() => {
    since = checkpoint()
    _ = cast()
    senders =
      since.outgoing_calls("MAIL dev@example.com").map(call => last_as_reply([call]).header("from"))
    expect senders == ["app@example.com", "Working on a Guess <app@example.com>"]
  })
}
