import server/saved_state
import server/scenarios { becomes_true, checkpoint, wait }
import ./answers
import ./helpers {
  Cast, as_shown, ask_about, busy_cast, cast, change_to, changing, choose, id_of, log_on, mails_to,
  seated, signed_in,
}
import ./main { play }
import ./people
import ./rule_helpers { add_account, answered_by, changed, put_question, staffed }
import ./team

test "each lead and developer gets one mail straight away, with the answers, reason and hours"
    with scenarios {
  play(() => {
    Cast { id, asha, dev, carol } = busy_cast()
    _ = seated(asha, id, "colin", :client)
    for name in ["gone", "idle"] { _ = seated(asha, id, name, :developer) }
    asha.send(Server.team.remove(id, id_of(asha, id, "gone")))
    signed_in("admin").send(Server.people.set_disabled(id_of(asha, id, "idle"), true))
    since = checkpoint()
    carol.send(Server.answers.give(id, as_shown(carol, id, 1), :other("Pink"), ""))
    log_on(dev, id, 16, [1], option: 3)
    change_to(carol, id, 1, :option(0))
    expect becomes_true(5s, () => since.outgoing_calls("MAIL").size == 2)
    wait(1h)
    expect since.outgoing_calls("MAIL").size == 2
    for name in ["asha", "dev"] {
      expect mails_to(name, since)[0].lines().filter(line => not line.is_blank()) == [
        "carol (carol@example.com) has changed an answer on Claims portal.",
        "Q1: Color?",
        "Old answer: D, Pink",
        "New answer: A, Red",
        "Goes to rework: 16 h",
        "Becomes safe: 1 h",
        "Goes back to being at risk: 2 h",
        "Redone work that goes back to redo: 0 h",
        "Reason: Legal says so.",
        "See the work at https://app.example/projects/{id}/questions/1",
      ]
    }
  })
}

test "a change is saved once and mailed, even if the server crashes or its disk fails"
    with scenarios {
  set_time_limit(2m)
  play(() => {
    Cast { id, dev, carol, .. } = cast()
    choose(carol, id, ask_about(dev, id, "Color?"), 0)
    (since, call) = (checkpoint(), changing(carol, id, 1, :option(1)))
    same_call = carol.with_header("idempotency-key", "first")
    _ = simulate(() => same_call.post_call(call))
    same_call.send(call)
    expect as_shown(dev, id, 1).value.answers.map(answer => answer.text) == ["Red", "Green"]
    expect becomes_true(1h, () => not mails_to("dev", since).is_empty())
  })
}

test "a mail that's held up is still about its own change, and only goes to the team as it is then" {
  var db = staffed(), tx = saved_state.fake_tx("client", Moment.epoch())
  put_question(edit db, 1, changed(changed(answered_by("client", 0), :option(1)), :option(2)))
  idle = add_account(edit tx, "idle", true)
  db.seats.put(("p", idle), state.Seat { part: :developer })

  user_id: Text = each("dev", "lead", "gone", "client", copy idle)
  notice = Notice {
    project_id: "p",
    user_id,
    number: 1,
    position: 1,
    to_rework: 0,
    to_safe: 0,
    to_at_risk: 0,
  }

  written = write(db, tx.members, notice, "https://app.example")
  expect written?.text.contains("Old answer: A, Red\nNew answer: B, Green")
    == if user_id is "dev" | "lead" { some(true) } else { none }

  // As in an earlier release's notice, the redone hours aren't known.
  expect written?.text.contains("Redone") != true
}
