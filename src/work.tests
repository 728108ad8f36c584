import time
import server/scenarios { TestClient, wait }
import ../share/hours { DayHours }
import ./invitations { Cast, cast }
import ./main { play }
import ./questions { ask_about }

// Scenes start on this day.
pub fn monday() -> time.Date { time.Date.of(2027, 3, 1) else panic("that's a date") }

pub fn details_of(hours: DayHours) -> WorkDetails {
  WorkDetails { summary: "Task of {hours.units / 100}", day: monday(), hours }
}

// Logs work on the first option of each of these questions, which is the guess that `ask_about`
// makes.
pub fn log_on(developer: TestClient, project_id: Str, hours: DayHours, numbers: [Int]) {
  guesses = numbers.map(question => Guess { question, option: 0 })
  _ = developer.send(Server.work.log(project_id, details_of(hours), guesses))
}

test "work is logged by the team, on one real guess for each question" with scenarios {
  play(() => {
    Cast { id, dev, carol, .. } = cast()
    _ = ask_about(dev, id, "Color?")
    log_on(dev, id, 1, [1])
    expect log_on(carol, id, 1, [1]) fails e and e.kind is :forbidden
    expect carol.send(Server.work.candidates(id)) fails e and e.kind is :forbidden
    expect log_on(dev, id, 1, []) fails e and e.message.contains("at least one guess")
    expect log_on(dev, id, 1, [1, 1]) fails e and e.message.contains("only one guess")
    expect log_on(dev, id, 1, [1, 2]) fails e and e.message == "There's no such question."
    for option in [-1, 1, 3] {
      logging = Server.work.log(id, details_of(1), [Guess { question: 1, option }])
      expect dev.send(logging) fails e and e.message.contains("never proceeded")
    }
  })
}

test "Tuesday's work can be logged from midnight in India, while it's still Monday in UTC"
    with scenarios {
  play(() => {
    Cast { id, dev, .. } = cast()
    guess = Guess { question: ask_about(dev, id, "Color?"), option: 0 }
    tuesday = WorkDetails { ..details_of(1), day: monday().plus_days(1) else never }
    wait(9h + 20m)
    expect dev.send(Server.work.log(id, tuesday, [guess])) fails e
      and e.message.contains("hasn't begun")
    wait(15m)
    expect dev.send(Server.work.log(id, tuesday, [guess])) is :at_risk
  })
}
