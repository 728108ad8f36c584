// What the scenes share. Look here before you write a helper, and move one here once a second file
// needs it. rule_helpers.tests has those for tests that run no server.
//
// `Server.FILE.NAME(…)` makes the call that the page would. A client's `send` sends it and returns
// the result, or fails as it would on the page. `post_call` returns the whole reply. A helper that
// returns an ExportCall sends nothing, so that a test can send it late, twice or as someone else.
import calls { Edit, ExportCall, Seen }
import email { Email }
import test_tabs { BrowserTab, css }
import time
import extra/data_table { Query }
import server/scenarios {
  Checkpoint, Reply, TestClient, anonymous, as_user, becomes_true, checkpoint, last_as_reply,
}
import ../share/hours { DayHours, Hours }
import ../share/joining { anyone_may_join }
import ../share/project { Part, Settings }
import ../share/standing { Choice, Guess, Standing }
import ../share/wording { Remark, Wording }
import ../share/work_details { WorkDetails }
import ./account
import ./answers { ChangePreview }
import ./board
import ./decisions
import ./invitations { Offer }
import ./people
import ./projects
import ./questions
import ./reset
import ./rework
import ./roles { Role }
import ./shown_questions { ShownQuestion }
import ./tally { Effect, Totals }
import ./team
import ./work
import ./work_log { ShownWork }

// ## Accounts

pub fn joined(name: Str) -> TestClient {
  if not anyone_may_join { return invited(name).0 }
  since = checkpoint()
  _ = post_join(name, none)
  as_user(name).with_login(post_join(name, mailed_code(name, since)))
}

pub fn post_join(name: Str, code: Text?) -> Reply {
  anonymous().post_call(Server.account.join(name, "{name}@example.com", "a-password", code))
}

// The settings in `play` add an admin, who is `signed_in("admin")`.
pub fn signed_in(name: Str) -> TestClient {
  signing_in = Server.account.sign_in("{name}@example.com", "a-password")
  as_user(name).with_login(anonymous().post_call(signing_in))
}

pub fn join_by_form(tab: BrowserTab, name: Str) {
  if not anyone_may_join {
    _ = invited(name)
    return sign_in_by_form(tab, name, "a-password")
  }

  tab.click("Create an account")
  tab.type("Email", "{name}@example.com")
  tab.type("Name", name)
  tab.type("Password", "a-password")
  since = checkpoint()
  tab.click("Join")
  tab.type("Code", mailed_code(name, since))
  tab.click("Join")
}

pub fn sign_in_by_form(tab: BrowserTab, name: Str, password: Str) {
  tab.type("Email", "{name}@example.com")
  tab.type("Password", password)
  tab.click("Sign in")
}

// Returns someone whom the admin has invited, and their account's id.
pub fn invited(name: Str, role: Role = :member) -> (TestClient, Text) {
  (admin, since) = (signed_in("admin"), checkpoint())
  admin.send(Server.people.invite(name, "{name}@example.com", role))
  anonymous().send(Server.reset.set_password(mailed_code(name, since), "a-password"))
  (signed_in(name), account_id_of(admin, name))
}

pub fn disable(name: Str) { switch_account(name, true) }
pub fn enable(name: Str) { switch_account(name, false) }

fn switch_account(name: Str, is_disabled: Bool) {
  admin = signed_in("admin")
  admin.send(Server.people.set_disabled(account_id_of(admin, name), is_disabled))
}

pub fn account_id_of(staff: TestClient, name: Str) -> Text {
  everyone = staff.send(Server.people.list())
  copy (everyone.first_where(it => it.email == "{name}@example.com") else panic("not listed")).id
}

// ## Mail

pub fn mails_to(name: Str, since: Checkpoint) -> List<Text> {
  since.outgoing_calls("MAIL {name.lower_ascii()}@example.com")
    .map(call => last_as_reply([call]).body)
}

// Returns the code in the newest mail to them, which starts with that or with a link that ends in
// it.
pub fn mailed_code(name: Str, since: Checkpoint) -> Text {
  to_them: Text = "MAIL {name.lower_ascii()}@example.com"
  expect becomes_true(20s, () => not since.outgoing_calls(to_them).is_empty())
  line = copy last_as_reply(since.outgoing_calls(to_them)).body.lines()[0]
  Text(line.cut('#').1 else line)
}

// ## A project and its people

pub fn portal() -> Settings {
  Settings { name: "Claims portal", client: "Acme", team_place: :india, client_place: :chicago }
}

// A project whose lead is Asha, with Dev as a developer and Carol as the client.
pub data Cast { id: Text, asha: TestClient, dev: TestClient, carol: TestClient }

pub fn cast() -> Cast {
  asha = joined("asha")
  id = asha.send(Server.projects.start(portal()))
  Cast {
    id,
    asha,
    dev: seated(asha, id, "dev", :developer),
    carol: seated(asha, id, "carol", :client),
  }
}

// Each question has the options A and B, and is guessed as A.
pub fn cast_with(question_count: Int) -> Cast {
  people = cast()
  wording = Wording { title: "Which?", context: "", options: ["Red", "Green"] }
  for _ in 0..question_count {
    _ = people.dev.send(Server.questions.ask(people.id, wording, a, ""))
  }

  people
}

// Four open questions, and 15 hours of work. The hours are powers of two, so each sum shows just
// which entries it counted. Q1 has 3 hours on it, Q2 has 14, Q3 has 8 and Q4 has none.
pub fn busy_cast() -> Cast {
  people = cast()
  for title in ["Color?", "Font?", "Logo?", "Icon?"] { _ = ask_about(people.dev, people.id, title) }
  log_on(people.dev, people.id, 1, [1])
  log_on(people.dev, people.id, 2, [1, 2])
  log_on(people.asha, people.id, 4, [2])
  log_on(people.asha, people.id, 8, [2, 3])
  people
}

// Has someone join, and accept the lead's invitation.
pub fn seated(lead: TestClient, project_id: Str, name: Str, part: Part) -> TestClient {
  newcomer = joined(name)
  invite(lead, project_id, name, part)
  accept_first(newcomer)
  newcomer
}

pub fn invite(lead: TestClient, project_id: Str, name: Str, part: Part) {
  address = Email.read("{name}@example.com") else panic("that's an address")
  since = checkpoint()
  lead.send(Server.invitations.send(project_id, address, part))

  // If the mail came later, a scene could take it for the one with their code to join.
  expect becomes_true(20s, () => mails_to(name, since).size == 1)
}

pub fn first_offer(invitee: TestClient) -> Seen<Offer> {
  Seen.of(invitee.send(Server.invitations.mine())[0])
}

pub fn accept_first(invitee: TestClient) {
  invitee.send(Server.invitations.accept(first_offer(invitee)))
}

pub fn id_of(asker: TestClient, project_id: Str, name: Str) -> Text {
  people = asker.send(Server.team.list(project_id)).people
  copy (people.first_where(person => person.name == name) else panic("they aren't listed")).id
}

// ## Questions and answers

// The options, by their letters.
pub const a = 0
pub const b = 1
pub const c = 2

pub fn worded(title: Str) -> Wording {
  Wording { title, context: "", options: ["Red", "Green", "Blue"] }
}

// Asks a question whose options are Red, Green and Blue, with Red as the guess.
pub fn ask_about(developer: TestClient, project_id: Str, title: Str) -> Int {
  developer.send(Server.questions.ask(project_id, worded(title), 0, ""))
}

// The call that someone who has just opened the question would make.
pub fn guessing(
  developer: TestClient,
  project_id: Str,
  number: Int,
  option: Int,
) -> ExportCall<()> {
  seen = Seen.of(as_shown(developer, project_id, number).value.guess)
  Server.questions.change_guess(project_id, number, seen, option, "")
}

pub fn as_shown(viewer: TestClient, project_id: Str, number: Int) -> Seen<ShownQuestion> {
  Seen.of(viewer.send(Server.board.story(project_id, number)).question)
}

pub fn choose(client: TestClient, project_id: Str, number: Int, option: Int) {
  client.send(
    Server.answers.give(project_id, as_shown(client, project_id, number), :option(option), "")
  )
}

// The hours that the dialog would show.
pub fn cost_of(client: TestClient, project_id: Str, number: Int, choice: Choice) -> Effect {
  question = as_shown(client, project_id, number).value
  if choice is :option(it) { question.options[it].effect } else { question.effect_of_own_words }
}

// The call that someone who has just opened the question would make.
pub fn changing(
  client: TestClient,
  project_id: Str,
  number: Int,
  choice: Choice,
  reason: Remark = "Legal says so.",
) -> ExportCall<()> {
  answer_count = as_shown(client, project_id, number).value.answers.size
  effect = cost_of(client, project_id, number, choice)
  seen = Seen.of(ChangePreview { number, answer_count, effect })
  Server.answers.change(project_id, seen, choice, reason)
}

pub fn change_to(client: TestClient, project_id: Str, number: Int, choice: Choice) {
  client.send(changing(client, project_id, number, choice))
}

// ## Work

// Scenes start on this day.
pub fn monday() -> time.Date { time.Date.of(2027, 3, 1) else panic("that's a date") }

// Its description is such as "Task of 2.5".
pub fn details_of(amount: DayHours, days_ago: Int = 0) -> WorkDetails {
  WorkDetails {
    summary: "Task of {hours.text(amount).cut(' ').0}",
    day: monday().plus_days(-days_ago) else panic("that's a date"),
    hours: amount,
  }
}

// Work on the same option of each of these questions. A is the guess that `ask_about` makes.
pub fn logging(
  project_id: Str,
  details: WorkDetails,
  numbers: [Int],
  option: Int = a,
) -> ExportCall<Standing> {
  Server.work.log(project_id, details, numbers.map(question => Guess { question, option }))
}

pub fn log_on(
  developer: TestClient,
  project_id: Str,
  hours: DayHours,
  numbers: [Int],
  option: Int = a,
) {
  _ = developer.send(logging(project_id, details_of(hours), numbers, option: option))
}

pub fn newest_entry(viewer: TestClient, project_id: Str) -> ShownWork {
  copy viewer.send(Server.work_log.search(project_id, Query {})).page.rows[0]
}

pub fn correcting(
  project_id: Str,
  entry: ShownWork,
  details: WorkDetails,
) -> ExportCall<WorkDetails> {
  Server.work.correct(project_id, entry.id, Edit.of(entry.details, details))
}

pub fn deleting(project_id: Str, entry: ShownWork) -> ExportCall<()> {
  Server.work.delete(project_id, entry.id, Seen.of(entry.details))
}

pub fn adding(
  project_id: Str,
  entry: ShownWork,
  question: Int,
  option: Int,
) -> ExportCall<Standing> {
  Server.work.add_guess(project_id, entry.id, Guess { question, option })
}

// Ticks an entry off as redone, from a screen that showed it with that many wrong guesses and
// changes of answer. With no wrong guesses, it takes the tick away.
pub fn ticking(
  project_id: Str,
  entry_id: Str,
  wrong_guesses: Int = 1,
  changes: Int = 0,
) -> ExportCall<()> {
  Server.rework.set_redone(entry_id, project_id, wrong_guesses, changes)
}

// Dev ticks the newest entry off, for one wrong guess.
pub fn tick_off(people: Cast) {
  people.dev.send(ticking(people.id, newest_entry(people.dev, people.id).id))
}

// Dev can neither change the newest entry's hours nor delete it.
pub fn expect_on_record(people: Cast) {
  entry = newest_entry(people.dev, people.id)
  correction = correcting(people.id, entry, details_of(9))
  expect people.dev.send(correction) fails e and e.message.contains("on the record")
  expect people.dev.send(deleting(people.id, entry)) fails e and e.message.contains("on the record")
}

// ## Reading the figures back

pub fn totals_of(viewer: TestClient, project_id: Str) -> Totals {
  viewer.send(Server.board.get(project_id)).totals
}

pub fn ranking(people: Cast) -> List<(Int, Hours)> {
  people.carol.send(Server.board.get(people.id)).open
    .map(it => (it.question.number, it.question.at_stake))
}

pub fn rework_by_question(people: Cast) -> List<Hours> {
  people.carol.send(Server.decisions.list(people.id)).sorted_by(it => it.number).map(it => it.lost)
}

// The heading comes first, and the quotes are left out.
pub fn sheet_lines(viewer: TestClient, project_id: Str) -> List<Text> {
  viewer.get("/projects/{project_id}/work.csv").body.lines().map(line => line.replace("\"", ""))
}

// The spreadsheet's Cause column, with the newest entry first.
pub fn causes(people: Cast) -> List<Text> {
  sheet_lines(people.carol, people.id)[1..].map(line => Text(line.split(',').list()[9]))
}

// ## The page

// Safe, at risk and rework.
pub fn figures(tab: BrowserTab) -> List<Text> { tab.texts(css(".totals .figure")) }

pub fn open_add_guess(people: Cast, summary: Str) -> BrowserTab {
  tab = people.dev.open_tab("/projects/{people.id}/work")
  tab.click("Change {summary}")
  tab.click("Add a guess")
  tab
}
