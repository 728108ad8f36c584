# Working on a Guess

A question log for an offshore team whose client is asleep. Developers post a question, pick a guess to proceed on, and log their hours against the guesses that the work is built on. They can add a forgotten guess to an entry later. The client wakes up to the open questions, ranked by the hours at stake, and sees what each answer would cost before giving it. Each answer then sorts the work into safe, still at risk and rework. The client can change an answer later, having seen what that costs, and the rework that follows is counted apart from that of wrong guesses.

    stet run --watch    # serves it at http://127.0.0.1:8081, and prints the mail that it would send
    stet test           # needs Node 22.15 or later, and Chromium
    stet prove

Create an account with the code that's printed, start a project, and invite a second address as its client. Anyone can join, unless share/joining.stet says otherwise, but people only see the projects that they're on. NOTES.md has the rules, and what we decided where the brief was silent.

## What's proved
About the sums, for any work and any answers (share/standing.stet and src/tally.stet):
- Work is safe just when all its guesses are confirmed, and needs rework just when one is wrong. Once it's safe or rework, a first answer to another question leaves it so.
- Each hour is in one of the three totals, and only once.
- A question's hours at stake are those at risk that are built on it, and the ranking puts the most first.
- When an answer or a change is said to make some hours safe, put some back at risk or send some to rework, just those hours then move to those totals, and leave the ones that they were in.

"Safe" goes by the guesses that are on the entry. Once an entry is safe, a forgotten guess that's waiting or wrong can't be added, so the entry stays safe even if it really rests on that guess. That's on purpose, so that a client can rely on "safe" (rule 17 in NOTES.md).

About the figures that the server sends, whatever has been saved (src/logbook_specs.stet, and the claims on the queries):
- The totals on a project's board and on its card count each of its saved entries once, and nothing else. Deleted work counts in none of these figures, and an added guess counts like any other.
- The board ranks each open question once. There and on a question's own screen, the hours at stake, the hours on each option and the cost of each answer are what all the project's saved work comes to. That each option is shown with the right words is only tested.
- The redone hours in an answer's or a change's cost are those of the entries that are ticked off now, and that would be on the list to redo with that answer. Saving the answer and reading the list back is only tested.
- The Rework screen's hours to redo and redone add up to the board's rework.
- Each entry that's rework is put down to one of its wrong guesses, and no other entry is put down to any. When several are wrong, which one is picked is only tested.
- Rework's cause is "changed answer" just if the client once gave that guess as their answer. On the board and the Rework screen, each cause has just its own entries' hours, and the two add up to the rework.
- A change of answer is saved only if the cost that the client saw is still right for the option that's saved, and the question has had no answer since they looked (src/answers.stet). That a first answer is refused when its cost has changed is only tested.

About every change that the server can save (`State.rules` in src/state.stet):
- Only a project's client gives or changes an answer, in their own name. It's one of the options, or words that don't repeat one. A change is to a different answer, and has a reason.
- No answer is erased or edited, and each is numbered after all the project's earlier ones. An answered question never reopens, and its guess never changes.
- Only the team asks, guesses and logs work, each in their own name and with the time when they did it. No question is reworded, no guess is erased, and no question is withdrawn while it has work that isn't deleted.
- Work is built on guesses that were really made or answers that were really given, at most one for each question. None is ever taken off or swapped.
- Nothing adds hours to one person's day on a project and leaves it over 24 h, not counting deleted work. A day that an earlier release overfilled can stay so, but never grows.
- Only its author adds a guess to an entry, one at a time, and each records when. It's never added to a deleted entry, or for a withdrawn question. Adding one changes no hours, and never takes work out of safe.
- No entry of work disappears, and each keeps a record of the hours that it was first logged with. A deleted one records when, and never changes again.
- Only its author corrects or deletes work. Nobody deletes it or changes its hours if the client has given or changed an answer to one of its questions since it was logged. Its description and its day can still change, and the old ones aren't kept.
- That rule covers an added guess's question too, and holds even if the server's clock was set back. There's one exception: if an entry is from the releases before guesses could be added, an answer that came before its guess was added is judged by the clock alone.
- Work is never ticked off as redone for more wrong guesses than it has at the time, and the tick records how many changes of answer came before it. A tick that arrives late doesn't replace a newer one.
- An account gets onto a project only by starting it, as its lead, or by a lead's invitation, and never changes sides there. Only a lead invites, changes someone else's place or changes the settings.
- An invitation lets nobody in while its sender is disabled, and disabling an account leaves none that it sent.
- Nobody on a project changes their own place, except a developer who becomes a lead while it has no enabled one.

These rules rely on three checks that are only tested: whether words repeat an option, whether a reason is blank (both in src/likeness.stet), and whether an account is disabled (src/account.stet).

About someone who isn't on a project, or no longer is (src/privacy.stet):
- Each call about that project gets one fixed refusal, whatever has been saved and whether or not the project exists. Without an invitation, accepting or declining one gets a fixed reply too.
- Their list of projects has only those that they're on, and their invitations are only those to their own address. An invitation does show them the project's name and its sender's.

The compiler also checks that, apart from the rules, saved questions, work and comments can only be opened for someone who is on their project. For a mail, it's proved that they aren't disabled either (src/access.stet). That the mail is written afresh at each try, and goes to that person's address, is only tested. One that's already being handed to the relay isn't called back.

**Where the proofs stop.** They take the store's word for its tables, and sign-in's for who is calling. The claims about figures end at a query's reply, and don't say that it's ever given. The rules are about this build's changes, and not about rows that were saved earlier. The privacy proof covers the calls that are listed in its file, and says nothing of timing or panics.

## What's only tested
- The other figures: the Answers screen and the board's latest answers, which work counts as redone, that a change unticks it and that an added guess does only if it's wrong, the marks on added guesses, the times of logging, the Work screen's search and order, the counts beside the links, the spreadsheet and the mail. A plain model (src/model.tests) checks the board, the counts, the Work, Rework and Answers screens' queries and the spreadsheet, on generated days of logging, correcting, adding guesses, deleting, ticking off, guessing, withdrawing, answering, changing answers and restarting.
- That each enabled lead and developer gets one mail for a change, and that adding a guess sends none. A crash while a mail is being sent can send it twice.
- That data from the releases before answers could be changed, before guesses could be added and before a day had a limit opens with the same figures, and nothing marked as added (test/earlier_data.py). The first two can't open what this one saves, and the third may refuse it while a change's mail is waiting.
- That the morning mail goes at eight in the client's time zone, and is quick to write even with 40,000 open questions.
- That the client's own words are shown under the letter that work on them has.
- Authors' addresses and sides, which addresses may join, and that a start ends the invitations of accounts that an earlier release disabled.
- That the page shows what the server sent. Page tests read back the figures.
- What the search for a guess finds, that Enter there never saves, and that a safe entry is offered only what it can take.
- That the server accepts what it should, saves what was sent, and copes with stale screens, races, lost replies and crashes.
- That nothing else tells an outsider about a project, such as the replies about a project of their own, or a call that's added later. src/access.tests plays scenes with and without the secret, and compares the replies.
- That the access test reaches every route, which a release needs (test/routes_reached.sh). slow/release.sh makes a release from a clean copy.
- The limits in NOTES.md on which days may be logged, on repeated options and on invitations per day.

Two rules are checked on every change, but aren't proved: the address that an invitation is matched against is the account's own, and only staff set someone else's name.

The app can't tell people from accounts, so a lead could invite a second address of their own as the client. Each answer shows the address that gave it, even after that account has been removed. Each screen reads its project's whole log, which took under 40 ms with 1,000 questions, 40 of them open, 200 changes of answer, 5,000 entries and about 1,200 added guesses (test/large_project.py).

## After a reload
Ask and Log work come back as they were left, until they're saved or canceled. That's tested, and has these limits:
- The draft is kept only in that browser, for that account. It stays through a sign-out, and goes after six months unopened.
- If Log work would now start differently, because the day or the guess that it was opened from has changed, the form says that there's a draft, and "Continue here" brings it back.
- A tick on a question that has been withdrawn can't come back, and the form says so. What's typed in the search for another guess isn't kept.
- After a reload in the middle of a save, check whether it was saved before sending it again.

## Finding your way
- src/ is the server. Start with records.stet and state.stet for the data, access.stet for who may do what, tally.stet for the sums, and logbook.stet for whose rework it is.
- site/src/ is the page, with a file for each screen. share/ has what both sides use.
- The page uses Stet's look, data table, dialogs, menus, toasts, tooltips and combobox. It leaves out `MultiSelect` for ticking guesses, since a chip has no room for a question and its guess, and `tabs`, since each section has an address of its own. It wraps `RelativeTime`, to say "just now" where that says "now".

## Putting it online
Stet's pages are experimental. Nobody can join until mail is set up.

**There are no quotas.** Anyone with an account can save enough to fill the server's memory, which stops everyone's writes. So if strangers can reach your server, have people join by invitation only: set `anyone_may_join` to false in share/joining.stet before you build it.

For a hosting service, run `stet release --verify --target x86_64-linux-gnu` and then `stet deploy docker`, which adds a Dockerfile and out/backup. Ship everything in out/, and give it these settings. `stet doc DEPLOY BACKUPS` has the rest.
- HOST=0.0.0.0 serves other machines, and PORT is 8080 by default. HOSTS lists the names that people call it by, separated by commas, such as notes.example.com or a router's nas.lan or nas.fritz.box. The server refuses any other, apart from an address or a local name such as localhost.
- STET_BEHIND_PROXY=https says that a proxy in front of it handles TLS. With no proxy, as on a local network, set it to `none`. Passwords and cookies then travel unencrypted.
- DATA is the folder that it saves in, which has to be on a disk that lasts. After the first start, set DATA_THERE=1, so that it won't start empty if that disk is missing. Back it up with `out/backup --from FOLDER --to NEW_FOLDER`, and never with cp.
- ADMIN_EMAIL and ADMIN_PASSWORD add an admin. Use an address that's yours, since its mail can reset the password. If no admin can sign in, a new address adds another. Admins and staff only look after accounts, and can't see into a project. Any admin can demote or disable another.
- SMTP is the mail relay's HOST:PORT, and SMTP_LOGIN is user:password@HOST if it needs a login. MAIL_FROM is the sender's address, and SITE_URL is where a mail's links lead.
