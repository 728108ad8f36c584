# Working on a Guess

This is a question log for an offshore team whose client is asleep. Developers post a question, pick a guess to proceed on, and log their hours against it. The client wakes up to the open questions, ranked by the hours at stake, and sees what each answer would cost before giving it. The answers then sort the work into safe, still at risk and rework. The client can change an answer later, and the rework that follows is counted apart from that of wrong guesses.

## Try it
Start the server, and open http://127.0.0.1:8080. It prints its mail in the terminal instead of sending it, so any address will do.

    stet run

1. Press **Create an account**, enter asha@example.com with a name and a password, and press **Join**. Enter the code from the terminal, and press **Join** again.
2. Press **Start a project**, name it "Portal" with "Acme" as the client's company, and press **Start the project**. You're now its lead.
3. On the People screen that opens, enter carol@example.com, choose the part **Client**, and press **Invite**.
4. Go to **Questions**, and press **Ask a question**. Ask "Which color?" with the answers "Red" and "Green", mark Red as the one to proceed on, and press **Post the question**.
5. Press **Log work on this guess**, enter "Header" and 3 hours, and press **Log the hours**. The totals show 3 h still at risk.
6. In a private window, join as carol@example.com in the same way. Press **Accept**, and open Portal. Red says "No rework · makes 3 h safe", and Green says "Sends 3 h to rework".
7. Press **Choose** beside Green, and then **Save the answer**. In both windows, the 3 h move from Still at risk to Rework.

NOTES.md has the app's rules, and AGENTS.md tells a programmer where things are.

## What's proved
`stet prove` proves these of the hours that the server sends, whatever has been saved:
- Work is safe just when all its guesses are confirmed, and needs rework just when one is wrong. The totals count each entry once, unless it's deleted.
- The board ranks every open question by its hours at stake. The cost that's shown for an answer or a change is just how the totals would move, with just the redone hours that it would put back.
- A change of answer is saved only if the cost that the client saw is still right.
- Each entry of rework is put down to one of its wrong guesses. Its cause is "changed answer" just if the client once gave that guess as their answer.

It proves these of every change that the server saves:
- Only the client gives or changes an answer, and only the team asks, guesses and logs work, each in their own name.
- No question is reworded, and no guess, answer or entry of work is erased. An answered question never reopens, and its guess never changes.
- Work is built only on real guesses and answers, and stays on them. Only its author corrects it, deletes it or adds a guess, and an added guess never takes it out of safe.
- Work can't be deleted or have its hours changed once the client has answered one of its questions since it was logged. That holds even if the server's clock is set back, except for a guess that's added to an entry from before guesses could be added.
- Nothing adds hours to one person's day on a project and leaves it over 24 h.
- Work is never ticked off as redone for more wrong guesses than it has.
- People get onto a project only by starting it or by an enabled lead's invitation, and never change sides. Only a lead changes the settings or someone else's place.

It also proves that someone who isn't on a project gets the same refusal to each call about it, whether or not it exists. An invitation does show them its name and its sender's. No mail can read a project's questions or work for someone who is disabled or off it.

The proofs take the store's word for its tables, and sign-in's for who is calling. They end at the server's reply, and don't say that one is ever given. They don't cover rows that an earlier release saved. The privacy proof covers the calls that src/privacy.stet lists, and says nothing of timing or panics.

## What's only tested
`stet test --scripts` tests the rest, and needs Node 22.15 or later and Chromium.
- The page shows what the server sent, with the right words for each option, and its forms, searches and drafts work.
- The Work and Answers screens, the counts and the spreadsheet are right. So are which work counts as redone, the list to redo once an answer is saved, and which of several wrong guesses gets the rework. A plain model checks those figures on generated days.
- The server accepts what it should, saves what was sent, and copes with stale screens, races, lost replies and crashes. It refuses a first answer whose cost has changed, and keeps the other limits in NOTES.md.
- Each mail has the right words, and goes to the right address at the right time.
- Data from three earlier releases opens with the same figures.
- Nothing else tells an outsider about a project.
- The proved rules rely on three checks that are only tested: whether words repeat an option, whether a reason is blank, and whether an account is disabled.

Two more rules are checked on every change, but aren't proved. The address that an invitation is matched against is the account's own, and only staff set someone else's name.

## Limits
- "Safe" goes by the guesses that are on an entry. A safe entry can't be given a forgotten guess that's waiting or wrong, so it stays safe even if it really rests on that guess. That's on purpose, so that a client can rely on the word.
- The app can't tell people from accounts, so a lead could invite a second address of their own as the client. Each answer shows the address that gave it, even after that person has been removed.
- A crash while a mail is being sent can send it twice, and one that's already being handed to the relay isn't called back.
- Each screen reads its project's whole log. That took under 40 ms with 1,000 questions, 40 of them open, and 5,000 entries.
- The releases from before guesses could be added can't open what this one saves. The one from before a day had a limit may refuse it while a change's mail is waiting.

The Ask and Log work forms come back after a reload, until they're saved or canceled.
- The draft is kept only in that browser, for that account. It stays through a sign-out, and goes after six months unopened.
- If the day or the guess that Log work was opened from has changed, the form offers the draft with "Continue here".
- A guess on a question that has been withdrawn doesn't come back, and the form says so. What's typed in the search for a guess isn't kept.
- After a reload in the middle of a save, check whether it was saved before sending it again.

## Putting it online
Stet's pages are experimental. Nobody can join until mail is set up. People only see the projects that they're on, but anyone who has joined may start one.

**There are no quotas.** Anyone with an account can save enough to fill the server's memory, which stops everyone's writes. So if strangers can reach your server, have people join by invitation only: set `anyone_may_join` to false in share/joining.stet before you build it.

For a hosting service, run `stet release --verify --target x86_64-linux-gnu` and then `stet deploy docker`, which adds a Dockerfile and out/backup. Ship everything in out/, and give it these settings. `stet doc DEPLOY BACKUPS` has the rest.
- HOST=0.0.0.0 serves other machines, and PORT is 8080 by default. HOSTS lists the names that people call it by, separated by commas, such as notes.example.com or a router's nas.lan or nas.fritz.box. The server refuses any other, apart from an address or a local name such as localhost.
- STET_BEHIND_PROXY=https says that a proxy in front of it handles TLS. With no proxy, as on a local network, set it to `none`. Passwords and cookies then travel unencrypted.
- DATA is the folder that it saves in, which has to be on a disk that lasts. After the first start, set DATA_THERE=1, so that it won't start empty if that disk is missing. Back it up with `out/backup --from FOLDER --to NEW_FOLDER`, and never with cp.
- ADMIN_EMAIL and ADMIN_PASSWORD add an admin. Use an address that's yours, since its mail can reset the password. If no admin can sign in, a new address adds another. Admins and staff only look after accounts, and can't see into a project. Any admin can demote or disable another.
- SMTP is the mail relay's HOST:PORT, and SMTP_LOGIN is user:password@HOST if it needs a login. MAIL_FROM is the sender's address, and SITE_URL is where a mail's links lead.
