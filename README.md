# Working on a Guess

A question log for an offshore team whose client is asleep. Developers post a question, pick a guess to proceed on, and log their hours against the guesses that the work is built on. The client wakes up to the open questions, ranked by the hours at stake, and sees what each answer would cost before giving it. Each answer then sorts the work into safe, still at risk and rework.

    stet run --watch    # serves it at http://127.0.0.1:8081, and prints the mail that it would send
    stet test           # needs Node 22.15 or later, and Chromium
    stet prove

Create an account with the code that's printed, start a project, and invite a second address as its client. Anyone can join, unless share/joining.stet says otherwise, but people only see the projects that they're on. NOTES.md has the rules, and what we decided where the brief was silent.

## What's proved
About the sums, for any work and any answers (share/standing.stet and src/tally.stet):
- Work is safe just when all its guesses are confirmed, and needs rework just when one is wrong. Further answers never change either.
- Each hour is in one of the three totals, and only once.
- A question's hours at stake are those at risk that are built on it, and the ranking puts the most first.
- The hours that an answer is said to make safe, or to send to rework, are just how the totals then move.

About every change that the server can save (`State.rules` in src/state.stet):
- Only a project's client answers, in their own name. After that, neither the answer nor the guess changes.
- Only the team asks, guesses and logs work, each in their own name. No question is reworded and no guess is erased.
- Work stays on the guesses that it was logged on. Only its author corrects or deletes it, and nobody deletes it once a question that it was waiting on has been answered.
- An account gets onto a project only by starting it or by a lead's invitation, and never changes sides there.

The compiler also checks that, apart from those rules, saved questions, work and comments can only be opened for someone who is on their project.

## What's only tested
- That the sums are given the right work and questions, and that the screens, the mail and the spreadsheet show their results. A plain model checks the board on generated days, and page tests read back the figures.
- That the server accepts what it should, saves what was sent, and copes with stale screens, races, lost replies and crashes.
- That no reply tells an outsider anything about a project.
- Two rules are checked on every change, but aren't proved: a question that has work on it isn't withdrawn, and the address that an invitation is matched against is the account's own.

The app can't tell people from accounts, so a lead could invite a second address of their own as the client. Everyone on a project can see the client's address. Each screen reads its project's whole log, which took under 30 ms with 1,000 questions and 5,000 entries (test/large_project.py).

## Finding your way
- src/ is the server. Start with records.stet and state.stet for the data, access.stet for who may do what, and tally.stet for the sums.
- site/src/ is the page, with a file for each screen. share/ has what both sides use.
- The page uses Stet's look, data table, dialogs, menus, toasts, tooltips and combobox. It leaves out `MultiSelect` for ticking guesses, since a chip has no room for a question and its guess, and `tabs`, since each section has an address of its own.

## Putting it online
Stet's pages are experimental. Nobody can join until mail is set up.

For a hosting service, run `stet release --verify --target x86_64-linux-gnu` and then `stet deploy docker`, which adds a Dockerfile and out/backup. Ship everything in out/, and give it these settings. `stet doc DEPLOY BACKUPS` has the rest.
- HOST=0.0.0.0 serves other machines, and PORT is 8080 by default. HOSTS lists the names that people call it by, separated by commas, such as notes.example.com or a router's nas.lan or nas.fritz.box. The server refuses any other, apart from an address or a local name such as localhost.
- STET_BEHIND_PROXY=https says that a proxy in front of it handles TLS. With no proxy, as on a local network, set it to `none`. Passwords and cookies then travel unencrypted.
- DATA is the folder that it saves in, which has to be on a disk that lasts. After the first start, set DATA_THERE=1, so that it won't start empty if that disk is missing. Back it up with `out/backup --from FOLDER --to NEW_FOLDER`, and never with cp.
- ADMIN_EMAIL and ADMIN_PASSWORD add an admin. Use an address that's yours, since its mail can reset the password. If no admin can sign in, a new address adds another. Admins and staff only look after accounts, and can't see into a project. Any admin can demote or disable another.
- SMTP is the mail relay's HOST:PORT, and SMTP_LOGIN is user:password@HOST if it needs a login. MAIL_FROM is the sender's address, and SITE_URL is where a mail's links lead.
