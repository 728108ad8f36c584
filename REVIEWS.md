# Reviews

## 2027-01-09, after "Add a guess"
One bug, in the page. No wrong sum, lost data, leak or panic was found. Below, each question has the options A and B and is guessed as A, Bala is a developer, and Carol is the client.

### The bug: Enter in the search for a guess saves the form when nothing matches
In "Find a client's answer or an earlier guess", Enter picks the first match. With no match, it submits the form instead. That's easy to meet, since "Q2 A" and "Q1·A", which is how the app writes a guess, find nothing. Seen in Chromium, on both forms.

| Input | The right answer | What it did |
|-|-|-|
| Bala has 3 h on Q1 A, and Carol has answered Q3 with B. In Add a guess he picks Q2 A, sees that he meant Q3, types "Q3 B" in the search and presses Enter. | Q3 B is picked, or nothing happens. He was searching, and a guess can never be taken off (rule 8). | Q2 A was added for good: "Q1 A waiting; Q2 A waiting (added later)". |
| Carol has answered Q1 with A and Q2 with B. In Log work, Bala fills in 3 h, types "Q1" and Enter, which ticks Q1 A, and then "Q2 A" and Enter. | Q2 A is ticked, or nothing happens. Work on Q2 A needs rework (SPEC.md). | The 3 h were saved on Q1 A alone, as Safe. Adding Q2 A was then refused, which leaves deleting the entry and logging it again. |

### For the owner to decide
Each of these is as NOTES.md or README.md says, and could hurt someone. All were tried, and the worst comes first.

1. **Work stays safe on a forgotten guess that's wrong** (the open question in NOTES.md). Bala logs 6 h on Q1 A, and Carol confirms it. Adding Q2 A is refused, as the entry is "already safe". Carol is shown that B for Q2 costs nothing, and chooses it. The board still says 6 h safe and no rework, and Bala can neither add the guess nor delete the entry. The ticket lists no such refusal, and SPEC.md calls work safe only when all its guesses are confirmed. I'd allow it, and reword rule 17.
2. **A developer can move his own rework onto the client.** Carol answers Q2 with A, and changes it to B. Bala then logs 8 h on Q1 A, and she answers B: 8 h from wrong guesses. He adds Q2 A, and all 8 h are now from changed answers, which is the figure that the team bills. No mail is sent, and the only sign is "added later". It can't be undone.
3. **Work that was redone turns safe when the answer goes back.** Bala logs 5 h on Q1 A, Carol answers B, and he rebuilds it for B and ticks it off. Changing back to A is shown to her as no rework and 5 h becoming safe. What's built now follows B, yet nothing is on the list to redo.
4. **A lead can overrule the client, who isn't told.** The lead invites a second address of her own as a client, names it "carol", and changes Carol's answer. 3 h of rework turned safe. The answer shows the other address, but a change is mailed only to the team.
5. **Judged work can be redescribed and redated with no trace.** After Carol's answer sent 3 h to rework, Bala gave the entry another description, and moved it from January to November. Only a change of hours leaves a mark, on the screens or in the spreadsheet.

### Also noticed
- The search for a guess shows 30 matches, newest first, and doesn't say that there are more. With 127 answered questions, "Q1" offers Q127 first, and not Q1 at all. "Q1" and a space finds it.
- A question's screen and the Rework screen show every entry at once. With 10,000 entries on one question, each took 11 to 12 s to open, and a tick took 4 s. The server replied within 0.25 s.

### What was tried
- **The built server:** odd text, days, hours and page numbers; a stranger, an admin and someone who was removed; staff acting above their rank; a call repeated after a kill; 30 races of adding a guess, two clients' answers, withdrawing and deleting; a second server on the same data, and a journal cut short, which were both refused.
- **Mail:** a relay that refused one developer and deferred another. The rest got theirs at once, and the deferred mail arrived about five minutes later, after a restart.
- **Chromium:** dialogs left open while the ranking, the guess, the hours or the answer changed; drafts across projects, accounts and a changed guess; double clicks; hours typed in many ways; a phone's width; the color of a changed answer, light and dark; 1,000 open questions.
- **Scenes:** comments' order on a clock set back, and the morning mail when the server was down at eight.
- **The proofs:** in a scratch copy, `stet prove` still passed with three slips planted: a question's options listed in reverse, every ordinary account taken as disabled, and a first answer saved without checking the hours that the client saw. The committed code has none of them, but the proofs don't cover those jobs.

## 2027-01-09, a second look
Two bugs, in putting the app online and in the morning mail. No wrong sum, lost data or panic was found. The code hasn't changed since the review above, so its bug is still open. The names and questions are as they are there, and Asha is the lead.

### The bugs, worst first
1. **The app can't be put online as README.md says.**
   - Input: in a clean clone, `stet release --verify --target x86_64-linux-gnu`, which is the first step of "Putting it online". A plain `stet release` does the same.
   - The right answer: a release in out/, for `stet deploy docker` and the rest of that section.
   - What it did: it exited with 1 and left out/ empty, saying "FAILED at src/access.tests:21: a release needs each route tested, or listed as :untested". It names `account/change_password` and `team/take_over`. `stet deploy docker` then refused, as there was no release. The gate doesn't catch this, since `stet test --thorough` passes that test with a note. `stet release --no-tests` does build, and both routes refused the wrong people when I called them by hand.
2. **A morning mail that's held up still goes to a client who has been disabled, with questions that were asked afterward.** Seen in a scene. It takes a mail failure at eight, so it's rare.
   - Input: Bala asks "Color?". The relay is down from 7:50 in Carol's time zone. At 8:05 an admin disables her account, and at 8:10 Bala asks "Merger date?". The relay then comes back.
   - The right answer: no mail. She has been shut out, and couldn't see that question in the app. None goes if Asha removes her at 8:05 instead, and NOTES.md promises the same of a held-up mail about a change, for someone who is removed or disabled.
   - What it did: it mailed her both questions, with their hours and the team's guesses, including "Q2, 0 h at stake: Merger date?".

### For the owner to decide
Each of these follows NOTES.md, and could hurt someone. All were tried, and the worst comes first.

1. **A change that was shown as free can be billed afterward, for any number of hours.** Carol answers Q1 with A, and changes it to B, having seen 0 h go to rework. Bala then logs three entries of 24 h on Q1 A, all dated 1 December, before the question was asked. The board says 72 h from changed answers. No mail is sent, neither the screens nor the spreadsheet say when an entry was logged, and nothing limits one person's hours in a day.
2. **The client is told "No rework" for an answer that sends redone work back.** Bala logs 5 h on Q1 A and Q2 A, Carol answers Q1 with B, and he redoes it and ticks it off. Q2 now has 0 h at stake, and choosing B is shown to her as "No rework". She saves it, and the 5 h are to redo again. A change of answer did the same, with all three of its figures at 0.
3. **A client who joins after the first morning gets no mail about the questions that are waiting.** Four were open at eight, while the project had no client. One accepted an hour later, and had no morning mail in the next three days. A new project can easily start this way.
4. **"A", typed as the client's own answer, makes guess A wrong.** With the options Red and Blue, it was saved as a new answer, and sent the 4 h on Red to rework. She's shown that cost first, but only an option's words count as a repeat, and not its letter.

### Also noticed
- Log work takes the day 0027-01-08, which is an easy slip for 2027. A question's screen leaves out the year, and shows it as "Jan 8".
- If a teammate's new entry pushes a row onto the Work screen's next page, that row's open Correct dialog closes. What was typed is quoted in a notice.

### What was tried
- **Chromium:** five languages and time zones, with "1,5" as hours; typing and ticking before the script had come; Back with a confirmation open or a comment typed; double clicks on Redone, Withdraw and Remove answer, and ticks on a slow network; ticking and logging offline; Log work in two tabs; being removed with a tab open; the tables' sorting and odd addresses; very long words on a phone.
- **Mail, through a relay:** a lone dot, control characters, a header in a project's name, and 2,000 characters of Devanagari. Each arrived.
- **Accounts:** addresses with capitals, a plus, quotes or spaces; joining over a staff invitation; staff inviting or deleting an account that's in use; each kind of person trying to take over; another session after a change of password.
- **Not tried:** the Dockerfile and out/backup, since this copy of the toolchain lacks a part that `stet deploy docker` needs.
