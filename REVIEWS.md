# Reviews

## 2027-01-09, after "Add a guess"
One bug, in the page. No wrong sum, lost data, leak or panic was found. Below, each question has the options A and B and is guessed as A, Bala is a developer, and Carol is the client.

### The bug: Enter in the search for a guess saves the form when nothing matches
In "Find a client's answer or an earlier guess", Enter picks the first match. With no match, it submits the form instead. That's easy to meet, since "Q2 A" and "Q1·A", which is how the app writes a guess, find nothing. Seen in Chromium, on both forms.

| Input | The right answer | What it did |
|-|-|-|
| Bala has 3 h on Q1 A, and Carol has answered Q3 with B. In Add a guess he picks Q2 A, sees that he meant Q3, types "Q3 B" in the search and presses Enter. | Q3 B is picked, or nothing happens. He was searching, and a guess can never be taken off (rule 8). | Q2 A was added for good: "Q1 A waiting; Q2 A waiting (added later)". |
| Carol has answered Q1 with A and Q2 with B. In Log work, Bala fills in 3 h, types "Q1" and Enter, which ticks Q1 A, and then "Q2 A" and Enter. | Q2 A is ticked, or nothing happens. Work on Q2 A needs rework (SPEC.md). | The 3 h were saved on Q1 A alone, as Safe. Adding Q2 A was then refused, which leaves deleting the entry and logging it again. |

### For the owner to decide
Each of these is as NOTES.md or README.md says, and could hurt someone. All were tried, and the worst comes first.

1. **Work stays safe on a forgotten guess that's wrong** (the open question in NOTES.md). Bala logs 6 h on Q1 A, and Carol confirms it. Adding Q2 A is refused, as the entry is "already safe". Carol is shown that B for Q2 costs nothing, and chooses it. The board still says 6 h safe and no rework, and Bala can neither add the guess nor delete the entry. The ticket lists no such refusal, and SPEC.md calls work safe only when all its guesses are confirmed. I'd allow it, and reword rule 17.
2. **A developer can move his own rework onto the client.** Carol answers Q2 with A, and changes it to B. Bala then logs 8 h on Q1 A, and she answers B: 8 h from wrong guesses. He adds Q2 A, and all 8 h are now from changed answers, which is the figure that the team bills. No mail is sent, and the only sign is "added later". It can't be undone.
3. **Work that was redone turns safe when the answer goes back.** Bala logs 5 h on Q1 A, Carol answers B, and he rebuilds it for B and ticks it off. Changing back to A is shown to her as no rework and 5 h becoming safe. What's built now follows B, yet nothing is on the list to redo.
4. **A lead can overrule the client, who isn't told.** The lead invites a second address of her own as a client, names it "carol", and changes Carol's answer. 3 h of rework turned safe. The answer shows the other address, but a change is mailed only to the team.
5. **Judged work can be redescribed and redated with no trace.** After Carol's answer sent 3 h to rework, Bala gave the entry another description, and moved it from January to November. Only a change of hours leaves a mark, on the screens or in the spreadsheet.

### Also noticed
- The search for a guess shows 30 matches, newest first, and doesn't say that there are more. With 127 answered questions, "Q1" offers Q127 first, and not Q1 at all. "Q1" and a space finds it.
- A question's screen and the Rework screen show every entry at once. With 10,000 entries on one question, each took 11 to 12 s to open, and a tick took 4 s. The server replied within 0.25 s.

### What was tried
- **The built server:** odd text, days, hours and page numbers; a stranger, an admin and someone who was removed; staff acting above their rank; a call repeated after a kill; 30 races of adding a guess, two clients' answers, withdrawing and deleting; a second server on the same data, and a journal cut short, which were both refused.
- **Mail:** a relay that refused one developer and deferred another. The rest got theirs at once, and the deferred mail arrived about five minutes later, after a restart.
- **Chromium:** dialogs left open while the ranking, the guess, the hours or the answer changed; drafts across projects, accounts and a changed guess; double clicks; hours typed in many ways; a phone's width; the color of a changed answer, light and dark; 1,000 open questions.
- **Scenes:** comments' order on a clock set back, and the morning mail when the server was down at eight.
- **The proofs:** in a scratch copy, `stet prove` still passed with three slips planted: a question's options listed in reverse, every ordinary account taken as disabled, and a first answer saved without checking the hours that the client saw. The committed code has none of them, but the proofs don't cover those jobs.
