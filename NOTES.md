# Notes

A guess is judged by its question's latest answer. An answer that work is built on counts as one of its guesses. A guess that's added to an entry counts from then on as though it had been there when the entry was logged.

## Rules that must always hold

### The totals
1. Work is safe only when every guess that it's built on is confirmed. It needs rework as soon as one is wrong, whatever becomes of the others.
2. Only a change of answer takes work out of safe or out of rework, unless it's deleted.
3. No entry of work disappears, and each hour that isn't deleted is counted exactly once: safe, at risk and rework add up to those hours.
4. Open questions are ranked by their hours at stake, most first.
5. Each hour of rework has exactly one question and one cause. The cause is "changed answer" if the client once gave the answer that it was built on, whenever the work was logged, and otherwise "wrong guess".

### Questions and answers
6. A question's wording and the team's possible answers never change, and no guess is erased from its history.
7. Only a client gives or changes an answer, and it's saved in their name.
8. No answer is ever erased or edited: a change adds another. Once a question is answered, it never reopens, and its guess can't be changed.
9. The cost that the client is shown for an answer or a change is just what then happens: the hours that go to rework, become safe and go back to being at risk, and apart from those, the redone hours that go back on the list to redo. Hours that move in opposite directions aren't netted off.

### Work
10. Once the client has given or changed an answer, the work that was logged on that question before it can't be deleted and its hours can't change, even if they were a slip. That covers an added guess's question, and holds if the server's clock is set back. The exception is a guess that's added to an entry from before guesses could be added, where only the times are compared.
11. Work is built only on guesses that the team really made and answers that the client really gave. No guess is ever taken off an entry or swapped, even when the team changes its guess, and adding one never changes the hours.
12. Nobody logs, corrects or deletes work in someone else's name, and only its author adds a guess to an entry.
13. Nothing that's logged or corrected adds hours to one person's day on a project and leaves it over 24 h, not counting deleted work. The refusal gives the hours that the day already has. A day that an earlier release overfilled keeps its hours, and can only shrink.

### People
| In each project | Lead | Developer | Client | Anyone else, even an admin |
|-|-|-|-|-|
| See its questions, work, discussion and people | yes | yes | yes | no |
| Comment on a question | yes | yes | yes | no |
| Ask, change a guess, withdraw a question, log work, add a guess to their own work, tick off rework | yes | yes | no | no |
| Answer a question, or change its answer | no | no | yes | no |
| Invite, promote and remove people, and change the settings | yes | no | no | no |
| Take over as a lead, while every lead is disabled | | yes | no | no |

14. Nobody changes sides. A developer never becomes that project's client, even after leaving it.
15. Nobody gets into a project unless they started it or one of its leads invited them. An invitation ends for good when its sender stops being a lead or is disabled.
16. Someone who isn't on a project can't see it, or tell that it exists, except by an invitation to it.
17. Nobody makes themselves a lead of a project that has an enabled one.
18. No mail about a project's questions or work goes to someone who is disabled or off the project when it's sent, however long it was held up.

## Other rules that a user would notice

### Accounts and projects
- Joining and both kinds of invitation take only a plain email address, with no accents. An account that already has another kind can sign in.
- A project's invitation is accepted by whoever has shown that its address is theirs, and doesn't expire with age. Nobody can send more than 50 in a day, counted in UTC. Staff who disable its sender are told nothing about it.
- A lead can't change their own place, so a lead is always left.
- A project's People screen marks disabled accounts, and is where a developer takes over. A lead who is enabled again is still one, unless a lead changed that. If the whole team is disabled, nobody can manage the project until staff enable one of them.
- Staff who are one of a project's developers may take it over, even if they disabled its lead themselves, and can then remove that lead.
- A project's two time zones are chosen from the places in share/places.stet.

### Questions
- A question has two to six possible answers, which have to look different. Spacing and invisible characters don't count as a difference, and capitals do.
- Questions with the same hours at stake are ranked oldest first.
- Work on two open questions is at stake on both, so the questions' hours can add up to more than the hours at risk. Hours that already need rework aren't at stake, since no other answer can save them.
- A question can be withdrawn only while it's open and has no work on it, apart from deleted work. It keeps its number.
- A comment can't be edited or deleted. It shows its author's address and side, Team or Client, on the board too, and even after they've left.

### Answers
- The client confirms an answer before it's saved. On the question's screen, any client can then change it to a different one, as often as needed, with a reason. That screen shows every answer in order, with its author, address, time and reason.
- The client may write another answer, which makes every guess wrong. It gets the question's next free letter, with AA after Z, and can be chosen again later. It's refused if it only repeats an option or earlier words of a client's, even in other capitals.
- A cost (rule 9) says "No rework" only if it sends no hours to rework and puts none back to redo. An open question with redone work on it shows each answer's cost even with 0 h at stake, including one in the client's own words.
- A first answer is refused if any of its question's costs has changed since the client looked. A change is refused if its own cost has, or if the answer has, even if that was changed back.
- If the server's clock is set back, an answer is dated no earlier than the last work that was logged on its question.
- The Answers screen and the board's latest answers show each question's number, latest answer and rework, ordered by that answer's time. "Guessed right" compares its last guess with its first answer, so such a question can have rework.
- An answer is marked "Changed" there if it ever was, even if it was changed back. At the top of a question's screen, a latest answer that's a change has that mark's color, whatever the team guessed.

### Logging work
- An entry is built on at least one guess, and at most one for each question. Work that's logged after the answer is sorted at once.
- Its day has to have begun in the team's time zone, and be no more than 90 days before today there.
- Its author can correct its description and day at any time, and its hours until rule 10 applies. The 90 days apply only to a day that's changed. The old description and day aren't kept, but if the hours differ from what was first logged, everyone sees both.
- The Work screen, each rework card and the spreadsheet's last column, "Logged", give when an entry was first logged, in the team's time zone.
- "Add a guess", in an entry's menu, adds one at a time, for a question that the entry isn't on yet, and sends no mail. It's refused for a deleted entry or a withdrawn question. A safe entry is offered only the client's latest answers (rule 2).
- An added guess is marked "added later" on the Work screen, on its questions' screens and on a rework card. Pointing at the mark or pressing it shows when. In the spreadsheet it reads like "Q2 A waiting (added later)".
- A deleted entry stays on the Work screen and its questions' screens, struck out, with its hours, its guesses and when it was deleted. It counts in no figure or mail, isn't on the Rework screen, and can't be corrected, ticked off or brought back. The Work screen counts such entries apart, and can filter for them. In the spreadsheet its Standing is "Deleted" and its Hours are 0, beside its "First logged".

### The search for a guess
- In Log work and "Add a guess", it offers every guess and every answer that the client has given, with a question's latest answer marked and first. It shows 30 matches, and says when there are more, or none.
- "Q2 A" or "Q2·A", in any capitals, finds just that guess or answer, and "Q2" finds that question's first, led by its current guess or latest answer. Both find one that's already listed above the search, and words find only the others.
- Enter picks the highlighted match, if any, and never saves the form.

### Rework
- An entry's rework belongs to the question where its guess, even an added one, has been wrong for longest without a break. That goes by the order in which the answers were saved, whatever the clock said. Answers from before they could be changed come first, by their times.
- The board and the Rework screen split the hours by cause (rule 5). Each rework card and the spreadsheet's Cause column give the question and the cause.
- Work that's ticked off as redone still counts as rework, under its cause. It loses the tick if another of its guesses turns out wrong, if a wrong one is added, or if one of its answers is changed. Adding any other guess keeps the tick.
- A screen that hadn't shown a change of answer can neither tick nor untick the work on that question. A tick that arrives late doesn't replace a newer one.

### Mail
- At the first 8:00 in the client's time zone after a question is asked, each client gets one mail with the open questions, ranked. It lists ten, and counts the rest. There's none if nothing is still open, and no reminder until another question is asked. If the client's time zone is changed meanwhile, the mail moves to the next 8:00 there.
- Each lead and developer gets one mail for each change of answer, straight away, with the old and new answers, the reason and the cost that the client saw.

### Names and times
- Where a question, a guess or an entry names its author, pointing at the name or pressing it shows their address. The spreadsheet has it too.
- A time within the last minute reads "just now".
