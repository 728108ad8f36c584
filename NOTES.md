# Notes

## Open questions about the spec
None.

## Rules that must always hold
Who may see and do what, in each project:

| | Lead | Developer | Client | Anyone else, even an admin |
|-|-|-|-|-|
| See its questions, work, discussion and people | yes | yes | yes | no |
| Comment on a question | yes | yes | yes | no |
| Ask, change a guess, withdraw a question, log work, add a guess to their own work, tick off rework | yes | yes | no | no |
| Answer a question, or change its answer | no | no | yes | no |
| Invite, promote and remove people, and change the settings | yes | no | no | no |
| Take over as a lead, while every lead is disabled | | yes | no | no |

A guess is judged by its question's latest answer. An answer that work is built on counts as one of its guesses. A guess that's added to an entry counts from then on as though it had been ticked when the entry was logged.

1. Work is safe only when every guess that it's built on is confirmed.
2. Work needs rework as soon as one of its guesses is wrong, whatever becomes of the others.
3. No entry of work disappears, and each hour that isn't deleted is counted exactly once: safe, at risk and rework add up to those hours.
4. Open questions are ranked by their hours at stake, most first.
5. Only a client gives or changes an answer, and it's saved in their name.
6. No answer is ever erased or edited: a change adds another. Once a question is answered, it never reopens, and its guess can't be changed.
7. A question's wording and the team's possible answers never change, and no guess is erased from its history.
8. Work is built only on guesses that the team really made and answers that the client really gave, and no guess is ever taken off an entry or swapped.
9. Nobody logs, corrects or deletes work in someone else's name, and only its author adds a guess to an entry.
10. Once the client has given or changed an answer, the work that was logged on that question before it can't be deleted and its hours can't change, even if they were a slip.
11. Nobody changes sides. A developer never becomes that project's client, even after leaving it.
12. Nobody gets into a project unless they started it or one of its leads invited them, and never by an invitation whose sender has been disabled.
13. Someone who isn't on a project can't see it, or tell that it exists, except by an invitation to it.
14. Nobody makes themselves a lead of a project that has an enabled one.
15. Each hour of rework has exactly one question and one cause. It's never put down to a changed answer unless the client once gave the answer that it was built on.
16. The hours that the client is shown for an answer or a change are just how the totals then move.
17. Only a change of answer takes work out of safe or out of rework, unless it's deleted.
18. Adding a guess never changes how many hours have been logged.
19. The redone hours that the client is shown for an answer or a change are just those that then go back on the list to redo.
20. No mail about a project's questions or work goes to someone who is disabled or off the project when it's sent, however long it was held up.
21. Nothing that's logged or corrected takes one person's day on a project over 24 h.

## Other rules that a user would notice
- Joining and staff's invitations refuse any address that a project's invitation does, such as one with an accent. An account that already has one still signs in.
- Anyone with an account may start a project, and is its first lead. A lead can't change their own place, so a lead is always left.
- A project's leads choose its clients, and may invite any address, even a second one of their own. An answer stands whoever gave it, and shows their address.
- An invitation goes to an email address, and is accepted by whoever has shown that it's theirs. It shows them the project's current name and who sent it. It doesn't expire with age, but lapses if its sender stops being a lead. Nobody can send more than 50 in a day, counted in UTC.
- Disabling an account ends every invitation to a project that it sent. Enabling it doesn't bring them back, and staff are told nothing about them.
- A project's People screen marks disabled accounts, and is where a developer takes over. A lead who is enabled again is still one, unless a lead changed that.
- Staff who are one of a project's developers may take it over, even if they disabled its lead themselves, and can then remove that lead. From outside the project they never can.
- If a project's whole team is disabled, nobody can manage it until staff enable one of them, since a client can't take over.
- A question has two to six possible answers, which have to look different. Spacing and invisible characters don't count as a difference, and capitals do.
- The client confirms an answer before it's saved. On the question's screen, any client can then change it to a different one, as often as needed, with a reason. That screen shows every answer in order, with its author, address, time and reason.
- Before a change, the client sees the hours that will go to rework, become safe, and go back to being at risk, and the redone hours that will go back to redo. Hours that move in opposite directions aren't netted off. It's refused if those four figures have changed since they looked, or if the answer has, even if it was changed back.
- An answer's cost gives the redone hours that it would put back, apart from the hours that go to rework, and says "No rework" only if both are 0. An open question that has redone work on it shows each answer's cost even with 0 h at stake, including one in the client's own words. A first answer is refused if any of its question's costs has changed since they looked.
- Each lead and developer who is enabled gets one mail for each change, straight away, with the old and new answers, the reason and the hours that the client saw.
- The client may write another answer, which makes every guess wrong. It gets the question's next free letter, with AA after Z, and can be chosen again later. It's refused if it only repeats an option or earlier words of a client's, even in other capitals.
- Questions with the same hours at stake are ranked oldest first.
- Work that's built on two open questions is at stake on both, so the questions' hours can add up to more than the hours at risk.
- Hours that already need rework aren't at stake on their other questions, since no answer to those can save them.
- When a guess is changed, logged work stays on the guess that it was built on.
- Work can be logged after the answer, and is sorted at once. Log work's search offers every guess and every answer that the client has given, with a question's latest answer marked and first.
- In the search for a guess, Enter picks the highlighted match, if any, and never saves the form. "Q2 A" or "Q2·A", in any capitals, finds just that guess or answer, and "Q2" finds that question's first, led by its current guess or latest answer. Both find one that's already listed above the search, and words find only the others. It shows 30 matches, and says when there are more, or none.
- An entry of work is up to 24 hours, on a day that has begun in the team's time zone, and is no more than 90 days before today there. It's built on at least one guess, and at most one for each question.
- One person's entries for a day on a project add up to 24 h at most, leaving out deleted ones. An entry or a correction that adds hours to a day and leaves it over that is refused, with the hours that the day already has. A day that an earlier release overfilled keeps its hours, and can only shrink.
- Its author can correct an entry's description and day at any time, and its hours until rule 10 applies. The 90 days apply only to a day that's changed. If the hours differ from what was first logged, everyone sees both.
- The Work screen, each rework card and the spreadsheet's last column, "Logged", give when an entry was logged, in the team's time zone. A correction doesn't change it.
- "Add a guess", in an entry's menu, offers its author what Log work does, for the questions that the entry isn't on yet, one at a time. A safe entry is offered only the client's latest answers. It's refused for a deleted entry, a withdrawn question, a question that the entry is already on, or if it would take the entry out of safe. No mail is sent.
- An added guess can move an entry's rework to its own question, if it has been wrong for longer. It brings the entry under rule 10 if the client has given or changed that question's answer since the entry was logged, even if the server's clock was set back in between. For an entry that was logged before guesses could be added, only the two times are compared.
- An added guess is marked "added later" on the Work screen, on its questions' screens and on a rework card. Pointing at the mark or pressing it shows when. The guess beside it still links to its question. In the spreadsheet it reads like "Q2 A waiting (added later)".
- A deleted entry stays on the Work screen and its questions' screens, struck out, with its hours, its guesses and when it was deleted. It counts in no figure or mail, isn't on the Rework screen, and can't be corrected, ticked off or brought back. The Work screen says how many there are, apart from the other entries, and can filter for them.
- In the spreadsheet, a deleted entry's Standing is "Deleted" and its Hours are 0. "First logged" stays.
- If the server's clock is set back, an answer or a change is dated no earlier than the last work that was logged on its question, so that rule 10 still holds.
- An entry's rework belongs to the question where its guess has been wrong for longest without a break, so the answers' rework adds up to the project's. That goes by the order in which the answers were saved, whatever the clock said. Answers from before they could be changed come first, by their times.
- Rework's cause is "changed answer" if the client once gave that guess as their answer, and otherwise "wrong guess", whenever the work was logged. The board and the Rework screen split the hours by cause, including those that are redone. Each rework card and the spreadsheet's Cause column give the question and the cause.
- The Answers screen and the board's latest answers show each question's number, latest answer and rework, ordered by that answer's time. It's marked "Changed" if it ever was, even if it was changed back.
- At the top of a question's screen, a latest answer that's a change has the color of the "Changed" mark, whatever the team guessed.
- Rework that has been ticked off as redone still counts as rework. It goes back on the list if another of its guesses turns out wrong, or a wrong one is added. Adding any other guess leaves the tick as it was.
- A change takes the tick off every entry on its question. A screen that hadn't shown the change can neither tick such an entry nor untick it.
- A question can be withdrawn only while it's open and has no work on it, apart from deleted work. It keeps its number.
- At the first 8:00 in the client's time zone after a question is asked, each client gets one mail with the open questions, ranked. There's none if nothing is still open, and no reminder after that until another question is asked. If the client's time zone is changed meanwhile, the mail moves to the next 8:00 there.
- A comment can't be edited or deleted. It shows its author's address and side, Team or Client, on the board too, and even after they've left.
- Where a question, a guess or an entry names its author, pointing at the name or pressing it shows their address. The spreadsheet has it too.
- "Guessed right" compares a question's last guess with its first answer, so such a question can still have rework.
- A time within the last minute reads "just now".
- A project's two time zones are chosen from the places in share/places.stet.
- There are no quotas on what an account or a project may save.
