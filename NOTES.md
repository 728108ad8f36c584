# Notes

## Open questions about the spec
- **May staff take over a project whose lead they disabled themselves?** Today they can if they're one of its developers, and can then remove that lead. From outside the project they never can.
- **What becomes of a project whose whole team is disabled?** Today nobody can manage it until staff enable one of them, since a client can't take over.

## Rules that must always hold
Who may see and do what, in each project:

| | Lead | Developer | Client | Anyone else, even an admin |
|-|-|-|-|-|
| See its questions, work, discussion and people | yes | yes | yes | no |
| Comment on a question | yes | yes | yes | no |
| Ask, change a guess, withdraw a question, log work, tick off rework | yes | yes | no | no |
| Answer a question | no | no | yes | no |
| Invite, promote and remove people, and change the settings | yes | no | no | no |
| Take over as a lead, while every lead is disabled | | yes | no | no |

1. Work is safe only when every guess that it's built on is confirmed.
2. Work needs rework as soon as one of its guesses is wrong, whatever becomes of the others.
3. No entry of work disappears, and each hour that isn't deleted is counted exactly once: safe, at risk and rework add up to those hours.
4. Open questions are ranked by their hours at stake, most first.
5. Only the client can answer, and the answer is saved in their name.
6. Once the answer is saved, neither it nor the guess can be changed.
7. A question's wording and possible answers never change, and no guess is erased from its history.
8. Work is built only on guesses that the team really made, and is never moved to other guesses.
9. Nobody logs, corrects or deletes work in someone else's name.
10. Once the client has answered a question that work was waiting on, the work can't be deleted and its hours can't change, even if they were a slip.
11. Nobody changes sides. A developer never becomes that project's client, even after leaving it.
12. Nobody gets into a project unless they started it or one of its leads invited them, and never by an invitation whose sender has been disabled.
13. Someone who isn't on a project can't see it, or tell that it exists, except by an invitation to it.
14. Nobody makes themselves a lead of a project that has an enabled one.

## Other rules that a user would notice
- Joining and staff's invitations refuse any address that a project's invitation does, such as one with an accent. An account that already has one still signs in.
- Anyone with an account may start a project, and is its first lead. A lead can't change their own place, so a lead is always left.
- A project's leads choose its clients, and may invite any address, even a second one of their own. An answer stands whoever gave it, and shows their address.
- An invitation goes to an email address, and is accepted by whoever has shown that it's theirs. It shows them the project's current name and who sent it. It doesn't expire with age, but lapses if its sender stops being a lead. Nobody can send more than 50 in a day, counted in UTC.
- Disabling an account ends every invitation to a project that it sent. Enabling it doesn't bring them back, and staff are told nothing about them.
- A project's People screen marks disabled accounts, and is where a developer takes over. A lead who is enabled again is still one, unless a lead changed that.
- A question has two to six possible answers, which have to look different. Spacing and invisible characters don't count as a difference, and capitals do.
- The client confirms an answer before it's saved, and can't take it back. A change of mind is a new question.
- The client may write another answer, which makes every guess wrong. It's refused if it only repeats an option, even in other capitals.
- Questions with the same hours at stake are ranked oldest first.
- Work that's built on two open questions is at stake on both, so the questions' hours can add up to more than the hours at risk.
- Hours that already need rework aren't at stake on their other questions, since no answer can save them.
- When a guess is changed, logged work stays on the guess that it was built on.
- Work can be logged after the answer, and is sorted at once.
- An entry of work is up to 24 hours, on a day that has begun in the team's time zone. It's built on at least one guess, and at most one for each question.
- Its author can correct an entry's description and day at any time, and its hours until rule 10 applies. If the hours differ from what was first logged, everyone sees both.
- A deleted entry stays on the Work screen and its questions' screens, struck out, with its hours, its guesses and when it was deleted. It counts in no figure or mail, isn't on the Rework screen, and can't be corrected, ticked off or brought back. The Work screen says how many there are, apart from the other entries, and can filter for them.
- In the spreadsheet, a deleted entry's Standing is "Deleted" and its Hours are 0. "First logged" stays.
- If the server's clock is set back, an answer is dated no earlier than the last work that was logged on its question, so that rule 10 still holds.
- Work with several wrong guesses is shown as the rework of the one that was answered first, so the answers' rework adds up to the project's.
- Rework that has been ticked off as redone still counts as rework. It goes back on the list if another of its guesses turns out wrong.
- A question can be withdrawn only while it's open and has no work on it, apart from deleted work. It keeps its number.
- At the first 8:00 in the client's time zone after a question is asked, each client gets one mail with the open questions, ranked. There's none if nothing is still open, and no reminder after that until another question is asked. If the client's time zone is changed meanwhile, the mail moves to the next 8:00 there.
- A comment can't be edited or deleted. It shows its author's address and side, Team or Client, on the board too, and even after they've left.
- Where a question, a guess or an entry names its author, pointing at the name or pressing it shows their address. The spreadsheet's last column has it too.
- "Guessed right" is about a question's last guess. Hours that were built on an earlier one still need rework.
- A project's two time zones are chosen from the places in share/places.stet.
- There are no quotas on what an account or a project may save.
