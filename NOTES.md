# Notes

## Open questions
- **Should a race's title and summary need an admin too, once it has opened?** Today, no. We read "what's shown with a statement" as its topic and background. But the title is above every statement, so a moderator could still slant them all with it.

## Rules that must always hold
Who may do what:
- A **voter** is anyone who is signed in. She sees the open races, with their candidates and positions, and her own answers.
- A **candidate** is someone whom a moderator has put in a race. They also see that race before it opens, and mark their own positions in it.
- A **moderator** sets up races, writes statements, names candidates and invites people. An **admin** is a moderator who also gives out roles, and makes the changes that the rules below keep from other moderators.

The rules:
1. A match is called settled when the leader has a point, and no way of answering the remaining statements, single or double, lets anyone pass them or draw level. A skipped statement remains. It's never called so otherwise.
2. While nobody has a point, the quiz goes on as long as someone who is running has a position on an unasked statement, so "No match" is never said while one could earn a point. Once someone has a point, it stops as soon as the unasked statements can't change who leads, and no sooner.
3. A candidate's silence never counts as agreement. It earns nothing, as disagreement does.
4. However a voter answers the rest, each candidate ends between the worst and best scores that she was shown, and one who "can't catch up" never comes first, even in a tie.
5. Only a candidate can change their positions. They go only if the whole race is deleted.
6. Nobody else sees a voter's answers or her result, or whether she has any: no candidate, no moderator and no admin.
7. Only a voter can change her answers. They go only if she erases them, or the whole race is deleted.
8. Only a moderator changes a race, its statements or who is running in it.
9. Nobody is held to words that they didn't see: a statement's own words never change under a position or an answer, and its id is never used again. Its topic and background can, but once its race has opened, only an admin can change them.
10. "What decided it" adds up to the points in the ranking.
11. Once a race has opened, even if it's closed again, nobody but an admin can put a name on its ballot. A moderator's try saves and mails nothing.
12. A moderator can't lock a running candidate out of their account. Only an admin may disable someone who is running in any race, open or closed, and nobody may name a disabled account as a candidate.

## Other rules that a user would notice
- A candidate earns 1 point for each statement on which they take the voter's side, or 2 if she counts it double. She may count any number double.
- While the unasked statements could change who leads, the next is the one that best splits the front-runners, who are the leaders and their nearest challengers. A pair on opposite sides counts 2, and a pair with one silent counts 1. Ties go to the statement that best splits everyone still in reach, and then to the oldest.
- If they couldn't change it, and nobody has a point, the next is the oldest on which someone who is running has a position. Its card says "Asked to see whether anyone matches you".
- Candidates with equal points share a place, and are listed by name. Someone with no points is never called a match.
- A candidate "can't catch up" if there's a leader with whom no remaining answers could bring them level. Someone without that label can reach today's leaders, though a third candidate might pass them all.
- A skipped statement is never asked again, but the voter can go back to it. If the quiz has stopped, and answering those and the rest could let someone catch the leader, the leader is called "ahead", and not "settled".
- A result is worked out afresh from today's statements, candidates and positions, so a candidate's edit can reopen a settled match.
- Only first place is ever settled. More answers could still reorder the rest.
- The statement on a voter's screen isn't swapped for another while she reads it, whatever anyone else does. It changes when she responds, on any device, and gives way to the result if an edit ends the quiz.
- A voter can change any answer, answer statements that she wasn't asked, or erase all her answers in a race.
- Rewording a statement replaces it with a new one, so its positions and answers no longer count, even if the old words come back. Changing only its topic or background keeps them, and the editor says beforehand if that needs an admin. A moderator can always add, remove and reword statements, with any topic and background.
- A race opens only with a statement and two candidates. While it's closed, voters can't see it, and their answers are kept.
- A race has at most 100 statements and 30 candidates, and no two with the same words or name. It has to be closed before it's deleted. It stays open if its statements or candidates are removed.
- A candidate's reason is deleted when they change the position that it was for. They're asked first, and the change is refused if there's a newer reason than the one that they were asked about.
- A candidate is named by email address, and is invited if it has no account. If they have yet to accept an invitation, they're mailed a new link and the old one stops working, unless they were invited at the moderator's own rank or above. Deleting that invitation takes them out of their races.
- A candidate who is taken out of a race and put back finds their positions as they left them.
- Once a race has opened, a moderator is told that an admin is needed, in place of the form that adds a candidate. They can still take one out, or delete one's invitation, and are first warned that only an admin can put them back.
- A race that was saved before rule 11 counts as having opened if it was open at the upgrade, and otherwise from when it next opens.
- A moderator isn't offered "Disable" for someone who is running, but can enable them. A candidate whom an admin disables stays in their races.
