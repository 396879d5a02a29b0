# Notes

## Open questions
None.

## Rules that must always hold
Who may do what:
- A **voter** is anyone who is signed in. She sees the open races, with their candidates and positions, and her own answers.
- A **candidate** is someone whom a moderator has put in a race. They also see that race before it opens, and mark their own positions in it.
- A **moderator** sets up races, writes statements, names candidates and invites people. An **admin** is a moderator who also gives out roles, and makes the changes that the rules below keep from other moderators.

A race has N seats. Its **leaders** are those in place N or better. A leader with a point is a **match** if at most N candidates, counting themselves, have as many points or more, and is otherwise **tied** for the seats left. If nobody is tied, the seats left are **empty**. A voter's **result** is who matches and who is tied, in no order.

The rules:
1. A result is called settled when it has a match, nobody is tied, and no way of answering the remaining statements, single or double, could add, drop or tie a match. A skipped statement remains. It's never called so otherwise.
2. A voter is asked a statement just while some answers to the unasked ones would change her result. So she's never told "No match", or that a seat is empty, while an unasked statement could fill one.
3. A candidate's silence never counts as agreement. It earns nothing, as disagreement does.
4. However a voter answers the rest, each candidate ends between the worst and best scores that she was shown, one who is "Safe" ends as a match, and one who "can't catch up" ends neither a match nor tied.
5. Only a candidate can change their positions. They go only if the whole race is deleted.
6. Nobody else sees a voter's answers or her result, or whether she has any: no candidate, no moderator and no admin.
7. Only a voter can change her answers. They go only if she erases them, or the whole race is deleted.
8. Only a moderator changes a race, its statements or who is running in it.
9. Nobody is held to words that they didn't see: a statement's own words never change under a position or an answer, and its id is never used again. Its topic and background can, but once its race has opened, only an admin can change them.
10. "What decided it" adds up to the points in the ranking.
11. Once a race has opened, even if it's closed again, nobody but an admin can put a name on its ballot. A moderator's try saves and mails nothing.
12. A moderator can't lock a running candidate out of their account. Only an admin may disable someone who is running in any race, open or closed, and nobody may name a disabled account as a candidate.
13. A voter never gets more matches than seats, or a match who has no points. A name's spelling never wins a seat.
14. Once a race has opened, even if it's closed again, only an admin can change its seats, title or summary. That keeps all positions and answers.
15. Looking at her result so far saves nothing, and never changes what a voter is asked.
16. Her result so far names just the matches and ties that her answers so far give, and her card on the ballot names the same.
17. Undo takes back her last answer or skip, and no other.
18. Spacing alone never makes a statement or a name a different one.
19. An answer counts double only if she chose that for that statement.

## Other rules that a user would notice
- A candidate earns 1 point for each statement on which they take the voter's side, or 2 if she counts it double. She may count any number double.
- The switch that counts an answer double is off on any statement but the one for which she turned it on, however she gets there. What's saved is what it shows, so it can't be moved while her answer is on its way.
- To *catch* someone is to reach them from behind, or pass them from level. A *challenger* is anyone but a match whom the unasked statements could let catch a leader.
- While there's a challenger, the next statement is the one that best splits the front-runners. Those are the challengers with the most points, the lowest-scoring leader whom one of them could catch, and everyone level with that leader. A pair on opposite sides counts 2, and a pair with one silent counts 1. Ties go to the statement that best splits all the leaders and challengers, and then to the oldest.
- If the quiz goes on with no challenger, the next is the oldest on which someone without a point has a position. Its card says "Asked to see whether anyone matches you", or with several seats "anyone else", once someone has a point.
- Candidates with equal points share a place, and are listed by name.
- A candidate "can't catch up" if at least N leaders are ahead, and can't be caught by them. With several seats, one is "Safe" if they have a point, and fewer than N others are level or ahead or could catch them. Both labels take one rival at a time, and count skipped statements as remaining. So someone with neither label may yet be sure of a seat, or of none.
- A skipped statement is never asked again, but the voter can go back to it.
- A quiz that has stopped is "No match" if nobody has a point, "A tie" if anyone is tied, and otherwise "Settled" or "Not settled", by rule 1. With one seat, an unsettled match is called "ahead".
- While the quiz is asking, a voter who has answered a statement, and not just skipped, is offered "Show my result so far". In place of the statement, she then gets the outcome that skipping the rest would give, and "What decided it". It says "You stopped early. More answers could change this.", has her true counts, and offers "Go back to what you skipped" only if she did skip. The keys that answer do nothing.
- By rule 2, a result so far says "In progress" where skipping the rest would give "No match", and that seats are "still open" where they'd be empty.
- A result so far follows changes, including "Undo last answer". It closes if the quiz ends or she has no answer left, and when she reloads or leaves the screen, and stays closed until she looks again.
- "Keep going" takes her to the quiz's next statement. If her quiz hasn't changed while she looked, that's the one that she was reading, still counted double if it was. Looking and going on both scroll to the top of the page.
- On the ballot, a quiz that has a result so far shows its badge, headline and lines about the seats, above "N answered so far" and "Continue".
- A result is worked out afresh from today's seats, statements, candidates and positions, so a candidate's edit or an admin's can reopen a settled match.
- The order of her matches is never settled, and nor is that of the rest. With several seats, the outcome says so if she has several matches and anything is unanswered.
- With several seats, the race and its card on the ballot say "Vote for up to N". The outcome and that card name her matches in ranking order, who is tied for how many seats, and how many seats are empty.
- With several seats, "What decided it" compares any two candidates. It starts with rows N and N+1 of the ranking, or the last two if there are fewer, and choosing the one who is on the other side swaps them. With one seat, it compares the first row with any other.
- The statement on a voter's screen isn't swapped for another while she reads it, whatever anyone else does. Any change to her own answers in that race, on any device, takes her to the quiz's next statement, even one of just a side or a double. It also gives way to the result if an edit ends the quiz.
- "Undo last answer" is off while an answer or a skip from that tab is on its way, even after a reload, until the screen shows that it was saved or has failed. If the screen has yet to hear of a later one from another device, Undo is refused and she's told. A changed answer counts as her last, and one whose statement has gone doesn't count.
- A voter can change any answer, answer statements that she wasn't asked, or erase all her answers in a race.
- Two texts have the same words if they differ only in spacing. Spaces at either end are ignored, and any run of spaces, tabs, line breaks or no-break spaces inside counts as one. An edit that keeps a statement's words keeps its saved text and its place, gives no warning, and by itself needs no admin. Any other change to the text, even of a capital, is a rewording. In a topic or a background, a space is still a change.
- Rewording a statement replaces it with a new one, so its positions and answers no longer count, even if the old words come back. Changing only its topic or background keeps them, and the editor says beforehand if that needs an admin. A moderator can always add, remove and reword statements, with any topic and background.
- A race has 1 to 10 seats, and 1 unless it's given more. One that was saved before there were seats has 1.
- A race opens only with a statement, and more candidates than seats. While it's closed, voters can't see it, and their answers are kept.
- The forms for a race's title, summary and seats say that an admin will be needed once it has opened. After that, a moderator is told so in place of the form.
- A race has at most 100 statements and 30 candidates, and refuses a statement or a name with the same words as one that it has, whatever their capitals. One that was saved with such a pair keeps both, and both count. A race has to be closed before it's deleted. It stays open if its statements or candidates are removed, or it's given more seats.
- A candidate's reason is deleted when they change the position that it was for. They're asked first, and the change is refused if there's a newer reason than the one that they were asked about.
- A candidate is named by email address, and is invited if it has no account. If they have yet to accept an invitation, they're mailed a new link and the old one stops working, unless they were invited at the moderator's own rank or above. Deleting that invitation takes them out of their races.
- A candidate who is taken out of a race and put back finds their positions as they left them.
- Once a race has opened, a moderator is told that an admin is needed, in place of the form that adds a candidate. They can still take one out, or delete one's invitation, and are first warned that only an admin can put them back.
- A race that was saved before rule 11 counts as having opened if it was open at the upgrade, and otherwise from when it next opens.
- A moderator isn't offered "Disable" for someone who is running, but can enable them. A candidate whom an admin disables stays in their races.
