# Notes

## Open questions
None.

## Rules that must always hold
Who may do what:
- A **voter** is anyone who is signed in. She sees the open races, with their candidates and positions, and her own answers.
- A **candidate** is someone whom a moderator has put in a race. They also see that race before it opens, and mark their own positions in it.
- A **moderator** sets up races, writes statements, names candidates and invites people. An **admin** is a moderator who also gives out roles, and makes the changes that the rules below keep from other moderators.

A race has N seats. Its **leaders** are those in place N or better. A leader with a point is a **match** if at most N candidates, counting themselves, have as many points or more, and is otherwise **tied** for the seats left. If nobody is tied, the seats left are **empty**. A voter's **result** is who matches and who is tied, in no order.

Each numbered rule must always hold. The lines under one are its details, which a ticket may change.

1. A result is called settled when it has a match, nobody is tied, and no way of answering the remaining statements, single or double, could add, drop or tie a match. A skipped statement remains. It's never called so otherwise.
2. A voter is asked a statement just while some answers to the unasked ones would change her result. So she's never told "No match", or that a seat is empty, while an unasked statement could fill one.
3. A candidate's silence never counts as agreement. It earns nothing, as disagreement does.
4. A voter never gets more matches than seats, or a match who has no points. A name's spelling never wins a seat.
5. However a voter answers the rest, each candidate ends between the worst and best scores that she was shown, one who is "Safe" ends as a match, and one who "can't catch up" ends neither a match nor tied.
6. "What decided it" adds up to the points in the ranking.
7. Only a candidate can change their positions, and only a voter her answers. Those go only if their owner takes them back, or the whole race is deleted.
8. Nobody else sees a voter's answers or her result, or whether she has any: no candidate, no moderator and no admin.
9. Nobody is held to words that they didn't see: a statement's own words never change under a position or an answer, and its id is never used again.
   - Rewording a statement replaces it with a new one, so its positions and answers no longer count, even if the old words come back.
10. Only a moderator changes a race, its statements or who is running in it.
11. Once a race has opened, even if it's closed again, only an admin can put a name on its ballot, change its seats, title or summary, or change just a statement's topic or background. That keeps all positions and answers. A moderator's try saves and mails nothing.
    - The forms for a race's details say beforehand that an admin will be needed, and a statement's editor says so when one is. In an opened race, a moderator is told so in place of the forms that edit its details and add a candidate.
    - A moderator can add or reword a statement with any topic and background. Before they take a candidate out or delete one's invitation, they're warned that only an admin can put them back.
12. A moderator can't lock a running candidate out of their account. Only an admin may disable someone who is running in any race, open or closed, and nobody may name a disabled account as a candidate.
    - A moderator isn't offered "Disable" for someone who is running, but can enable them. A candidate whom an admin disables stays in their races.
13. Her result so far names just the matches and ties that her answers so far give, and her card on the ballot names the same.
    - "Show my result so far" puts it, and "What decided it", in place of the statement, and the keys that answer do nothing. It says "You stopped early. More answers could change this.", has her true counts, and offers "Go back to what you skipped" only if she did skip.
    - By rule 2, it says "In progress" where skipping the rest would give "No match", and that seats are "still open" where they'd be empty.
    - It follows changes, including "Undo last answer". It closes if the quiz ends or she has no answer left, and when she reloads or leaves the screen, and stays closed until she looks again.
    - Her card on the ballot has its badge, headline and lines about the seats, above "N answered so far" and "Continue".
14. Looking at her result so far saves nothing. If her quiz is as it was when she looked, "Keep going" gives her back the statement that she was reading, still counted double if it was. Otherwise it gives her the quiz's next statement afresh.
    - Looking and going on both scroll to the top of the page.
15. Undo takes back her last answer or skip, and no other.
    - The button is off while an answer or a skip from that tab is on its way, even after a reload, until the screen shows that it was saved or has failed. If the screen has yet to hear of a later one from another device, Undo is refused and she's told.
16. Spacing alone never makes a statement or a name a different one.
    - Spaces at either end are ignored, and any run of spaces, tabs, line breaks or no-break spaces inside counts as one. In a topic or a background, a space is a change like any other.
    - An edit that changes only the spacing keeps the statement's place, gives no warning, and needs no admin. Any other change to the text, even of a capital, is a rewording.
    - A race refuses a statement or a name with the same words as one that it has, whatever their capitals.
17. An answer counts double only if she chose that for that statement.
    - The switch is off on any statement but the one for which she turned it on, however she gets there. What's saved is what it shows, so it can't be moved while her answer is on its way.

## Other rules that a user would notice
What she's asked:
- To *catch* someone is to reach them from behind, or pass them from level. A *challenger* is anyone but a match whom the unasked statements could let catch a leader.
- While there's a challenger, the next statement is the one that best splits the front-runners. Those are the challengers with the most points, the lowest-scoring leader whom one of them could catch, and everyone level with that leader. A pair on opposite sides counts 2, and a pair with one silent counts 1. Ties go to the statement that best splits all the leaders and challengers, and then to the oldest.
- If the quiz goes on with no challenger, the card says "Asked to see whether anyone matches you", or with several seats "anyone else", once someone has a point.
- The statement on a voter's screen isn't swapped for another while she reads it, whatever anyone else does. Any change to her own answers in that race, on any device, takes her to the quiz's next statement, even one of just a side or a double. It also gives way to the result if an edit ends the quiz.
- A skipped statement is never asked again, but the voter can go back to it. She can also change any answer, count any number of them double, answer statements that she wasn't asked, or erase all her answers in a race.

Her result:
- Candidates who share a place are listed by name.
- A candidate "can't catch up" if at least N leaders are ahead, and can't be caught by them. With several seats, one is "Safe" if they have a point, and fewer than N others are level or ahead or could catch them. Both labels take one rival at a time, and count skipped statements as remaining. So someone with neither label may yet be sure of a seat, or of none.
- With one seat, an unsettled match is called "ahead".
- The order of her matches is never settled, and nor is that of the rest. With several seats, the outcome says so if she has several matches and anything is unanswered.
- With several seats, the race and its card on the ballot say "Vote for up to N". The outcome and that card name her matches in ranking order, who is tied for how many seats, and how many seats are empty.
- With several seats, "What decided it" compares any two candidates. It starts with rows N and N+1 of the ranking, or the last two if there are fewer, and choosing the one who is on the other side swaps them. With one seat, it compares the first row with any other.

Races and candidates:
- A race has 1 seat unless it's given more.
- A race opens only if it has a statement. It stays open if its statements or candidates are removed, or it's given more seats. While it's closed, voters can't see it, and their answers are kept. It has to be closed before it's deleted.
- A candidate's reason is deleted when they change the position that it was for. They're asked first, and the change is refused if there's a newer reason than the one that they were asked about.
- A candidate is named by email address, and is invited if it has no account. If they have yet to accept an invitation, they're mailed a new link and the old one stops working, unless they were invited at the moderator's own rank or above. Deleting that invitation takes them out of their races.
- A candidate who is taken out of a race and put back finds their positions as they left them.
