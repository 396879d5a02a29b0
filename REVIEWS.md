# Reviews
Of the bugs below, only the first review's third is still there. The others have been fixed, and so has its third point for the owner, on a stray space.

## 2027-01-09, of commit 7016082

### What was tried
- **The quiz's sums,** on the built server: 300 drawn races, with each of 1,056 replies compared with a new model that tries every way of going on. Every verdict, score and label held.
- **The server:** a stranger and a voter calling what isn't theirs, an invitee who joins by the form, and a kill while eight callers were answering. Nothing leaked, and no accepted answer was lost.
- **The largest race,** with 500-character reasons and odd names, beside 40 other races, in Chromium at phone width.
- **The page:** a slow or dead connection, double clicks and taps, a second device, Back after signing out, and edits, removals and closing while she looks at her result so far.

### Bugs, worst first
Each race has one seat, and its statements are Parks, Buses, Homes and Taxes, oldest first. Unless it says otherwise, the positions are Ann `++++`, Bo `--+-` and Cy `---+`, with + for agree.

**1. On a slow connection, "Undo last answer" deletes the answer before the last.**
- Input: Vera agrees with Parks. With calls taking 1.5 s, she presses "Disagree" on Buses by mistake, and "Undo last answer" about a second later. In a scene, that's `tab.set_network(:late_request(1500ms), only: "/_calls/answers/respond")`.
- Right: Buses is taken back and Parks stays, since Buses is her last answer. Ignoring the press would at least lose nothing.
- Seen, in a scene and in Chromium on the built server: **Parks is deleted, and the mistake on Buses is kept,** with no warning. She's asked Homes, and the ranking has Bo and Cy with 1 point and Ann with 0. It should have Ann alone with 1.

**2. A statement or a name can be in a race twice, if just the spaces between its words differ.**
- Input: a moderator adds "More Parks.", and then "More&nbsp;&nbsp;Parks." with two spaces. A line break or a no-break space does the same, and pasted text often has those.
- Right: "This race already has that statement." NOTES.md says that a race has "no two with the same words or name".
- Seen: both are saved, and read the same on the page. She's asked both, and both count. With two candidates, one for parks and the other for a tax cut, a voter who agrees with both policies is "Settled" on the first, 2 to 1, where it should be a tie. The candidates "Ann Lee" and "Ann&nbsp;&nbsp;Lee" are both accepted too.

**3. If her only answer goes while she looks at her result so far, she gets an old statement and not the next.**
- Input: Ann `++++`, Bo `++--`, Cy `--+-`, Di `----`. Vera agrees with Parks, and presses "Show my result so far". The moderator removes Parks.
- Right: Buses, which is what a new tab asks her. The ticket says "If she has no answer left, she sees the next statement", and she wasn't reading one.
- Seen: Homes, "Picked to tell Ann and Bo apart", though all four are level. In the usual race, if the moderator removes Buses and then Parks, **she's asked Buses, which no longer exists,** and her answer is refused.

**4. Changing her latest answer on another device doesn't change the statement that she's asked.**
- Input: Vera agrees with Parks, and is asked Buses. On her phone, under "Your answers", she changes Parks to "Disagree".
- Right: Homes, "Picked to tell Bo and Cy apart", as after a reload. NOTES.md says that the statement "changes when she responds, on any device".
- Seen: the ranking follows, with Bo and Cy in front. But a minute later she's still asked Buses, on which those two stand the same.

### For the owner to decide
Each of these was seen and could hurt a user, but may be what you want.
1. **A moderator may run in a race that they moderate, and remove a rival after it opens.** Mo was tied with Ann for a voter. He took Ann out, and the voter was "Settled" on Mo, with no word of why. He could then disable Ann's account. Should that need an admin, as adding a candidate does?
2. **A moderator can get round the rules for an opened race by making another.** Mo closed "Mayor" and opened a new "Mayor", in which "Ann" was his own account, with the opposite positions. Voters can't tell that it isn't hers.
3. **A space at the end of a statement counts as rewording it.** That drops every position and answer on it for good, even in an open race. The editor warns of "new words", but none have changed.
4. **An admin can change a statement's background under its positions and answers.** They still count, and nobody is told.
5. **Looking at her result so far can change what she's asked,** though rule 15 and the ticket say "never". After Vera agrees with Parks, Ann changes Buses to disagree. Vera keeps Buses if she isn't looking, but "Keep going" gives her Homes if she is. And an edit that leaves her on Buses, such as Cy going silent on Homes, turns off her "count it double" without a word. NOTES.md allows both, in its line on "Keep going".
6. **Undo after a change deletes the whole answer.** She agrees with Parks, counts it double under "Your answers", and presses "Undo last answer". Parks is then unanswered, and not a single agreement again.
7. **Erasing leaves traces for whoever runs the server.** After "Erase all my answers", the log still had a line for each of her answers, with her account's id and the time. README.md warns that the answers may linger on disk too, but the page says only "Your answers are erased."
8. **Anyone may join, and nothing limits one account's load.** One account with 64 callers on the largest quiz was never refused, and slowed another's quiz from about 1 ms to 28 ms.

## 2027-01-09, second review, of commit c40a501
The code is the same as above, so those four bugs are still there. This review looked elsewhere, and found one more.

### What was tried
- **Candidates' and moderators' screens:** unsaved text when its row changes or goes, one reason edited on two devices, quick changes and signing out on a slow connection, a lost reply to a rewording, and deleting a race as it opens. No position was lost, and typing that was displaced was quoted back.
- **The quiz page:** Back and reload with a choice half made, presses before the script has loaded, browsers in Spanish and Arabic, and an open race emptied of its candidates or statements.
- **Accounts and mail:** two admins demoting each other at once (200 times), people demoted, disabled or taken out with their page open, a second person signing in on that page, expired invitations, odd addresses, and a restart while the mail relay was down. An admin was always left, and the queued mail came.
- **Size:** 260 races on one ballot, 30,000 people, and 500 open ballots of 15 races while a voter answered. No answer took over 40 ms.
- **The data:** the order of her answers survives a restart. A second server waits for the folder, and a journal that's cut short is refused.
- **Leaks:** replies' headers and polls showed nothing of her answering. A candidate's slowest save in a short spell took about 2.0 ms if she answered then and 1.8 ms if not, which was well within the noise.

`out/backup` and the Dockerfile weren't tried, since this copy of Stet lacks the tool that `stet deploy docker` needs.

### Bug
**1. After Back or a reload, "count it double" moves to a different statement.**
- Input: one seat, with Parks, Buses, Homes and Taxes, and Ann `++++`, Bo `--+-` and Cy `---+`. Vera agrees with Parks. She's asked Buses, and turns on "This matters to me: count it double". Before answering, she opens "Your answers", changes Parks to "Disagree", and presses the browser's Back. She's now asked Homes, and presses "Agree".
- Right: Homes counts once, since it was Buses that she said mattered. That gives Bo 2, Ann 1 and Cy 1, as it does if she returns by the "Quiz" link.
- Seen, in Chromium on the built server: Homes comes up with the switch already on, and **is saved as double,** with no notice. Bo has 3, Ann 2 and Cy 1.
- It also happens if she just reloads, after Ann has changed Buses to disagree or the moderator has reworded Buses.

### For the owner to decide
Each of these was seen and could hurt a user, but may be what you want.
1. **Mending a typo in an open race favors whoever signs in first.** Ann and Bo had the same positions. The moderator changed "More Parks." to "More parks.", and only Ann marked it again. A voter who agreed was "Settled" on Ann after that one answer, with Bo at "Can't catch up". Bo gets no mail, and finds out only by visiting.
2. **Nobody is mailed that they've been named as a candidate.** Someone who has an account gets nothing. Anyone else gets "You're invited", a link and "If you didn't expect this email, ignore it", with no word of the race. If they do ignore it, the race can open with them silent on everything.
3. **A moderator can't tell that an invitation is dead.** One that has expired, or whose address the relay refused, still reads "Invited". After it expires, the candidate can neither join nor reset their password until they're invited again.
4. **An admin's "Delete invitation" takes a candidate out of an open race without asking.** The menu doesn't say that they're running. A moderator is warned there, and "Remove" on the race's own screen asks everyone.
