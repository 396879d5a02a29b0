# Voter Match

Voter Match is a short quiz that helps a voter find the candidates in a local race who agree with her. A moderator writes statements about local issues and names the candidates, who mark where they stand and say why.

The voter agrees with, disagrees with or skips one statement at a time, and can count an answer double. She's asked whichever statement best separates the closest contenders, until more answers couldn't change who matches her. She ends with up to one match for each seat, a ranking, and the agreements and disagreements that decided it. If she runs out of time, she can look at her result so far. A race has 1 to 10 seats, and up to 100 statements and 30 candidates.

## Trying it
You need Stet, and Node 22.15 or later. In a new checkout, this starts an empty server with one admin:

    ADMIN_EMAIL=admin@example.com ADMIN_PASSWORD=try-voter-match stet run

Wait until it prints `ready 8080`. It saves in the folder data/, and prints each mail in the terminal in place of sending it. In these steps you play everyone, and can give each of them the password `try-voter-match`.

1. Open http://127.0.0.1:8080, and sign in as `admin@example.com`.
2. Choose "Manage", enter the title `Mayor`, and press "Add race".
3. Press "Add statement", enter the topic `Parks` and the statement `Build a park.`, and press "Add". Do the same with `Buses` and `Run more buses.`
4. Under "Candidates", enter `Ann` and `ann@example.com`, and press "Add candidate". Do the same with `Bo` and `bo@example.com`. Then press "Open to voters".
5. The terminal now shows an invitation for each of them. Open the link in Ann's, set a password, press "Sign in with it", and sign in as her. Choose "Edit your positions", and agree with both statements.
6. Do the same with Bo's link, but disagree about the park and agree about the buses.
7. Press "Sign out" and then "Create an account". Enter `vera@example.com`, the name `Vera` and a password, and press "Join". Enter the code that the terminal shows, and press "Join" again.
8. Choose "Find your match". You're asked about the park, so press "Agree".

The page now says "Settled" and "Ann is your closest match". Ann has 1 point and Bo has none. You weren't asked about the buses, since both candidates stand the same on them.

## Working on it
NOTES.md has the rules, and AGENTS.md says where things go. Start reading at src/matching/, which is the quiz as pure functions, and then src/state.stet and src/access.stet. The page is in site/.

If you add `--watch` to the command above, the app is served at http://127.0.0.1:8081 and follows your edits. To check a change, run `stet prove --thorough` and then `stet test --thorough --scripts`, which needs Python 3 and Chromium too.

## What's proved
A proof covers every race and every voter, where a test tries only some. These proofs are about what the server saves and sends. What the page shows, and what its buttons ask the server to do, are only tested.

They use three words:
- A candidate is a voter's *match* if they have a point, and there's a seat for everyone with as many points or more.
- Candidates with a point are *tied* if they're level for the last seats, and there are too many of them to fit.
- Her *result* is who matches her and who is tied.

A result is worked out afresh from the race as it stands. So a candidate's edit, a moderator's or an admin's can reopen even a settled one.

### When the quiz stops, and what it asks
The proofs are in src/matching/promises.stet, and beside the code in that folder.
- The quiz goes on for just as long as some answers to the unasked statements would change her result.
- Once it stops, it says one of four things:
  - "Settled" means that she has a match, nobody is tied, and no answers to what she skipped or wasn't asked could change that.
  - "Not settled" means that she has a match and nobody is tied, but some answers to those statements would change her result.
  - "A tie" means that someone is tied for a seat.
  - "No match" means that nobody has a point, and no candidate has a position on an unasked statement.
- While someone who isn't a match could still catch a leading candidate, she's asked a statement on which the closest contenders differ, and no unasked one separates them more. NOTES.md calls them the front-runners, and says how that's measured. The choice between equally good statements is only tested.
- If the quiz goes on otherwise, she's asked a statement on which someone without a point has a position. It's the oldest of those, but that's only tested.

### What a voter is sent
Most of the proofs are in src/quiz_promises.stet, src/quiz.stet and src/ranking.stet.
- She gets a quiz just when she may see the race. It follows the rules above, using her saved answers, the race's seats, all of its statements, and every candidate's saved positions.
- A candidate earns 1 point for each statement on which they take her side, or 2 if she counts it double, and earns nothing else. Silence is never sent as agreement.
- She never gets more matches than seats, or a match without a point. Of two candidates with equal points, one is a match or tied just if the other is, whatever their names.
- The ranking has each candidate once, with the most points first. A candidate's place is one more than the number who have more points.
- If she keeps her answers and the race isn't edited, then however she answers the rest:
  - Each candidate ends between the worst and best scores that she was sent, and some answers would give them the best.
  - A settled result stays as it is.
  - Everyone who is "Safe" ends as a match, and nobody who "can't catch up" ends as a match or tied. Each label is given just when NOTES.md says, which may be later than the outcome is certain.
- She's sent a result so far just while the quiz is still asking and she has answered a statement, and not merely skipped one. It has the matches, ties and points that skipping the rest would give. It's called the same too, except that it's never called "No match". Nor is it ever "Settled".
- The points in "What decided it" add up to the two candidates' points in the ranking.
- Each position on the Candidates screen is the one that the candidate saved. That none is left out is only tested.
- "Your answers" has every statement in the race, with the answer or skip that she saved for it.

### Who can change what
The proofs are in src/state.stet, and on the functions that make each change.
- Only a candidate changes their positions, and only a voter her answers. But a moderator can stop those counting, by rewording or removing their statement, and can delete them with their race. That deleting a race leaves none behind is only tested.
- Only a moderator or an admin changes a race, its statements or who is running.
- Once a race has opened, even if it's closed again, only an admin changes its seats, title or summary, or adds or renames a candidate. The same goes for changing just a statement's topic or background.
- Editing a race's seats, title or summary changes no position or answer.
- Opening a race is refused unless it has more candidates than seats. It can have fewer later.
- Only an admin disables the account of someone who is running in a race. But a moderator can take them out of their races, and then disable them.
- An answer or a position is accepted just when its statement exists and the person may give it. The one exception is a position that would delete a reason which the candidate hasn't agreed to lose.
- An answer or a position is saved as it was sent. That person's others in the race stay as they were, with their reasons.
- An answer or a skip that's saved becomes her last, even if it changes an earlier one. One whose statement has gone doesn't count. Her quiz says which is her last, and the server accepts an Undo just when it names that one and she may see the race. It takes back that one and no other. That the button names the right one is only tested.
- An edit replaces a statement only if its words differ, whatever their spacing. Otherwise the statement stays, with its saved text. How a text is split into words, and that new words are always saved, are only tested.
- A statement's words never change, so rewording one makes a new statement. That the new one's id is unused is checked on every call.

### What other users can learn of her answers
The proofs are in src/privacy.stet, src/answers.stet and src/sheets.stet.
- Her answers make no difference to what another user is sent about the ballot, a race, its positions or their own quiz, or to whether they're refused, even if they're an admin. For the moderators' lists of people and of candidates, and for the replies to saves, that's only tested.
- When she answers or erases, nothing changes in the races, their statements, candidates and positions, or anyone's name.
- Just one part of the server can reach the saved answers, and it can read a voter's only on her own behalf.

### Where the proofs stop
The proofs trust Stet's store and sign-in, and say nothing of a call that panics. They cover the changes that this build makes, and not those of an earlier one, which kept no list of removed statements' ids.

Two rules aren't proved, but are checked at each change. Only a moderator sets someone else's name, and a disabled account is never named as a candidate.

## What's only tested
Some tests use cases that were worked out by hand. Those that say *random* use races or series of actions that are drawn by chance.

### The quiz and its page
- On small random races, the result, the result so far, the next statement and the labels agree with a slow model, which tries every way of going on.
- The page shows the right figures and sentences, including its sums in "What decided it", its count of the seats that are tied for or empty, and the candidates' reasons. Statements, and candidates who share a place, are in the right order.
- The statement on her screen stays while others edit the race, and moves on when her own answers change. That's tried on random actions.
- Undo is off while an answer is on its way. An answer is double just if the switch shows it, and she turned it on for that statement. Both are tried on random actions, and the switch in Chromium too.
- Looking at her result so far saves nothing, and she goes on with the same statement if her quiz hasn't changed meanwhile. That result opens and closes when it should, never calls a seat empty, and names the same people as her card on the ballot. On random races, its words are compared with those that she gets by really skipping the rest.

### Races, candidates and accounts
- The ballot lists the right races, and people can join, sign in and reset their passwords.
- A race refuses a statement or a name that it already has, and the editor warns of new words. Both are tried on random spacings.
- A candidate is asked before their reason is deleted.
- Whoever is named as a candidate can get in, and keeps their account while they're running, whatever a moderator does. Both are tried on random actions.
- A moderator can do all that doesn't need an admin, and nobody is mailed when they're refused a candidate.

### Privacy
- The lists of people, and the replies to other people's saves, give nothing of a voter's answers away. Three scenes are each played twice, differing in whether she answered, whom she matched or whether she erased, and what the others are sent is compared. Between them they have open, closed and deleted races. They find each query by themselves, so they also try one that the proof leaves out.
- Open pages give nothing away. Candidates', a moderator's and an admin's pages are pushed the same messages, to within two seconds, whether or not she's answering, and a page that polls is told the same things.

Nothing checks how long a reply takes, so someone who timed the server might tell that it's busy with a save.

### Failures, upgrades and size
- Some tests have screens that are out of date, people who act at once, lost replies or a crash, and check what's saved.
- Data from three earlier builds still opens:
  - A race from before openings were recorded counts as having opened just if it's open.
  - A race from before seats has 1, and gives the same results.
  - A race with two statements or names that differ only in spacing keeps both, and both count.
- One voter takes the quiz in the largest race, of 100 statements and 30 candidates, with 1 seat and with 10.

Load isn't tested, but was measured by hand on an earlier build, on eight cores. With 1,000 voters' pages open and 100 answers a second, a race of 25 statements and 6 candidates took a third of a core, and the largest took two. No answer took over 20 ms. That was with one seat. With ten, a reply in the largest race took about 3 ms, which is twice as long.

## Limits
- **Admins are trusted,** and so are moderators while a race has never opened. They can put any name on its ballot under any address, including their own, and change a statement's topic or background under its positions. Voters aren't told.
- **Once a race has opened,** a moderator can still take candidates out, reword or remove statements, and close or delete it. Someone who has been taken out of every race can be disabled like any voter. Moderators see each account's name and email address.
- **A moderator may run in a race** and take a rival out, or close the race and open a look-alike.
- **Whoever runs the server is trusted.** Answers are hidden from the app's users, but not from whoever can read the server's disk or its backups, where erased ones may linger. Its log says who answered and when, even after they erase, so guard that as you would the data.
- **Nothing limits one account's load.** One that followed the largest quiz 3,200 times over kept six cores busy, and slowed answers to 90 ms.
- **Nobody is mailed** that they're a candidate, or that a statement was reworded.
- **An expired invitation still reads "Invited",** and an admin's "Delete invitation" takes a candidate out without asking.
- **Looking at her result so far can affect what she's asked.** After an edit while she looks, "Keep going" may give her another statement, or turn her double off. If her only answer is removed while she looks, she gets the old statement, even one that has gone.
- **Undo after changing an answer deletes the whole answer,** and doesn't bring back the earlier one.
- **While the switch that counts an answer double is on,** her answers in that race are in the tab's session storage.

## Ready-made parts
The page uses Stet's look, data_table, dialog, menus, tabs, toasts, shortcuts, avatar and icons. A race's own sections are links and not widgets/tabs, since each has an address. With several seats, "What decided it" has two plain selects, and not tabs or a combobox, since two rows of 30 tabs wouldn't fit a phone, and 30 names need no search. The ranking is a list of bars and not a data_table, since it has just one order. A candidate's address is typed and not picked in a combobox, since most have no account yet.

## Putting it online
Stet's pages are experimental, and `stet doc KNOWN.pages` lists their known bugs.

For a hosting service, run `stet release --verify --target x86_64-linux-gnu` and then `stet deploy docker`, which adds a Dockerfile and out/backup. Ship everything in out/, and give it these settings. `stet doc DEPLOY BACKUPS` has the rest.
- HOST=0.0.0.0 serves other machines, and PORT is 8080 by default. HOSTS lists the names that people call it by, separated by commas, such as notes.example.com or a router's nas.lan or nas.fritz.box. The server refuses any other, apart from an address or a local name such as localhost.
- STET_BEHIND_PROXY=https says that a proxy in front of it handles TLS. With no proxy, as on a local network, set it to `none`. Passwords and cookies then travel unencrypted.
- DATA is the folder that it saves in, which has to be on a disk that lasts. After the first start, set DATA_THERE=1, so that it won't start empty if that disk is missing. Back it up with `out/backup --from FOLDER --to NEW_FOLDER`, and never with cp.
- ADMIN_EMAIL and ADMIN_PASSWORD add an admin. Use an address that's yours, since its mail can reset the password. If no admin can sign in, a new address adds another.
- SMTP is the mail relay's HOST:PORT, and SMTP_LOGIN is user:password@HOST if it needs a login. MAIL_FROM is the sender's address, and SITE_URL is where a mail's links lead.
