# Voter Match

A short voter quiz for local races. A moderator writes statements and names the candidates, who mark where they stand and say why. A voter is asked whichever statement best separates her closest candidates, until more answers couldn't change the leader. She ends with a ranking, and the agreements and disagreements that decided it.

    ADMIN_EMAIL=you@example.com ADMIN_PASSWORD=… stet run --watch

That needs Node 22.15 or later. Open http://127.0.0.1:8081, sign in, and set up a race under Manage. Invitations and codes to join are printed in place of being mailed. To check a change, run `stet prove --thorough` and `stet test --thorough --scripts`, which needs Python 3 too.

NOTES.md has the rules. Start reading at src/matching/, which is the quiz as pure functions, and then src/state.stet and src/access.stet. The page is in site/.

## What's proved
For any statements, positions and answers (src/matching/):
- A leader who is called settled stays ahead of everyone, however the voter answers what's unasked or skipped.
- Once the quiz stops, what it didn't ask couldn't let anyone pass or join a leader. While it goes on, some answers really would let a rival catch one.
- A candidate earns points only by taking the voter's side, and never by silence.
- However she answers the rest, each candidate ends between their worst and best scores.
- No unasked statement separates the front-runners more than the one that's picked. Who they are, and the measure of separation, are only tested.

For every mutation (src/state.stet):
- Only a candidate changes their positions, and only a voter her answers, except that both are deleted with their race.
- Only a moderator or an admin changes a race, its statements or who is running.
- The words that are saved under a statement's id never change.

Saved answers can be opened by just one function, and it opens only those of the user that it's given.

## What's only tested
- That no reply gives a voter's answers away. A test plays a scene with and without them, and compares what a candidate, a moderator, an admin, another voter and a stranger are sent.
- That the saved rows reach the proved functions rightly, the ranking's order, that a best score isn't too high, and all that the page shows.
- Who sees a closed race, accounts, screens that are out of date, people acting at once, lost replies and crashes.
- The largest race, of 100 statements and 30 candidates, with one voter. Many voters at once haven't been measured.

Answers are hidden from the app's users, but not from whoever can read the server's disk or its backups, where erased ones may linger. Moderators see each account's name and email address, and are trusted to name a candidate by that person's own address.

## Ready-made parts
The page uses Stet's look, data_table, dialog, menus, tabs, toasts, shortcuts, avatar and icons. A race's own sections are links and not widgets/tabs, since each has an address. The ranking is a list of bars and not a data_table, since it has just one order. A candidate's address is typed and not picked in a combobox, since most have no account yet.

## Putting it online
Stet's pages are experimental, and `stet doc KNOWN.pages` lists their known bugs.

For a hosting service, run `stet release --verify --target x86_64-linux-gnu` and then `stet deploy docker`, which adds a Dockerfile and out/backup. Ship everything in out/, and give it these settings. `stet doc DEPLOY BACKUPS` has the rest.
- HOST=0.0.0.0 serves other machines, and PORT is 8080 by default. HOSTS lists the names that people call it by, separated by commas, such as notes.example.com or a router's nas.lan or nas.fritz.box. The server refuses any other, apart from an address or a local name such as localhost.
- STET_BEHIND_PROXY=https says that a proxy in front of it handles TLS. With no proxy, as on a local network, set it to `none`. Passwords and cookies then travel unencrypted.
- DATA is the folder that it saves in, which has to be on a disk that lasts. After the first start, set DATA_THERE=1, so that it won't start empty if that disk is missing. Back it up with `out/backup --from FOLDER --to NEW_FOLDER`, and never with cp.
- ADMIN_EMAIL and ADMIN_PASSWORD add an admin. Use an address that's yours, since its mail can reset the password. If no admin can sign in, a new address adds another.
- SMTP is the mail relay's HOST:PORT, and SMTP_LOGIN is user:password@HOST if it needs a login. MAIL_FROM is the sender's address, and SITE_URL is where a mail's links lead.
