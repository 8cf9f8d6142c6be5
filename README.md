# Hand-Me-Down Partners

This web app links families whose children are about a size apart, so that outgrown clothes arrive in the right season. Parents list each child's next few sizes, and the app shows whose children match. Two families agree to be partners, and one promises the other an outgrown size, called a bundle. Home and a monthly mail remind them of what's due. A coordinator keeps the size list, and sees which children have no partner or need clothes. NOTES.md has the detailed rules.

## Try it
You need Stet, and Node 22.15 or later. Start the server from this folder:

    ADMIN_EMAIL=admin@example.com ADMIN_PASSWORD=just-trying-it-out stet run

It saves its data in data/, and prints each mail instead of sending it. Once it says that it's listening, open http://127.0.0.1:8080. You'll play three people, so sign out after each step, with the button at the top right.

1. **Make the size list.** Sign in as admin@example.com, with the password above. Choose Coordinate, then Size list, and then "By age: 0–3M to 14".
2. **Have the Ashes join.** Choose "Create an account", enter ash@example.com, a name and that same password, and press Join. The server prints a code under "Your code to join". Enter it, and press Join again. Give Ash as the family name and 555 0100 as the way to reach you, and press Continue. Then choose "Add a child", and enter Ada, in size 4T. Set "Worn since" to this month of last year and "Last size outgrown in" to this month, and press Save.
3. **Have the Birches join** in the same way, as birch@example.com, with the family name Birch. Add Ben, in size 4T. Change "Worn since" to next month, which turns it into "Needed from", and press Save. Matches now shows the Ash family, since Ada has just outgrown the size that Ben is about to need. Press "Ask to be partners", and then "Send request".
4. **Promise the bundle, and pass it on.** Sign in as ash@example.com, and open Partners. Press "Become partners", and then "Promise this size". Bundles now shows size 4T as Promised and "Ready now". Press "Mark as passed on", and then "Yes, it's passed on".
5. **Say that it came.** Sign in as birch@example.com, and open Bundles. Press "It has arrived", and then "Let them know". The bundle is now under "Handed down", marked Arrived.

Press Ctrl-C to stop the server, and delete data/ to start afresh.

## Limits
- The app is meant for a town of up to about 2,000 children, since the time to list those with no partner grows with the square of their number. On one core, that list took 1.7 seconds for 1,800 children who each match half the town. The monthly mail to 2,000 families took 29 seconds. Parents are answered during both.
- It can't know what a child already owns, so "Nothing coming" stops after the month that a size is first needed.
- A receiver can't mark a bundle as never having come.
- Anyone may join, and accounts have no quota. So someone who enters made-up children can learn what a match is shown, one match at a time. To stop that, allow only invited people, as described below.

## What's proved, and what's only tested
These are proved of every change that the server can make:
- Only a child's own family promises that child's size, only to a partner, and only if the two children match at that moment.
- A child's size has at most one bundle, which never moves to another family. Only the giver passes it on or undoes that, and only the receiver says that it arrived, after which it never changes. A child who's entered twice counts as two.
- No promise stays open once its partnership ends or either child is removed, and a size that's in use stays on the list.
- Only the family that was asked can make a request a partnership. A family that has been told no can't ask while that no stands.
- Only a family changes its own details, children and blocks, and nobody sends news as another family. Only a coordinator changes the size list or takes a family out of matching.
- While a block stands, the two families have no request or partnership. No change gives the blocker news, a new name or a new note from the other.
- The server's records allow no news mail within 24 hours of the last about that sender, and give a family one turn in each month's reminder mail.

These are proved of what it works out and shows:
- Two children's sizes match exactly when the giver moves on 1 to 12 months before the receiver needs the size, and wore it in a season that the receiver still has ahead.
- Each match that's shown is a true one by the saved plans, and each reminder meets its condition in NOTES.md.
- The lists of partners, bundles, news and blocks have only the user's own.
- A saved contact is only opened for its family and their partners, and a child's saved name only for those and coordinators.

The proofs take Stet's store and accounts on trust, and don't cover data that an earlier release saved. That only a coordinator changes the name on someone else's account isn't proved, but is checked on every change.

These are only tested:
- An allowed step is accepted, does what was asked and sends its news, and the lists leave nothing out. Random steps on the server are compared with a plain model.
- No secret gets out by another field, an order, a count, a refusal or another route. Scenes are played twice with one secret changed, and outsiders have to be sent the same bytes. How long a reply takes isn't compared.
- Mail goes when it should, with the right words, through crashes and outages. A mail can still arrive twice, under one message id, if the server stops just as the relay takes it.
- A family can only ask one that it matches, and no match is with a disabled family or for a size that's promised to another child.
- Tests also cover who can make a coordinator, which name a block starts from, saving a plan as it was entered, reading the month off the clock, the wording of news and reminders, and what the screens show.

## Putting it online
Stet's support for web pages is still experimental. Run `stet release --verify --target x86_64-linux-gnu`, and then `stet deploy docker`, which adds a Dockerfile and the tool out/backup. Ship everything in out/, and give the server these settings:
- HOST=0.0.0.0 lets it serve other machines, and PORT is 8080 by default.
- HOSTS lists the names that people call it by, separated by commas, such as clothes.example.com or nas.lan. The server refuses any other, apart from an address or a local name such as localhost.
- STET_BEHIND_PROXY=https says that a proxy in front of it handles TLS. With no proxy, as on a local network, set it to `none`. Passwords and cookies then travel unencrypted.
- DATA is the folder that it saves in, which has to be on a disk that lasts. After the first start, set DATA_THERE=1, so that it won't start empty if that disk is missing.
- ADMIN_EMAIL and ADMIN_PASSWORD add an admin, without whom nobody can make the size list. Use an address that's yours, since its mail can reset the password. If no admin can sign in, a new address adds another. Admins make people coordinators, and can demote or disable each other.
- SMTP is the mail relay's HOST:PORT, and SMTP_LOGIN is user:password@HOST if it needs a login. MAIL_FROM is the sender's address, and SITE_URL is where a mail's links lead.

### Backing up and upgrading
Back up with `out/backup --from FOLDER --to NEW_FOLDER`, where FOLDER is DATA. Never use cp for that.

To upgrade, take a backup, make a new release as above, and start it on the same DATA. You may need that backup to go back, since a release refuses to start on data that it can't read. That's so for one from before reminders, and for one from before "Undo" once that has been used. It's also so for one that showed a blocked family's new words, once such a family has changed its name or marked the blocker's bundle as arrived. If your release has no blocks yet, upgrade while the mail relay is up, since news mail that's still waiting for it is dropped.

### Allowing only invited people
Set `anyone_may_join` to false in share/joining.stet, and release again. Only people whom a coordinator invites, under Coordinate and then People, can then join. Accounts that are already there stay, so disable any made-up ones on that screen.

## Working on it
The server is in src/, the page is in site/, and share/ has what both use. AGENTS.md says where to start, and how to test a change.

    stet run --watch       # serves the app at http://127.0.0.1:8081, and applies each edit
    stet test --scripts    # checks the code and runs its tests, in a few minutes
    stet prove             # proves its claims

The scripts in test/ and slow/ need Python 3.9, and those in slow/ need Linux. test/busy_table.py and slow/monthly_mail.py measure the two times under Limits.

The page uses Stet's look, data table, sortable list, dialogs, toasts, avatars, icons and relative times. It leaves out the tabs widget, since the coordinator's four screens each have an address and so are links. Blocking asks in a dialog of its own and not with `dialog.confirm`, which would close if the other family took their request back meanwhile. The timelines are drawn by hand, since there's no part for charts.
