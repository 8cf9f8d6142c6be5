# Hand-Me-Down Partners

A web app that links families whose children are about a size apart, so that outgrown clothes arrive in the right season. Parents list each child's next few sizes, see who matches, ask to be partners, promise each outgrown size to one family, and mark the bundle as passed on, which they can undo until it has arrived. Home reminds them of what's due, and so does a mail on the first of each month. A coordinator keeps the size list, and sees which children have no partner and which need clothes. NOTES.md has the rules, and any open questions.

It's meant for a town of up to about 2,000 children. Anyone may join, and accounts have no quota. If made-up accounts become a problem, set `anyone_may_join` to false in share/joining.stet and release again. Only people whom a coordinator invites, under Coordinate and then People, can then join. Accounts that are already there stay, so disable the made-up ones on that screen.

It has two limits. It can't know what a child already owns, so "Nothing coming" stops after the month that a size is first needed. And a receiver can't mark a bundle as never having come.

## Starting it
It's written in Stet, and its tests and `stet run` need Node 22.15 or later. The Python scripts in test/ and slow/ need Python 3.9, and those in slow/ need Linux.

    ADMIN_EMAIL=you@example.com ADMIN_PASSWORD=… stet run --watch    # http://127.0.0.1:8081
    stet test     # checks the code and runs its tests, in a few minutes
    stet prove    # proves its claims

Sign in as that admin, open Coordinate, and start the size list. Parents can then join, with a code that's mailed to them, which `stet run` prints. Admins make people coordinators, and can demote or disable each other. With no settings the server still starts, but there's nobody to make the size list.

## What's proved
For every change that the server can make:
- Only a child's own family promises that child's size. They can only promise it to a partner, and only if the two children match at that moment.
- A child's size has at most one bundle, which never moves to another family. Only its two families can call it off, and only while it's an open promise. A child who's listed twice, or removed and added again, counts as two children.
- Only the giver marks it as passed on, and only the receiver then says that it arrived. Neither can write or change the other's note.
- Only the giver undoes "passed on". That leaves an open promise for the same child, with no note, even if the children no longer match. A bundle that has arrived never changes or goes.
- No promise stays open, or is reopened, once a partnership ends or a child is removed.
- A size that's in a plan or a bundle stays on the list.
- Only the family that was asked can turn a request into a partnership.
- Once a family has turned another down, or ended it, that other can't ask, however often the first asks and takes it back. It can only answer a new request. If it turns that down, it's then the first family that can't ask.
- Only a family changes its own details and children, and a family is never removed.
- Only a coordinator changes the size list or takes a family out of matching. Who can make someone a coordinator is only tested.
- Nobody sends news as another family, and no third family can change or remove it.
- Only a family makes or lifts its own block. While it stands, there's no request or partnership between the two, and the blocked family sends the blocker no news.
- While a block stands, no change gives the blocker a new name for that family, or a new note or thank-you from it. It's only tested that the block starts from the name that they had then, that an earlier thank-you stays, and that with no block a family sees today's name.
- The server records when a family may next be mailed about each sender. It marks no mail as being sent before then, and a mail that has gone starts a new 24 hours. That the mail follows this record, and has all the news, is only tested.
- A month's reminder mail gives each family one turn, which queues at most one mail. No turn is skipped while the month lasts. That the mail is queued when it should be, and sent once and on time, is only tested.

Those say who may make a change. That an allowed change is accepted, does what was asked and sends its news is only tested. For example, it's only tested that answering "no" to a request doesn't make two families partners.

For what the server replies:
- The partners list has only the user's own requests and partnerships, past or present, each with its own message. It says that a disabled family is so just if they're partners or a request is waiting.
- The bundles list has only the bundles that the user gives or gets, each with its own notes, apart from a thank-you that's kept back. An open promise has the month in which the giver's plan says that it's outgrown, or none if that plan lacks the size.
- The news list has only the news that was sent to the user.
- Each match on the Matches and Partners screens is a true one, by the saved plans, between a child of the user's and a child of that other family's. It has those two children's months and tastes. A family is only suggested if there's such a match.
- Those two lists show a family's neighborhood only to its partners, or beside such a match. So a blocked family finds no neighborhood or plan of the blocker's in them, since neither shows a match across a block.
- The list of blocked families has only those that the user blocks.
- That list, the news and the bundles give another family's name and thank-you only as a block lets the user see them.
- Each reminder is about the user's own family, and meets the condition in NOTES.md for its kind. "You have a match" needs a true match, with no block between the two. A reminder's words, the names beside it, and whether a screen shows that giver, are only tested.

Those stop at the fields that they name. These are only tested:
- That no secret gets out by another field, an order, a count, a refusal or another route.
- That the lists leave nothing out.
- That no match is with a disabled family, or for a size that's promised to another child. That goes for "You have a match" too, and "a partner could use it" is only tested to leave out a disabled partner.

For the functions that decide:
- Two children's sizes match exactly when the giver moves on 1 to 12 months before the receiver needs the size, and wore it in a season that the receiver still has ahead. The seasons are three months each, from March. Saving a plan's months as they were entered, and reading this month off the clock, are only tested.
- The search for a family's matches finds a promised size only for the child that it's going to.
- The page takes a promise to be ready just if the bundles list has it outgrown in this month or an earlier one. What each screen then says is only tested.
- A promise that meets the rules passes the check. That it's then saved is only tested.
- A saved contact is only opened for its family and their partners, and a child's saved name only for those and coordinators. Where it's then shown is only tested.

The proofs take Stet's store and accounts on trust. They're about this release's changes, and not the data that an earlier one saved. In that data, a start checks only the open promises, the blocks and the sizes in use.

## What's checked on every change, but not proved
Only a coordinator changes the name on someone else's account.

## What's only tested
- **That what's allowed is accepted,** such as ending a partnership at any time. Three families take random steps, on the server and in a plain model, and have to get the same answers and lists. The coordinator's table has to list the same children. Their reminders, each month's mail and the clothes needed have to agree too, which is the check that none is missed. The steps include blocking, undoing and changing a name, and so which families can be blocked, which bundles undone and which names shown.
- **What news is mailed, and when.** On random walks with clearing, mail turned off, disabling, floods and restarts, each mail has to have a plain model's words, at its time. Other tests take the relay down, and draw odd names and sizes for every kind of news. A mail can still arrive twice, under one message id, if the server stops just as the relay takes it.
- **That reminder mail goes once a month, and is true as it goes.** Tests stop the server, crash it during a round, and have the relay go down, refuse or dawdle. One mails 2,000 families. A mail is checked again just before the relay takes it, and broken off if it has changed, so the relay's log may show an unfinished one.
- **That secrets are kept.** A scene is played twice with one secret changed, and outsiders have to be sent the same bytes both times, while they ask, answer, take back, promise and end. That's done for an email address, a child's name, a contact, a request's message and its answer, a bundle's two notes, and the sizes, months, tastes and families that don't match. A blocked family is sent the same as if the other had moved and removed their child, and a former partner's refused undo doesn't tell a block from a removed child. A blocker is sent the same whatever the blocked family writes, and a family with no partnership or request the same whether another is disabled or has removed its child. It doesn't compare how long a reply takes. Another test looks for private texts in the mail and the log.
- **That the steps for invited people only give a release.** slow/invited_release.py follows them in a copy, with every proof, test and script, and tries that release on earlier data. `stet test --scripts` doesn't run it.
- That no size is added or renamed with another's name, however each was typed.
- That a family can only ask one that it matches.
- That no match is missed, how matches are ranked, the rest of the coordinator's two lists, the wording of news, the order of reminders, and everything on the page.

The tests include people acting at once, screens that are out of date, lost replies, crashes, and strangers who call the server directly.

Measured by hand, the coordinator's table took 0.5 s with 2,040 children and 5.5 s with 7,080, since its time grows with the square of that number. A family of twelve got its matches in 0.03 s and 0.1 s. At worst, with 2,040 children who each match half the town in 12 sizes, the table took 2.6 s, the matches 0.4 s and a block 0.2 s. test/busy_table.py checks that parents are still answered while the table is worked out.

With 2,000 children on one core, a month's reminder mail took 39 s if each had a family of their own, and 29 s in families of twelve, and a parent waited at most 0.15 s meanwhile. A family's reminders took up to 0.07 s, and the clothes needed 0.03 s. slow/monthly_mail.py measures those. It takes over a minute, so `stet test --scripts` doesn't run it.

## Where things are
- src/ is the server. Start with rows.stet for the data, rules.stet for what every change obeys, match_rule.stet for what a match is, reminder_rule.stet for what a reminder means, and access.stet for who sees what.
- site/ is the page, which starts in site/src/app.stet. share/ has the months and plans that both sides use.
- The page uses Stet's look, data table, sortable list, dialogs, toasts, avatars, icons and relative times. It leaves out the tabs widget, since the coordinator's four screens each have an address and so are links. Blocking asks in a dialog of its own and not with `dialog.confirm`, which would close if the other family took their request back meanwhile. The timelines are drawn by hand, since there's no part for charts.

## Putting it online
Stet's pages are experimental, and `stet doc KNOWN.pages` lists their known bugs.

For a hosting service, run `stet release --verify --target x86_64-linux-gnu` and then `stet deploy docker`, which adds a Dockerfile and out/backup. Ship everything in out/, and give it these settings. `stet doc DEPLOY BACKUPS` has the rest.
- HOST=0.0.0.0 serves other machines, and PORT is 8080 by default. HOSTS lists the names that people call it by, separated by commas, such as notes.example.com or a router's nas.lan or nas.fritz.box. The server refuses any other, apart from an address or a local name such as localhost.
- STET_BEHIND_PROXY=https says that a proxy in front of it handles TLS. With no proxy, as on a local network, set it to `none`. Passwords and cookies then travel unencrypted.
- DATA is the folder that it saves in, which has to be on a disk that lasts. After the first start, set DATA_THERE=1, so that it won't start empty if that disk is missing. Back it up with `out/backup --from FOLDER --to NEW_FOLDER`, and never with cp.
- Back up before each upgrade too. A release that can't read what a later one has saved refuses to start, as one from before reminders does, or one from before "Undo" once that has been used. So does one that showed a blocked family's new words, once such a family has changed its name or marked the blocker's bundle as arrived. When upgrading from a release that had no blocks, do it while the mail relay is up, since news mail that's still waiting for it is dropped.
- ADMIN_EMAIL and ADMIN_PASSWORD add an admin. Use an address that's yours, since its mail can reset the password. If no admin can sign in, a new address adds another.
- SMTP is the mail relay's HOST:PORT, and SMTP_LOGIN is user:password@HOST if it needs a login. MAIL_FROM is the sender's address, and SITE_URL is where a mail's links lead.
