# Hand-Me-Down Partners

A web app that links families whose children are about a size apart, so that outgrown clothes arrive in the right season. Parents list each child's next few sizes, see who matches, ask to be partners, promise each outgrown size to one family, and mark the bundle as passed on. A coordinator keeps the size list and sees which children have no partner. NOTES.md has the rules, and the questions that the brief left open.

## Starting it
It's written in Stet, and its tests and `stet run` need Node 22.15 or later.

    ADMIN_EMAIL=you@example.com ADMIN_PASSWORD=… stet run --watch    # http://127.0.0.1:8081
    stet test     # checks the code and runs its tests
    stet prove    # proves its claims

Sign in as that admin, open Coordinate, and start the size list. Parents can then join, with a code that's mailed to them, which `stet run` prints. Admins make people coordinators, and can demote or disable each other. With no settings the server still starts, but there's nobody to make the size list.

## What's proved
For every change that the server can make:
- Only a child's own family promises that child's size. They can only promise it to a partner, and only if the two children match at that moment.
- A child's size has at most one bundle, which never moves to another family. Only its two families can call it off, and only before it's passed on.
- Only the giver marks it as passed on, and only the receiver then says that it arrived.
- Two families become partners only when the one that was asked says yes. Only the family that turned the other down, or ended it, can ask again.
- Only a family changes its own details and children, and only a coordinator changes the size list.

For the functions that decide:
- Two children's sizes match exactly when the giver moves on 1 to 12 months before the receiver needs the size, and wore it in a season that the receiver still has ahead. Which months make each season is only tested.
- A promise that meets the rules passes the check. That it's then saved is only tested.
- A saved contact is only opened for its family and their partners, and a child's saved name only for those and coordinators. What a query then does with one is only tested.

The proofs take Stet's store and accounts on trust.

## What's checked on every change, but not proved
- A size that's in use stays on the list.
- No promise stays open once a partnership ends or a child is removed.
- Only a coordinator takes a family out of matching, and news comes from the family that it names.

## What's only tested
Finding and ranking the matches, the coordinator's table, news and mail, keeping notes and email addresses from outsiders, and everything on the page. The tests include people acting at once, screens that are out of date, lost replies, crashes, and strangers who call the server directly.

With 2,040 children, a family's matches took 0.06 s and the coordinator's table 0.5 s, measured by hand. The table's time grows with the square of that number.

## Where things are
- src/ is the server. Start with rows.stet for the data, rules.stet for what every change obeys, match_rule.stet for what a match is, and access.stet for who sees what.
- site/ is the page, which starts in site/src/app.stet. share/ has the months and plans that both sides use.
- The page uses Stet's look, data table, sortable list, dialogs, toasts, avatars, icons and relative times. It leaves out the tabs widget, since the coordinator's three screens each have an address and so are links. The timelines are drawn by hand, since there's no part for charts.

## Putting it online
Stet's pages are experimental, and `stet doc KNOWN.pages` lists their known bugs.

For a hosting service, run `stet release --verify --target x86_64-linux-gnu` and then `stet deploy docker`, which adds a Dockerfile and out/backup. Ship everything in out/, and give it these settings. `stet doc DEPLOY BACKUPS` has the rest.
- HOST=0.0.0.0 serves other machines, and PORT is 8080 by default. HOSTS lists the names that people call it by, separated by commas, such as notes.example.com or a router's nas.lan or nas.fritz.box. The server refuses any other, apart from an address or a local name such as localhost.
- STET_BEHIND_PROXY=https says that a proxy in front of it handles TLS. With no proxy, as on a local network, set it to `none`. Passwords and cookies then travel unencrypted.
- DATA is the folder that it saves in, which has to be on a disk that lasts. After the first start, set DATA_THERE=1, so that it won't start empty if that disk is missing. Back it up with `out/backup --from FOLDER --to NEW_FOLDER`, and never with cp.
- ADMIN_EMAIL and ADMIN_PASSWORD add an admin. Use an address that's yours, since its mail can reset the password. If no admin can sign in, a new address adds another.
- SMTP is the mail relay's HOST:PORT, and SMTP_LOGIN is user:password@HOST if it needs a login. MAIL_FROM is the sender's address, and SITE_URL is where a mail's links lead.
