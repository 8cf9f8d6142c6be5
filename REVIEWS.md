# Reviews

## 2027-01-09, at f682c2b
One small bug, on the page. Nothing that was tried lost data, showed a family what isn't theirs, or panicked.

### Bug: a size that the child hasn't reached is called "Ready now"
- **Input:** It's March 2027, with sizes 2, 3 and 4. Ada Ash wears size 3 from Sep 2026, and size 4 from Sep 2027 until Jun 2028. Ben Birch needs size 4 from Sep 2028 until Sep 2029. They're partners, and Ash promises it. Both Bundles screens say "Ready in Jun 2028". Ash then edits Ada, removes size 4 from her plan, and saves.
- **Right answer:** The promise no longer lines up, and nothing calls it ready. Ada is still in size 3, and no plan says that she has outgrown size 4. NOTES.md also says that a giver who passes a bundle on "before their plan says that it's outgrown" is warned first.
- **What it did:** Both Bundles screens say "Ready now · needed from Sep 2028", above the warning that it no longer lines up. Ash's Home gains "1 bundle ready to pass on", on the same screen as "In size 3 until Sep 2027". The pass-on dialog, which warned before the edit, has no warning.

### For the owner to decide
Each of these was seen, and is allowed by NOTES.md or left open by it.
1. **"Clothes needed" leaves out some children who have nothing to wear.** Ben needs size 4 from September, and nothing is coming. He's listed on 30 September, but on 1 October he's gone from the list, and Birch's reminder is gone too. He's also missing if his plan moves so that he has needed it since last month, and his promise no longer lines up. Should he stay for as long as he's in that size?
2. **A receiver can't say that a bundle never came.** Ash marks it as passed on in June, and is then disabled, so nobody can undo it. Birch is asked "Has size 4 arrived?" until September, and the coordinator never sees that Ben has nothing. A partnership that has ended stops the undo too, which is the open question in NOTES.md.
3. **A blocked family can still write to the blocker, once for each bundle.** Ash passes a bundle on and blocks Birch. Birch marks it as arrived, with a thank-you of up to 500 characters. It stays in Ash's bundles, and Ash can't remove it.
4. **One action's news is split between two mails.** Ash ends a partnership that has an open promise, after days with no mail. Birch's mail says only that the promise was called off. "The Ash family ended your partnership." comes 24 hours later.
5. **A child who's removed and added again can have the same size promised again.** Ash passes Ada's size on to Birch, removes Ada, adds her again, and promises that size to Cedar. Both bundles stand.

### What was tried
- **The built server:** With 600 families and 1,935 children, 150 families' matches (204,325 in all) agreed with a separate model, and named no stranger's child. Every list that was timed took under 0.3 s. Parents and visitors were refused the coordinator's lists.
- **At once, and again:** Four promises of one size, and three undos of one bundle, 100 times each, and two admins demoting each other, 60 times. One succeeded each time. An undo that was repeated after `kill -9` was done once. With its data file cut in half, the server refused to start.
- **Mail:** A relay refused 40 addresses with 450, 452 or 550, which held up nobody else's news. One that hung on ten addresses held it up for under a minute.
- **Accounts and sizes:** Inviting an address that's taken, disabled or of a higher rank, ADMIN_EMAIL set to someone else's address, odd addresses, and size names that look alike.
- **The page:** Two devices editing one plan, dialogs left open while the promise changed hands or was undone, lost and repeated saves, and the order and search of "Clothes needed". Plan pictures of one to 35 years could be read at 320 or 390 pixels. At 320 the plan form's month boxes cut off the year, and at 390 a 40-letter name with no spaces makes its own family's Home scroll sideways.
- **Not tried:** Upgrading an earlier release's data, and the monthly mail on the built server.

## 2027-01-09, a second review, at 83c7e1b
Two bugs: one stops an owner who follows README.md, and one is small. Nothing that was tried lost data or panicked. The code hasn't changed since the review above, so its bug and questions stand.

### Bug 1: README.md's way to allow only invited people can't be released
- **Input:** As README.md says to do if made-up accounts become a problem, set `anyone_may_join` to false in share/joining.stet, change nothing else, and run `stet release`.
- **Right answer:** A release that only invited people can join. README.md gives no other step, and no other defense against made-up accounts. With the setting left at true, the release passes.
- **What it did:** "The release wasn't built. release: FAILED at src/blocks.tests:42: 38 failed, 14 passed, 1 cut short, with 18 modules not tested." `stet test src/blocks.tests:42` fails by itself too. The server is sound: one from `stet release --no-tests` kept the data, refused a stranger and let an invited parent in. But README.md doesn't mention that flag, and every later release would need it.

### Bug 2, small: a family that's neither a partner nor a match learns that an account was disabled
- **Input:** Cedar asks Ash, and Ash turns them down, so they've never been partners. An admin disables Cedar. Ash opens Partners.
- **Right answer:** Cedar's family name and no more. By NOTES.md, a disabled family matches nobody, it's "its partners" who are told, and a family that's neither a partner nor a match "sees no more than your family name".
- **What it did:** Cedar's card, under "Turned down or ended by you", says "This family's account has been closed." If that's wanted, it's NOTES.md that has to change.

### For the owner to decide
6. **A blocked family can keep writing to the blocker, through its name.** Birch asks Ash, and Ash blocks Birch. Birch then changes its family name to "I know where you live, Ash". That shows in Ash's earlier news, and under "Blocked by you" on Partners, where Ash can only be rid of it by lifting the block. Unlike 3, it needs no bundle, and nothing limits how often. Should the blocker see the name as it was?
7. **Home asks for a next size that can't be added.** A child in size 14, the list's largest, gets no reminder 7, but their card warns "Add Big’s next size…", and the coordinator's reason is "No next size listed". A plan that has all 12 sizes does get reminder 7. In both cases the form's "Add the next size" is disabled, and nothing says why, or that removing an old size would make room.

### What was tried
- **Upgrades:** Data from the three releases before this one (67c15f6, 75c3088 and 74bec1c), each killed with mail waiting. Every list that was compared was the same afterward, and a bundle that they had passed on could be undone. Going back was refused just where README.md says, and lost nothing.
- **The monthly mail, on the built server:** 300 families, with the relay down at first, `kill -9` twice, plans changed and families disabled meanwhile, 70 addresses refused for a time, and a size with line breaks and lone dots. Each of the 280 that were due a mail got one, which agreed with its reminders, and the other 20 got none.
- **The page, in Chromium against the built server:** The plan form with months outside its usual range, and with sizes moved or removed while it's open. Two accounts in one browser, a session that ends under a dialog, two devices editing a family, a server killed just before a save, and notes at and over their limit.
- **A town of 1,000 families and 2,000 children:** The coordinator's three long screens each opened in under 3 s and fit a phone. "Children with no partner" could be searched, sorted by month and name, and paged, and held up no parent's save.
- **Accounts:** Joining with a wrong code or capitals, a disabled parent resetting their password or joining again, a coordinator demoted with a screen open, and 250 invitations in a row.
- **Not tried:** Backing up and restoring, since this copy of Stet lacks the tool that `stet deploy docker` needs to make out/backup. Nor a relay with TLS or a login.
