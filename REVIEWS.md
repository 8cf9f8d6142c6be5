# Reviews

## 2027-01-09, at f682c2b
One small bug, on the page. Nothing that was tried lost data, showed a family what isn't theirs, or panicked.

### Bug: a size that the child hasn't reached is called "Ready now"
- **Input:** It's March 2027, with sizes 2, 3 and 4. Ada Ash wears size 3 from Sep 2026, and size 4 from Sep 2027 until Jun 2028. Ben Birch needs size 4 from Sep 2028 until Sep 2029. They're partners, and Ash promises it. Both Bundles screens say "Ready in Jun 2028". Ash then edits Ada, removes size 4 from her plan, and saves.
- **Right answer:** The promise no longer lines up, and nothing calls it ready. Ada is still in size 3, and no plan says that she has outgrown size 4. NOTES.md also says that a giver who passes a bundle on "before their plan says that it's outgrown" is warned first.
- **What it did:** Both Bundles screens say "Ready now · needed from Sep 2028", above the warning that it no longer lines up. Ash's Home gains "1 bundle ready to pass on", on the same screen as "In size 3 until Sep 2027". The pass-on dialog, which warned before the edit, has no warning.

### For the owner to decide
Each of these was seen, and is allowed by NOTES.md or left open by it.
1. **"Clothes needed" leaves out some children who have nothing to wear.** Ben needs size 4 from September, and nothing is coming. He's listed on 30 September, but on 1 October he's gone from the list, and Birch's reminder is gone too. He's also missing if his plan moves so that he has needed it since last month, and his promise no longer lines up. Should he stay for as long as he's in that size?
2. **A receiver can't say that a bundle never came.** Ash marks it as passed on in June, and is then disabled, so nobody can undo it. Birch is asked "Has size 4 arrived?" until September, and the coordinator never sees that Ben has nothing. A partnership that has ended stops the undo too, which is the open question in NOTES.md.
3. **A blocked family can still write to the blocker, once for each bundle.** Ash passes a bundle on and blocks Birch. Birch marks it as arrived, with a thank-you of up to 500 characters. It stays in Ash's bundles, and Ash can't remove it.
4. **One action's news is split between two mails.** Ash ends a partnership that has an open promise, after days with no mail. Birch's mail says only that the promise was called off. "The Ash family ended your partnership." comes 24 hours later.
5. **A child who's removed and added again can have the same size promised again.** Ash passes Ada's size on to Birch, removes Ada, adds her again, and promises that size to Cedar. Both bundles stand.

### What was tried
- **The built server:** With 600 families and 1,935 children, 150 families' matches (204,325 in all) agreed with a separate model, and named no stranger's child. Every list that was timed took under 0.3 s. Parents and visitors were refused the coordinator's lists.
- **At once, and again:** Four promises of one size, and three undos of one bundle, 100 times each, and two admins demoting each other, 60 times. One succeeded each time. An undo that was repeated after `kill -9` was done once. With its data file cut in half, the server refused to start.
- **Mail:** A relay refused 40 addresses with 450, 452 or 550, which held up nobody else's news. One that hung on ten addresses held it up for under a minute.
- **Accounts and sizes:** Inviting an address that's taken, disabled or of a higher rank, ADMIN_EMAIL set to someone else's address, odd addresses, and size names that look alike.
- **The page:** Two devices editing one plan, dialogs left open while the promise changed hands or was undone, lost and repeated saves, and the order and search of "Clothes needed". Plan pictures of one to 35 years could be read at 320 or 390 pixels. At 320 the plan form's month boxes cut off the year, and at 390 a 40-letter name with no spaces makes its own family's Home scroll sideways.
- **Not tried:** Upgrading an earlier release's data, and the monthly mail on the built server.
