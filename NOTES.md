# Notes

## Open questions
None.

## Rules that always hold

### Matches
- A match is between children of two different families, for one size.
- The giver is finished with the size 1 to 12 months before the receiver needs it, and wore it in at least one season in which the receiver has yet to wear it. The same month isn't "before".

### Partners
- Two families are partners only if one asked and the other said yes. Either can end it at any time.
- A family that has been turned down, or whose partner has ended it, can't ask again. The other family can, and taking that request back leaves things as they were before it. If each has said no, the latest no is the one that counts.

### Blocks
- Only you can make or lift your block, and the blocked family isn't told of it.
- While you block a family, it can't be your partner, ask you, send you news, or see your neighborhood or any of your children's plans. Nothing that it writes meanwhile reaches you, and your children don't match theirs, even in the coordinator's table.
- A block is between families, so it doesn't limit a coordinator's screens, which show today's names.

### Bundles
- Each child's outgrown size is promised to only one family at a time, and is never on its way to two.
- Only the giver can promise it, only to a partner, and only where the two children match.
- A promise is only ready once the giver's plan says that the size is outgrown.
- Only the giver marks a bundle as passed on or undoes that, and only the receiver says that it has arrived. Each writes only their own note. An undo makes it an open promise again, for the same child, and a bundle that has arrived never goes back.
- Either family can call off an open promise. A bundle that's passed on or has arrived stays on record, and while it does, that size of that child's can't be promised again.
- No promise stays open between families who aren't partners, or for a child who has been removed.

### Mail and reminders
- A family gets at most one news mail in 24 hours about any one other family, and no news goes unmailed except as listed below.
- A family gets at most one reminder mail for each month, whatever restarts or fails, and misses none except as listed below. A repeat under one message id counts as one.
- A reminder is true when it's shown or sent, and tells a family nothing that its other screens don't.

### Who sees and changes what
- A visitor sees nothing but the welcome page.
- Only a family changes its own details and children.
- A family that you match with sees your family name, your neighborhood, the sizes and months that match, and what you wrote about that child's taste. It sees nothing else of your plans, except that a partner sees the two months of an open promise even if they no longer line up.
- A family that's neither a partner nor a match sees no more than your family name, and that only on a request, a closed link, a bundle or a piece of news between you, or in its list of blocked families.
- Nobody learns that a family is disabled, except coordinators, its partners and those with a request waiting to or from it.
- Only your partners see how to reach you. Only they and the coordinators see your children's names.
- Only the two families see a request's message or a bundle's notes. A family sees only its own requests, partners and news, and no third family can remove a piece of that news.
- Only a coordinator changes the size list, and sees which children have no partner or need clothes. The list of clothes needed never names a giver. A coordinator can have a family too, and has no say over anyone else's promises.
- A size that's in a child's plan or in a bundle is never removed from the list.

## Other rules that a user would notice

### Families and plans
- One account is one family, so two parents share one. A family has up to 12 children, and one who's listed twice, or removed and added again, counts as two.
- Seasons have their northern names, and the month changes at midnight UTC. Spring is March to May, and so on. One month is enough to count as a season of wear. The month that a child moves up counts toward the new size.
- A plan has 1 to 12 sizes, in the order of the size list, and says when the last one is outgrown. Its months are within 18 years of today.
- Removing a size from the middle of a plan gives its months to the size before it. Removing the first or the last leaves the others as they were.
- Home asks for a child's next size whenever their plan has none to come, even if none can be added.
- A child's plan picture, on Home and the plan form, shows its years and the whole name of each size that it draws, on any screen. If a name might not fit in its bar, each size gets a row of its own. A picture of over ten years names only some of the years.

### The size list
- If a coordinator reorders the sizes, saved plans stay as they are, but have to fit the new order when they're next edited.
- A size can't be added or renamed with another's name. Names are the same if they differ only in capitals, in spaces anywhere, or in the kind of dash: a hyphen, an en dash, an em dash or a minus sign. A name is saved as typed.

### Matches and partners
- Matches list the families with the most matching sizes first, and then those whose clothes would wait least.
- You can only ask a family that you match with. If two families ask each other, they're partners.
- A size that has been promised shows as a match only for the child that it's going to. A child may get the same size from several families.
- To the coordinator, a child has a partner if they match a child in a partner family, to give or to get, or have an open promise.

### Promises and bundles
- A promise is refused in different words for a child who has been removed and one who no longer lines up, so a partner can tell which.
- Parents can always correct a plan. If a promise then no longer lines up, it stays, and both families are told.
- A giver may pass a bundle on before their plan says that it's outgrown, and is warned first.
- While a promised size isn't in the giver's plan, whether or not it was once worn, nothing says that it's ready or when it will be. Home doesn't count it, and it's last among the giver's bundles to pass on. The month that it's needed still shows. It can be passed on after the warning "Size 4 is no longer in Ada's plan."
- Ending a partnership, or removing a child, calls off its open promises. Bundles that were passed on stay, with their notes, and can still be marked as arrived, even across a block. They lose the other family's contact and child's name once you aren't partners.

### Undoing "passed on"
- A giver can undo it, after confirming, at any time until the bundle arrives, so long as the two are partners and neither child has been removed. Otherwise it stays passed on, and the giver is told so in the same words whatever the cause, so they learn of no block or removed child. Becoming partners again brings the undo back.
- An undo drops the note, leaves earlier news, and tells the receiver "The Ash family hasn't passed on size 4 after all." If the promise no longer lines up, it shows that way, with no news of that. If it's passed on again, the later date counts.

### Blocks
- A family blocks another, after confirming, from that family's card or a piece of its news. It can't block one whose name isn't among its matches, partners, requests, closed links, bundles or news.
- Blocking first turns down their waiting request, takes back your own, or ends the partnership, with the usual results and news. It goes through whatever they've done since your screen was drawn. Their earlier news stays until it's cleared, but none that's held is mailed, even if the block is soon lifted.
- While it stands, you see their name as it was when you blocked them, and no thank-you that they've written since. They see both as usual. The Partners screen lists them by name alone, in place of their card. Asking is refused as it is for any family that doesn't match, so one that has been told no is told that.
- Lifting it shows their name and thank-yous as they now are, and a second block starts from there. It sends no news and brings back no request, partnership or promise, and any no still stands.

### Disabled families
- A disabled family matches nobody, and is left out of both of the coordinator's lists. The families that may know are told on their screens and in refusals. To any other it looks like one whose children no longer match.
- Its promises stay until its partners call them off, and a bundle that was passed on to it can still be undone. Such a promise doesn't line up, and doesn't count as a child's having a partner.
- News or reminder mail that falls due while it's disabled isn't sent, just as if it had mail off then. News still reaches its list, even of a change of plan that spoils a promise.

### News and its mail
- A family sees its 30 newest pieces of news from each other family, until it clears them.
- News is mailed at once if the family has had no mail about that sender in the last 24 hours, whether or not they've cleared their news. Otherwise it's held. Within ten minutes of those 24 hours ending, one mail gives all that's held from that sender, oldest first, a line each, and starts a new 24 hours.
- A mail leaves out news that has been cleared, has dropped out of the 30, or came while mail was off. If nothing is left, or mail is off by then, there's no mail and no new 24 hours. What counts is how things stand when the mail is due, so held news is mailed if mail was turned off and on again before then.
- If the relay is down or refuses a mail, it's tried again until it goes or there's nothing left to say. The 24 hours start when it goes, and later news from that sender waits behind it.
- Mail about a request, or about taking one back, names nobody. In other mail, each line break or other control character in a name or a size becomes a space. A carriage return and a line feed together are one break, and marks that change the direction of text count as control characters.

### Reminders
Reminders follow from how things stand. They can't be cleared, and go once they stop being true. "Soon" means this month or the next three. There's one for each promise, bundle, size or plan below, in this order, then by the size list, then by the month in its words.

1. To both families, for an open promise that the Bundles screen says no longer lines up, in place of 2 and 3: "The promise of size 4 no longer lines up."
2. To the giver of an open promise, from the month it's outgrown: "Size 4 is ready to pass on, and is needed from Sep 2027."
3. To its receiver, from the month it's needed: "Size 4 is needed now, and hasn't been passed on."
4. To the receiver of a bundle that isn't marked as arrived, in the three months after the one it was passed on in, unless they block the giver: "Has size 4 arrived?"
5. For a size that could be promised to a partner, in the month it's outgrown and the next two: "Size 4 is outgrown, and a partner could use it."
6. For a size that a child moves into soon, with no bundle for them that's passed on, has arrived or lines up: "Nothing is coming in size 4, needed from Sep 2027." If the family's Matches or Partners screen shows a giver for it, "You have a match for it." is added.
7. For a plan whose last size is outgrown soon, and isn't the list's largest: "A plan ends with size 2 in Jul 2027. Add the next size."

- Home lists them, each with the family's own child's name, unless that child has been removed. 1 to 4 also have the other family's name, and link to Bundles. 5 links to Partners, and 7 to the child's plan. 6 links to Partners if that screen shows a giver for it, and otherwise to Matches.
- The coordinator's "Clothes needed" has a row for each reminder 3 ("Not passed on") or 6 ("Nothing coming"). It gives the child, family, email, size and month needed, by month and then child's name, whatever its capitals or accents.

### Reminder mail
- On the first of each month, between 09:00 and 10:00 UTC, each family that has reminders gets one mail, "Your hand-me-downs this month", with a line each and the usual footer. It names no family or child, and neither waits for nor starts any 24 hours. There's none for the month in which a release with reminders first runs.
- A family that then has no reminders or has mail off gets none that month. The one mail setting covers news and reminders.
- If the server or the relay is down, the mail goes within an hour of their return, with what's true then. One that the relay refuses is tried again too. A month that has ended isn't made up.
- If the relay is down on the first, a family is mailed if it could have been at 09:00 that day, and still can when the relay is back, whatever happened in between. One whose first reminder came during the outage, or that turned mail on during it, waits for next month.

### Data from earlier releases
- A size list that has one name twice keeps both. Either can be moved, given a new hint or renamed, though not to another spelling of the name that they share.
- A block from a release that kept no name keeps the one that the family had at the upgrade. It hides any thank-you written since the block, even one from before the upgrade.
- News from a release that didn't hold news is never mailed. That release's last mail starts 24 hours too, as far as the news that's still kept shows when it went.
