# Notes

## Open questions
- **Should a block hide a family from a coordinator's table?** A coordinator can have a family, and that family can be blocked. The table still shows them the blocker's children who have no partner, with the neighborhood and two sizes. We say that a block is between families, and doesn't limit a coordinator's job. Hiding those rows would leave the children without help, and give the block away.
- **Is held news mailed if mail was turned off, and then on again, before the 24 hours ended?** We say yes, and the same for a family that was disabled and enabled again. What counts is how things stand when the mail is due.

## Rules that always hold

### Matches
- A match is between children of two different families, for one size.
- The giver is finished with the size 1 to 12 months before the receiver needs it. The same month isn't "before".
- The giver wore it in at least one season in which the receiver has yet to wear it.

### Partners
- Two families are partners only if one asked and the other said yes.
- Either can end it at any time.
- A family that has been turned down, or whose partner has ended it, can't ask again. The other family can, and taking that request back leaves things as they were before it. If each has said no, the latest no is the one that counts.

### Blocks
- While you block a family, it can't be your partner, ask you, send you news, or see your neighborhood or any of your children's plans.
- While either blocks the other, their children don't match, on their screens or in the coordinator's table.
- Only you can make or lift your block, and the blocked family isn't told of it.

### Bundles
- Each child's outgrown size is promised to only one family at a time.
- Only the giver can promise it, only to a partner, and only where the two children match.
- Only the giver marks a bundle as passed on, and only the receiver says that it has arrived. Each writes only their own note.
- Either family can call a promise off until it has been passed on. After that it stays on record, and that size of that child's can't be promised again.
- No promise stays open between families who aren't partners, or for a child who has been removed.

### Mail
- A family gets at most one mail in 24 hours about any one other family.
- No news goes unmailed, except as listed below.

### Who sees and changes what
- A visitor sees nothing but the welcome page.
- Only a family changes its own details and children.
- A family that you match with sees your family name, your neighborhood, the sizes and months that match, and what you wrote about that child's taste. It sees nothing else of your plans, except that a partner sees the two months of an open promise even if they no longer line up.
- A family that's neither a partner nor a match sees no more than your family name, and that only on a request, a closed link, a bundle or a piece of news between you, or in its list of blocked families.
- Only your partners see how to reach you. Only they and the coordinators see your children's names.
- Only the two families see a request's message or a bundle's notes. A family sees only its own requests, partners and news, and no third family can remove a piece of that news.
- Only a coordinator changes the size list, and sees which children have no partner. A coordinator can have a family too, and has no say over anyone else's promises.
- A size that's in a child's plan or in a bundle is never removed from the list.

## Other rules that a user would notice
- Anyone may join, and accounts have no quota. So someone who enters made-up children can learn what a match is shown, one match at a time.
- One account is one family, so two parents share one.
- Seasons have their northern names, and the month changes at midnight UTC. Spring is March to May, and so on. One month is enough to count as a season of wear. The month that a child moves up counts toward the new size.
- A plan has 1 to 12 sizes, in the order of the size list, and says when the last one is outgrown. Its months are within 18 years of today. A family has up to 12 children.
- Removing a size from the middle of a plan gives its months to the size before it. Removing the first or the last leaves the others as they were.
- If a coordinator reorders the sizes, saved plans stay as they are, but have to fit the new order when they're next edited.
- Two sizes can't have the same name, whatever their capitals or outer spaces.
- Matches list the families with the most matching sizes first, and then those whose clothes would wait least.
- You can only ask a family that you match with. If two families ask each other, they're partners.
- A size that has been promised shows as a match only for the child that it's going to. A child may get the same size from several families.
- Parents can always correct a plan. If a promise then no longer lines up, it stays, both families are told, and either can call it off.
- A promise is refused in different words for a child who has been removed and one who no longer lines up, so a partner can tell which.
- Ending a partnership, or removing a child, calls off its open promises. Bundles that were passed on stay, without the other family's contact or child's name once you aren't partners.
- A family blocks another, after confirming, from that family's card or a piece of its news. It can't block one whose name isn't among its matches, partners, requests, closed links, bundles or news.
- Blocking first turns down their waiting request, takes back your own, or ends the partnership, with the usual results and news. It goes through whatever they've done since your screen was drawn.
- Across a block, asking is refused as it is for any family that doesn't match. So one that has been told no is still told that.
- Bundles that were passed on outlast a block, with their notes, and can still be marked as arrived. Earlier news stays until it's cleared.
- The Partners screen lists the families that you've blocked by name alone, in place of their cards. Lifting a block sends no news and brings back no request, partnership or promise, and any no still stands.
- A giver may pass a bundle on before their plan says that it's outgrown, and is warned first.
- A child has a partner if they match a child in a partner family, to give or to get, or have an open promise with a family that isn't disabled.
- A disabled family matches nobody and is left out of the coordinator's table. Its partners are told on their screens, and its promises stay until they call them off.
- A family sees its 30 newest pieces of news from each other family, until it clears them.
- News is mailed at once if the family has had no mail about that sender in the last 24 hours, whether or not they've cleared their news. Otherwise it's held. Within ten minutes of those 24 hours ending, one mail gives all that's held from that sender, oldest first, a line each, and starts a new 24 hours.
- A mail leaves out news that has been cleared, or has dropped out of the 30. There's no mail if nothing is left, or if by then the family has turned mail off or been disabled, and no new 24 hours start. Blocking the sender drops all that's held from them, even if the block is soon lifted.
- News that came while mail was off isn't mailed later. Nor is any from a release that didn't hold news, even if its mail was still waiting for the relay. That release's last mail starts 24 hours too, as far as the news that's still kept shows when it went.
- If the relay is down or refuses a mail, it's tried again until it goes or there's nothing left to say. The 24 hours start when it goes, and later news from that sender waits behind it.
- Mail about a request, or about taking one back, names nobody. In other mail, each line break or other control character in a name or a size becomes a space. A carriage return and a line feed together are one break, and marks that change the direction of text count as control characters.
