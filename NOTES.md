# Notes

## Open questions
- **Should a family be able to block another?** A no only works on a request that's waiting, or by being the one to end it. So a stranger who asks and takes it back, or a partner who ends it first, can keep asking, and the family may be mailed about it daily, or whenever they clear their news. Only a coordinator can stop them, by disabling them. A Block button would let the family do it.
- **Should news that's held back be mailed later?** If a promise is made and called off an hour later, only the promise is mailed, so a parent who goes by their mail still expects the clothes. We never send the rest. One more mail, a day later, could say what was missed.
- **Is the same month "before"?** If one child moves out of a size in March and another needs it in March, nobody knows which comes first. We say that it's no match: the giver has to move on in an earlier month.
- **How long is "shortly before"?** We say up to 12 months. Much less would rule out baby sizes, which are worn for one season and have to wait for it to come round again.
- **What becomes of a promise when a child grows faster or slower than planned?** Parents can always correct a plan. We keep the promise, tell both families that it no longer lines up, and let either call it off.
- **Who may ask when each family has said no?** Birch ends it, asks again, and Ash turns that down. We go by the latest no: Ash may now ask, and Birch may not.
- **Should anyone be able to join?** Someone who does can enter made-up children, and so learn a family's name, neighborhood, sizes, months and tastes, one match at a time. A stranger's family name goes into the mail that their request sends, and can hold a link. We allow both. With `anyone_may_join` off, only invited people could.
- **How large a town is this for, and should an account have a quota?** There's none. The coordinator's table falls behind its 2-second refresh at about 4,000 children. With 350 made-up accounts, a family of 12 children in 12 sizes can't open its matches or partners. Two accounts can also pass on made-up bundles, which are kept for good, or mail each other without limit. Invitations or a daily quota would bound that, and a larger town needs a faster table.
- **May a partner tell that a child has been removed?** One who has matched that child before can, since a promise is refused in different words for a child who has gone and one who no longer lines up. We allow it. One vaguer refusal for both would hide it.
- **Where do these families live?** Seasons have their northern names, and the month changes at midnight UTC. In the south the matches would be the same, but the names would be wrong.
- **Can two parents have an account each?** Not yet. One account is one family.

## Rules that always hold

### Matches
- A match is between children of two different families, for one size.
- The giver is finished with the size before the receiver needs it.
- The giver wore it in at least one season in which the receiver has yet to wear it.

### Partners
- Two families are partners only if one asked and the other said yes.
- Either can end it at any time.
- A family that has been turned down, or whose partner has ended it, can't ask again. The other family can, and taking that request back leaves things as they were before it.

### Bundles
- Each child's outgrown size is promised to only one family at a time.
- Only the giver can promise it, only to a partner, and only where the two children match.
- Only the giver marks a bundle as passed on, and only the receiver says that it has arrived. Each writes only their own note.
- Either family can call a promise off until it has been passed on. After that it stays on record, and that size of that child's can't be promised again.
- No promise stays open between families who aren't partners, or for a child who has been removed.

### Who sees and changes what
- A visitor sees nothing but the welcome page.
- Only a family changes its own details and children.
- A family that you match with sees your family name, your neighborhood, the sizes and months that match, and what you wrote about that child's taste. It sees nothing else of your plans, except that a partner sees the two months of an open promise even if they no longer line up.
- A family that's neither a partner nor a match sees no more than your family name, and that only on a request, a closed link, a bundle or a piece of news between you.
- Only your partners see how to reach you. Only they and the coordinators see your children's names.
- Only the two families see a request's message or a bundle's notes. A family sees only its own requests, partners and news, and no third family can remove a piece of that news.
- Only a coordinator changes the size list, and sees which children have no partner. A coordinator can have a family too, and has no say over anyone else's promises.
- A size that's in a child's plan or in a bundle is never removed from the list.

## Other rules that a user would notice
- Spring is March to May, and so on. One month is enough to count as a season of wear. The month that a child moves up counts toward the new size.
- A plan has 1 to 12 sizes, in the order of the size list, and says when the last one is outgrown. Its months are within 18 years of today. A family has up to 12 children.
- Removing a size from the middle of a plan gives its months to the size before it. Removing the first or the last leaves the others as they were.
- If a coordinator reorders the sizes, saved plans stay as they are, but have to fit the new order when they're next edited.
- Two sizes can't have the same name, whatever their capitals or outer spaces.
- Matches list the families with the most matching sizes first, and then those whose clothes would wait least.
- You can only ask a family that you match with. If two families ask each other, they're partners.
- A size that has been promised shows as a match only for the child that it's going to. A child may get the same size from several families.
- Ending a partnership, or removing a child, calls off its open promises. Bundles that were passed on stay, without the other family's contact or child's name once you aren't partners.
- A giver may pass a bundle on before their plan says that it's outgrown, and is warned first.
- A child has a partner if they match a child in a partner family, to give or to get, or have an open promise with a family that isn't disabled.
- A disabled family matches nobody and is left out of the coordinator's table. Its partners are told on their screens, and its promises stay until they call them off.
- A family sees its 30 newest pieces of news from each other family, until it clears them. Each is mailed too, unless they've turned that off, or still have news from the same family that's under a day old.
