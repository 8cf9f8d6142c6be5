# Notes

## Open questions
- **Is the same month "before"?** If one child moves out of a size in March and another needs it in March, nobody knows which comes first. We say that it's no match: the giver has to move on in an earlier month.
- **How long is "shortly before"?** We say up to 12 months. Much less would rule out baby sizes, which are worn for one season and have to wait for it to come round again.
- **What becomes of a promise when a child grows faster or slower than planned?** Parents can always correct a plan. We keep the promise, tell both families that it no longer lines up, and let either call it off.
- **Where do these families live?** Seasons have their northern names, and the month changes at midnight UTC. In the south the matches would be the same, but the names would be wrong.
- **Can two parents have an account each?** Not yet. One account is one family.

## Rules that always hold

### Matches
- A match is between children of two different families, for one size.
- The giver is finished with the size before the receiver needs it.
- The giver wore it in at least one season in which the receiver has yet to wear it.

### Partners
- Two families are partners only if one asked and the other said yes.
- Either can end it at any time.
- A family that has been turned down, or whose partner has ended it, can't ask again. The other family can.

### Bundles
- Each child's outgrown size is promised to only one family at a time.
- Only the giver can promise it, only to a partner, and only where the two children match.
- Only the giver marks a bundle as passed on, and only the receiver says that it has arrived.
- Either family can call a promise off until it has been passed on. After that it stays on record, and that size of that child's can't be promised again.
- No promise stays open between families who aren't partners, or for a child who has been removed.

### Who sees and changes what
- A visitor sees nothing but the welcome page.
- Only a family changes its own details and children.
- A family that you match with sees your family name, your neighborhood, the sizes and months that match, and what you wrote about that child's taste.
- Only your partners see how to reach you. Only they and the coordinators see your children's names.
- Only the two families see a request's message or a bundle's notes.
- Only a coordinator changes the size list, and sees which children have no partner. A coordinator can have a family too, and has no say over anyone else's promises.
- A size that's in a child's plan or in a bundle is never removed from the list.
