// What's here is only for data that earlier releases saved, which has to go on working. Elsewhere,
// a comment that begins "Old data" marks a line that's there for the same reason.
import ./rows { Bundle, Mailing, News }

// A release that didn't hold news kept no mailings. It mailed a piece unless its sender had sent
// another in the 24 hours before, so this works out its last mail from the news that's still kept.
pub fn mailing_after(kept: [News]) -> Mailing {
  mailed = kept.last_where(piece => not kept.any(other => piece.at - 24h < other.at < piece.at))
    else panic("the earliest piece was mailed")
  Mailing { quiet_until: mailed.at + 24h }
}

// A release that showed a blocked family's words saved no `under_block`, which leaves only the
// times to go by. They can tie, or go backward. Nothing says which release saved a bundle, so this
// is asked of today's too.
pub fn is_thanked_after(bundle: Bundle, blocked_at: Moment) -> Bool { bundle.since > blocked_at }
