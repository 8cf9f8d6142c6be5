// When a child wears each size.
import ./calendar { Month }

// `from` is the month that a child moves into a size, and `until` the month that they move out.
// That last month counts toward their next size's seasons, and not this one's.
pub data Wear { size_id: Text, from: Month, until: Month } where from < until
