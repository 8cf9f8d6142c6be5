// The families that a user's children match with, as that user may see them.
import server/backend { Now, User }
import ../share/calendar
import ../share/calendar { Month, Season }
import ./access
import ./match_rule
import ./matching { Match, Wearer }
import ./partners
import ./rows { BundleStage }
import ./state { State }

// `name` is none unless the child is the user's or a partner's.
pub data ShownChild { id: Text, name: Text?, taste: Text, from: Month, until: Month }

pub data ShownMatch {
  size_id: Text,
  size: Text,
  is_ours_to_give: Bool,
  giver: ShownChild,
  receiver: ShownChild,
  seasons: List<Season>,
  stage: BundleStage?,  // This is none until the size is promised.
}

pub data OtherFamily {
  key id: Text,
  name: Text,
  area: Text,
  is_away: Bool,
  matches: List<ShownMatch>,
}

// `total` counts the families beyond the limit too.
pub data Suggestions { families: List<OtherFamily>, total: Int }

// The families that the user could ask. Those with the most matches come first, and then those
// whose clothes would wait least.
export query suggestions(user: User, db: State, now: Now, limit: u16) -> Suggestions {
  today = calendar.month_at(now)
  found = by_family(db, user, today)
  strangers = found.keys().filter(id => partners.standing(db, user.id, id) is :strangers)
  ranked = strangers.sorted_by(id => {
    pairs = found.get(id) else panic("it's one of the keys")
    (-pairs.size, pairs.sum(pair => pair.months_between()))
  })

  best = ranked[..min(ranked.size, limit)]
  Suggestions {
    families: best.map(id => other_family(db, user, id, found, today)),
    total: ranked.size,
  }
}

// The user's matches under each other family's id, with the size that's needed soonest first.
pub fn by_family(db: State, user: User, today: Month) -> Map<Text, List<Match>> {
  var found = Map<Text, List<Match>>()
  for pair in matching.for_family(db, user.id, today).sorted_by(pair => pair.receiver.wear.from) {
    found.get_or_insert(pair.other_family(user.id), []).push(pair)
  }

  found
}

pub fn other_family(
  db: State,
  user: User,
  id: Str,
  found: Map<Text, List<Match>>,
  today: Month,
) -> OtherFamily {
  family = db.family(id)
  matches = found.get(id)?.map(pair => shown_match(db, user, pair, today)) else []
  OtherFamily { id, name: family.name, area: family.area, is_away: db.away.has(id), matches }
}

fn shown_match(db: State, user: User, pair: Match, today: Month) -> ShownMatch {
  size_id = pair.giver.wear.size_id
  ShownMatch {
    size_id,
    size: db.size_label(size_id),
    is_ours_to_give: pair.giver.family_id == user.id,
    giver: shown_child(db, user, pair.giver),
    receiver: shown_child(db, user, pair.receiver),
    seasons: match_rule.shared_seasons(pair.giver.wear, pair.receiver.wear, today),
    stage: db.bundles.get(pair.bundle_key())?.stage,
  }
}

fn shown_child(db: State, user: User, wearer: Wearer) -> ShownChild {
  ShownChild {
    id: wearer.child_id,
    name: access.child_name(db, user, wearer.child_id),
    taste: db.children.get(wearer.child_id)?.taste else panic("the child has just been matched"),
    from: wearer.wear.from,
    until: wearer.wear.until,
  }
}
