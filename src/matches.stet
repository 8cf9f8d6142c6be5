// The families that a user's children match with, as that user may see them.
import json { Json }
import server/backend { Now, User }
import ../share/calendar
import ../share/calendar { Month, Season }
import ./access
import ./match_rule
import ./matching { Match, Wearer }
import ./partners
import ./rows { BundleStage }
import ./rules
import ./state { State }

// `name` is none unless the child is the user's or a partner's.
pub data ShownChild { id: Text, name: Text?, taste: Text, from: Month, until: Month }

pub data ShownMatch {
  size_id: Text,
  size: Text,
  is_ours_to_give: Bool,
  giver: ShownChild,
  receiver: ShownChild,
  seasons: List<Season>,
  stage: BundleStage?,  // This is none until the size is promised.
}

// `area` is empty unless they're partners or have a match.
pub data OtherFamily {
  key id: Text,
  name: Text,
  area: Text,
  is_known_disabled: Bool,
  matches: List<ShownMatch>,
}

// A page that's still open from before an upgrade reads it by this name.
pub OtherFamily is Json { is_known_disabled as "is_away" }

// `total` counts the families beyond the limit too.
pub data Suggestions { families: List<OtherFamily>, total: Int }

// Each size and month that's shown of this family's is part of a match with one of the user's
// children, and the taste is that child's.
pub spec fn shows_only_matches(db: State, user_id: Str, family: OtherFamily, today: Month) -> Bool {
  every shown in family.matches { is_true_match(db, user_id, family.id, shown, today) }
}

// A family's neighborhood is shown to its partners, and beside a match, and is otherwise left
// empty.
pub spec fn keeps_area_close(db: State, user_id: Str, family: OtherFamily) -> Bool {
  if db.are_partners(user_id, family.id) or not family.matches.is_empty() {
    db.families.row(family.id)?.area == family.area
  } else {
    family.area.is_empty()
  }
}

// Both lists claim those two, so neither shows a neighborhood or a plan across a block.
pub proof fn a_block_hides_a_family(db: State, user_id: Str, family: OtherFamily, today: Month) {
  require rules.all_blocks_stand(db) and db.blocks.row((family.id, user_id)) is not none
  require shows_only_matches(db, user_id, family, today) and keeps_area_close(db, user_id, family)
  claim family.matches.is_empty() and family.area.is_empty()
}

spec fn is_true_match(
  db: State,
  user_id: Str,
  other_id: Str,
  shown: ShownMatch,
  today: Month,
) -> Bool {
  (giver_id, receiver_id) = if shown.is_ours_to_give {
    (user_id, other_id)
  } else {
    (other_id, user_id)
  }

  giver_id != receiver_id
    and not db.either_blocks(user_id, other_id)
    and db.children.row(shown.giver.id) is some(giver)
    and db.children.row(shown.receiver.id) is some(receiver)
    and giver.family_id == giver_id
    and giver.taste == shown.giver.taste
    and receiver.family_id == receiver_id
    and receiver.taste == shown.receiver.taste
    and any given in giver.wears {
      any needed in receiver.wears {
        given.size_id == shown.size_id
          and (given.from, given.until) == (shown.giver.from, shown.giver.until)
          and (needed.from, needed.until) == (shown.receiver.from, shown.receiver.until)
          and match_rule.is_match(given, needed, today)
      }
    }
}

// The families that the user could ask. Those with the most matches come first, and then those
// whose clothes would wait least.
export query suggestions(user: User, db: State, now: Now, limit: u16) -> Suggestions {
  claim if succeeds {
    every family in result.families {
      not family.matches.is_empty()
        and shows_only_matches(db, user.id, family, calendar.month_at(now))
        and keeps_area_close(db, user.id, family)
    }
  }

  today = calendar.month_at(now)
  found = by_family(db, user, today)
  strangers = found.keys().filter(id => partners.standing(db, user.id, id) is :strangers)
  ranked = strangers.sorted_by(id => {
    pairs = found.get(id) else panic("it's one of the keys")
    (-pairs.size, pairs.sum(pair => pair.months_between()))
  })

  best = ranked[..min(ranked.size, limit)]
  Suggestions {
    families: best.map(id => other_family(db, user, id, found, today)),
    total: ranked.size,
  }
}

// The user's matches under each other family's id, with the size that's needed soonest first.
pub fn by_family(db: State, user: User, today: Month) -> Map<Text, List<Match>> {
  claim are_matches_by_family(db, user.id, result, today)

  var found = Map<Text, List<Match>>()
  for pair in matching.for_family(db, user.id, today).sorted_by(pair => pair.receiver.wear.from) {
    invariant are_matches_by_family(db, user.id, found, today)

    found.get_or_insert(pair.other_family(user.id), []).push(pair)
  }

  found
}

pub spec fn are_matches_by_family(
  db: State,
  user_id: Str,
  found: Map<Text, List<Match>>,
  today: Month,
) -> Bool {
  every id, pairs in found {
    not pairs.is_empty() and every pair in pairs {
      matching.is_match_for(db, user_id, pair, today) and pair.other_family(user_id) == id
    }
  }
}

pub fn other_family(
  db: State,
  user: User,
  id: Str,
  found: Map<Text, List<Match>>,
  today: Month,
) -> OtherFamily {
  proved require are_matches_by_family(db, user.id, found, today)
  claim result.id == id and result.matches.is_empty() == not found.has(id)
  claim shows_only_matches(db, user.id, result, today)
  claim keeps_area_close(db, user.id, result)

  family = db.family(id)
  matches = found.get(id)?.map(pair => shown_match(db, user, pair, today)) else []
  area: Text = if found.has(id) or db.are_partners(user.id, id) { family.area } else { "" }
  name = access.family_name(db, user.id, id)
  is_known_disabled = access.is_known_disabled(db, user.id, id)
  OtherFamily { id, name, area, is_known_disabled, matches }
}

fn shown_match(db: State, user: User, pair: Match, today: Month) -> ShownMatch {
  size_id = pair.giver.wear.size_id
  ShownMatch {
    size_id,
    size: db.size_label(size_id),
    is_ours_to_give: pair.giver.family_id == user.id,
    giver: shown_child(db, user, pair.giver),
    receiver: shown_child(db, user, pair.receiver),
    seasons: match_rule.shared_seasons(pair.giver.wear, pair.receiver.wear, today),
    stage: db.bundles.get(pair.bundle_key())?.stage,
  }
}

fn shown_child(db: State, user: User, wearer: Wearer) -> ShownChild {
  ShownChild {
    id: wearer.child_id,
    name: access.child_name(db, user, wearer.child_id),
    taste: db.children.get(wearer.child_id)?.taste else panic("the child has just been matched"),
    from: wearer.wear.from,
    until: wearer.wear.until,
  }
}
