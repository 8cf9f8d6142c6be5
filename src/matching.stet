// Finds the children who match, by the rule in match_rule.stet.
import ../share/calendar { Month }
import ../share/plans { Wear }
import ./match_rule { is_match }
import ./rows { BundleKey, Child }
import ./state { State }

// One child's time in a size.
pub data Wearer { child_id: Text, family_id: Text, wear: Wear }

pub data Match { giver: Wearer, receiver: Wearer }

pub fn Match.months_between(self) -> Int { @receiver.wear.from - @giver.wear.until }

pub fn Match.bundle_key(self) -> BundleKey { (@giver.child_id, @giver.wear.size_id) }

// The family on the other side from this one.
pub fn Match.other_family(self, family_id: Str) -> Str {
  from self

  if @giver.family_id == family_id { @receiver.family_id } else { @giver.family_id }
}

// The child is in that family, and this is in their saved plan.
pub spec fn is_saved(db: State, wearer: Wearer) -> Bool {
  db.children.row(wearer.child_id) is some(child)
    and child.family_id == wearer.family_id
    and child.wears.has(wearer.wear)
}

// Two saved children match, just one of them is this family's, and neither family blocks the other.
pub spec fn is_match_for(db: State, family_id: Str, pair: Match, today: Month) -> Bool {
  is_saved(db, pair.giver)
    and is_saved(db, pair.receiver)
    and (pair.giver.family_id == family_id) != (pair.receiver.family_id == family_id)
    and is_match(pair.giver.wear, pair.receiver.wear, today)
    and not db.either_blocks(pair.giver.family_id, pair.receiver.family_id)
}

pub fn for_family(db: State, family_id: Str, today: Month) -> List<Match> {
  claim every pair in result { is_match_for(db, family_id, pair, today) }

  // Nobody is offered a size that's promised to another child.
  claim every pair in result {
    (db.bundles.row((pair.giver.child_id, pair.giver.wear.size_id))?.receiver_child_id
        else pair.receiver.child_id)
      == pair.receiver.child_id
  }

  var found = List<Match>()
  for (id, child) in db.children_of(family_id) {
    invariant every pair in found { is_match_for(db, family_id, pair, today) }

    for one in as_wearers(id, child) { found.append(for_wearer(db, one, today)) }
  }

  found
}

// The matches of one child in one size.
pub fn for_wearer(db: State, one: Wearer, today: Month) -> List<Match> {
  among(one, wearers_of(db, one.wear.size_id), today).filter(pair => {
    is_available(db, pair) and not db.either_blocks(pair.giver.family_id, pair.receiver.family_id)
  })
}

pub fn have_a_match(db: State, ours: Str, theirs: Str, today: Month) -> Bool {
  for_family(db, ours, today).any(pair => pair.other_family(ours) == theirs)
}

// A size that has been promised is a match only for the child that it's going to.
pub fn is_available(db: State, pair: Match) -> Bool {
  bundle = db.bundles.get(pair.bundle_key()) else return true
  bundle.receiver_child_id == pair.receiver.child_id
}

pub fn as_wearers(child_id: Str, child: Child) -> List<Wearer> {
  child.wears.map(wear => Wearer { child_id, family_id: child.family_id, wear })
}

// This leaves out the families whose accounts are disabled.
pub fn wearers_of(db: State, size_id: Str) -> List<Wearer> {
  claim every wearer in result { is_saved(db, wearer) }

  db.children.all_with_key(it => it.size, size_id).to_list().filter_map(((child_id, child)) => {
    if db.is_disabled(child.family_id) { return none }
    Wearer { child_id, family_id: child.family_id, wear: try child.wear_of(size_id) }
  })
}

// The matches in which this child gives to one of the others, or receives from one.
pub fn among(one: Wearer, others: [Wearer], today: Month) -> List<Match> {
  claim every pair in result { is_pair(pair.giver, pair.receiver, today) }
  claim every pair in result {
    (pair.giver == one and others.has(pair.receiver))
      or (pair.receiver == one and others.has(pair.giver))
  }

  var found = List<Match>()
  for other in others {
    if is_pair(one, other, today) { found.push(Match { giver: one, receiver: other }) }
    if is_pair(other, one, today) { found.push(Match { giver: other, receiver: one }) }
  }

  found
}

// Brothers and sisters don't need an app to share their clothes.
fn is_pair(giver: Wearer, receiver: Wearer, today: Month) -> Bool {
  is_match(giver.wear, receiver.wear, today) and giver.family_id != receiver.family_id
}
