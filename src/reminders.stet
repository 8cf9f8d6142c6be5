// What a family is reminded of. None of it is saved, so a reminder goes once it stops being true.
import server/backend { Now, User }
import ../share/calendar
import ../share/calendar { Month }
import ./access
import ./line_up
import ./matching { Match, Wearer }
import ./partners
import ./reminder_rule { has_a_larger, has_a_taker, is_true, is_unprovided }
import ./rows { Bundle, BundleKey }
import ./state { State }

pub type Point =
  | out_of_line
  | ready(needed: Month)
  | not_passed_on(needed: Month)
  | has_it_arrived
  | could_promise
  | nothing_coming(needed: Month)
  | plan_ends(until: Month)

// The child is the family's own. `other_id` is the other family, if this is about a bundle.
pub data Reminder { point: Point, child_id: Text, size_id: Text, other_id: Text? = none }

// ## Which there are

pub fn for_family(db: State, family_id: Str, today: Month) -> List<Reminder> {
  claim every it in result { is_true(db, family_id, it, today) }

  found = about_bundles(db, family_id, today)
    + about_outgrown(db, family_id, today)
    + about_needs(db, family_id, today)
    + about_plans(db, family_id, today)

  found.sorted_by(it => {
    (rank, month) = order_of(it.point)
    (rank, position_of(db, it.size_id), month)
  })
}

// Those about clothes that a child is waiting for, in no order. This searches for no matches.
pub fn shortages(db: State, family_id: Str, today: Month) -> List<Reminder> {
  claim every it in result { is_true(db, family_id, it, today) }

  about_bundles(db, family_id, today).filter(it => it.point is :not_passed_on(_))
    + about_needs(db, family_id, today)
}

// Its place among the kinds of reminder, and the month in its words, if there is one.
fn order_of(point: Point) -> (Int, Int) {
  match point {
    :out_of_line => (1, 0)
    :ready(needed) => (2, needed)
    :not_passed_on(_) => (3, 0)
    :has_it_arrived => (4, 0)
    :could_promise => (5, 0)
    :nothing_coming(needed) => (6, needed)
    :plan_ends(until) => (7, until)
  }
}

fn position_of(db: State, size_id: Str) -> Int {
  db.sizes.get(size_id)?.position else panic("a size that's in use is on the list")
}

fn about_bundles(db: State, family_id: Str, today: Month) -> List<Reminder> {
  claim every it in result { is_true(db, family_id, it, today) }

  db.bundles_of(family_id).filter_map(((key, bundle)) => Reminder {
    point: try point_about(db, family_id, key, bundle, today),
    child_id: if bundle.giver_id == family_id { key.0 } else { bundle.receiver_child_id },
    size_id: key.1,
    other_id: Text(bundle.other_family(family_id)),
  })
}

fn point_about(db: State, family_id: Str, key: BundleKey, bundle: Bundle, today: Month) -> Point? {
  is_giver = bundle.giver_id == family_id
  match bundle.stage {
    :promised => {
      plans = line_up.plans_of(db, key, bundle)
      (some(given), some(needed)) = (plans.given, plans.needed) else return :out_of_line
      other_id = bundle.other_family(family_id)
      if line_up.trouble(db, plans, other_id, today) is not none { return :out_of_line }
      if is_giver and given.until <= today { return :ready(needed.from) }
      if not is_giver and needed.from <= today { return :not_passed_on(needed.from) }
    }
    :passed_on => {
      if is_giver or db.blocks.has((family_id, bundle.giver_id)) { return none }
      if 1 <= today - calendar.month_at(bundle.since) <= 3 { return :has_it_arrived }
    }
    :arrived => {}
  }

  none
}

fn about_outgrown(db: State, family_id: Str, today: Month) -> List<Reminder> {
  claim every it in result { is_true(db, family_id, it, today) }

  wearers_in(db, family_id)
    .filter(one => 0 <= today - one.wear.until <= 2 and could_promise(db, one, today))
    .map(one => about(one, :could_promise))
}

fn could_promise(db: State, one: Wearer, today: Month) -> Bool {
  claim if result {
    has_a_taker(db, one.family_id, one.child_id, one.wear, today)
  }

  not db.bundles.has((one.child_id, one.wear.size_id))
    and matching.for_wearer(db, one, today).any(pair => {
      pair.giver == one and db.are_partners(one.family_id, pair.receiver.family_id)
    })
}

fn about_needs(db: State, family_id: Str, today: Month) -> List<Reminder> {
  claim every it in result { is_true(db, family_id, it, today) }

  wearers_in(db, family_id)
    .filter(one => is_soon(one.wear.from, today) and not is_provided_for(db, one, today))
    .map(one => about(one, :nothing_coming(one.wear.from)))
}

fn is_provided_for(db: State, one: Wearer, today: Month) -> Bool {
  claim result or is_unprovided(db, one.family_id, one.child_id, one.wear.size_id, today)

  db.bundles_of(one.family_id).any(((key, bundle)) => {
    if bundle.receiver_child_id != one.child_id or key.1 != one.wear.size_id { return false }
    if bundle.stage is not :promised { return true }
    plans = line_up.plans_of(db, key, bundle)
    line_up.trouble(db, plans, bundle.other_family(one.family_id), today) is none
  })
}

fn about_plans(db: State, family_id: Str, today: Month) -> List<Reminder> {
  claim every it in result { is_true(db, family_id, it, today) }

  db.children_of(family_id).filter_map(((child_id, child)) => {
    last = child.wears[child.wears.size - 1]
    if not is_soon(last.until, today) or is_largest(db, last.size_id) { return none }
    Reminder { point: :plan_ends(last.until), child_id, size_id: last.size_id }
  })
}

fn is_largest(db: State, size_id: Str) -> Bool {
  claim result != has_a_larger(db, size_id)

  position = position_of(db, size_id)
  db.sizes.all().values().all(size => size.position <= position)
}

fn is_soon(month: Month, today: Month) -> Bool { 0 <= month - today <= 3 }

// Each size of each of the family's children.
fn wearers_in(db: State, family_id: Str) -> List<Wearer> {
  claim every one in result { one.family_id == family_id and matching.is_saved(db, one) }

  db.children_of(family_id).flat_map(((id, child)) => matching.as_wearers(id, child))
}

fn about(one: Wearer, point: Point) -> Reminder {
  Reminder { point, child_id: one.child_id, size_id: one.wear.size_id }
}

// ## What they say

// Where a reminder is dealt with.
pub type Screen = bundles | partners | matches | plan

// `child` is none if they've been removed.
pub data ShownReminder {
  text: Text,
  child_id: Text,
  child: Text?,
  other_family: Text?,
  screen: Screen,
}

export query list(user: User, db: State, now: Now) -> List<ShownReminder> {
  // Each puts into words a reminder that's true of the user's own family.
  spec month = calendar.month_at(now)
  claim if succeeds {
    every shown in result {
      any it: Reminder {
        is_true(db, user.id, it, month) and shown.text == explain(db, it, month).0
      }
    }
  }

  today = calendar.month_at(now)
  for_family(db, user.id, today).map(reminder => {
    (text, screen) = explain(db, reminder, today)
    ShownReminder {
      text,
      child_id: reminder.child_id,
      child: access.child_name(db, user, reminder.child_id),
      other_family: reminder.other_id.map(id => access.family_name(db, user.id, id)),
      screen,
    }
  })
}

// The words name no family or child, since they're mailed too.
pub fn explain(db: State, reminder: Reminder, today: Month) -> (Text, Screen) {
  size = db.size_label(reminder.size_id)
  match reminder.point {
    :out_of_line => ("The promise of size {size} no longer lines up.", :bundles)
    :ready(needed) =>
      ("Size {size} is ready to pass on, and is needed from {calendar.name(needed)}.", :bundles)
    :not_passed_on(_) => ("Size {size} is needed now, and hasn't been passed on.", :bundles)
    :has_it_arrived => ("Has size {size} arrived?", :bundles)
    :could_promise => ("Size {size} is outgrown, and a partner could use it.", :partners)
    :nothing_coming(needed) => {
      text: Text = "Nothing is coming in size {size}, needed from {calendar.name(needed)}."
      screen = screen_with_giver(db, reminder, today) else return (text, :matches)
      ("{text} You have a match for it.", screen)
    }
    :plan_ends(until) =>
      ("A plan ends with size {size} in {calendar.name(until)}. Add the next size.", :plan)
  }
}

// Neither screen shows a family that has said no.
fn screen_with_giver(db: State, reminder: Reminder, today: Month) -> Screen? {
  // The giver is a true match, so this gives away no plan that's behind a block.
  claim if result is not none {
    any pair: Match {
      (pair.receiver.child_id, pair.receiver.wear.size_id) == (reminder.child_id, reminder.size_id)
        and matching.is_match_for(db, pair.receiver.family_id, pair, today)
    }
  }

  child = try db.children.get(reminder.child_id)
  wear = try child.wear_of(reminder.size_id)
  one = Wearer { child_id: reminder.child_id, family_id: child.family_id, wear }
  standings = matching.for_wearer(db, one, today)
    .filter(pair => pair.receiver == one)
    .map(pair => partners.standing(db, one.family_id, pair.giver.family_id))

  if standings.any(it => it is not :strangers | :they_closed) { return :partners }
  if standings.has(:strangers) { :matches } else { none }
}
