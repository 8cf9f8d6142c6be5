// What a family is reminded of. None of it is saved, so a reminder goes once it stops being true.
import server/backend { Now, User }
import ../share/calendar
import ../share/calendar { Month }
import ../share/plans { Wear }
import ./access
import ./bundles
import ./rows { Bundle, BundleKey }
import ./state { State }

pub type Point = out_of_line | ready(needed: Month) | not_passed_on(needed: Month) | has_it_arrived

// The child is the family's own. `other_id` is the other family, if this is about a bundle.
pub data Reminder { point: Point, child_id: Text, size_id: Text, other_id: Text? = none }

// ## Which there are

pub fn for_family(db: State, family_id: Str, today: Month) -> List<Reminder> {
  found = about_bundles(db, family_id, today)
  found.sorted_by(it => {
    (rank, month) = order_of(it.point)
    (rank, position_of(db, it.size_id), month)
  })
}

// Its place among the kinds of reminder, and the month in its words, if there is one.
fn order_of(point: Point) -> (Int, Int) {
  match point {
    :out_of_line => (1, 0)
    :ready(needed) => (2, needed)
    :not_passed_on(_) => (3, 0)
    :has_it_arrived => (4, 0)
  }
}

fn position_of(db: State, size_id: Str) -> Int {
  db.sizes.get(size_id)?.position else panic("a size that's in use is on the list")
}

fn about_bundles(db: State, family_id: Str, today: Month) -> List<Reminder> {
  db.bundles_of(family_id).filter_map(((key, bundle)) => Reminder {
    point: try point_about(db, family_id, key, bundle, today),
    child_id: if bundle.giver_id == family_id { key.0 } else { bundle.receiver_child_id },
    size_id: key.1,
    other_id: Text(bundle.other_family(family_id)),
  })
}

fn point_about(db: State, family_id: Str, key: BundleKey, bundle: Bundle, today: Month) -> Point? {
  is_giver = bundle.giver_id == family_id
  match bundle.stage {
    :promised => {
      (given, needed) = lined_up(db, family_id, key, bundle, today) else return :out_of_line
      if is_giver and given.until <= today { return :ready(needed.from) }
      if not is_giver and needed.from <= today { return :not_passed_on(needed.from) }
    }
    :passed_on => {
      if is_giver or db.blocks.has((family_id, bundle.giver_id)) { return none }
      if 1 <= today - calendar.month_at(bundle.since) <= 3 { return :has_it_arrived }
    }
    :arrived => {}
  }

  none
}

// When the giver and the receiver wear a promised size, unless this family's Bundles screen says
// that it no longer lines up.
fn lined_up(
  db: State,
  family_id: Str,
  key: BundleKey,
  bundle: Bundle,
  today: Month,
) -> (Wear, Wear)? {
  given = db.children.get(key.0)?.wear_of(key.1)
  needed = db.children.get(bundle.receiver_child_id)?.wear_of(key.1)
  is_away = db.away.has(bundle.other_family(family_id))
  if bundles.trouble_with(given, needed, is_away, today) is not none { return none }
  (try given, try needed)
}

// ## What they say

// Where a reminder is dealt with.
pub type Screen = bundles

// `child` is none if they've been removed.
pub data ShownReminder {
  text: Text,
  child_id: Text,
  child: Text?,
  other_family: Text?,
  screen: Screen,
}

export query list(user: User, db: State, now: Now) -> List<ShownReminder> {
  for_family(db, user.id, calendar.month_at(now)).map(reminder => {
    (text, screen) = explain(db, reminder)
    ShownReminder {
      text,
      child_id: reminder.child_id,
      child: access.child_name(db, user, reminder.child_id),
      other_family: reminder.other_id.map(id => db.family(id).name),
      screen,
    }
  })
}

// The words name no family or child, since they're mailed too.
pub fn explain(db: State, reminder: Reminder) -> (Text, Screen) {
  size = db.size_label(reminder.size_id)
  match reminder.point {
    :out_of_line => ("The promise of size {size} no longer lines up.", :bundles)
    :ready(needed) =>
      ("Size {size} is ready to pass on, and is needed from {calendar.name(needed)}.", :bundles)
    :not_passed_on(_) => ("Size {size} is needed now, and hasn't been passed on.", :bundles)
    :has_it_arrived => ("Has size {size} arrived?", :bundles)
  }
}
