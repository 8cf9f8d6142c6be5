// What each reminder tells a family, as a statement about the saved rows. reminders.stet claims it.
import ../share/calendar
import ../share/calendar { Month }
import ../share/plans { Wear }
import ./match_rule { is_match }
import ./reminders { Reminder }
import ./rows { Bundle, BundleKey }
import ./state { State }

pub spec fn is_true(db: State, family_id: Str, it: Reminder, today: Month) -> Bool {
  match it.point {
    :out_of_line | :ready(_) | :not_passed_on(_) | :has_it_arrived => any key: BundleKey {
      db.bundles.row(key) is some(bundle)
        and is_true_of_bundle(db, family_id, it, key, bundle, today)
    }
    :could_promise | :nothing_coming(_) | :plan_ends(_) => is_true_of_plan(db, family_id, it, today)
  }
}

pub spec fn is_true_of_bundle(
  db: State,
  family_id: Str,
  it: Reminder,
  key: BundleKey,
  bundle: Bundle,
  today: Month,
) -> Bool {
  gives = (bundle.giver_id, key.0) == (family_id, it.child_id) and it.other_id == bundle.receiver_id
  gets = (bundle.receiver_id, bundle.receiver_child_id) == (family_id, it.child_id)
    and it.other_id == bundle.giver_id
  is_live = bundle.stage is :promised and lines_up(db, family_id, key, bundle, today)
  outgrown = db.children.row(key.0)?.wear_of(key.1)?.until
  needed = db.children.row(bundle.receiver_child_id)?.wear_of(key.1)?.from

  key.1 == it.size_id and match it.point {
    :out_of_line => (gives or gets) and bundle.stage is :promised and not is_live
    :ready(month) =>
      gives and is_live and needed == month and outgrown is some(since) and since <= today
    :not_passed_on(month) => gets and is_live and needed == month and month <= today
    :has_it_arrived => gets
      and bundle.stage is :passed_on
      and calendar.month_at(bundle.since) < today <= calendar.month_at(bundle.since) + 3
      and db.blocks.row((family_id, bundle.giver_id)) is none
    else => false
  }
}

spec fn is_true_of_plan(db: State, family_id: Str, it: Reminder, today: Month) -> Bool {
  it.other_id is none
    and db.children.row(it.child_id) is some(child)
    and child.family_id == family_id
    and any wear in child.wears {
      wear.size_id == it.size_id and match it.point {
        :could_promise => wear.until <= today <= wear.until + 2
          and has_a_taker(db, family_id, it.child_id, wear, today)
        :nothing_coming(month) => month == wear.from
          and today <= month <= today + 3
          and is_unprovided(db, family_id, it.child_id, it.size_id, today)
        :plan_ends(month) => child.wears.last() == wear
          and month == wear.until
          and today <= month <= today + 3
          and has_a_larger(db, it.size_id)
        else => false
      }
    }
}

// It's still to be promised, and a partner's child matches it.
pub spec fn has_a_taker(
  db: State,
  family_id: Str,
  child_id: Str,
  given: Wear,
  today: Month,
) -> Bool {
  db.bundles.row((child_id, given.size_id)) is none and any id: Text {
    db.children.row(id) is some(younger)
      and db.are_partners(family_id, younger.family_id)
      and any needed in younger.wears { is_match(given, needed, today) }
  }
}

pub spec fn has_a_larger(db: State, size_id: Str) -> Bool {
  db.sizes.row(size_id) is some(size) and any id: Text {
    db.sizes.row(id) is some(other) and other.position > size.position
  }
}

// Any bundle of this size for this child is an open promise that no longer lines up.
pub spec fn is_unprovided(
  db: State,
  family_id: Str,
  child_id: Str,
  size_id: Str,
  today: Month,
) -> Bool {
  every key: BundleKey {
    if db.bundles.row(key) is some(bundle)
        and (bundle.receiver_id, bundle.receiver_child_id, key.1)
          == (family_id, child_id, size_id) {
      bundle.stage is :promised and not lines_up(db, family_id, key, bundle, today)
    }
  }
}

pub spec fn lines_up(
  db: State,
  family_id: Str,
  key: BundleKey,
  bundle: Bundle,
  today: Month,
) -> Bool {
  db.away.row(if bundle.giver_id == family_id { bundle.receiver_id } else { bundle.giver_id })
      is none
    and db.children.row(key.0)?.wear_of(key.1) is some(given)
    and db.children.row(bundle.receiver_child_id)?.wear_of(key.1) is some(needed)
    and is_match(given, needed, today)
}
