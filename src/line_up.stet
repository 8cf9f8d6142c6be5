// Whether an open promise still lines up: its two plans match, and the other family isn't disabled.
import json { Json }
import ../share/calendar { Month }
import ../share/plans { Wear }
import ./match_rule
import ./rows { Bundle, BundleKey }
import ./state { State }

// Why a promise no longer lines up.
pub type Trouble = other_disabled | not_in_plan | misfit(match_rule.Misfit)

// A page that's still open from before an upgrade reads it by this name.
pub Trouble is Json { other_disabled as "account_closed" }

// When the giver and the receiver wear a promised size. Each is none if that plan has lost it.
pub data Plans { given: Wear? = none, needed: Wear? = none }

pub fn plans_of(db: State, key: BundleKey, bundle: Bundle) -> Plans {
  (child_id, size_id) = key
  Plans {
    given: db.children.get(child_id)?.wear_of(size_id),
    needed: db.children.get(bundle.receiver_child_id)?.wear_of(size_id),
  }
}

// This is only half of lining up, since it says nothing of a disabled family.
pub fn Plans.still_match(self, today: Month) -> Bool { @mismatch(today) is none }

fn Plans.mismatch(self, today: Month) -> Trouble? {
  (some(given), some(needed)) = (@given, @needed) else return :not_in_plan
  :misfit(try match_rule.misfit(given, needed, today))
}

// Returns none if the promise lines up. `other_id` is the family that the viewer shares it with.
pub fn trouble(db: State, plans: Plans, other_id: Str, today: Month) -> Trouble? {
  // This gives away no secret, since a promise is only open between partners.
  if db.is_disabled(other_id) { return :other_disabled }
  plans.mismatch(today)
}
