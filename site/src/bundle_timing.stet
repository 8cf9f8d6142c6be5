// When a promised bundle is ready and needed, and the words for that.
import ../../share/calendar
import ../../share/calendar { Month }
import ../../src/bundles { ShownBundle }

// Whether the giver has outgrown it.
pub fn is_ready(bundle: ShownBundle, today: Month) -> Bool {
  // It's ready just if the giver's plan has it outgrown in this month or an earlier one.
  claim result == any month in 0..=today { bundle.outgrown == month }

  bundle.outgrown is some(month) and month <= today
}

// Each half is left out if the size is no longer in that child's plan.
pub fn timing(bundle: ShownBundle, today: Month) -> Text {
  needed = bundle.needed.map(month => {
    "{if month < today { "since" } else { "from" }} {calendar.name(month)}"
  })

  outgrown = bundle.outgrown else return needed.map(when => "Needed {when}") else ""
  ready: Text = if is_ready(bundle, today) {
    "Ready now"
  } else {
    "Ready in {calendar.name(outgrown)}"
  }

  needed.map(when => "{ready} · needed {when}") else ready
}

pub fn why_not_ready(bundle: ShownBundle) -> Text {
  child = bundle.giver else "your child"
  month = bundle.outgrown else return "Size {bundle.size} is no longer in {child}'s plan."
  "By your plan, {child} doesn't outgrow it until {calendar.name(month)}."
}
