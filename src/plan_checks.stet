// Tests a plan that a parent has entered, and points to the field that's wrong.
import calls
import ../share/calendar
import ../share/calendar { Month }
import ../share/plans { Plan, Wears, most_sizes }
import ./state { State }

// A month that's further than this from today can only be a slip.
const furthest_years = 18

pub fn checked(db: State, plan: Plan, today: Month) -> Wears {
  if not (1 <= plan.steps.size <= most_sizes) {
    fail calls.invalid("List from 1 to {most_sizes} sizes.")
  }

  check_sizes(db, plan)
  check_months(plan, today)
  plan.wears() else panic("the sizes go up, and so do the months")
}

fn check_sizes(db: State, plan: Plan) {
  var previous: Int? = none
  for i, step in plan.steps {
    field: Text = "plan.steps[{i}].size_id"
    size = db.sizes.get(step.size_id)
      else fail calls.invalid("That size is no longer on the list.", field: field)
    if previous is some(position) and size.position <= position {
      fail calls.invalid("Choose a larger size than the one before.", field: field)
    }

    previous = size.position
  }
}

fn check_months(plan: Plan, today: Month) {
  for i, step in plan.steps {
    if plan.end_of(i) <= step.from {
      field: Text = if i + 1 < plan.steps.size { "plan.steps[{i + 1}].from" } else { "plan.until" }
      fail calls.invalid("Choose a month after {calendar.name(step.from)}.", field: field)
    }
  }

  reach = furthest_years * 12
  if plan.steps.any(step => step.from < today - reach) or plan.until > today + reach {
    fail calls.invalid("Keep the months within {furthest_years} years of today.")
  }
}
