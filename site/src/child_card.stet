// One of a family's own children, on the home screen.
import icons { Icon }
import ../../share/calendar
import ../../share/calendar { Month }
import ../../share/plans { Wear }
import ../../src/children { OwnChild }
import ../../src/sizes { ListedSize }
import ./plan_fields { PlanPicture, label_of }
import ./timeline { Span }

pub view ChildCard(child: OwnChild, all_sizes: [ListedSize], today: Month) {
  live wears: List<Wear> = child.details.plan.wears() else []

  <div class="card stack child">
    <header class="row">
      <hgroup>
        <h2>{child.details.name}</h2>
        <p>{progress(@wears, all_sizes, today)}</p>
      </hgroup>
      <a
        class="button small end"
        href="/children/{child.id}"
        aria-label="Edit {child.details.name}"
      >
        <Icon name={icons.pencil}/>
        "Edit"
      </a>
    </header>
    <PlanPicture
      wears={@wears}
      all_sizes={all_sizes}
      span={Span(today - 6, today + 16)}
      today={today}
    />
    if not @wears.any(wear => wear.from > today) {
      <p class="alert warning">
        "Add {child.details.name}’s next size, so that we can look for clothes to grow into."
      </p>
    }
  </div>
}

fn progress(wears: [Wear], all_sizes: [ListedSize], today: Month) -> Text {
  wear = wears.first_where(wear => today < wear.until) else return "Has outgrown every size listed"
  size = label_of(all_sizes, wear.size_id)
  if today < wear.from { return "Needs size {size} from {calendar.name(wear.from)}" }
  "In size {size} until {calendar.name(wear.until)}"
}
