// One of a family's own children, on the home screen.
import icons { Icon }
import ../../share/calendar
import ../../share/calendar { Month }
import ../../share/plans { Wear }
import ../../src/bundles { ShownBundle }
import ../../src/children { OwnChild }
import ../../src/rows { BundleStage }
import ../../src/sizes { ListedSize }
import ./plan_fields { PlanPicture, label_of }
import ./timeline { Span }

pub view ChildCard(
  child: OwnChild,
  all_sizes: [ListedSize],
  all_bundles: [ShownBundle],
  today: Month,
) {
  live wears: List<Wear> = child.details.plan.wears() else []

  <div class="card stack child">
    <header class="row">
      <hgroup>
        <h2>{child.details.name}</h2>
        <p>{progress(@wears, all_sizes, today)}</p>
      </hgroup>
      <a
        class="button small end"
        href="/children/{child.id}"
        aria-label="Edit {child.details.name}"
      >
        <Icon name={icons.pencil}/>
        "Edit"
      </a>
    </header>
    <PlanPicture
      wears={@wears}
      all_sizes={all_sizes}
      span={Span(today - 6, today + 16)}
      today={today}
    />
    <Moves child_id={child.id} wears={@wears} all_bundles={all_bundles}/>
    if not @wears.any(wear => wear.from > today) {
      <p class="alert warning">
        "Add {child.details.name}’s next size, so that we can look for clothes to grow into."
      </p>
    }
  </div>
}

// Where each size in the plan is coming from, and where it's going.
view Moves(child_id: Str, wears: [Wear], all_bundles: [ShownBundle]) {
  live moves = wears.flat_map(wear => {
    of_size = all_bundles.filter(it => it.handover.size_id == wear.size_id)
    of_size.filter(it => it.handover.receiver_child_id == child_id)
      + of_size.filter(it => it.handover.child_id == child_id)
  })

  if @moves.is_empty() { return }
  <ul class="moves">
    for bundle in @moves key (bundle.handover.child_id, bundle.handover.size_id) {
      <li>
        <Icon
          name={if bundle.is_ours_to_give { icons.arrow_up_right } else { icons.arrow_down_left }}
        />
        <span>
          "Size {bundle.size} {move_words(bundle.is_ours_to_give, bundle.handover.stage)} the {bundle.other_family} family"
          if bundle.trouble is not none { ", but " <a href="/bundles">"no longer lines up"</a> }
        </span>
      </li>
    }
  </ul>
}

table move_words(is_ours_to_give: Bool, stage: BundleStage) -> Str {
  true  | :promised => "is promised to"
  true  | _         => "went to"
  false | :arrived  => "came from"
  false | _         => "is coming from"
}

fn progress(wears: [Wear], all_sizes: [ListedSize], today: Month) -> Text {
  wear = wears.first_where(wear => today < wear.until) else return "Has outgrown every size listed"
  size = label_of(all_sizes, wear.size_id)
  if today < wear.from { return "Needs size {size} from {calendar.name(wear.from)}" }
  "In size {size} until {calendar.name(wear.until)}"
}
