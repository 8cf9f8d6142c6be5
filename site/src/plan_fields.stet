// The fields for a child's sizes and months, and a picture of them.
import editing { Draft }
import icons { Icon }
import ../../share/calendar
import ../../share/calendar { Month }
import ../../share/plans { Plan, Step, Wear, most_sizes }
import ../../src/sizes { ListedSize }
import ./timeline { Sequence, Span, Stretch, Timeline, Years }

pub fn label_of(all_sizes: [ListedSize], id: Str) -> Text {
  all_sizes.first_where(size => size.id == id)?.details.label else "?"
}

pub view PlanPicture(wears: [Wear], all_sizes: [ListedSize], span: Span, today: Month) {
  live stretches = wears.map(wear => Stretch {
    from: wear.from,
    until: wear.until,
    label: label_of(all_sizes, wear.size_id),
  })

  <div>
    <Years span={span}/>
    <Timeline span={span} today={today}><Sequence span={span} stretches={@stretches}/></Timeline>
  </div>
}

pub view PlanFields(edit plan: Draft<Plan>, all_sizes: [ListedSize], today: Month) {
  live next = next_step(@plan.value(), all_sizes)

  // A size ends when the next one starts, so the last one's start becomes the end of the plan.
  fn remove_step(position: Int) {
    removed = @plan.steps.remove(position)
    if position == @plan.steps.size and removed.from.value() is some(month) {
      @plan.until.set(month)
    }
  }

  <div class="steps">
    for i, _ in @plan.steps key i {
      <div class="step">
        <div>
          <label>
            if i == 0 { "Size" } else { "Then size" }
            <select aria-label="Size {i + 1}" value={edit @plan.steps[i].size_id} required>
              <option value="">"Choose…"</option>
              for size in all_sizes { <option value={size.id}>{with_hint(size)}</option> }
            </select>
          </label>
        </div>
        <MonthField
          label={
            if (@plan.steps[i].from.value() else today) <= today {
              "Worn since"
            } else {
              "Needed from"
            }
          }
          aria_label="Month for size {i + 1}"
          month={edit @plan.steps[i].from}
          today={today}
        />
        if @plan.steps.size > 1 {
          <button
            type="button"
            class="ghost icon"
            aria-label="Remove size {i + 1}"
            on.click={remove_step(i)}
          >
            <Icon name={icons.x}/>
          </button>
        }
      </div>
    }
    <div class="step last">
      <button
        type="button"
        disabled={@next is none}
        on.click={
          (step, until) = @next else return
          @plan.steps.push(Draft.of(step))
          @plan.until.set(until)
        }
      >
        <Icon name={icons.plus}/>
        "Add the next size"
      </button>
      <MonthField
        label="Last size outgrown in"
        aria_label="Last size outgrown in"
        month={edit @plan.until}
        today={today}
      />
    </div>
  </div>
  if @plan.value()?.wears() is some(wears) and wears.all(wear => not wear.size_id.is_empty()) {
    <PlanPicture
      wears={wears}
      all_sizes={all_sizes}
      span={Span(wears[0].from, wears[wears.size - 1].until)}
      today={today}
    />
  }
}

fn with_hint(size: ListedSize) -> Text {
  if size.details.hint.is_blank() {
    size.details.label
  } else {
    "{size.details.label} · {size.details.hint}"
  }
}

// Suggests the next size on the list, and its end if it lasts as long as the one before it.
fn next_step(entered: Plan?, all_sizes: [ListedSize]) -> (Step, Month)? {
  plan = try entered
  last = try plan.steps.last()
  if plan.steps.size >= most_sizes { return none }
  next_size = try all_sizes.get(1 + (try all_sizes.find_where(size => size.id == last.size_id)))
  months = max(1, plan.until - last.from)
  (Step { size_id: next_size.id, from: plan.until }, try Month.of(plan.until + months))
}

// A select, since desktop Safari and Firefox have no picker for a month. Its range stretches to
// take in the month that's chosen.
view MonthField(label: Str, aria_label: Str, edit month: Draft<Month>, today: Month) {
  live chosen = @month.value() else today

  <div>
    <label>
      {label}
      <select aria-label={aria_label} value={edit @month}>
        for option in min(@chosen, today - 30)..=max(@chosen, today + 60) {
          <option value={option}>{calendar.name(option)}</option>
        }
      </select>
    </label>
  </div>
}
