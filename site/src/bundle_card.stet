// One bundle, with what the user can do about it.
import calls
import locale
import widgets/dialog
import ../../share/calendar
import ../../share/calendar { Month }
import ../../src/bundles { ShownBundle }
import ../../src/line_up { Trouble }
import ../../src/rows { BundleStage, Message }

pub view StageBadge(stage: BundleStage) {
  match stage {
    :promised => <span class="badge hue-1">"Promised"</span>
    :passed_on => <span class="badge success">"Passed on"</span>
    :arrived => <span class="badge success">"Arrived"</span>
  }
}

pub view BundleCard(bundle: ShownBundle, today: Month) {
  live stage = bundle.handover.stage

  <li class="card bundle">
    <span class="size-tag">{bundle.size}</span>
    <div class="stack details">
      <div class="row"><h3>{headline(bundle)}</h3><StageBadge stage={@stage}/></div>
      <p class="muted when">
        if @stage is :promised {
          {timing(bundle, today)}
        } else if locale.local_date(bundle.handover.since) is some(day) {
          "{if @stage is :arrived { "Arrived" } else { "Passed on" }} {locale.date(day)}"
        }
      </p>
      if bundle.trouble is some(trouble) {
        <p class="alert warning">"This no longer lines up. {explain(trouble)}"</p>
      }
      if not bundle.note.is_blank() { <p class="quote">"In the bundle: {bundle.note}"</p> }
      if not bundle.thanks.is_blank() { <p class="quote">"“{bundle.thanks}”"</p> }
      if @stage is not :arrived and bundle.contact is some(contact) {
        <p class="muted reach">"Reach them: {contact}"</p>
      }
      // Each stage is a new decision, which the change that brought it mustn't stop.
      <Steps key={@stage} bundle={bundle} today={today}/>
    </div>
  </li>
}

view Steps(bundle: ShownBundle, today: Month) {
  live decision = calls.deciding_on(bundle.handover)
  live stage = bundle.handover.stage
  live name =
    "size {bundle.size} {if bundle.is_ours_to_give { "for" } else { "from" }} {bundle.other_family}"
  var is_writing = false

  if @stage is :promised {
    <div class="row">
      if bundle.is_ours_to_give {
        <button
          class.primary={is_ready(bundle, today)}
          aria-label="Pass on {@name}"
          on.click={@is_writing = true}
        >
          "Mark as passed on"
        </button>
      }
      <button
        class="ghost"
        aria-label="Call off {@name}"
        on.click={
          detail = "The size will be free to go to another family."
          if await dialog.confirm(
            "Call off this promise?",
            detail: detail,
            accept: "Call it off",
            decline: "Keep it",
            is_destructive: true,
          ) {
            await Server.bundles.call_off(@decision.seen)
          }
        }
      >
        "Call off"
      </button>
    </div>
  } else if @stage is :passed_on and not bundle.is_ours_to_give {
    <div class="row">
      <button class="primary" aria-label="Receive {@name}" on.click={@is_writing = true}>
        "It has arrived"
      </button>
    </div>
  } else if bundle.can_undo {
    <div class="row">
      <button
        aria-label="Undo passing on {@name}"
        on.click={
          dropped = if bundle.note.is_blank() { "" } else { ", without your note" }
          detail = "It will be an open promise again{dropped}. We'll tell the {bundle.other_family} family."
          if await dialog.confirm(
            "Undo passing on size {bundle.size}?",
            detail: detail,
            accept: "Yes, undo it",
            decline: "Keep it",
          ) {
            await Server.bundles.undo(@decision.seen)
          }
        }
      >
        "Undo"
      </button>
    </div>
  } else if @stage is :passed_on {
    <p class="muted">
      "This can only be undone while you're partners and both children are listed."
    </p>
  }
  if @is_writing and bundle.is_ours_to_give {
    <NoteDialog
      heading="Have you passed on size {bundle.size}?"
      label="What's in it? (optional)"
      accept="Yes, it's passed on"
      on.save={
        await Server.bundles.pass_on(@decision.seen, value)
        @is_writing = false
      }
      on.close={@is_writing = false}
    >
      if not is_ready(bundle, today) { <p class="alert warning">{why_not_ready(bundle)}</p> }
      <p class="muted">"We'll tell the {bundle.other_family} family."</p>
    </NoteDialog>
  } else if @is_writing {
    <NoteDialog
      heading="Size {bundle.size} has arrived"
      label="Say thank you (optional)"
      accept="Let them know"
      on.save={
        await Server.bundles.receive(@decision.seen, value)
        @is_writing = false
      }
      on.close={@is_writing = false}
    >
      <p class="muted">"We'll tell the {bundle.other_family} family."</p>
    </NoteDialog>
  }
}

view NoteDialog(
  heading: Str,
  label: Str,
  accept: Str,
  on.save: Message,
  on.close,
  children: view(),
) {
  <dialog.Dialog aria-label={heading} on.close={on.close()}>
    <form on.submit={await on.save(form)}>
      <h2>{heading}</h2>
      children()
      <label>{label} <textarea name="value" autofocus></textarea></label>
      <footer>
        <button type="button" on.click={on.close()}>"Cancel"</button>
        <button class="primary">{accept}</button>
      </footer>
    </form>
  </dialog.Dialog>
}

// Whether the giver has outgrown it.
pub fn is_ready(bundle: ShownBundle, today: Month) -> Bool {
  // It's ready just if the giver's plan has it outgrown in this month or an earlier one.
  claim result == any month in 0..=today { bundle.outgrown == month }

  bundle.outgrown is some(month) and month <= today
}

fn headline(bundle: ShownBundle) -> Text {
  family = "the {bundle.other_family} family"
  if bundle.is_ours_to_give {
    "From {bundle.giver else "you"} to {bundle.receiver.map(name => "{name}, in {family}") else family}"
  } else {
    "For {bundle.receiver else "you"}, from {family}"
  }
}

fn why_not_ready(bundle: ShownBundle) -> Text {
  child = bundle.giver else "your child"
  month = bundle.outgrown else return "Size {bundle.size} is no longer in {child}'s plan."
  "By your plan, {child} doesn't outgrow it until {calendar.name(month)}."
}

// Each half is left out if the size is no longer in that child's plan.
fn timing(bundle: ShownBundle, today: Month) -> Text {
  needed = bundle.needed.map(month => {
    "{if month < today { "since" } else { "from" }} {calendar.name(month)}"
  })

  outgrown = bundle.outgrown else return needed.map(when => "Needed {when}") else ""
  ready: Text = if is_ready(bundle, today) {
    "Ready now"
  } else {
    "Ready in {calendar.name(outgrown)}"
  }

  needed.map(when => "{ready} · needed {when}") else ready
}

table explain(trouble: Trouble) -> Str {
  :other_disabled                      => "The other family's account has been closed."
  :not_in_plan or :misfit(:other_size) => "One of the children no longer has this size in their plan."
  :misfit(:already_outgrown)           => "The child that it's for has already outgrown this size."
  :misfit(:not_ready_in_time)          => "It won't be outgrown before it's needed."
  :misfit(:waits_too_long)             => "It won't be needed until more than a year after it's outgrown."
  :misfit(:no_season_in_common)        => "The clothes would be for the wrong seasons."
}
