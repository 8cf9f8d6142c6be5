// One bundle, with what the user can do about it.
import locale
import ../../share/calendar { Month }
import ../../src/bundles { ShownBundle }
import ../../src/line_up { Trouble }
import ../../src/rows { BundleStage }
import ./bundle_buttons { BundleButtons }
import ./bundle_timing { timing }

pub view StageBadge(stage: BundleStage) {
  match stage {
    :promised => <span class="badge hue-1">"Promised"</span>
    :passed_on => <span class="badge success">"Passed on"</span>
    :arrived => <span class="badge success">"Arrived"</span>
  }
}

pub view BundleCard(bundle: ShownBundle, today: Month) {
  live stage = bundle.handover.stage

  <li class="card bundle">
    <span class="size-tag">{bundle.size}</span>
    <div class="stack details">
      <div class="row"><h3>{headline(bundle)}</h3><StageBadge stage={@stage}/></div>
      <p class="muted when">
        if @stage is :promised {
          {timing(bundle, today)}
        } else if locale.local_date(bundle.handover.since) is some(day) {
          "{if @stage is :arrived { "Arrived" } else { "Passed on" }} {locale.date(day)}"
        }
      </p>
      if bundle.trouble is some(trouble) {
        <p class="alert warning">"This no longer lines up. {explain(trouble)}"</p>
      }
      if not bundle.note.is_blank() { <p class="quote">"In the bundle: {bundle.note}"</p> }
      if not bundle.thanks.is_blank() { <p class="quote">"“{bundle.thanks}”"</p> }
      if @stage is not :arrived and bundle.contact is some(contact) {
        <p class="muted reach">"Reach them: {contact}"</p>
      }
      // Each stage is a new decision, which the change that brought it mustn't stop.
      <BundleButtons key={@stage} bundle={bundle} today={today}/>
    </div>
  </li>
}

fn headline(bundle: ShownBundle) -> Text {
  family = "the {bundle.other_family} family"
  if bundle.is_ours_to_give {
    "From {bundle.giver else "you"} to {bundle.receiver.map(name => "{name}, in {family}") else family}"
  } else {
    "For {bundle.receiver else "you"}, from {family}"
  }
}

table explain(trouble: Trouble) -> Str {
  :other_disabled                      => "The other family's account has been closed."
  :not_in_plan or :misfit(:other_size) => "One of the children no longer has this size in their plan."
  :misfit(:already_outgrown)           => "The child that it's for has already outgrown this size."
  :misfit(:not_ready_in_time)          => "It won't be outgrown before it's needed."
  :misfit(:waits_too_long)             => "It won't be needed until more than a year after it's outgrown."
  :misfit(:no_season_in_common)        => "The clothes would be for the wrong seasons."
}
