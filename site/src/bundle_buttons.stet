// What the user can do about a bundle. Each button asks first, and then calls its handler.
import calls
import widgets/dialog
import ../../share/calendar { Month }
import ../../share/refusals
import ../../src/bundles { ShownBundle }
import ../../src/rows { Message }
import ./bundle_timing { is_ready, why_not_ready }

pub view BundleButtons(bundle: ShownBundle, today: Month) {
  // The buttons share this, so the user is stopped just once by a change that they may have missed.
  live decision = calls.deciding_on(bundle.handover)

  match bundle.handover.stage {
    :promised => <div class="row">
      if bundle.is_ours_to_give {
        <PassOnButton
          bundle={bundle}
          today={today}
          on.pass_on={await Server.bundles.pass_on(@decision.seen, value)}
        />
      }
      <CallOffButton bundle={bundle} on.call_off={await Server.bundles.call_off(@decision.seen)}/>
    </div>
    :passed_on => if bundle.is_ours_to_give {
      <UndoButton bundle={bundle} on.undo={await Server.bundles.undo(@decision.seen)}/>
    } else {
      <ReceiveButton
        bundle={bundle}
        on.receive={await Server.bundles.receive(@decision.seen, value)}
      />
    }
    :arrived => {}
  }
}

view PassOnButton(bundle: ShownBundle, today: Month, on.pass_on: Message) {
  var is_open = false

  <button
    class.primary={is_ready(bundle, today)}
    aria-label="Pass on {name_of(bundle)}"
    on.click={@is_open = true}
  >
    "Mark as passed on"
  </button>
  if @is_open {
    <NoteDialog
      heading="Have you passed on size {bundle.size}?"
      label="What's in it? (optional)"
      accept="Yes, it's passed on"
      on.save={
        await on.pass_on(value)
        @is_open = false
      }
      on.close={@is_open = false}
    >
      if not is_ready(bundle, today) { <p class="alert warning">{why_not_ready(bundle)}</p> }
      <p class="muted">"We'll tell the {bundle.other_family} family."</p>
    </NoteDialog>
  }
}

view CallOffButton(bundle: ShownBundle, on.call_off) {
  <button
    class="ghost"
    aria-label="Call off {name_of(bundle)}"
    on.click={
      if await dialog.confirm(
        "Call off this promise?",
        detail: "The size will be free to go to another family.",
        accept: "Call it off",
        decline: "Keep it",
        is_destructive: true,
      ) {
        await on.call_off()
      }
    }
  >
    "Call off"
  </button>
}

// If it can't be undone, this says why in the button's place.
view UndoButton(bundle: ShownBundle, on.undo) {
  if bundle.can_undo {
    <div class="row">
      <button
        aria-label="Undo passing on {name_of(bundle)}"
        on.click={
          dropped = if bundle.note.is_blank() { "" } else { ", without your note" }
          detail = "It will be an open promise again{dropped}. We'll tell the {bundle.other_family} family."
          if await dialog.confirm(
            "Undo passing on size {bundle.size}?",
            detail: detail,
            accept: "Yes, undo it",
            decline: "Keep it",
          ) {
            await on.undo()
          }
        }
      >
        "Undo"
      </button>
    </div>
  } else {
    <p class="muted">{refusals.cannot_undo}</p>
  }
}

view ReceiveButton(bundle: ShownBundle, on.receive: Message) {
  var is_open = false

  <div class="row">
    <button class="primary" aria-label="Receive {name_of(bundle)}" on.click={@is_open = true}>
      "It has arrived"
    </button>
  </div>
  if @is_open {
    <NoteDialog
      heading="Size {bundle.size} has arrived"
      label="Say thank you (optional)"
      accept="Let them know"
      on.save={
        await on.receive(value)
        @is_open = false
      }
      on.close={@is_open = false}
    >
      <p class="muted">"We'll tell the {bundle.other_family} family."</p>
    </NoteDialog>
  }
}

view NoteDialog(
  heading: Str,
  label: Str,
  accept: Str,
  on.save: Message,
  on.close,
  children: view(),
) {
  <dialog.Dialog aria-label={heading} on.close={on.close()}>
    <form on.submit={await on.save(form)}>
      <h2>{heading}</h2>
      children()
      <label>{label} <textarea name="value" autofocus></textarea></label>
      <footer>
        <button type="button" on.click={on.close()}>"Cancel"</button>
        <button class="primary">{accept}</button>
      </footer>
    </form>
  </dialog.Dialog>
}

// Such as "size 4 for Birch", which tells one card's buttons from another's.
fn name_of(bundle: ShownBundle) -> Text {
  "size {bundle.size} {if bundle.is_ours_to_give { "for" } else { "from" }} {bundle.other_family}"
}
