// What has become of a match between partners, and the giver's button to promise it.
import calls
import widgets/toasts
import ../../src/matches { ShownMatch }
import ../../src/promises { Offer }
import ./bundle_card { StageBadge }

pub view PromiseState(pair: ShownMatch, family_name: Str) {
  live decision = calls.deciding_on(Offer {
    child_id: pair.giver.id,
    size_id: pair.size_id,
    receiver_child_id: pair.receiver.id,
    outgrown: pair.giver.until,
    needed: pair.receiver.from,
  })

  if pair.stage is some(stage) {
    <StageBadge stage={stage}/>
  } else if pair.is_ours_to_give {
    <button
      class="primary small"
      aria-label="Promise {pair.giver.name else ""}’s size {pair.size} to {pair.receiver.name else ""} {family_name}"
      on.click={
        await Server.promises.promise(@decision.seen)
        toasts.show("Promised. You'll find it under Bundles.", kind: :success)
      }
    >
      "Promise this size"
    </button>
  } else {
    <span class="badge">"Theirs to promise"</span>
  }
}
