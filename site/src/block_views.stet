// The button that blocks a family, and the list of those that are blocked.
import widgets/dialog
import widgets/toasts
import ../../src/blocks { BlockedFamily }

// The family that the user is being asked about.
var chosen: BlockedFamily? = none

pub view BlockButton(family_id: Text, name: Text, is_small: Bool = false) {
  <button
    class="ghost"
    class.small={is_small}
    aria-label="Block the {name} family"
    on.click={@chosen = BlockedFamily { id: family_id, name }}
  >
    "Block"
  </button>
}

// The layout draws this. `dialog.confirm` would close along with the card that it was asked from,
// and the other family can make that go by taking their request back.
pub view BlockDialog() {
  family = @chosen else return

  <dialog.AlertDialog aria-label="Block a family" on.close={@chosen = none}>
    <form
      on.submit={
        await Server.blocks.block(family.id)
        toasts.show("You've blocked the {family.name} family.", kind: :success)
        @chosen = none
      }
    >
      <h2>"Block the {family.name} family?"</h2>
      <p class="muted">
        "Any request or partnership between you will end, and open promises will be called off. They won't match you, or be able to ask you or send you news. They won't be told of the block, and you can lift it under Partners."
      </p>
      <footer>
        <button type="button" autofocus on.click={@chosen = none}>"Cancel"</button>
        <button class="danger">"Block them"</button>
      </footer>
    </form>
  </dialog.AlertDialog>
}

pub view BlockedList(families: [BlockedFamily]) {
  if families.is_empty() { return }

  <h2 class="group-heading">"Blocked by you"</h2>
  <div class="card">
    <ul class="list blocked">
      for family in families {
        <li>
          <div>"The {family.name} family"</div>
          <button
            aria-label="Lift the block on the {family.name} family"
            on.click={await Server.blocks.lift(family.id)}
          >
            "Lift block"
          </button>
        </li>
      }
    </ul>
  </div>
}
