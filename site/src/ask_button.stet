// The button that asks a family to be partners, and its form.
import widgets/dialog
import widgets/toasts
import ../../src/matches { OtherFamily }
import ../../src/partners

pub view AskButton(family: OtherFamily) {
  var is_open = false

  <button class="primary" aria-label="Ask the {family.name} family" on.click={@is_open = true}>
    "Ask to be partners"
  </button>
  if @is_open {
    <dialog.Dialog aria-label="Ask to be partners" on.close={@is_open = false}>
      <form
        on.submit={
          await Server.partners.ask(family.id, form)
          toasts.show("You've asked the {family.name} family.", kind: :success)
          @is_open = false
        }
      >
        <h2>"Ask the {family.name} family"</h2>
        <p class="muted">
          "If they say yes, you'll see each other's contact details and children's names, and can promise each other bundles."
        </p>
        <label>"Say hello (optional)" <textarea name="message" autofocus></textarea></label>
        <footer>
          <button type="button" on.click={@is_open = false}>"Cancel"</button>
          <button class="primary">"Send request"</button>
        </footer>
      </form>
    </dialog.Dialog>
  }
}
