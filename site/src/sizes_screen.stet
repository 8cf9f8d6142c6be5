// The size list, as the coordinators keep it.
import calls
import editing { Draft }
import icons { Icon }
import extra/sortable { Sortable }
import widgets/dialog
import ../../src/sizes { ListedSize }
import ./layout { CoordinatorDesk, Field }

view SizesScreen() at "/sizes" in CoordinatorDesk {
  live saved = await Server.sizes.list()

  // A row stays where it was dropped while its move is being saved.
  live shown = {
    var rows = copy @saved
    for call in Server.sizes.move.pending { move_row(edit rows, call.args.id, call.args.before) }
    rows
  }

  <title>"Size list"</title>
  <hgroup>
    <h1>"Size list"</h1>
    <p>"Every family chooses from these. Keep them smallest first, by dragging."</p>
  </hgroup>
  <div class="columns">
    <div class="wide">
      if @saved.is_empty() {
        <ChartChoice/>
      } else {
        <Sortable
          items={@shown}
          id={size => size.id}
          name={size => size.details.label}
          label="Sizes"
          on.move={Server.sizes.move(value.id, value.before)}
        >
          view row(size) { <SizeRow size={size}/> }
        </Sortable>
      }
    </div>
    <div><NewSizeForm/></div>
  </div>
}

fn move_row(edit rows: List<ListedSize>, id: Str, before: Text?) {
  row = rows.remove(rows.find_where(size => size.id == id) else return)
  rows.insert(rows.find_where(size => before == size.id) else rows.size, row)
}

view ChartChoice() {
  <div class="empty">
    <p>
      "Families can't add their children until there are sizes. Start with a usual list, and change it as you like."
    </p>
    <div class="row">
      <button class="primary" on.click={await Server.sizes.start_with(:by_age)}>
        "By age: 0–3M to 14"
      </button>
      <button on.click={await Server.sizes.start_with(:by_height)}>
        "By height: 50 to 164 cm"
      </button>
    </div>
  </div>
}

view NewSizeForm() {
  <form
    class="card"
    on.submit={
      await Server.sizes.add(form)
      form.reset()
    }
  >
    <h2>"Add a size"</h2>
    <Field label="Size" name="label" required autocomplete="off"/>
    <Field label="Hint for parents" name="hint" placeholder="62 to 64 in" autocomplete="off"/>
    <button>"Add size"</button>
  </form>
}

view SizeRow(size: ListedSize) {
  live label = size.details.label
  live decision = calls.deciding_on(size)
  var is_editing = false

  <div class="size-row">
    <span class="size-tag">{@label}</span>
    <span class="muted">{size.details.hint}</span>
    <button class="ghost icon small end" aria-label="Edit {@label}" on.click={@is_editing = true}>
      <Icon name={icons.pencil}/>
    </button>
    <button
      class="ghost icon small"
      aria-label="Remove {@label}"
      on.click={
        if await dialog.confirm("Remove size {@label}?", accept: "Remove", is_destructive: true) {
          await Server.sizes.remove(@decision.seen)
        }
      }
    >
      <Icon name={icons.trash_2}/>
    </button>
  </div>
  if @is_editing { <SizeEditor size={size} on.close={@is_editing = false}/> }
}

view SizeEditor(size: ListedSize, on.close) {
  var draft = Draft.of(size.details)

  <dialog.Dialog aria-label="Edit a size" on.close={on.close()}>
    <form
      edits={edit @draft}
      key={size.id}
      on.submit={
        await Server.sizes.update(size.id, form)
        on.close()
      }
    >
      <h2>"Edit size {size.details.label}"</h2>
      <p class="muted">"The new name will show in every plan and bundle that has this size."</p>
      <Field label="Name" value={edit @draft.label} required/>
      <Field label="Hint" value={edit @draft.hint}/>
      <footer>
        <button type="button" on.click={on.close()}>"Cancel"</button>
        <button class="primary">"Save"</button>
      </footer>
    </form>
  </dialog.Dialog>
}
