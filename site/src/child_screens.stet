// Adding a child, and editing or removing one.
import calls
import editing { Draft }
import router
import widgets/dialog
import ../../share/calendar { Month }
import ../../share/plans { Plan, Step }
import ../../src/children { ChildDetails }
import ../../src/sizes { ListedSize }
import ./layout { Field, Shell }
import ./plan_fields { PlanFields }

view NewChildScreen() at "/new-child" in Shell {
  live all_sizes = await Server.sizes.list()
  live today = await Server.children.this_month()
  var draft = Draft<ChildDetails>.blank().preset((edit new) => {
    new.plan.set(Plan { steps: [Step { size_id: "", from: @today - 3 }], until: @today + 3 })
  })

  <title>"Add a child"</title>
  <form
    class="card child-form"
    edits={edit @draft}
    key={1}
    on.submit={
      _ = await Server.children.add(form)
      router.push("/")
    }
  >
    <h1>"Add a child"</h1>
    <ChildFields child={edit @draft} all_sizes={@all_sizes} today={@today}/>
    <footer>
      <button type="button" on.click={router.push("/")}>"Cancel"</button>
      <button class="primary">"Save"</button>
    </footer>
  </form>
}

view ChildScreen(id: Text) at "/children/{id}" in Shell {
  live child = await Server.children.one(id)
  live all_sizes = await Server.sizes.list()
  live today = await Server.children.this_month()
  live decision = calls.deciding_on(@child)
  live name = @child.details.name
  var draft = Draft.of(@child.details)

  <title>"{@name}’s sizes"</title>
  <form
    class="card child-form"
    edits={edit @draft}
    key={id}
    on.submit={
      await Server.children.update(id, form)
      router.push("/")
    }
  >
    <h1>"{@name}’s sizes"</h1>
    <ChildFields child={edit @draft} all_sizes={@all_sizes} today={@today}/>
    <footer>
      <button
        type="button"
        class="ghost remove"
        on.click={
          detail = "Any promise of clothes from or for {@name} will be called off."
          if await dialog.confirm(
            "Remove {@name}?",
            detail: detail,
            accept: "Remove",
            is_destructive: true,
          ) {
            await Server.children.remove(@decision.seen)
            router.replace("/")
          }
        }
      >
        "Remove {@name}"
      </button>
      <button type="button" on.click={router.push("/")}>"Cancel"</button>
      <button class="primary">"Save"</button>
    </footer>
  </form>
}

view ChildFields(edit child: Draft<ChildDetails>, all_sizes: [ListedSize], today: Month) {
  <Field label="First name or nickname" value={edit @child.name} required autocomplete="off"/>
  <Field
    label="What they like to wear"
    value={edit @child.taste}
    placeholder="Dinosaurs, soft trousers, nothing scratchy"
  />
  <small class="muted">
    "Only your partners and the coordinators see the name. Any family that you match with sees what they like to wear."
  </small>
  <hgroup>
    <h2>"Sizes"</h2>
    <p>
      "Start with what they wear now, or with an earlier size if you still have the clothes. Then add the next few. A guess is fine, and you can change it as they grow."
    </p>
  </hgroup>
  <PlanFields plan={edit @child.plan} all_sizes={all_sizes} today={today}/>
}
