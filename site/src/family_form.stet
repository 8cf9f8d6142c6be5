// The forms for a family's own details.
import editing { Draft }
import widgets/toasts
import ../../src/families { FamilyDetails }

pub view Introduction() {
  var draft = Draft<FamilyDetails>.blank()

  <form
    class="card introduction"
    edits={edit @draft}
    key={1}
    on.submit={await Server.families.introduce(form)}
  >
    <hgroup>
      <h1>"Introduce your family"</h1>
      <p>"Then add your children, and we'll look for families who are about a size apart."</p>
    </hgroup>
    <FamilyFields family={edit @draft}/>
    <button class="primary">"Continue"</button>
  </form>
}

pub view FamilyEditor(details: FamilyDetails) {
  var draft = Draft.of(details)

  <form
    class="card"
    edits={edit @draft}
    key={1}
    on.submit={
      await Server.families.update(form)
      toasts.show("Your details have been saved.", kind: :success)
    }
  >
    <h2>"Your family"</h2>
    <FamilyFields family={edit @draft}/>
    <button class="primary">"Save"</button>
  </form>
}

view FamilyFields(edit family: Draft<FamilyDetails>) {
  <div>
    <label>
      "Family name"
      <input
        aria-label="Family name"
        value={edit @family.name}
        required
        autocomplete="family-name"
      />
      <small>
        "Just the name. Others will see “the {@family.name.value() else "Okafor"} family”."
      </small>
    </label>
  </div>
  <div>
    <label>
      "Neighborhood"
      <input aria-label="Neighborhood" value={edit @family.area}/>
      <small>"Families that you match with will see this, so leave out your address."</small>
    </label>
  </div>
  <div>
    <label>
      "How partners can reach you"
      <textarea
        aria-label="How partners can reach you"
        value={edit @family.contact}
        required
      ></textarea>
      <small>
        "A phone number, an email or a good place to meet. Only your partners will see it."
      </small>
    </label>
  </div>
  <label>
    <input type="checkbox" checked={edit @family.wants_mail}/> "Email me news and monthly reminders"
  </label>
}
