// What a family should see to, each with a link to where that's done.
import icons { Icon }
import ../../src/reminders { ShownReminder }

pub view RemindersCard(reminders: [ShownReminder]) {
  if reminders.is_empty() { return }

  <div class="card stack reminders">
    <h2>"Reminders"</h2>
    <ul class="list">
      for i, reminder in reminders key i {
        <li>
          <a href={address_of(reminder)}>
            <div>
              <span>{reminder.text}</span>
              <small>{names_in(reminder)}</small>
            </div>
            <Icon name={icons.chevron_right}/>
          </a>
        </li>
      }
    </ul>
  </div>
}

fn address_of(reminder: ShownReminder) -> Href {
  match reminder.screen {
    :bundles => "/bundles"
    :partners => "/partners"
    :matches => "/matches"
    :plan => "/children/{reminder.child_id}"
  }
}

fn names_in(reminder: ShownReminder) -> Text {
  family = reminder.other_family.map(name => Text("The {name} family"))
  [reminder.child, family].filter_map(name => name).join(" · ")
}
