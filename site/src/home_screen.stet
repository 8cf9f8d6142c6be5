// A family's first screen.
import icons { Icon }
import ../../src/bundles
import ../../src/children
import ../../src/families
import ../../src/matches
import ../../src/news
import ../../src/partners
import ../../src/reminders
import ../../src/sizes
import ./child_card { ChildCard }
import ./family_form { Introduction }
import ./layout { Shell }
import ./news_card { NewsCard }
import ./next_steps { NextSteps }
import ./reminders_card { RemindersCard }

view HomeScreen() at "/" in Shell {
  live family = await Server.families.mine()
  live own_children = await Server.children.mine()
  live all_sizes = await Server.sizes.list()
  live connections = await Server.partners.list()
  live all_bundles = await Server.bundles.list()
  live found = await Server.matches.suggestions(0)
  live headlines = await Server.news.list()
  live all_reminders = await Server.reminders.list()
  live today = await Server.children.this_month()

  if @family is none { <Introduction/> }

  details = @family else return

  <header>
    <hgroup><h1>"The {details.name} family"</h1><p>{details.area}</p></hgroup>
    if not @all_sizes.is_empty() {
      <a class="button" class.primary={@own_children.is_empty()} href="/new-child">
        <Icon name={icons.plus}/>
        "Add a child"
      </a>
    }
  </header>
  <NextSteps
    connections={@connections}
    all_bundles={@all_bundles}
    new_matches={@found.total}
    today={@today}
  />
  <div class="columns home">
    <div class="stack wide">
      <RemindersCard reminders={@all_reminders}/>
      if @all_sizes.is_empty() {
        <p class="empty">
          "You can add your children once a coordinator has set up the size list."
        </p>
      } else if @own_children.is_empty() {
        <p class="empty">
          "Add a child, with the size that they wear now and the next few that they'll need."
        </p>
      }
      for child in @own_children {
        <ChildCard child={child} all_sizes={@all_sizes} all_bundles={@all_bundles} today={@today}/>
      }
    </div>
    <NewsCard headlines={@headlines}/>
  </div>
}
