// The families that a parent could ask to be partners.
import ../../src/children
import ../../src/matches
import ./ask_button { AskButton }
import ./layout { Shell }
import ./match_views { FamilyCard }

const page_size = 20

view MatchesScreen(edit shown: u16 = page_size) at "/matches" in Shell {
  live found = await Server.matches.suggestions(@shown)
  live today = await Server.children.this_month()

  <title>"Matches"</title>
  <hgroup>
    <h1>"Matches"</h1>
    <p>
      "One child outgrows a size shortly before the other needs it, and wore it in the same seasons. The best fits come first."
    </p>
  </hgroup>
  if @found.total == 0 {
    <div class="empty">
      <p>
        "There are no new matches yet. The more sizes you list for each child, the more we can find."
      </p>
      <a class="button" href="/">"Go to your children"</a>
    </div>
  }
  for family in @found.families {
    <FamilyCard family={family} today={@today}>
      view buttons() { <AskButton family={family}/> }
    </FamilyCard>
  }
  if @found.families.size < @found.total {
    <button on.click={@shown = u16.of(@found.families.size + page_size) else @shown}>
      "Show more families ({@found.total - @found.families.size} left)"
    </button>
  }
}
