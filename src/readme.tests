// Follows the example in README.md on the page. It does that in May and in December, when the next
// month is in another season or another year.
import test_tabs { BrowserTab, css, open_tab }
import server/scenarios { wait }
import ../share/calendar
import ../share/calendar { Month }
import ./main { play }
import ./scenes/accounts { join_by_form, sign_in_by_form }

fn join_and_start_a_child(tab: BrowserTab, family: Str, child: Str, from: Month) {
  join_by_form(tab, family)
  tab.type("Family name", family)
  tab.type("How partners can reach you", "555 0100")
  tab.click("Continue")
  tab.click("Add a child")
  tab.type("First name or nickname", child)
  tab.type("Size 1", "4T · 39 to 42 in")
  tab.type("Month for size 1", calendar.name(from))
}

test "README.md's example takes a bundle from promised to arrived" with scenarios, test_tabs {
  set_time_limit(5m)
  months_later = each(2, 9)
  play(() => {
    wait(24h * 31 * months_later, jumps: 4)
    (tab, today) = (open_tab("/"), calendar.month_at(Clock.now()))
    sign_in_by_form(tab, "admin", "a-password")
    for label in ["Coordinate", "Size list", "By age: 0–3M to 14", "Sign out"] { tab.click(label) }

    join_and_start_a_child(tab, "Ash", "Ada", today - 12)
    tab.type("Last size outgrown in", calendar.name(today))
    for label in ["Save", "Sign out"] { tab.click(label) }

    join_and_start_a_child(tab, "Birch", "Ben", today + 1)
    for label in ["Save", "Matches", "Ask the Ash family", "Send request", "Sign out"] {
      tab.click(label)
    }

    sign_in_by_form(tab, "Ash", "a-password")
    tab.click(css("nav a[href='/partners']"))
    tab.click("Accept the Birch family")
    tab.click("Promise Ada’s size 4T to Ben Birch")
    tab.click("Bundles")
    expect tab.is_visible("Promised") and tab.has_text(css(".when"), "Ready now")
    for label in ["Pass on size 4T for Birch", "Yes, it's passed on", "Sign out"] {
      tab.click(label)
    }

    sign_in_by_form(tab, "Birch", "a-password")
    for label in ["Bundles", "Receive size 4T from Ash", "Let them know"] { tab.click(label) }
    expect tab.texts(css(".done h2, .done .badge")) == ["Handed down", "Arrived"]
  })
}
