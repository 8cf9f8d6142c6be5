import test_tabs { css }
import server/scenarios
import ./children { ChildDetails }
import ./main { play_with_sizes }
import ./scenes/deeds { add_child, details_for, family }
import ./scenes/march_town

fn with_child(name: Str, plan: Str) { _ = add_child(family(name), "Kim", plan) }

test "a match shows both families the size, the months and the seasons" with scenarios, test_tabs {
  play_with_sizes(() => {
    (ash, birch) = (march_town.ash_family(), family("Birch"))
    _ = add_child(birch, "Ben", "2027-12 4 2028-09")
    (giver, receiver) = (ash.open_tab("/matches"), birch.open_tab("/matches"))
    expect giver.texts(css(".family h2")) == ["The Birch family"]
    expect giver.texts(css(".match h3")) == ["From Ada to their child"]
    expect receiver.texts(css(".match h3")) == ["From their child to Ben"]
    for tab in [giver, receiver] {
      expect tab.texts(css(".size-tag")) == ["4"]
      expect tab.is_visible("Outgrown in Mar 2027, 9 months before it's needed.")
      expect tab.is_visible("Right for winter.")
      expect tab.texts(css(".season:not(.unlit)")) == ["Dec ’26", "Dec ’27"]
    }

    expect giver.attribute(css(".bar.ours"), "style") == "left: 0%; width: 25%;"
    expect giver.attribute(css(".bar.theirs"), "style") == "left: 62.5%; width: 37.5%;"
    expect not giver.received_text().contains("Ben")
  })
}

test "only the families who fit are listed, with the best first" with scenarios, test_tabs {
  play_with_sizes(() => {
    ash = march_town.ash_family()
    _ = add_child(ash, "Sibling", "2027-09 4 2028-03")
    with_child("WrongSeason", "2027-04 4 2027-09")
    with_child("SameMonth", "2027-03 4 2028-03")
    with_child("TooLate", "2029-04 4 2030-04")
    with_child("WrongSize", "2027-09 6 2028-03")
    with_child("Later", "2027-11 4 2028-03")
    with_child("Sooner", "2027-08 4 2028-03")
    with_child("Twice", "2027-12 4 2028-03 5 2028-09")
    tab = ash.open_tab("/matches?shown=2")
    expect tab.texts(css(".family h2")) == ["The Twice family", "The Sooner family"]
    tab.click("Show more families (1 left)")
    expect tab.texts(css(".family h2")).last() == "The Later family"
    expect tab.texts(css(".size-tag")) == ["4", "5", "4", "4"]
  })
}

test "a match shows what the other family's child likes" with scenarios, test_tabs {
  play_with_sizes(() => {
    (ash, birch) = (march_town.ash_family(), family("Birch"))
    ben = ChildDetails { ..details_for(birch, "Ben", "2027-09 4 2028-03"), taste: "Dinosaurs" }
    _ = birch.send(Server.children.add(ben))
    expect ash.open_tab("/matches").texts(css(".taste")) == ["Their child likes: Dinosaurs"]
    expect birch.open_tab("/matches").count(css(".taste")) == 0
  })
}

test "a family with no matches is told what to do" with scenarios, test_tabs {
  play_with_sizes(() => {
    expect march_town.ash_family()
      .open_tab("/matches")
      .has_text(css(".empty"), "no new matches yet")
  })
}

// This is the longest that a match's timeline gets, with a sliver of a year at each end.
test "a match's timeline shows its years, however long it is and however narrow the screen"
    with scenarios, test_tabs {
  play_with_sizes(() => {
    ash = family("Ash")
    _ = add_child(ash, "Ada", "2025-01 4 2027-07")
    _ = add_child(family("Birch"), "Ben", "2028-07 4 2031-01")
    tab = ash.open_tab("/matches")
    for width in [1280, 800, 320] {
      tab.resize(width, 800)
      expect tab.texts(css(".years > div")) == ["’25", "2026", "2027", "2028", "2029", "’30"]
    }

    expect tab.attribute(css(".years > div:first-child"), "style") == "width: 1.96%;"
  })
}
