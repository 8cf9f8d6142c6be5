import test_tabs { css }
import server/scenarios
import ./main { play_with_sizes }
import ./scenes/accounts { signed_in }
import ./scenes/deeds {
  answer, ask, call_off, end_with, pass_on, pester, promise_to, receive, rename_size, replan,
  take_back,
}
import ./scenes/june_town
import ./scenes/march_town
import ./scenes/shown { newest_bundle, told }

test "each family hears of the other's part in a bundle, and nobody else does" with scenarios {
  play_with_sizes(() => {
    (ash, birch, cedar) = march_town.three_partners()
    promise_to(ash, "Birch")
    call_off(birch)
    promise_to(ash, "Birch")
    pass_on(ash)
    receive(birch)
    expect told(ash) == [
      "The Birch family asked to be your partners.",
      "The Cedar family said yes, and you're now partners.",
      "The Birch family called off the promise of size 4.",
      "The Birch family said that size 4 has arrived.",
    ]
    expect told(birch)[2..]
      == ["The Ash family promised you size 4.", "The Ash family passed on size 4 to you."]
    expect told(cedar) == ["The Ash family asked to be your partners."]
  })
}

test "a family hears once that a promise has slipped, and again when it goes" with scenarios {
  play_with_sizes(() => {
    (ash, birch, _) = march_town.three_partners()
    promise_to(ash, "Birch")
    for until in ["2027-04", "2027-10", "2027-11"] { replan(ash, "2026-09 4 {until}") }
    end_with(ash, "Birch")
    expect told(birch)[2..] == [
      "The Ash family changed a child's plan, and the promise of size 4 no longer lines up.",
      "The Ash family called off the promise of size 4.",
      "The Ash family ended your partnership.",
    ]
  })
}

test "news keeps the name that a size had then, and its bundle has the new one" with scenarios {
  june_town.play_among_partners(() => {
    rename_size("4", "4T")
    pass_on(signed_in("Ash"))
    birch = signed_in("Birch")
    expect newest_bundle(birch).size == "4T"
    expect told(birch)[1..]
      == ["The Ash family promised you size 4.", "The Ash family passed on size 4T to you."]
  })
}

test "only the newest 30 from a family are kept" with scenarios {
  play_with_sizes(() => {
    (ash, birch) = (march_town.ash_family(), march_town.younger_family("Birch", "Ben"))
    for _ in 0..15 {
      ask(ash, "Birch")
      take_back(ash, "Birch")
    }

    ask(birch, "Ash")
    answer(ash, "Birch", false)
    heard = told(birch)
    expect heard.size == 30 and heard[0] == "The Ash family took back their request to be partners."
    expect heard[29] == "The Ash family can't be your partners just now."
  })
}

test "a stranger can't push out the news that a promise was called off" with scenarios {
  play_with_sizes(() => {
    (ash, birch, _) = march_town.three_partners()
    promise_to(ash, "Birch")
    call_off(birch)
    before = told(ash)
    expect before.last() == "The Birch family called off the promise of size 4."
    elm = march_town.younger_family("Elm", "Eve")
    for _ in 0..2 { pester(elm, "Ash") }
    expect told(ash)[..before.size] == before and told(ash).size == before.size + 30
  })
}

test "clearing the news leaves what came after it was shown" with scenarios, test_tabs {
  play_with_sizes(() => {
    (ash, birch, _) = march_town.three_partners()
    tab = birch.open_tab("/")
    expect tab.texts(css(".news a")) == ["The Ash family said yes, and you're now partners."]
    tab.set_network(:late_request(2s))
    tab.click("Clear the news")
    promise_to(ash, "Birch")
    test_tabs.wait(15s)
    tab.set_network(:ok)
    expect tab.texts(css(".news a")) == ["The Ash family promised you size 4."]
    tab.click("The Ash family promised you size 4.")
    expect tab.address() == "/bundles"
  })
}
