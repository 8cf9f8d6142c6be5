import test_tabs { BrowserTab, css }
import server/scenarios { TestClient, becomes_true, wait }
import ./scenes/accounts { disable, signed_in }
import ./scenes/deeds {
  add_child, answer, ask, become_partners, block, end_with, family, pass_on, promise_to,
  remove_first_child, replan,
}
import ./scenes/june_town
import ./scenes/june_town {
  could_use, has_it_arrived, needed_now, nothing_coming, out_of_line, plan_ends, ready, reminded,
  wait_for_date, with_a_match,
}
import ./scenes/shown { size_named }
import ./sizes { SizeDetails }

// ## Promises and bundles

test "a promise reminds its giver once it's outgrown, and its receiver once it's needed"
    with scenarios {
  june_town.play_among_partners(() => {
    months: [(Str, List<Text>, List<Text>)] = [
      ("2027-05-31 23:59", [], []),
      ("2027-06-01 00:00", [ready], []),
      ("2027-08-31 23:59", [ready], []),
      ("2027-09-01 00:00", [ready], [needed_now]),
      ("2028-05-31 23:59", [ready], [needed_now]),
      ("2028-06-01 00:00", [out_of_line], [out_of_line]),
    ]

    for (date, for_ash, for_birch) in months {
      wait_for_date(date)
      expect reminded("Ash") == for_ash and reminded("Birch") == for_birch
    }
  })
}

test "a promise to a disabled family no longer lines up, until they're back" with scenarios {
  june_town.play_among_partners(() => {
    wait_for_date("2027-06-10 12:00")
    disable("Birch")
    expect reminded("Ash") == [out_of_line]
    disable("Birch", false)
    expect reminded("Ash") == [ready]
  })
}

test "the receiver is asked whether it has arrived, in the three months after it was passed on"
    with scenarios {
  june_town.play_among_partners(() => {
    wait_for_date("2027-06-20 12:00")
    pass_on(signed_in("Ash"))
    months: [(Str, List<Text>)] = [
      ("2027-06-30 23:59", []),
      ("2027-07-01 00:00", [has_it_arrived]),
      ("2027-09-30 23:59", [has_it_arrived]),
      ("2027-10-01 00:00", []),
    ]

    for (date, for_birch) in months {
      wait_for_date(date)
      expect reminded("Ash").is_empty() and reminded("Birch") == for_birch
    }
  })
}

test "a bundle is still asked about once its child is removed, without their name" with scenarios {
  june_town.play_among_partners(() => {
    pass_on(signed_in("Ash"))
    wait_for_date("2027-04-05 12:00")
    birch = signed_in("Birch")
    remove_first_child(birch)
    expect birch.send(Server.reminders.list()).map(it => (it.text, it.child, it.other_family))
      == [(has_it_arrived, none, some("Ash"))]
  })
}

// ## Sizes and plans

test "an outgrown size that two partners could use has one reminder, for three months"
    with scenarios {
  june_town.play_among_partners(is_promised: false, () => {
    become_partners(signed_in("Cedar"), signed_in("Ash"))
    months: [(Str, List<Text>)] = [
      ("2027-05-31 23:59", []),
      ("2027-06-01 00:00", [could_use]),
      ("2027-08-31 23:59", [could_use]),
      ("2027-09-01 00:00", []),
    ]

    for (date, for_ash) in months {
      wait_for_date(date)
      expect reminded("Ash") == for_ash
    }
  })
}

test "a size isn't on offer to a stranger, or to a partner who is disabled" with scenarios {
  june_town.play_among_partners(is_promised: false, () => {
    wait_for_date("2027-06-10 12:00")
    disable("Birch")
    expect reminded("Ash").is_empty()
  })
}

test "a family is told of a match just while one of its screens shows the giver" with scenarios {
  june_town.play_among_partners(is_promised: false, () => {
    wait_for_date("2027-06-10 12:00")
    (ash, birch, cedar) = (signed_in("Ash"), signed_in("Birch"), signed_in("Cedar"))
    expect places(cedar) == [(with_a_match, :matches)]
    ask(cedar, "Ash")
    expect places(cedar) == [(with_a_match, :partners)]
    answer(ash, "Cedar", false)
    expect places(cedar) == [(nothing_coming, :matches)]

    // The family that ends it can still ask again.
    end_with(birch, "Ash")
    expect places(birch) == [(with_a_match, :partners)]
    block(signed_in("Birch"), "Ash")
    expect places(birch) == [(nothing_coming, :matches)]
  })
}

fn places(parent: TestClient) -> List<(Text, Screen)> {
  parent.send(Server.reminders.list()).map(it => (it.text, it.screen))
}

test "a bundle provides for its own child and size, and not for a sister or the next size"
    with scenarios {
  june_town.play_among_partners(() => {
    replan(signed_in("Birch"), "2027-07 3 2027-09 4 2028-09")
    _ = add_child(signed_in("Birch"), "Bea", "2027-09 4 2028-09")
    wait_for_date("2027-06-10 12:00")
    expect signed_in("Birch").send(Server.reminders.list()).map(it => (it.text, it.child)) == [
      ("Nothing is coming in size 3, needed from Jul 2027.", some("Ben")),
      (nothing_coming, some("Bea")),
    ]
  })
}

test "a plan that ends soon has a reminder, unless its last size is the list's largest"
    with scenarios {
  june_town.play_among_partners(() => {
    _ = add_child(family("Dale"), "Dee", "2027-01 2 2027-07")
    months: [(Str, List<Text>)] = [
      ("2027-03-31 23:59", []),
      ("2027-04-01 00:00", [plan_ends]),
      ("2027-07-31 23:50", [plan_ends]),
    ]

    for (date, for_dale) in months {
      wait_for_date(date)
      expect reminded("Dale") == for_dale
    }

    admin = signed_in("admin")
    admin.send(Server.sizes.move(size_named(admin, "2").id, none))
    expect reminded("Dale").is_empty()
    admin.send(Server.sizes.add(SizeDetails { label: "10" }))
    expect reminded("Dale") == [plan_ends]
    wait_for_date("2027-08-01 00:00")
    expect reminded("Dale").is_empty()
  })
}

// The children are added in another order, and size 10 comes first by the alphabet and by its
// month.
test "reminders go by their kind, then by the size list, then by the month" with scenarios {
  june_town.play_among_partners(() => {
    signed_in("admin").send(Server.sizes.add(SizeDetails { label: "10" }))
    ash = signed_in("Ash")
    _ = add_child(ash, "Al", "2027-06 10 2028-06")
    _ = add_child(ash, "Amy", "2027-08 2 2027-09")
    _ = add_child(ash, "Art", "2027-07 2 2027-08")
    wait_for_date("2027-06-10 12:00")
    expect reminded("Ash") == [
      ready,
      "Nothing is coming in size 2, needed from Jul 2027.",
      "Nothing is coming in size 2, needed from Aug 2027.",
      "Nothing is coming in size 10, needed from Jun 2027.",
      "A plan ends with size 2 in Aug 2027. Add the next size.",
      "A plan ends with size 2 in Sep 2027. Add the next size.",
      "A plan ends with size 4 in Jun 2027. Add the next size.",
    ]
  })
}

// ## On Home

fn on_home(tab: BrowserTab) -> List<Text> { tab.texts(css(".reminders span, .reminders small")) }

test "Home follows a promise at once, with the child's name and the other family's"
    with scenarios, test_tabs {
  june_town.play_among_partners(is_promised: false, () => {
    wait_for_date("2027-06-01 12:00")
    ash = signed_in("Ash")
    (giver, birch, cedar) =
      (ash.open_tab("/"), signed_in("Birch").open_tab("/"), signed_in("Cedar").open_tab("/"))
    expect on_home(giver) == [could_use, "Ada"]
    expect on_home(birch) == [with_a_match, "Ben"] and on_home(cedar) == [with_a_match, "Cal"]
    expect [giver, birch, cedar].map(tab => tab.attribute(css(".reminders a"), "href") else "")
      == ["/partners", "/partners", "/matches"]

    promise_to(ash, "Birch")
    expect becomes_true(5s, () => on_home(cedar) == [nothing_coming, "Cal"])
    expect on_home(giver) == [ready, "Ada · The Birch family"]
    expect not birch.is_visible("Reminders")
    giver.click(css(".reminders a"))
    expect giver.is_enabled("Pass on size 4 for Birch")
  })
}

test "a plan's reminder leads to that plan, and goes once the next size is added"
    with scenarios, test_tabs {
  june_town.play_among_partners(() => {
    dee = add_child(family("Dale"), "Dee", "2027-01 2 2027-07")
    wait_for_date("2027-04-02 12:00")
    tab = signed_in("Dale").open_tab("/")
    expect on_home(tab) == [plan_ends, "Dee"]
    tab.click(css(".reminders a"))
    expect tab.address() == "/children/{dee}"
    replan(signed_in("Dale"), "2027-01 2 2027-07 3 2028-07")
    tab.click("Home")
    expect on_home(tab) == ["Nothing is coming in size 3, needed from Jul 2027.", "Dee"]
  })
}

test "a Home that's left open loses a reminder when its month ends" with scenarios, test_tabs {
  june_town.play_among_partners(() => {
    wait_for_date("2027-09-30 23:59")
    tab = signed_in("Cedar").open_tab("/")
    wait(50s)
    expect on_home(tab) == [nothing_coming, "Cal"]
    wait(20s)
    expect on_home(tab).is_empty() and tab.is_visible("The Cedar family")
  })
}
