import test_tabs { BrowserTab, css }
import server/scenarios { anonymous }
import ./children
import ./main { play, play_with_sizes }
import ./people
import ./scenes/accounts { disable, id_of, invited, signed_in }
import ./scenes/deeds {
  add_child, ask, become_partners, block, end_with, family, pass_on, promise_to, replan,
}
import ./scenes/june_town
import ./scenes/june_town { wait_for_date }
import ./scenes/march_town

fn unpartnered() -> List<(Text, Reason)> {
  signed_in("admin").send(Server.overview.children()).unpartnered.map(it => (it.name, it.reason))
}

fn column(tab: BrowserTab, number: Int) -> List<Text> {
  tab.texts(css("tbody td:nth-child({number})"))
}

test "a coordinator sees who has no partner and why, with the most urgent first"
    with scenarios, test_tabs {
  play_with_sizes(() => {
    (ash, birch, cedar) = march_town.three_strangers()
    become_partners(ash, birch)
    ask(cedar, "Ash")
    _ = add_child(birch, "Bea", "2026-09 5 2027-05 6 2028-05")
    _ = add_child(family("Elm"), "Eve", "2027-12 4 2028-06")
    _ = add_child(family("Fir"), "Fay", "2024-01 3 2024-09")

    tab = invited("cora", :coordinator).0.open_tab("/")
    tab.click("Coordinate")
    expect tab.texts(css(".stats dd")) == ["6", "2", "4", "0"]
    expect column(tab, 1) == ["Bea", "Cal", "Eve", "Fay"]
    expect column(tab, 3) == ["5", "3", "", ""] and column(tab, 4) == ["6", "4", "4", ""]
    expect column(tab, 5) == ["May 2027", "Sep 2027", "Dec 2027", ""]
    expect column(tab, 6) == ["0", "1", "1", "0"]
    expect column(tab, 7)
      == ["No match yet", "Awaiting an answer", "Nobody has asked", "No next size listed"]
    expect tab.attribute("Elm@example.com", "href") == "mailto:Elm@example.com"
  })
}

test "a child has no partner once the only size on offer has gone to another" with scenarios {
  play_with_sizes(() => {
    (ash, _, _) = march_town.three_partners()
    expect unpartnered().is_empty()
    promise_to(ash, "Birch")
    expect unpartnered() == [("Cal", :no_match)]

    // A promise still counts while it doesn't line up, but not if the other family has gone.
    replan(ash, "2026-09 4 2027-10 5 2028-06")
    expect unpartnered() == [("Cal", :no_match)]
    disable("Birch")
    expect unpartnered() == [("Ada", :no_match), ("Cal", :no_match)]
  })
}

test "only the bundles that have been passed on are counted" with scenarios {
  play_with_sizes(() => {
    ((ash, _, _), admin) = (march_town.three_partners(), signed_in("admin"))
    promise_to(ash, "Birch")
    expect admin.send(Server.overview.children()).passed_on == 0
    pass_on(ash)
    expect admin.send(Server.overview.children()).passed_on == 1
  })
}

test "a family that has said no isn't counted as a match" with scenarios {
  play_with_sizes(() => {
    (ash, birch) = (march_town.ash_family(), march_town.younger_family("Birch", "Ben"))
    become_partners(ash, birch)
    end_with(ash, "Birch")
    expect unpartnered() == [("Ada", :no_next_size), ("Ben", :no_match)]
  })
}

test "a new coordinator is sent to the size list, and a parent is turned away"
    with scenarios, test_tabs {
  play(() => {
    expect signed_in("admin").open_tab("/coordinator").is_enabled("set up the size list")
    ash = family("Ash")
    expect not ash.open_tab("/").is_visible("Coordinate")
    expect ash.send(Server.overview.children()) fails e and e.kind is :forbidden
    expect anonymous().send(Server.overview.children()) fails e and e.kind is :signed_out
  })
}

// ## Clothes needed

fn open_needs() -> BrowserTab {
  tab = signed_in("admin").open_tab("/coordinator")
  tab.click("Clothes needed")
  tab
}

fn needs() -> List<(Text, Lack)> {
  signed_in("admin").send(Server.overview.clothes_needed()).map(it => (it.name, it.lack))
}

test "a coordinator sees who needs clothes, and not who owes them" with scenarios, test_tabs {
  june_town.play_among_partners(() => {
    cal: List<Text> = ["Cal", "Cedar", "4", "Sep 2027", "Nothing coming", "Cedar@example.com"]
    ben: List<Text> = ["Ben", "Birch", "4", "Sep 2027", "Not passed on", "Birch@example.com"]
    months: [(Str, List<Text>)] = [("2027-05", []), ("2027-06", cal), ("2027-09", ben + cal)]
    for (month, cells) in months {
      wait_for_date("{month}-10 12:00")
      tab = open_needs()
      expect tab.texts(css("tbody td")) == cells
      expect tab.is_visible("No child is waiting for clothes.") == cells.is_empty()
      tab.close()
    }

    reply = signed_in("admin").post_call(Server.overview.clothes_needed())
    ada = signed_in("Ash").send(Server.children.mine())[0].id
    expect not ["Ash", "Ada", ada].any(secret => reply.body.contains(secret))

    pass_on(signed_in("Ash"))
    expect needs() == [("Cal", :nothing_coming)]
    disable("Cedar")
    expect needs().is_empty()
    expect signed_in("Birch").send(Server.overview.clothes_needed()) fails e
      and e.kind is :forbidden
  })
}

test "clothes needed go by month and then by name, with a row for each promise"
    with scenarios, test_tabs {
  june_town.play_among_partners(() => {
    (elm, fir) = (family("Elm"), family("Fir"))
    _ = add_child(elm, "Eve", "2026-09 4 2027-07")
    become_partners(elm, signed_in("Birch"))
    promise_to(elm, "Birch")
    for (name, month) in [("Al", "10"), ("Zoe", "09"), ("bea", "09"), ("Émile", "09")] {
      _ = add_child(fir, name, "2027-{month} 3 2028-09")
    }

    for name in ["Kit", "Jo", "Ivy", "Hal", "Gus"] { _ = add_child(elm, name, "2027-09 3 2028-09") }
    wait_for_date("2027-09-10 12:00")
    expect column(open_needs(), 1).join(" ") == "bea Ben Ben Cal Émile Gus Hal Ivy Jo Kit Zoe Al"
  })
}

test "a block doesn't limit a coordinator's lists" with scenarios {
  june_town.play_among_partners(() => {
    admin = signed_in("admin")
    admin.send(Server.people.set_role(id_of("Ash", staff: admin), :coordinator))
    block(signed_in("Birch"), "Ash")
    wait_for_date("2027-06-10 12:00")
    ash = signed_in("Ash")
    expect ash.send(Server.overview.clothes_needed()).map(it => it.name) == ["Ben", "Cal"]
    expect ash.send(Server.overview.children()).unpartnered.any(it => it.name == "Ben")
  })
}
