import test_tabs { BrowserTab, css }
import server/scenarios { TestClient }
import ./main { play, play_with_sizes }
import ./scenes/accounts { joined, signed_in }
import ./scenes/deeds { add_child, details_for, family, replan }
import ./scenes/june_town
import ./scenes/shown { size_named }
import ./sizes { SizeDetails }

test "a parent adds a child, corrects the plan and removes them" with scenarios {
  play_with_sizes(() => {
    ash = family("Ash")
    id = add_child(ash, "Ada", "2026-09 4 2027-03 5 2027-12")
    replan(ash, "2026-09 4 2027-05 6 2028-01")
    ada = OwnChild { id, details: details_for(ash, "Ada", "2026-09 4 2027-05 6 2028-01") }
    expect ash.send(Server.children.mine()) == [ada]
    ash.send(Server.children.remove(Seen.of(ada)))
    expect ash.send(Server.children.mine()).is_empty()
  })
}

test "each mistake in a plan is explained" with scenarios {
  play_with_sizes(() => {
    ash = family("Ash")
    mistakes: [(Str, Str)] = [
      ("2027-03", "List from 1 to 12 sizes."),
      ("2026-09 5 2027-03 4 2027-12", "Choose a larger size than the one before."),
      ("2026-09 4 2027-03 4 2027-12", "Choose a larger size than the one before."),
      ("2026-09 4 2026-09 5 2027-12", "Choose a month after Sep 2026."),
      ("2026-09 4 2027-03 5 2027-02", "Choose a month after Mar 2027."),
      ("2026-09 4 9999-12", "Keep the months within 18 years of today."),
      ("0026-09 4 2027-03", "Keep the months within 18 years of today."),
    ]

    for (plan, message) in mistakes {
      expect add_child(ash, "Ada", plan) fails e and e.message == message
    }
  })
}

test "a child needs a family, which has room for twelve" with scenarios {
  play_with_sizes(() => {
    ash = family("Ash")
    expect add_child(joined("bo"), "Ben", "2026-09 4 2027-03") fails e and e.kind is :forbidden
    for _ in 0..12 { _ = add_child(ash, "Ada", "2026-09 4 2027-03") }
    expect add_child(ash, "Ada", "2026-09 4 2027-03") fails e and e.message.contains("up to 12")
  })
}

test "nobody else opens, edits or removes a child, even an admin" with scenarios {
  play_with_sizes(() => {
    (admin, ash) = (signed_in("admin"), family("Ash"))
    ada = ash.send(Server.children.one(add_child(ash, "Ada", "2026-09 4 2027-03")))
    for other in [admin, family("Birch")] {
      expect other.send(Server.children.one(ada.id)) fails e and e.kind is :not_found
      expect other.send(Server.children.update(ada.id, Edit.of(ada.details, ada.details))) fails e
        and e.kind is :not_found
      expect other.send(Server.children.remove(Seen.of(ada))) fails e and e.kind is :not_found
    }
  })
}

test "a size that's in a plan stays, and one that has gone can't be chosen" with scenarios {
  play_with_sizes(() => {
    (admin, ash) = (signed_in("admin"), family("Ash"))
    _ = add_child(ash, "Ada", "2026-09 3 2027-03 4 2027-09")
    expect admin.send(Server.sizes.remove(Seen.of(size_named(admin, "4")))) fails e
      and e.message.contains("has to stay")

    ben = details_for(ash, "Ben", "2026-09 5 2027-03")
    admin.send(Server.sizes.remove(Seen.of(size_named(admin, "5"))))
    expect ash.send(Server.children.add(ben)) fails e
      and e.message.contains("no longer on the list")
  })
}

test "a plan outlasts a new order of sizes, but has to fit it when it's next saved" with scenarios {
  june_town.play_among_partners(() => {
    (admin, cedar) = (signed_in("admin"), signed_in("Cedar"))
    cleo = details_for(cedar, "Cleo", "2027-01 2 2027-07 3 2028-01")
    id = cedar.send(Server.children.add(cleo))
    admin.send(Server.sizes.move(size_named(admin, "2").id, none))
    expect cedar.send(Server.children.one(id)).details == cleo
    renaming = Server.children.update(id, Edit.of(cleo, ChildDetails { ..cleo, name: "Clio" }))
    expect cedar.send(renaming) fails e and e.message == "Choose a larger size than the one before."
  })
}

test "a plan may reach 18 years each way, and not a month further" with scenarios {
  june_town.play_among_partners(() => {
    ash = signed_in("Ash")
    _ = add_child(ash, "Al", "2009-03 4 2045-03")
    for plan in ["2009-02 4 2045-03", "2009-03 4 2045-04"] {
      expect add_child(ash, "Al", plan) fails e
        and e.message == "Keep the months within 18 years of today."
    }
  })
}

// ## Through the page

test "a parent enters a plan, with each next size suggested" with scenarios, test_tabs {
  play_with_sizes(() => {
    ash = family("Ash")
    tab = ash.open_tab("/")
    tab.click("Add a child")
    tab.type("First name or nickname", "Ada")
    expect tab.is_disabled("Add the next size")
    tab.type("Size 1", "4")
    tab.type("Month for size 1", "Oct 2026")
    tab.click("Add the next size")
    tab.click("Add the next size")
    expect tab.is_disabled("Add the next size")

    tab.type("Month for size 3", "May 2027")
    tab.click("Save")
    expect tab.texts(css(".field-error")) == ["Choose a month after Jun 2027."]
    tab.type("Month for size 3", "Mar 2028")
    tab.click("Save")
    expected = details_for(ash, "Ada", "2026-10 4 2027-06 5 2028-03 6 2028-10")
    expect ash.send(Server.children.mine()).map(child => child.details) == [expected]
    expect tab.is_visible("In size 4 until Jun 2027")
  })
}

test "removing the last size leaves the one before it ending when it did"
    with scenarios, test_tabs {
  play_with_sizes(() => {
    ash = family("Ash")
    tab = ash.open_tab("/children/{add_child(ash, "Ada", "2026-09 4 2027-06 5 2028-03")}")
    tab.click("Remove size 2")
    tab.click("Save")
    expect tab.texts(css(".child hgroup p")) == ["In size 4 until Jun 2027"]
  })
}

// Sizes follow on from each other, so one in the middle has to leave its months to another.
test "adding and removing sizes changes no other months, unless there's a gap to close" (
  presses: [u8; 6],
) with scenarios, test_tabs {
  set_time_limit(10m)
  play_with_sizes(() => {
    ash = family("Ash")
    id = add_child(ash, "Ada", "2026-02 3 2026-09 4 2027-06 5 2028-05")
    labels = Map.of(ash.send(Server.sizes.list()), size => (size.id, Text(size.details.label)))
    tab = ash.open_tab("/children/{id}")
    var expected = sizes_worn(ash, id, labels)
    for press in presses {
      at = Int(press) % (expected.size + 1)
      if at == expected.size {
        (size, from, until) = expected[at - 1]
        if size == 6 { continue }
        tab.click("Add the next size")
        expected.push((size + 1, until, 2 * until - from))
      } else if expected.size > 1 {
        tab.click("Remove size {at + 1}")
        (_, _, until) = expected.remove(at)
        if 0 < at < expected.size { expected[at - 1].2 = until }
      }
    }

    tab.click("Save")
    expect sizes_worn(ash, id, labels) == expected
  })
}

// Each size in the saved plan, with its first month and the month that it's outgrown.
fn sizes_worn(parent: TestClient, id: Str, labels: Map<Text, Text>) -> List<(Int, Int, Int)> {
  wears = parent.send(Server.children.one(id)).details.plan.wears() else never
  wears.map(wear => (labels[wear.size_id].to_int() else never, Int(wear.from), Int(wear.until)))
}

test "the timeline draws each size over the right seasons" with scenarios, test_tabs {
  play_with_sizes(() => {
    ash = family("Ash")
    _ = add_child(ash, "Ada", "2025-09 3 2026-06 4 2027-03 5 2028-03 6 2029-06")
    tab = ash.open_tab("/")

    // It shows 24 months from September 2026, so size 3 is off its left edge and 6 runs off its
    // right.
    expect tab.texts(css(".autumn")) == ["Sep ’26", "Sep ’27"]
    expect tab.texts(css(".bar")) == ["4", "5", "6"]
    places = ["4", "5", "6"].map(size => tab.attribute(css(".bar", text: size), "style") else "")
    expect places == ["left: 0%; width: 25%;", "left: 25%; width: 50%;", "left: 75%; width: 25%;"]
    expect tab.is_visible("In size 5 until Mar 2028")

    // The mark for today is halfway through the seventh month.
    expect (tab.attribute(css(".today"), "style") else "").starts_with("left: 27.08")
  })
}

// Each name, in the order of the plan, is inside the picture, uncut and clear of the others. So are
// the years, which may stick out at the ends.
fn expect_legible(tab: BrowserTab, names: [Text]) {
  is_in_lanes = not tab.texts(css(".lane")).is_empty()
  target = css(if is_in_lanes { ".label > span" } else { ".bar" })
  expect tab.texts(target) == names
  expect not tab.overflows_horizontally(css("html"))
  for place in 1..=names.size {
    holder: Text = if is_in_lanes {
      ".lane:nth-child({place + 1}) > .label"
    } else {
      ".bar:nth-child({place})"
    }

    expect not tab.overflows_horizontally(css(holder))
  }

  picture = tab.bounding_box(css(".timeline"))
  for box in tab.bounding_boxes(target) {
    expect box.x >= picture.x - 0.5 and box.x + box.width <= picture.x + picture.width + 0.5
  }

  years = tab.bounding_boxes(css(".years > div > span"))
  expect years.size >= 2
  for i in 1..years.size {
    expect years[i - 1].x + years[i - 1].width <= years[i].x + 0.5
  }
}

test "on a phone, a plan's picture has its years and each size's whole name"
    with scenarios, test_tabs {
  set_time_limit(120s)
  play(() => {
    signed_in("admin").send(Server.sizes.start_with(:by_age))
    oak = family("Oak")
    id = add_child(oak, "Obi", "2026-11 3–6M 2027-02 6–12M 2027-08 12–18M 2027-12")
    tab = oak.open_tab("/")

    // Both pictures begin in September 2026. Home's has 24 months, and the form's has 15.
    for (path, months) in [("/", 24.0), ("/children/{id}", 15.0)] {
      tab.resize(390, 800)
      tab.visit(path)
      expect_legible(tab, ["3–6M", "6–12M", "12–18M"])
      picture = tab.bounding_box(css(".timeline"))
      year = tab.bounding_box(css(".years > div", text: "2027"))
      expect (year.x - picture.x - picture.width * 4.0 / months).abs() < 1.0

      // A wide screen has room for them on one track.
      tab.resize(1280, 800)
      expect_legible(tab, ["3–6M", "6–12M", "12–18M"])
      expect tab.texts(css(".lane")).is_empty()
    }
  })
}

// The names are as wide as they can be. The months run from all sizes being as short as they can
// be, to a plan of nearly 36 years.
test "the longest names can be read, however short or long each size lasts"
    with scenarios, test_tabs {
  set_time_limit(120s)
  play(() => {
    (admin, ash) = (signed_in("admin"), family("Ash"))
    names = List.filled_by(12, i => "WWWWWWWWWW{i.zero_pad(2)}")
    for label in names { admin.send(Server.sizes.add(SizeDetails { label })) }
    tab = ash.open_tab("/")
    for (first, last) in [("2026-12", "2027-12"), ("2009-12", "2027-12"), ("2009-12", "2045-02")] {
      middle = List.filled_by(11, i => "2027-{(i + 1).zero_pad(2)} {names[i + 1]}").join(" ")
      id = add_child(ash, "Ada", "{first} {names[0]} {middle} {last}")
      for path in ["/", "/children/{id}"] {
        tab.visit(path)
        for width in [320, 390, 1280] {
          tab.resize(width, 800)
          expect_legible(tab, names)
        }
      }

      ash.send(Server.children.remove(Seen.of(ash.send(Server.children.one(id)))))
    }
  })
}

test "a plan that has run out asks to be brought up to date" with scenarios, test_tabs {
  play_with_sizes(() => {
    ash = family("Ash")
    _ = add_child(ash, "Ada", "2026-06 4 2027-03")
    tab = ash.open_tab("/")
    expect tab.is_visible("Has outgrown every size listed")
    expect tab.has_text(css(".alert"), "Add Ada’s next size")
    tab.click("Edit Ada")
    tab.click("Remove Ada")
    tab.click("Remove")
    expect tab.address() == "/" and tab.has_text(css(".empty"), "Add a child")
  })
}

test "a plan that was changed on another device isn't overwritten unseen"
    with scenarios, test_tabs {
  play_with_sizes(() => {
    ash = family("Ash")
    id = add_child(ash, "Ada", "2026-09 4 2027-06")
    tab = ash.open_tab("/children/{id}")
    tab.type("Last size outgrown in", "Jul 2027")
    replan(ash, "2026-09 4 2027-08")
    tab.click("Save")
    expect tab.is_visible("Keep mine")
    expect ash.send(Server.children.one(id)).details.plan.until == calendar.month(2027, 8)
  })
}
