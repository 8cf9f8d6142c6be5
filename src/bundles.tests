import tasks
import test_tabs { css }
import server/scenarios { becomes_true, wait }
import ./main { play_with_sizes }
import ./scenes/accounts { signed_in }
import ./scenes/deeds {
  add_child, ask, become_partners, end_with, family, promise_to, remove_first_child, replan,
}
import ./scenes/june_town
import ./scenes/june_town { wait_for_date }
import ./scenes/march_town
import ./scenes/shown { bundle_warnings, newest_bundle, offer_to, seen_bundle, size_named, told }
import ./sizes

test "each step is for one family, and they go in order" with scenarios {
  play_with_sizes(() => {
    (ash, birch, _) = march_town.three_partners()
    promise_to(ash, "Birch")
    promised = seen_bundle(ash)
    expect birch.send(Server.bundles.pass_on(promised, "")) fails e
      and e.message == "Only the giver can mark a bundle as passed on."
    expect birch.send(Server.bundles.receive(promised, "")) fails e
      and e.message == "It hasn't been marked as passed on yet."
    ash.send(Server.bundles.pass_on(promised, "Two coats"))

    passed_on = seen_bundle(ash)
    expect ash.send(Server.bundles.receive(passed_on, "")) fails e
      and e.message == "Only the receiver can say that a bundle has arrived."
    expect ash.send(Server.bundles.pass_on(passed_on, "")) fails e
      and e.message == "It has already been passed on."
    expect ash.send(Server.bundles.call_off(passed_on)) fails e
      and e.message == "It has already been passed on."
    birch.send(Server.bundles.receive(passed_on, "Lovely"))
    expect birch.send(Server.bundles.receive(seen_bundle(birch), "")) fails e
      and e.message == "It has already arrived."
    expect (newest_bundle(ash).note, newest_bundle(ash).thanks) == ("Two coats", "Lovely")
  })
}

test "nobody else sees a bundle or acts on it" with scenarios {
  play_with_sizes(() => {
    (ash, _, cedar) = march_town.three_partners()
    promise_to(ash, "Birch")
    seen = seen_bundle(ash)
    for other in [cedar, signed_in("admin")] {
      expect other.send(Server.bundles.list()).is_empty()
      expect other.send(Server.bundles.pass_on(seen, "")) fails e and e.kind is :not_found
      expect other.send(Server.bundles.receive(seen, "")) fails e and e.kind is :not_found
      expect other.send(Server.bundles.call_off(seen)) fails e and e.kind is :not_found
    }
  })
}

test "a screen that's behind can't pass on a size that now goes to someone else" with scenarios {
  play_with_sizes(() => {
    (ash, birch, _) = march_town.three_partners()
    promise_to(ash, "Birch")
    for_birch = seen_bundle(ash)
    birch.send(Server.bundles.call_off(for_birch))
    expect ash.send(Server.bundles.pass_on(for_birch, "")) fails e
      and e.message == "That promise has been called off."
    promise_to(ash, "Cedar")
    expect ash.send(Server.bundles.pass_on(for_birch, "")) fails e and e.code == "changed_elsewhere"
  })
}

test "if one passes it on as the other calls it off, just one of them succeeds" with scenarios {
  play_with_sizes(() => {
    (ash, birch, _) = march_town.three_partners()
    promise_to(ash, "Birch")
    seen = seen_bundle(ash)
    simulate(only: [], () => {
      replies = tasks.map_index(2, i => {
        if i == 0 {
          ash.post_call(Server.bundles.pass_on(seen, ""))
        } else {
          birch.post_call(Server.bundles.call_off(seen))
        }
      })

      expect replies.count(reply => reply.status() == 200) == 1
      expect birch.send(Server.bundles.list()).is_empty() == (replies[1].status() == 200)
    })
  })
}

test "a bundle that was passed on outlasts the partnership, and its size stays taken"
    with scenarios {
  play_with_sizes(() => {
    (ash, birch, _) = march_town.three_partners()
    to_cedar = offer_to(ash, "Cedar")
    promise_to(ash, "Birch")
    ash.send(Server.bundles.pass_on(seen_bundle(ash), ""))
    end_with(birch, "Ash")
    kept = newest_bundle(ash)
    expect kept.other_family == "Birch"
      and kept.receiver is none
      and kept.contact is none
      and kept.needed is none
    expect ash.send(Server.promises.promise(Seen.of(to_cedar))) fails e
      and e.message.contains("only one family")
  })
}

test "a promise is kept when a plan changes, and both families see the trouble" with scenarios {
  play_with_sizes(() => {
    (ash, birch, _) = march_town.three_partners()
    promise_to(ash, "Birch")
    changes: [(Str, Trouble?)] = [
      ("2026-09 4 2027-09", some(:misfit(:not_ready_in_time))),
      ("2027-03 4 2027-08", some(:misfit(:no_season_in_common))),
      ("2027-03 5 2027-12", some(:not_in_plan)),
      ("2026-09 4 2027-08", none),
    ]

    for (plan, trouble) in changes {
      replan(ash, plan)
      expect newest_bundle(ash).trouble == trouble and newest_bundle(birch).trouble == trouble
    }
  })
}

test "a size stays on the list for a bundle, when no plan has it any more" with scenarios {
  play_with_sizes(() => {
    ((ash, birch, cedar), admin) = (march_town.three_partners(), signed_in("admin"))
    promise_to(ash, "Birch")
    ash.send(Server.bundles.pass_on(seen_bundle(ash), ""))
    for parent in [copy ash, birch, cedar] { remove_first_child(parent) }

    removing = Server.sizes.remove(Seen.of(size_named(admin, "4")))
    expect admin.send(removing) fails e and e.message.contains("has to stay")
    expect newest_bundle(ash).size == "4" and newest_bundle(ash).giver is none
  })
}

// ## Through the page

test "the bundles that are coming are listed as they're needed" with scenarios, test_tabs {
  play_with_sizes(() => {
    (ash, birch, _) = march_town.three_partners()
    promise_to(ash, "Birch")
    elm = family("Elm")
    _ = add_child(elm, "Eve", "2026-01 3 2026-12")
    become_partners(elm, birch)
    promise_to(elm, "Birch")
    tab = birch.open_tab("/bundles")
    expect tab.texts(css(".coming h3"))
      == ["For Ben, from the Elm family", "For Ben, from the Ash family"]
    expect tab.texts(css(".when"))
      == ["Ready now · needed since Jan 2027", "Ready now · needed from Sep 2027"]
  })
}

test "a bundle goes from a promise to a thank-you" with scenarios, test_tabs {
  play_with_sizes(() => {
    (ash, birch, _) = march_town.three_partners()
    (giver, receiver) = (ash.open_tab("/partners"), birch.open_tab("/partners"))
    expect receiver.is_visible("Theirs to promise") and not receiver.is_visible("Promise this size")
    receiver.click("Bundles")
    giver.click("Promise Ada’s size 4 to Ben Birch")
    expect giver.texts(css(".match h3")) == ["From Ada to Ben"] and giver.is_visible("Promised")
    giver.click("Bundles")
    expect giver.texts(css(".to-give h3")) == ["From Ada to Ben, in the Birch family"]
    expect giver.texts(css(".when")) == ["Ready now · needed from Sep 2027"]
    expect becomes_true(
      15s,
      () => receiver.texts(css(".coming h3")) == ["For Ben, from the Ash family"],
    )
    expect not receiver.is_visible("Mark as passed on")

    giver.click("Pass on size 4 for Birch")
    giver.type("What's in it? (optional)", "Two coats")
    giver.click("Yes, it's passed on")
    expect giver.texts(css(".done .when")) == ["Passed on Mar 1, 2027"]
    expect becomes_true(15s, () => receiver.is_visible("In the bundle: Two coats"))

    receiver.click("Receive size 4 from Ash")
    receiver.type("Say thank you (optional)", "He loves them")
    receiver.click("Let them know")
    expect receiver.count(css(".coming li")) == 0
      and receiver.texts(css(".done .badge")) == ["Arrived"]
    expect becomes_true(15s, () => giver.is_visible("“He loves them”"))
  })
}

test "bundles are listed as they come ready, with a warning if that's too late"
    with scenarios, test_tabs {
  play_with_sizes(() => {
    (ash, birch, cedar) = march_town.three_partners()
    promise_to(ash, "Birch")
    _ = add_child(cedar, "Cleo", "2028-02 5 2028-09")
    promise_to(ash, "Cedar")
    replan(ash, "2026-09 4 2027-10 5 2028-01")
    tab = ash.open_tab("/bundles")
    expect tab.texts(css(".when"))
      == ["Ready in Oct 2027 · needed from Sep 2027", "Ready in Jan 2028 · needed from Feb 2028"]
    expect tab.texts(css(".alert"))[0]
      == "This no longer lines up. It won't be outgrown before it's needed."

    tab.click("Pass on size 4 for Birch")
    expect tab.is_visible("By your plan, Ada doesn't outgrow it until Oct 2027.")
    tab.click("Cancel")
    tab.click("Call off size 4 for Birch")
    tab.click("Call it off")
    expect tab.texts(css(".size-tag")) == ["5"] and birch.send(Server.bundles.list()).is_empty()
  })
}

test "a promise that's left too long gets a warning, and neither family gets news of it"
    with scenarios, test_tabs {
  june_town.play_among_partners(() => {
    news = ["Ash", "Birch"].map(name => told(signed_in(name)))
    days: [(Str, List<Text>)] = [
      ("2028-05-31 23:50", []),
      ("2028-06-01 00:00", ["The clothes would be for the wrong seasons."]),
      ("2028-09-01 00:00", ["The child that it's for has already outgrown this size."]),
    ]

    for (date, reasons) in days {
      wait_for_date(date)
      for i, name in ["Ash", "Birch"] {
        parent = signed_in(name)
        expect bundle_warnings(parent) == reasons.map(it => "This no longer lines up. {it}")
        expect told(parent) == news[i]
      }
    }
  })
}

test "a promise may wait a year, but not a month more" with scenarios, test_tabs {
  june_town.play_among_partners(() => {
    (ash, birch) = (signed_in("Ash"), signed_in("Birch"))
    earlier = told(ash)
    replan(birch, "2028-06 4 2029-07")
    expect bundle_warnings(ash).is_empty() and told(ash) == earlier

    replan(birch, "2028-07 4 2029-07")
    expect told(ash)
      == earlier
        + ["The Birch family changed a child's plan, and the promise of size 4 no longer lines up."]
    expect bundle_warnings(ash)
      == ["This no longer lines up. It won't be needed until more than a year after it's outgrown."]
  })
}

test "a child who's removed and added again can promise a size that has gone, and both bundles stay"
    with scenarios, test_tabs {
  june_town.play_among_partners(() => {
    (ash, birch) = (signed_in("Ash"), signed_in("Birch"))
    ash.send(Server.bundles.pass_on(seen_bundle(ash), ""))
    birch.send(Server.bundles.receive(seen_bundle(birch), ""))
    expect birch.open_tab("/").texts(css(".moves li")) == ["Size 4 came from the Ash family"]

    remove_first_child(ash)
    _ = add_child(ash, "Ada", "2026-09 4 2027-06")
    become_partners(ash, signed_in("Cedar"))
    promise_to(ash, "Cedar")
    expect ash.open_tab("/bundles").texts(css(".bundle h3"))
      == ["From Ada to Cal, in the Cedar family", "From you to Ben, in the Birch family"]
  })
}

test "a promised size that's taken out of the giver's plan isn't ready, until it's put back"
    with scenarios, test_tabs {
  june_town.play_among_strangers((ash, birch, _) => {
    replan(ash, "2026-09 3 2027-09 4 2028-06")
    replan(birch, "2028-09 4 2029-09")
    become_partners(ash, birch)
    promise_to(ash, "Birch")
    replan(ash, "2026-09 3 2027-09")
    (giver, receiver) = (ash.open_tab("/"), birch.open_tab("/"))
    expect not giver.screen().contains("ready to pass on")
    for tab in [giver, receiver] {
      tab.visit("/bundles")
      expect tab.texts(css(".when")) == ["Needed from Sep 2028"]
      expect tab.has_text(css(".alert"), "This no longer lines up.")
    }

    giver.click("Pass on size 4 for Birch")
    expect giver.is_visible("Size 4 is no longer in Ada's plan.")
    giver.click("Cancel")
    replan(ash, "2026-09 3 2027-09 4 2028-06")
    for tab in [giver, receiver] {
      tab.reload()
      expect tab.texts(css(".when")) == ["Ready in Jun 2028 · needed from Sep 2028"]
    }
  })
}

test "a promise that has no month to be ready in is listed after those that do"
    with scenarios, test_tabs {
  play_with_sizes(() => {
    (ash, _, cedar) = march_town.three_partners()
    promise_to(ash, "Birch")
    _ = add_child(cedar, "Cleo", "2028-02 5 2028-09")
    promise_to(ash, "Cedar")
    replan(ash, "2026-09 4 2027-06")
    expect ash.open_tab("/bundles").texts(css(".when"))
      == ["Ready in Jun 2027 · needed from Sep 2027", "Needed from Feb 2028"]
  })
}

const not_in_plan = "Size 4 is no longer in Ada's plan."

// Size 4 is outgrown before this month, in it and after it, and then is gone from either end of the
// plan and from its middle. Each has what's said of its being ready, and any warning.
const givers_plans: [(Str, Str?, Str?)] = [
  ("2026-09 4 2027-02", "Ready now", none),
  ("2026-09 4 2027-03", "Ready now", none),
  (
    "2026-09 4 2027-04",
    "Ready in Apr 2027",
    "By your plan, Ada doesn't outgrow it until Apr 2027.",
  ),
  ("2026-09 3 2027-09", none, not_in_plan),
  ("2027-03 5 2027-12", none, not_in_plan),
  ("2026-01 3 2027-02 5 2027-12", none, not_in_plan),
]

test "only the giver's plan makes a promise ready, wherever that's shown"
    with scenarios, test_tabs {
  set_time_limit(5m)
  is_needed = each(true, false)
  play_with_sizes(() => {
    (ash, birch, _) = march_town.three_partners()
    promise_to(ash, "Birch")
    if not is_needed { replan(birch, "2027-01 3 2027-09") }
    (giver, receiver) = (ash.open_tab("/"), birch.open_tab("/"))
    for (plan, readiness, warning) in givers_plans {
      replan(ash, plan)
      for tab in [giver, receiver] { tab.visit("/") }
      expect giver.screen().contains("ready") == (readiness == "Ready now")
      expect not receiver.screen().contains("ready")
      for tab in [giver, receiver] {
        tab.visit("/bundles")
        expect tab.screen().contains(readiness else "Ready") == (readiness is not none)
        expect tab.screen().lower_ascii().contains("needed from sep 2027") == is_needed
      }

      expect (giver.count(css(".bundle button.primary")) == 1) == (readiness == "Ready now")
      giver.click("Pass on size 4 for Birch")
      expect giver.texts(css("dialog .alert")).first() == warning
      giver.click("Yes, it's passed on")
      ash.send(Server.bundles.undo(seen_bundle(ash)))
    }
  })
}

test "a promise is made once, whatever the network does" with scenarios, test_tabs {
  play_with_sizes(() => {
    (ash, _, _) = march_town.three_partners()
    tab = ash.open_tab("/partners")
    tab.set_network(each(:lost_request(1), :lost_reply(1), :repeat(5s)))
    tab.click("Promise Ada’s size 4 to Ben Birch")
    wait(45s)
    expect ash.send(Server.bundles.list()).size == 1
    expect tab.is_visible("Promised") and not tab.has_text(css("body"), "only one family")
  })
}

test "a parent whose other device promised the size first is told so" with scenarios, test_tabs {
  play_with_sizes(() => {
    (ash, _, _) = march_town.three_partners()
    tab = ash.open_tab("/partners")
    tab.set_network(:late_request(2s))
    tab.click("Promise Ada’s size 4 to Cal Cedar")
    promise_to(ash, "Birch")
    expect becomes_true(10s, () => tab.has_text(css("body"), "it can go to only one family"))
  })
}

test "the home screen counts what's waiting, and says where each size goes"
    with scenarios, test_tabs {
  play_with_sizes(() => {
    (ash, birch, _) = march_town.three_partners()
    (elm, _, _) = (
      march_town.younger_family("Elm", "Eve"),
      march_town.younger_family("Fir", "Fay"),
      march_town.younger_family("Gum", "Gil"),
    )
    ask(elm, "Ash")
    tab = ash.open_tab("/")
    expect tab.texts(css(".next-step"))
      == ["1 request to answer", "1 size you could promise", "2 families you could ask"]

    promise_to(ash, "Birch")
    tab.reload()
    expect tab.texts(css(".next-step")) == ["1 request to answer", "1 bundle ready to pass on"]
    expect tab.texts(css(".moves li")) == ["Size 4 is promised to the Birch family"]
    replan(ash, "2026-09 4 2027-10")
    tab.reload()
    expect tab.texts(css(".next-step")) == ["1 request to answer"]
    expect tab.texts(css(".moves li"))
      == ["Size 4 is promised to the Birch family, but no longer lines up"]

    ash.send(Server.bundles.pass_on(seen_bundle(ash), ""))
    _ = add_child(birch, "Bea", "2030-01 4 2030-06")
    receiver = birch.open_tab("/")
    expect receiver.texts(css(".next-step")) == ["1 bundle on its way to you"]
    expect receiver.texts(css(".moves li")) == ["Size 4 is coming from the Ash family"]
  })
}
