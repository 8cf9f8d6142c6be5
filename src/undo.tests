// Undoing "passed on", from the promise to the reminders and mail that follow.
import calls { Seen }
import tasks
import test_tabs { css }
import server/scenarios { becomes_true, checkpoint, kill, start, wait }
import ./bundles
import ./overview
import ./partners
import ./promises { Offer }
import ./scenes/accounts { disable, signed_in }
import ./scenes/deeds {
  become_partners, block, call_off, end_with, pass_on, promise_to, receive, remove_first_child,
  replan, undo,
}
import ./scenes/inbox { mailed, mailed_reminders }
import ./scenes/june_town
import ./scenes/june_town {
  has_it_arrived, needed_now, out_of_line, ready, reminded, wait_for_date,
}
import ./scenes/shown { connection, newest_bundle, offer_to, seen_bundle, seen_tie, told }

const passed_on = "The Ash family passed on size 4 to you."
const after_all = "The Ash family hasn't passed on size 4 after all."
const too_late = "This can only be undone while you're partners and both children are listed."

// The Ashes are the Cedars' partners too, and pass size 4 on to the Birches at noon on 20 June. The
// scene is given the offer that they could have made to the Cedars instead.
fn play_passed_on(scene: fn(Offer)) {
  june_town.play_among_partners(is_promised: false, () => {
    ash = signed_in("Ash")
    become_partners(signed_in("Cedar"), ash)
    to_cedar = offer_to(ash, "Cedar")
    promise_to(ash, "Birch")
    wait_for_date("2027-06-20 12:00")
    pass_on(signed_in("Ash"), note: "On your porch")
    wait(5s)
    scene(to_cedar)
  })
}

fn stage_and_note(name: Str) -> Text {
  bundle = newest_bundle(signed_in(name))
  "{bundle.handover.stage.name} '{bundle.note}'"
}

fn count_passed_on() -> Int {
  signed_in("admin").send(Server.overview.children()).passed_on
}

test "an undo reopens the promise and tells the receiver, and lasts through a restart"
    with scenarios {
  play_passed_on(_ => {
    wait_for_date("2027-06-22 12:00")
    expect count_passed_on() == 1 and reminded("Ash").is_empty()
    since = checkpoint()
    undo(signed_in("Ash"))
    expect mailed("Birch", since) == [after_all]
    for _ in 0..2 {
      for name in ["Ash", "Birch"] { expect stage_and_note(name) == "promised ''" }
      expect newest_bundle(signed_in("Ash")).receiver == "Ben"
      expect told(signed_in("Birch"))[2..] == [passed_on, after_all]
      expect count_passed_on() == 0 and reminded("Ash") == [ready]
      kill()
      start([])
    }

    expect mailed("Birch", since) == [after_all] and since.places_reached("porch").is_empty()
  })
}

// The Birches' reminder mail in each of these months of 2027, with "" for none.
fn birch_mail(months: [Str]) -> List<Text> {
  months.map(month => {
    since = checkpoint()
    wait_for_date("2027-{month}-01 09:00")
    wait(59m, jumps: 10)
    mailed_reminders("Birch", since).join("\nand again: ")
  })
}

test "after an undo, the receiver and the coordinator hear that it hasn't been passed on"
    with scenarios {
  play_passed_on(_ => {
    wait_for_date("2027-06-22 12:00")
    undo(signed_in("Ash"))
    expect birch_mail(["07", "08", "09"]) == ["", "", needed_now]
    needs = signed_in("admin").send(Server.overview.clothes_needed())
    expect needs.map(it => "{it.name} {it.lack.name}")
      == ["Ben not_passed_on", "Cal nothing_coming"]
  })
}

test "if it's passed on again, the later note and date are the ones that count" with scenarios {
  play_passed_on(_ => {
    wait_for_date("2027-06-22 12:00")
    undo(signed_in("Ash"))
    expect birch_mail(["07", "08"]) == ["", ""]
    wait_for_date("2027-08-05 12:00")
    pass_on(signed_in("Ash"), note: "Really this time")
    expect stage_and_note("Birch") == "passed_on 'Really this time'"
    expect reminded("Birch").is_empty() and count_passed_on() == 1
    expect birch_mail(["09", "10", "11", "12"])
      == [has_it_arrived, has_it_arrived, has_it_arrived, ""]
  })
}

test "an undone size stays taken until either family calls it off" with scenarios {
  caller = each("Ash", "Birch")
  play_passed_on(to_cedar => {
    undo(signed_in("Ash"))
    (ash, birch, parent) = (signed_in("Ash"), signed_in("Birch"), signed_in(caller))
    promising = Server.promises.promise(Seen.of(to_cedar))
    expect ash.send(promising) fails e and e.message.contains("only one family")
    expect receive(signed_in("Birch")) fails e
      and e.message == "It hasn't been marked as passed on yet."
    expect undo(signed_in("Ash")) fails e and e.message == "It isn't marked as passed on."
    call_off(parent)
    ash.send(promising)
    expect newest_bundle(ash).receiver == "Cal" and birch.send(Server.bundles.list()).is_empty()
  })
}

test "only the giver can undo it, and not once it has arrived" with scenarios {
  play_passed_on(_ => {
    undoing = Server.bundles.undo(seen_bundle(signed_in("Ash")))
    expect signed_in("Birch").send(undoing) fails e
      and e.message == "Only the giver can undo passing a bundle on."
    for name in ["Cedar", "admin"] {
      expect signed_in(name).send(undoing) fails e and e.kind is :not_found
    }

    wait_for_date("2027-06-21 12:00")
    receive(signed_in("Birch"))
    expect signed_in("Ash").send(undoing) fails e and e.message == "It has already arrived."
    expect undo(signed_in("Ash")) fails e and e.message == "It has already arrived."
    expect stage_and_note("Ash") == "arrived 'On your porch'"
  })
}

test "if one undoes it as the other says that it arrived, just one of them succeeds"
    with scenarios {
  play_passed_on(_ => {
    both = [signed_in("Ash"), signed_in("Birch")]
    seen = seen_bundle(both[0])
    steps = [Server.bundles.undo(seen), Server.bundles.receive(seen, "")]
    simulate(only: [], () => {
      statuses = tasks.map_index(2, i => both[i].post_call(steps[i]).status())
      expect statuses.sorted() == [200, 403]
      expect newest_bundle(both[1]).handover.stage
        == if statuses[0] == 200 { :promised } else { :arrived }
      expect told(both[1]).has(after_all) == (statuses[0] == 200)
    })
  })
}

test "if one undoes it as the other ends the partnership, just one of them succeeds"
    with scenarios {
  play_passed_on(_ => {
    both = [signed_in("Ash"), signed_in("Birch")]
    steps = [
      Server.bundles.undo(seen_bundle(both[0])),
      Server.partners.end(seen_tie(both[1], "Ash")),
    ]
    simulate(only: [], () => {
      statuses = tasks.map_index(2, i => both[i].post_call(steps[i]).status())
      expect statuses.count(it => it == 200) == 1 and statuses.all(it => it < 500)
      expect (connection(both[1], "Ash").tie.standing, newest_bundle(both[1]).handover.stage)
        == if statuses[0] == 200 { (:partners, :promised) } else { (:we_closed, :passed_on) }
    })
  })
}

test "news of a quick undo shows at once, and is mailed when the 24 hours end" with scenarios {
  play_passed_on(_ => {
    wait_for_date("2027-06-20 12:10")
    since = checkpoint()
    undo(signed_in("Ash"))
    expect told(signed_in("Birch")).last() == after_all
    wait_for_date("2027-06-21 11:59")
    wait(50s)
    expect mailed("Birch", since).is_empty()
    wait(9m)
    expect mailed("Birch", since) == [after_all]
  })
}

test "a call from before an undo can't pass it on again, or undo a later passing on"
    with scenarios {
  june_town.play_among_partners(() => {
    ash = signed_in("Ash")
    passing = Server.bundles.pass_on(seen_bundle(ash), "On your porch")
    ash.send(passing)
    undoing = Server.bundles.undo(seen_bundle(ash))
    ash.send(undoing)
    expect ash.send(passing) fails e and e.code == "changed_elsewhere"
    pass_on(ash, note: "Really this time")
    expect ash.send(undoing) fails e and e.code == "changed_elsewhere"
  })
}

test "an undo after the plans have drifted apart brings one piece of news, and a reminder each"
    with scenarios {
  play_passed_on(_ => {
    (ash_news, birch_news) = (told(signed_in("Ash")), told(signed_in("Birch")))
    wait_for_date("2027-06-21 12:00")
    replan(signed_in("Birch"), "2027-05 4 2028-09")
    wait_for_date("2027-06-22 12:00")
    undo(signed_in("Ash"))
    for name in ["Ash", "Birch"] {
      expect newest_bundle(signed_in(name)).trouble == :misfit(:not_ready_in_time)
      expect reminded(name) == [out_of_line]
    }

    expect told(signed_in("Ash")) == ash_news
    expect told(signed_in("Birch")) == birch_news + [after_all]
  })
}

test "there's no time limit, and the receiver may be disabled or have dropped the size"
    with scenarios {
  change = each("years pass", "disabled", "dropped")
  play_passed_on(_ => {
    match change {
      "years pass" => wait_for_date("2030-01-15 12:00")
      "disabled" => disable("Birch")
      else => replan(signed_in("Birch"), "2027-09 3 2028-09")
    }

    undo(signed_in("Ash"))
    expect stage_and_note("Ash") == "promised ''" and reminded("Ash") == [out_of_line]
  })
}

test "there's no undo without the partnership and both children, and the refusal is the same"
    with scenarios {
  (name, other) = each(("Ash", "Birch"), ("Birch", "Ash"))
  deed = each("ends it", "blocks", "removes their child")
  play_passed_on(_ => {
    parent = signed_in(name)
    match deed {
      "ends it" => end_with(parent, other)
      "blocks" => block(parent, other)
      else => remove_first_child(parent)
    }

    expect undo(signed_in("Ash")) fails e and e.kind is :invalid and e.message == too_late
    expect stage_and_note("Birch") == "passed_on 'On your porch'"
    if deed != "ends it" { return }
    become_partners(parent, signed_in(other))
    undo(signed_in("Ash"))
    expect stage_and_note("Birch") == "promised ''"
  })
}

// ## Through the page

const undo_button = "Undo passing on size 4 for Birch"

test "the giver undoes it after confirming, and passes it on again" with scenarios, test_tabs {
  play_passed_on(_ => {
    wait_for_date("2027-06-22 12:00")
    (giver, receiver) =
      (signed_in("Ash").open_tab("/bundles"), signed_in("Birch").open_tab("/bundles"))
    expect giver.texts(css(".done button")) == ["Undo"]
    expect receiver.texts(css(".bundle button")) == ["It has arrived"]
    for name in ["Cedar", "admin"] {
      expect signed_in(name).open_tab("/bundles").count(css(".bundle")) == 0
    }

    giver.click(undo_button)
    expect giver.is_visible(
      "It will be an open promise again, without your note. We'll tell the Birch family."
    )
    giver.click("Keep it")
    expect stage_and_note("Birch") == "passed_on 'On your porch'"
    expect told(signed_in("Birch")).last() == passed_on

    giver.click(undo_button)
    giver.click("Yes, undo it")
    expect giver.texts(css(".to-give .badge")) == ["Promised"] and giver.count(css(".done")) == 0
    expect giver.texts(css(".bundle button")) == ["Mark as passed on", "Call off"]
    expect becomes_true(15s, () => receiver.texts(css(".coming .badge")) == ["Promised"])
    expect receiver.texts(css(".bundle button")) == ["Call off"]
    expect giver.count(css(".quote")) == 0 and receiver.count(css(".quote")) == 0

    giver.click("Pass on size 4 for Birch")
    expect giver.value("What's in it? (optional)") == ""
    giver.type("What's in it? (optional)", "Really this time")
    giver.click("Yes, it's passed on")
    expect giver.texts(css(".done .when")) == ["Passed on Jun 22, 2027"]
    expect becomes_true(
      15s,
      () => receiver.texts(css(".quote")) == ["In the bundle: Really this time"],
    )

    // The giver's own changes don't stop them.
    giver.click(undo_button)
    giver.click("Yes, undo it")
    giver.visit("/")
    expect giver.is_visible(ready)
    receiver.visit("/")
    expect receiver.has_text(css("main"), after_all)
  })
}

test "both screens say so if an undone promise no longer lines up" with scenarios, test_tabs {
  play_passed_on(_ => {
    replan(signed_in("Birch"), "2027-05 4 2028-09")
    undo(signed_in("Ash"))
    for name in ["Ash", "Birch"] {
      expect signed_in(name).open_tab("/bundles").texts(css(".alert"))
        == ["This no longer lines up. It won't be outgrown before it's needed."]
    }
  })
}

test "a screen from before it arrived can't undo it, and then has no Undo"
    with scenarios, test_tabs {
  play_passed_on(_ => {
    tab = signed_in("Ash").open_tab("/bundles")
    tab.click(undo_button)
    tab.set_network(:late_request(2s))
    tab.click("Yes, undo it")
    receive(signed_in("Birch"))
    expect becomes_true(15s, () => tab.texts(css(".done .badge")) == ["Arrived"])
    wait(10s)
    expect tab.count(css(".bundle button")) == 0 and not tab.is_visible(too_late)
    expect stage_and_note("Birch") == "arrived 'On your porch'"
  })
}

// The device may or may not have caught up by the time that it's used.
test "another device can't undo a later passing on unseen" with scenarios, test_tabs {
  pause = each(0s, 2m)
  play_passed_on(_ => {
    wait_for_date("2027-06-22 12:00")
    tab = signed_in("Ash").open_tab("/bundles")
    tab.set_network(:offline)
    undo(signed_in("Ash"))
    pass_on(signed_in("Ash"), note: "Really this time")
    expect tab.texts(css(".when")) == ["Passed on Jun 20, 2027"]
    tab.click(undo_button)
    tab.set_network(:ok)
    wait(pause)
    tab.click("Yes, undo it")
    expect becomes_true(1m, () => tab.texts(css(".when")) == ["Passed on Jun 22, 2027"])
    wait(1m)
    expect stage_and_note("Birch") == "passed_on 'Really this time'"

    tab.click(undo_button)
    tab.click("Yes, undo it")
    expect stage_and_note("Birch") == "promised ''"
  })
}

test "an undo is made once, whatever the network does" with scenarios, test_tabs {
  play_passed_on(_ => {
    tab = signed_in("Ash").open_tab("/bundles")
    tab.click(undo_button)
    tab.set_network(each(:lost_request(1), :lost_reply(1), :repeat(5s)))
    tab.click("Yes, undo it")
    wait(45s)
    expect told(signed_in("Birch"))[2..] == [passed_on, after_all]
    expect tab.is_visible("Promised") and not tab.has_text(css("body"), "isn't marked")
  })
}

test "a giver who can't undo it is told why, in place of the button" with scenarios, test_tabs {
  play_passed_on(_ => {
    block(signed_in("Birch"), "Ash")
    tab = signed_in("Ash").open_tab("/bundles")
    expect tab.is_visible(too_late) and tab.count(css(".bundle button")) == 0
    expect not signed_in("Birch").open_tab("/bundles").is_visible(too_late)
  })
}
