import tasks
import test_tabs { css }
import server/scenarios { TestClient, becomes_true, wait }
import ./main { play_with_sizes }
import ./scenes/accounts { signed_in }
import ./scenes/deeds { family, remove_first_child }
import ./scenes/march_town
import ./scenes/shown { connection, seen_tie, suggested, suggested_id }

// What the Ashes can see of the Birches' private details.
fn details_seen(ash: TestClient) -> (Text?, Text?) {
  birches = connection(ash, "Birch")
  (birches.contact, birches.family.matches[0].receiver.name)
}

test "names and contacts are shown only while two families are partners" with scenarios {
  play_with_sizes(() => {
    (ash, birch) = (march_town.ash_family(), march_town.younger_family("Birch", "Ben"))
    ash.send(Server.partners.ask(suggested_id(ash, "Birch"), "Hello!"))
    expect details_seen(ash) == (none, none)
    expect connection(birch, "Ash").message == "Hello!" and connection(birch, "Ash").contact is none
    expect suggested(ash).is_empty() and suggested(birch).is_empty()

    birch.send(Server.partners.answer(seen_tie(birch, "Ash"), true))
    expect details_seen(ash) == (some("Ring Birch's bell"), some("Ben"))
    ash.send(Server.partners.end(seen_tie(ash, "Birch")))
    expect details_seen(ash) == (none, none)
  })
}

test "a family that's neither a partner nor a match doesn't see the neighborhood" with scenarios {
  play_with_sizes(() => {
    (ash, birch) = (march_town.ash_family(), march_town.younger_family("Birch", "Ben"))
    ash.send(Server.partners.ask(suggested_id(ash, "Birch"), ""))
    expect connection(ash, "Birch").family.area == "Riverside"
    remove_first_child(birch)
    expect connection(ash, "Birch").family.area == ""
    birch.send(Server.partners.answer(seen_tie(birch, "Ash"), true))
    expect connection(ash, "Birch").family.area == "Riverside"
    ash.send(Server.partners.end(seen_tie(ash, "Birch")))
    expect connection(ash, "Birch").family.area == ""
  })
}

test "only the family that was asked can answer" with scenarios {
  play_with_sizes(() => {
    (ash, birch, cedar) =
      (march_town.ash_family(), march_town.younger_family("Birch", "Ben"), family("Cedar"))
    ash.send(Server.partners.ask(suggested_id(ash, "Birch"), ""))
    (ours, theirs) = (seen_tie(ash, "Birch"), seen_tie(birch, "Ash"))
    expect ash.send(Server.partners.answer(ours, true)) fails e and e.kind is :invalid
    expect ash.send(Server.partners.ask(ours.value.family_id, "")) fails e
      and e.message == "You've already asked them."
    expect birch.send(Server.partners.take_back(theirs)) fails e and e.kind is :invalid
    for other in [cedar, signed_in("admin")] {
      expect other.send(Server.partners.answer(theirs, true)) fails e and e.kind is :invalid
    }

    expect connection(ash, "Birch").tie.standing is :we_asked
  })
}

test "a family can't ask itself, or one that it doesn't match" with scenarios {
  play_with_sizes(() => {
    (ash, birch, cedar) = march_town.three_strangers()
    for id in [suggested_id(ash, "Cedar"), suggested_id(ash, "Birch"), "nobody"] {
      expect birch.send(Server.partners.ask(id, "")) fails e
        and e.message == "None of your children match theirs just now."
    }

    expect cedar.send(Server.partners.list()).is_empty()
  })
}

test "a family that was turned down can't ask again, but the other one can" with scenarios {
  play_with_sizes(() => {
    (ash, birch) = (march_town.ash_family(), march_town.younger_family("Birch", "Ben"))
    (birch_id, ash_id) = (suggested_id(ash, "Birch"), suggested_id(birch, "Ash"))
    ash.send(Server.partners.ask(birch_id, ""))
    birch.send(Server.partners.answer(seen_tie(birch, "Ash"), false))
    expect ash.send(Server.partners.ask(birch_id, "")) fails e
      and e.message.contains("aren't looking")
    expect ash.send(Server.partners.list()).is_empty() and suggested(ash).is_empty()
    birch.send(Server.partners.ask(ash_id, "We've changed our minds."))
    expect connection(ash, "Birch").tie.standing is :they_asked
  })
}

test "asking again and taking it back doesn't let the other family ask" with scenarios {
  play_with_sizes(() => {
    (ash, birch) = (march_town.ash_family(), march_town.younger_family("Birch", "Ben"))
    (birch_id, ash_id) = (suggested_id(ash, "Birch"), suggested_id(birch, "Ash"))
    were_partners = each(true, false)
    ash.send(Server.partners.ask(birch_id, ""))
    birch.send(Server.partners.answer(seen_tie(birch, "Ash"), were_partners))
    if were_partners { birch.send(Server.partners.end(seen_tie(birch, "Ash"))) }

    for _ in 0..2 {
      birch.send(Server.partners.ask(ash_id, "Shall we try again?"))
      birch.send(Server.partners.take_back(seen_tie(birch, "Ash")))
      expect ash.send(Server.partners.ask(birch_id, "")) fails e
        and e.message.contains("aren't looking")
      expect ash.send(Server.partners.list()).is_empty() and suggested(ash).is_empty()
      expect ash.send(Server.news.list())[0].text.contains("took back their request")
      closed = connection(birch, "Ash")
      expect closed.tie.standing is :we_closed and closed.message == ""
    }

    birch.send(Server.partners.ask(ash_id, ""))
    ash.send(Server.partners.answer(seen_tie(ash, "Birch"), true))
    expect connection(birch, "Ash").tie.standing is :partners
  })
}

test "an answer doesn't apply to a request that has been taken back or replaced" with scenarios {
  play_with_sizes(() => {
    (ash, birch) = (march_town.ash_family(), march_town.younger_family("Birch", "Ben"))
    ash.send(Server.partners.ask(suggested_id(ash, "Birch"), "First"))
    late_answer = Server.partners.answer(seen_tie(birch, "Ash"), true)
    ash.send(Server.partners.take_back(seen_tie(ash, "Birch")))
    expect birch.send(late_answer) fails e and e.message.contains("no longer waiting")
    wait(1m)
    ash.send(Server.partners.ask(suggested_id(ash, "Birch"), "Second"))
    expect birch.send(late_answer) fails e and e.code == "changed_elsewhere"
  })
}

test "two families who ask each other at once become partners" with scenarios {
  play_with_sizes(() => {
    both = [march_town.ash_family(), march_town.younger_family("Birch", "Ben")]
    ids = [suggested_id(both[0], "Birch"), suggested_id(both[1], "Ash")]
    simulate(only: [], () => {
      replies = tasks.map_index(2, i => both[i].post_call(Server.partners.ask(ids[i], "")))
      expect replies.all(reply => reply.status() == 200)
    })

    expect connection(both[0], "Birch").tie.standing is :partners
  })
}

test "a family that was turned down can't slip a request in as the other takes theirs back"
    with scenarios {
  play_with_sizes(() => {
    both = [march_town.ash_family(), march_town.younger_family("Birch", "Ben")]
    (birch_id, ash_id) = (suggested_id(both[0], "Birch"), suggested_id(both[1], "Ash"))
    both[0].send(Server.partners.ask(birch_id, ""))
    both[1].send(Server.partners.answer(seen_tie(both[1], "Ash"), false))
    both[1].send(Server.partners.ask(ash_id, ""))
    steps = [Server.partners.ask(birch_id, ""), Server.partners.take_back(seen_tie(both[1], "Ash"))]
    simulate(only: [], () => {
      replies = tasks.map_index(2, i => both[i].post_call(steps[i]))
      expect replies.count(reply => reply.status() == 200) == 1
      expect connection(both[1], "Ash").tie.standing
        == if replies[0].status() == 200 { :partners } else { :we_closed }
    })
  })
}

// ## Through the page

test "one family asks, the other accepts, and the first ends it" with scenarios, test_tabs {
  play_with_sizes(() => {
    (ash, birch) = (
      march_town.ash_family().open_tab("/partners"),
      march_town.younger_family("Birch", "Ben").open_tab("/matches"),
    )
    expect ash.has_text(css(".empty"), "You have no partners yet.")
    birch.click("Ask the Ash family")
    birch.type("Say hello (optional)", "We live by the park.")
    birch.click("Send request")
    expect birch.is_visible("You've asked the Ash family.")
    birch.click("Partners")
    expect birch.texts(css(".group-heading")) == ["Waiting for their answer"]

    expect becomes_true(15s, () => ash.is_visible("“We live by the park.”"))
    expect ash.texts(css("nav .badge")) == ["1"] and birch.count(css("nav .badge")) == 0
    ash.click("Accept the Birch family")
    expect ash.texts(css(".group-heading")) == ["Your partners"]
      and ash.count(css("nav .badge")) == 0
    expect ash.is_visible("Ring Birch's bell") and ash.is_visible("From Ada to Ben")

    ash.click("End with the Birch family")
    ash.click("End it")
    expect ash.texts(css(".group-heading")) == ["Turned down or ended by you"]
    expect ash.is_enabled("Ask the Birch family")
    expect becomes_true(15s, () => birch.count(css(".family")) == 0)
  })
}

test "a request can be taken back, or turned down" with scenarios, test_tabs {
  play_with_sizes(() => {
    (ash, birch, _) = march_town.three_strangers()
    birch.send(Server.partners.ask(suggested_id(birch, "Ash"), ""))
    ash.send(Server.partners.ask(suggested_id(ash, "Cedar"), ""))
    tab = ash.open_tab("/partners")
    tab.click("Stop asking the Cedar family")
    tab.click("Turn down the Birch family")
    tab.click("Turn down")
    expect connection(ash, "Birch").tie.standing is :we_closed
    expect suggested(ash).map(other => other.name) == ["Cedar"]
  })
}
