import calls { Seen }
import tasks
import test_tabs { css }
import server/scenarios { TestClient, becomes_true, checkpoint, kill, set_peer, start, wait }
import ./bundles
import ./families
import ./main { play_with_sizes }
import ./news
import ./overview
import ./promises
import ./rows { Bundle }
import ./scenes/accounts { id_of, signed_in }
import ./scenes/deeds {
  answer, asking, become_partners, change_details, clear_news, no_match, pass_on, promise_to,
  receive, take_back, told_no,
}
import ./scenes/inbox { mailed }
import ./scenes/june_town
import ./scenes/march_town
import ./scenes/shown {
  connection, newest_bundle, offer_to, seen_bundle, seen_tie, suggested, told,
}

fn blocked(parent: TestClient) -> List<Text> {
  parent.send(Server.blocks.list()).map(it => it.name)
}

fn matched(parent: TestClient) -> List<Text> { suggested(parent).map(it => it.name).sorted() }

fn ask_and_take_back(parent: TestClient, name: Str) {
  expect asking(parent, name) == ""
  take_back(parent, name)
}

test "a stranger who is blocked doesn't match and can't ask, until it's lifted" with scenarios {
  lifts_at_once = each(false, true)
  play_with_sizes(() => {
    ((ash, birch, cedar), since) = (march_town.three_strangers(), checkpoint())
    ask_and_take_back(cedar, "Ash")
    ash.send(Server.blocks.block(id_of("Cedar")))
    for _ in 0..2 {
      expect matched(ash) == ["Birch"] and matched(birch) == ["Ash"] and matched(cedar).is_empty()
      expect asking(cedar, "Ash") == no_match and asking(ash, "Cedar") == no_match
      expect blocked(ash) == ["Cedar"] and blocked(cedar).is_empty() and told(cedar).is_empty()
      table = signed_in("admin").send(Server.overview.children()).unpartnered
      expect table.map(it => (it.name, it.matches)) == [("Ada", 1), ("Ben", 1), ("Cal", 0)]
      kill()
      start([])
    }

    if not lifts_at_once { wait(25h) }
    ash.send(Server.blocks.lift(id_of("Cedar")))
    wait(25h)
    expect mailed("Ash", since) == ["A family asked to be your partners."]
    expect matched(ash) == ["Birch", "Cedar"] and matched(cedar) == ["Ash"]
    expect told(cedar).is_empty() and asking(cedar, "Ash") == ""
  })
}

test "blocking a partner ends it in the usual way, and the no outlasts the block" with scenarios {
  play_with_sizes(() => {
    (ash, birch, cedar) = march_town.three_strangers()
    become_partners(ash, birch)
    promise_to(ash, "Birch")
    expect matched(cedar).is_empty()
    birch.send(Server.blocks.block(id_of("Ash")))
    expect told(ash)[1..] == [
      "The Birch family called off the promise of size 4.",
      "The Birch family ended your partnership.",
    ]
    expect matched(cedar) == ["Ash"] and birch.send(Server.partners.list()).is_empty()
    expect asking(ash, "Birch") == told_no and asking(birch, "Ash") == no_match

    birch.send(Server.blocks.lift(id_of("Ash")))
    expect connection(birch, "Ash").tie.standing is :we_closed and told(ash).size == 3
    expect birch.send(Server.bundles.list()).is_empty()
    expect asking(ash, "Birch") == told_no and asking(birch, "Ash") == ""
  })
}

test "blocking turns down their request, and takes back your own" with scenarios {
  play_with_sizes(() => {
    (ash, birch, cedar) = march_town.three_strangers()
    expect asking(birch, "Ash") == "" and asking(ash, "Cedar") == ""
    for name in ["Birch", "Cedar"] { ash.send(Server.blocks.block(id_of(name))) }
    expect blocked(ash) == ["Cedar", "Birch"]
    expect told(birch) == ["The Ash family can't be your partners just now."]
    expect told(cedar)[1..] == ["The Ash family took back their request to be partners."]
    for name in ["Birch", "Cedar"] { ash.send(Server.blocks.lift(id_of(name))) }
    expect asking(birch, "Ash") == told_no and asking(cedar, "Ash") == ""
  })
}

test "when two families block each other, each lifts only its own block" with scenarios {
  play_with_sizes(() => {
    (ash, _, cedar) = march_town.three_strangers()
    ask_and_take_back(ash, "Cedar")
    ash.send(Server.blocks.block(id_of("Cedar")))
    cedar.send(Server.blocks.block(id_of("Ash")))
    for _ in 0..2 { ash.send(Server.blocks.lift(id_of("Cedar"))) }
    for name in ["Ash", "Cedar"] { signed_in("admin").send(Server.blocks.lift(id_of(name))) }
    expect matched(ash) == ["Birch"] and matched(cedar).is_empty()
    expect asking(ash, "Cedar") == no_match and asking(cedar, "Ash") == no_match
    expect blocked(ash).is_empty() and blocked(cedar) == ["Ash"]
    cedar.send(Server.blocks.lift(id_of("Ash")))
    ask_and_take_back(ash, "Cedar")
    ask_and_take_back(cedar, "Ash")
  })
}

test "a bundle that was passed on outlasts a block, and its arrival sends no news" with scenarios {
  play_with_sizes(() => {
    (ash, birch, _) = march_town.three_strangers()
    become_partners(ash, birch)
    promise_to(ash, "Birch")
    pass_on(ash)
    clear_news(ash)
    ash.send(Server.blocks.block(id_of("Birch")))
    wait(25h)
    since = checkpoint()
    receive(birch)
    (given, got) = (newest_bundle(ash), newest_bundle(birch))
    expect given.handover.stage is :arrived and got.handover.stage is :arrived
    expect (given.contact, given.giver, given.receiver) == (none, some("Ada"), none)
    expect (got.contact, got.giver, got.receiver) == (none, none, some("Ben"))
    wait(25h)
    expect told(ash).is_empty() and mailed("Ash", since).is_empty()
  })
}

test "a family can't block one whose name it isn't shown" with scenarios {
  play_with_sizes(() => {
    (ash, birch, _) = march_town.three_strangers()
    expect asking(birch, "Ash") == ""
    answer(ash, "Birch", false)
    clear_news(birch)
    for other in [id_of("Ash"), id_of("Birch"), id_of("Cedar"), id_of("admin"), "nobody"] {
      expect birch.send(Server.blocks.block(other)) fails e and e.kind is :not_found
    }

    expect blocked(birch).is_empty()
  })
}

test "a mail that's waiting for the relay isn't sent once its sender is blocked" with scenarios {
  play_with_sizes(() => {
    ((ash, _, cedar), since) = (march_town.three_strangers(), checkpoint())
    set_peer("smtp", :down)
    expect asking(cedar, "Ash") == ""
    wait(1h)
    ash.send(Server.blocks.block(id_of("Cedar")))
    set_peer("smtp", :ok)
    wait(25h)
    expect mailed("Cedar", since) == ["The Ash family can't be your partners just now."]
    expect mailed("Ash", since).is_empty()
  })
}

test "a request, a yes or a promise that races a block leaves nothing open" with scenarios {
  move = each("ask", "answer", "promise")
  play_with_sizes(() => {
    both = [march_town.ash_family(), march_town.younger_family("Birch", "Ben")]
    if move != "ask" { expect asking(both[1], "Ash") == "" }
    if move == "promise" { expect asking(both[0], "Birch") == "" }
    rival = match move {
      "ask" => Server.partners.ask(id_of("Birch"), "")
      "answer" => Server.partners.answer(seen_tie(both[0], "Birch"), true)
      else => Server.promises.promise(Seen.of(offer_to(both[0], "Birch")))
    }

    steps = [rival, Server.blocks.block(id_of("Ash"))]
    simulate(only: [], () => {
      expect tasks.map_index(2, i => both[i].post_call(steps[i]))[1].status() == 200
    })

    expect both[0].send(Server.partners.list()).is_empty() and matched(both[0]).is_empty()
    expect both[0].send(Server.bundles.list()).is_empty() and blocked(both[1]) == ["Ash"]
  })
}

// ## What a blocked family writes

// Each name that the Ashes are sent for the Birches, who have only asked them.
fn names_seen(ash: TestClient) -> List<Text> {
  headline = ash.send(Server.news.list())[0]
  expect headline.text == "The {headline.sender.name} family asked to be your partners."
  [headline.sender.name] + blocked(ash)
}

test "the blocker sees a family's name as it was at the block, until it's lifted" with scenarios {
  june_town.play_among_strangers((ash, birch, _) => {
    expect asking(birch, "Ash") == ""
    ash.send(Server.blocks.block(id_of("Birch")))
    for name in ["Look out", "Still here"] { _ = change_details(birch, name: name) }
    for _ in 0..2 {
      expect names_seen(ash) == ["Birch", "Birch"]
      expect birch.send(Server.families.mine())?.name == "Still here"
      table = signed_in("admin").send(Server.overview.children()).unpartnered
      expect table.first_where(it => it.name == "Ben")?.family == "Still here"
      kill()
      start([])
      ash.send(Server.blocks.block(id_of("Birch")))  // Repeating a block doesn't make a new one.
    }

    ash.send(Server.blocks.lift(id_of("Birch")))
    expect names_seen(ash) == ["Still here"]
    ash.send(Server.blocks.block(id_of("Birch")))
    _ = change_details(birch, name: "Birch")
    expect names_seen(ash) == ["Still here", "Still here"]
  })
}

fn leave_on_porch(ash: TestClient, birch: TestClient) {
  become_partners(ash, birch)
  promise_to(ash, "Birch")
  pass_on(ash, note: "On your porch")
}

fn words_on_bundle(parent: TestClient) -> List<Text> {
  bundle = newest_bundle(parent)
  [bundle.handover.stage.name, bundle.other_family, bundle.note, bundle.thanks]
}

test "the blocker sees a thank-you only if it came before the block, until it's lifted"
    with scenarios {
  thanks_first = each(false, true)
  june_town.play_among_strangers((ash, birch, _) => {
    leave_on_porch(ash, birch)
    (blocking, thanking) = (
      Server.blocks.block(id_of("Birch")),
      Server.bundles.receive(seen_bundle(birch), "See you soon"),
    )
    if thanks_first { birch.send(thanking) }
    ash.send(blocking)
    if not thanks_first { birch.send(thanking) }
    _ = change_details(birch, name: "Look out")
    expect words_on_bundle(ash)
      == ["arrived", "Birch", "On your porch", if thanks_first { "See you soon" } else { "" }]
    expect words_on_bundle(birch) == ["arrived", "Ash", "On your porch", "See you soon"]

    // By the second block, it's an earlier note.
    for step in [Server.blocks.lift(id_of("Birch")), blocking] {
      ash.send(step)
      expect words_on_bundle(ash) == ["arrived", "Look out", "On your porch", "See you soon"]
    }
  })
}

test "a thank-you is kept from the blocker even if the clock was set back" with scenarios {
  june_town.play_among_strangers((ash, birch, _) => {
    leave_on_porch(ash, birch)
    ash.send(Server.blocks.block(id_of("Birch")))
    scenarios.move_clock(0s - each(30s, 1h))
    receive(birch, thanks: "See you soon")
    expect words_on_bundle(ash) == ["arrived", "Birch", "On your porch", ""]
  })
}

test "a thank-you that an earlier release saved is kept back if it's later than the block" {
  (blocked_at, is_later) = (Moment.epoch() + 1h, each(false, true))
  var db = State {}
  db.blocks.put(("ann", "bo"), blocked_at)
  saved = Bundle {
    giver_id: "ann",
    receiver_id: "bo",
    receiver_child_id: "bo's",
    stage: :arrived,
    since: if is_later { blocked_at + 1ms } else { blocked_at - 1ms },
    thanks: "Lovely",
  }

  expect access.thanks(db, "ann", saved) == if is_later { "" } else { "Lovely" }
  expect access.thanks(db, "bo", saved) == "Lovely"
}

test "a thank-you that races a block is shown just if its news got through" with scenarios {
  june_town.play_among_strangers((ash, birch, _) => {
    leave_on_porch(ash, birch)
    both = [ash, birch]
    steps = [
      Server.blocks.block(id_of("Birch")),
      Server.bundles.receive(seen_bundle(birch), "Lovely"),
    ]
    simulate(only: [], () => {
      replies = tasks.map_index(2, i => both[i].post_call(steps[i]))
      expect replies.all(reply => reply.status() == 200)
    })

    came_first = told(ash).has("The Birch family said that size 4 has arrived.")
    expect newest_bundle(ash).thanks == if came_first { "Lovely" } else { "" }
  })
}

// ## Through the page

test "a blocked family's new words show on its own screens, and not on the blocker's"
    with scenarios, test_tabs {
  june_town.play_among_strangers((ash, birch, _) => {
    leave_on_porch(ash, birch)
    ash.send(Server.blocks.block(id_of("Birch")))
    _ = change_details(birch, name: "Look out")
    receive(birch, thanks: "See you soon")
    (blocker, writer) = (ash.open_tab("/"), birch.open_tab("/"))
    expect blocker.texts(css(".news a")) == ["The Birch family said yes, and you're now partners."]
    expect blocker.texts(css(".moves li")) == ["Size 4 went to the Birch family"]
    expect writer.is_visible("The Look out family")
    blocker.visit("/partners")
    expect blocker.texts(css(".blocked li div")) == ["The Birch family"]
    for tab in [blocker, writer] { tab.visit("/bundles") }
    expect blocker.texts(css(".done h3")) == ["From Ada to the Birch family"]
    expect blocker.texts(css(".done .badge")) == ["Arrived"]
    expect blocker.texts(css(".quote")) == ["In the bundle: On your porch"]
    expect writer.texts(css(".quote")) == ["In the bundle: On your porch", "“See you soon”"]
  })
}

test "a family blocks from the news, after confirming, and lifts it under Partners"
    with scenarios, test_tabs {
  play_with_sizes(() => {
    (ash, birch, cedar) = march_town.three_strangers()
    ask_and_take_back(cedar, "Ash")
    expect asking(birch, "Ash") == ""
    (tab, beside_taking_back) = (ash.open_tab("/"), css(".news li:nth-child(2) button"))
    tab.click(beside_taking_back)
    expect tab.is_visible("Block the Cedar family?")
    tab.click("Cancel")
    expect blocked(ash).is_empty()

    tab.click(beside_taking_back)
    tab.click("Block them")
    expect tab.is_visible("You've blocked the Cedar family.")
    expect tab.count(css(".news a")) == 3 and tab.count(css(".news li button")) == 1
    tab.visit("/partners")
    expect tab.texts(css(".group-heading")) == ["Waiting for your answer", "Blocked by you"]
    expect tab.texts(css(".blocked li div")) == ["The Cedar family"]
    tab.click("Lift the block on the Cedar family")
    expect tab.texts(css(".group-heading")) == ["Waiting for your answer"]
    tab.click("Matches")
    expect tab.texts(css(".family h2")) == ["The Cedar family"]
  })
}

test "a family blocks from a match's card or a partner's" with scenarios, test_tabs {
  play_with_sizes(() => {
    (ash, birch, _) = march_town.three_strangers()
    become_partners(ash, birch)
    tab = ash.open_tab("/matches")
    for name in ["Cedar", "Birch"] {
      tab.click("Block the {name} family")
      tab.click("Block them")
      expect tab.count(css(".family")) == 0
      tab.visit("/partners")
    }

    expect tab.texts(css(".blocked li div")) == ["The Birch family", "The Cedar family"]
    expect not tab.screen().contains("Riverside")
  })
}

test "taking a request back doesn't fend off a block that's being confirmed"
    with scenarios, test_tabs {
  play_with_sizes(() => {
    (ash, _, cedar) = march_town.three_strangers()
    expect asking(cedar, "Ash") == ""
    tab = ash.open_tab("/partners")
    tab.click("Block the Cedar family")
    take_back(cedar, "Ash")
    expect becomes_true(15s, () => tab.count(css(".family")) == 0)
    tab.click("Block them")
    expect blocked(ash) == ["Cedar"]
  })
}
