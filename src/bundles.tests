import tasks
import server/scenarios { TestClient }
import ./account { signed_in }
import ./children { change_plan }
import ./partners { seen_tie }
import ./promises { offer_to, promise_to, three_partners }
import ./sizes { play_with_sizes }

pub fn newest_bundle(parent: TestClient) -> ShownBundle {
  copy parent.send(Server.bundles.list())[0]
}

pub fn seen_bundle(parent: TestClient) -> Seen<Handover> { Seen.of(newest_bundle(parent).handover) }

test "each step is for one family, and they go in order" with scenarios {
  play_with_sizes(() => {
    (ash, birch, _) = three_partners()
    promise_to(ash, "Birch")
    promised = seen_bundle(ash)
    expect birch.send(Server.bundles.pass_on(promised, "")) fails e
      and e.message == "Only the giver can mark a bundle as passed on."
    expect birch.send(Server.bundles.receive(promised, "")) fails e
      and e.message == "It hasn't been marked as passed on yet."
    ash.send(Server.bundles.pass_on(promised, "Two coats"))

    passed_on = seen_bundle(ash)
    expect ash.send(Server.bundles.receive(passed_on, "")) fails e
      and e.message == "Only the receiver can say that a bundle has arrived."
    expect ash.send(Server.bundles.pass_on(passed_on, "")) fails e
      and e.message == "It has already been passed on."
    expect ash.send(Server.bundles.call_off(passed_on)) fails e
      and e.message == "It has already been passed on."
    birch.send(Server.bundles.receive(passed_on, "Lovely"))
    expect birch.send(Server.bundles.receive(seen_bundle(birch), "")) fails e
      and e.message == "It has already arrived."
    expect (newest_bundle(ash).note, newest_bundle(ash).thanks) == ("Two coats", "Lovely")
  })
}

test "nobody else sees a bundle or acts on it" with scenarios {
  play_with_sizes(() => {
    (ash, _, cedar) = three_partners()
    promise_to(ash, "Birch")
    seen = seen_bundle(ash)
    for other in [cedar, signed_in("admin")] {
      expect other.send(Server.bundles.list()).is_empty()
      expect other.send(Server.bundles.pass_on(seen, "")) fails e and e.kind is :not_found
      expect other.send(Server.bundles.receive(seen, "")) fails e and e.kind is :not_found
      expect other.send(Server.bundles.call_off(seen)) fails e and e.kind is :not_found
    }
  })
}

test "a screen that's behind can't pass on a size that now goes to someone else" with scenarios {
  play_with_sizes(() => {
    (ash, birch, _) = three_partners()
    promise_to(ash, "Birch")
    for_birch = seen_bundle(ash)
    birch.send(Server.bundles.call_off(for_birch))
    expect ash.send(Server.bundles.pass_on(for_birch, "")) fails e
      and e.message == "That promise has been called off."
    promise_to(ash, "Cedar")
    expect ash.send(Server.bundles.pass_on(for_birch, "")) fails e and e.code == "changed_elsewhere"
  })
}

test "if one passes it on as the other calls it off, just one of them succeeds" with scenarios {
  play_with_sizes(() => {
    (ash, birch, _) = three_partners()
    promise_to(ash, "Birch")
    seen = seen_bundle(ash)
    simulate(only: [], () => {
      replies = tasks.map_index(2, i => {
        if i == 0 {
          ash.post_call(Server.bundles.pass_on(seen, ""))
        } else {
          birch.post_call(Server.bundles.call_off(seen))
        }
      })

      expect replies.count(reply => reply.status() == 200) == 1
      expect birch.send(Server.bundles.list()).is_empty() == (replies[1].status() == 200)
    })
  })
}

test "a bundle that was passed on outlasts the partnership, and its size stays taken"
    with scenarios {
  play_with_sizes(() => {
    (ash, birch, _) = three_partners()
    to_cedar = offer_to(ash, "Cedar")
    promise_to(ash, "Birch")
    ash.send(Server.bundles.pass_on(seen_bundle(ash), ""))
    birch.send(Server.partners.end(seen_tie(birch, "Ash")))
    kept = newest_bundle(ash)
    expect kept.other_family == "Birch"
      and kept.receiver is none
      and kept.contact is none
      and kept.needed is none
    expect ash.send(Server.promises.promise(Seen.of(to_cedar))) fails e
      and e.message.contains("only one family")
  })
}

test "a promise is kept when a plan changes, and both families see the trouble" with scenarios {
  play_with_sizes(() => {
    (ash, birch, _) = three_partners()
    ada = offer_to(ash, "Birch").child_id
    promise_to(ash, "Birch")
    changes: [(Str, Trouble?)] = [
      ("2026-09 4 2027-09", some(:misfit(:not_ready_in_time))),
      ("2027-03 4 2027-08", some(:misfit(:no_season_in_common))),
      ("2027-03 5 2027-12", some(:not_in_plan)),
      ("2026-09 4 2027-08", none),
    ]

    for (plan, trouble) in changes {
      change_plan(ash, ada, plan)
      expect newest_bundle(ash).trouble == trouble and newest_bundle(birch).trouble == trouble
    }
  })
}
