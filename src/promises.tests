import tasks
import server/scenarios { TestClient, kill, start, wait }
import ./main { play_with_sizes }
import ./scenes/accounts { signed_in }
import ./scenes/deeds {
  add_child, become_partners, end_with, promise_to, remove_first_child, replan,
}
import ./scenes/march_town
import ./scenes/shown { connection, offer_to, seen_tie, size_named }
import ./partners

fn promising(offer: Offer) -> calls.ExportCall<()> { Server.promises.promise(Seen.of(offer)) }

fn stages(parent: TestClient, name: Str) -> List<Text> {
  connection(parent, name).family.matches.map(pair => Text(pair.stage?.name else "open"))
}

test "a size that's promised to one family is no longer on offer to another" with scenarios {
  play_with_sizes(() => {
    (ash, birch, cedar) = march_town.three_partners()
    to_cedar = offer_to(ash, "Cedar")
    promise_to(ash, "Birch")
    expect stages(ash, "Birch") == ["promised"] and stages(birch, "Ash") == ["promised"]
    expect stages(ash, "Cedar").is_empty() and stages(cedar, "Ash").is_empty()
    expect ash.send(promising(to_cedar)) fails e and e.message.contains("only one family")
  })
}

test "of two promises made at once, exactly one stands" with scenarios {
  play_with_sizes(() => {
    (ash, _, _) = march_town.three_partners()
    offers = [offer_to(ash, "Birch"), offer_to(ash, "Cedar")]
    simulate(only: [], () => {
      replies = tasks.map_index(2, i => ash.post_call(promising(offers[i])))
      expect replies.count(reply => reply.status() == 200) == 1
    })

    expect stages(ash, "Birch") + stages(ash, "Cedar") == ["promised"]
  })
}

test "if one promises as the other ends it, just one of them succeeds" with scenarios {
  play_with_sizes(() => {
    both = [march_town.ash_family(), march_town.younger_family("Birch", "Ben")]
    become_partners(both[0], both[1])
    steps = [promising(offer_to(both[0], "Birch")), Server.partners.end(seen_tie(both[1], "Ash"))]
    simulate(only: [], () => {
      replies = tasks.map_index(2, i => both[i].post_call(steps[i]))
      expect replies.count(reply => reply.status() == 200) == 1
      tie = connection(both[1], "Ash").tie
      expect (tie.standing, tie.open_promises)
        == if replies[0].status() == 200 { (:partners, 1) } else { (:we_closed, 0) }
    })
  })
}

test "only the giver promises: not the receiver, another partner or an admin" with scenarios {
  play_with_sizes(() => {
    (ash, birch, cedar) = march_town.three_partners()
    for other in [birch, cedar, signed_in("admin")] {
      expect other.send(promising(offer_to(ash, "Birch"))) fails e and e.kind is :forbidden
    }
  })
}

test "a promise needs a partner, and a match as the plans now stand" with scenarios {
  play_with_sizes(() => {
    (ash, birch, cedar) = march_town.three_partners()
    (to_birch, to_cedar) = (offer_to(ash, "Birch"), offer_to(ash, "Cedar"))
    end_with(cedar, "Ash")
    sibling = Offer { ..to_birch, receiver_child_id: add_child(ash, "Al", "2027-09 4 2028-03") }
    for offer in [to_cedar, sibling] {
      expect ash.send(promising(offer)) fails e and e.message.contains("to a partner's child")
    }

    other_size = Offer { ..to_birch, size_id: size_named(ash, "5").id }
    expect ash.send(promising(other_size)) fails e and e.message.contains("no longer line up")
    replan(birch, "2027-02 4 2028-03")
    expect ash.send(promising(to_birch)) fails e and e.message.contains("no longer line up")
    replan(birch, "2027-11 4 2028-03")
    expect ash.send(promising(to_birch)) fails e and e.code == "changed_elsewhere"
  })
}

test "a size can't be promised once the receiver's time in it has passed" with scenarios {
  play_with_sizes(() => {
    (ash, birch, _) = march_town.three_partners()
    replan(ash, "2026-03 4 2026-09")
    replan(birch, "2026-10 4 2027-04")
    offer = offer_to(ash, "Birch")
    wait(24h * 31)
    expect signed_in("Ash").send(promising(offer)) fails e
      and e.message.contains("no longer line up")
  })
}

test "ending a partnership or removing a child frees the size" with scenarios {
  play_with_sizes(() => {
    (ash, birch, cedar) = march_town.three_partners()
    promise_to(ash, "Birch")
    if each(true, false) { end_with(birch, "Ash") } else { remove_first_child(birch) }

    promise_to(ash, "Cedar")
    remove_first_child(ash)
    expect connection(cedar, "Ash").tie.open_promises == 0
  })
}

test "a partnership isn't ended by someone who hasn't seen a new promise" with scenarios {
  play_with_sizes(() => {
    (ash, birch, _) = march_town.three_partners()
    ending = Server.partners.end(seen_tie(birch, "Ash"))
    promise_to(ash, "Birch")
    expect birch.send(ending) fails e and e.code == "changed_elsewhere"
  })
}

test "a promise is saved once and lasts, even if the server crashes" with scenarios {
  play_with_sizes(() => {
    (ash, _, _) = march_town.three_partners()
    (to_birch, to_cedar) = (offer_to(ash, "Birch"), offer_to(ash, "Cedar"))
    same_call = ash.with_header("idempotency-key", "first-promise")
    _ = simulate(() => same_call.post_call(promising(to_birch)))
    same_call.send(promising(to_birch))
    kill()
    start([])
    expect ash.send(promising(to_cedar)) fails e and e.message.contains("only one family")
  })
}
