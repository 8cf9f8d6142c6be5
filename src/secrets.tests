// Each of these plays a scene twice, changing only a secret, and fails if any route then sends an
// outsider something different. outsiders.tests has the town, and what its outsiders try.
import calls { Edit, Seen }
import server/scenarios { Reply, anonymous, checkpoint, wait }
import server/two_worlds
import ./account
import ./blocks
import ./bundles
import ./children { ChildDetails }
import ./families { FamilyDetails }
import ./main { play }
import ./outsiders { Town, new_town }
import ./partners
import ./people
import ./reset
import ./scenes/accounts { joined }
import ./scenes/deeds {
  add_child, answer, ask, become_partners, block, change_details, details_for, end_with, pass_on,
  promise_to, receive, take_back,
}
import ./scenes/shown { family_name, seen_bundle, seen_tie }

test "only coordinators can tell what a parent's email address is" with scenarios {
  set_time_limit(10m)
  two_worlds.run(play, worlds => {
    town = new_town()
    _ = worlds.secretly_either(
      owner: town.admin,
      outsiders: [town.cedar, anonymous()],
      () => town.admin.post_call(Server.people.invite("Ann", "ann@example.com", :parent)),
      () => town.admin.post_call(Server.people.invite("Ann", "amy@example.com", :parent)),
    )
    town.trade_requests(town.ash)
    town.trade_bundles(town.ash)
  })
}

// ## What only partners see

// The Elms used to be the Ashes' partners, and still have a bundle from them. The Birches are now.
fn town_with_former_partner() -> Town {
  town = new_town()
  become_partners(town.ash, town.birch)
  become_partners(town.ash, town.elm)
  promise_to(town.ash, "Elm")
  pass_on(town.ash)
  end_with(town.ash, "Elm")
  town
}

// The Cedars become partners of the Ashes' partners, but never of the Ashes.
fn stop_short_of_the_ashes(town: Town) {
  town.trade_requests(town.ash)
  town.trade_requests(town.birch)
  town.trade_bundles(town.birch)
}

fn change_ada(town: Town, details: ChildDetails) -> Reply {
  town.ash.post_call(Server.children.update(town.ada.id, Edit.of(town.ada.details, details)))
}

test "a family that matches, has asked or was a partner can't tell a child's name" with scenarios {
  set_time_limit(10m)
  two_worlds.run(play, worlds => {
    town = town_with_former_partner()
    _ = worlds.secretly_either(
      owner: town.ash,
      outsiders: [town.cedar, town.elm, anonymous()],
      () => change_ada(town, town.ada.details),
      () => change_ada(town, ChildDetails { ..town.ada.details, name: "Amy" }),
    )
    town.pry([town.cedar, town.elm])
    stop_short_of_the_ashes(town)
  })
}

test "only a family's partners can tell how to reach it, and not even an admin" with scenarios {
  set_time_limit(10m)
  two_worlds.run(play, worlds => {
    town = town_with_former_partner()
    _ = worlds.secretly_either(
      owner: town.birch,
      outsiders: town.outsiders(),
      () => change_details(town.ash, contact: "555 0101"),
      () => change_details(town.ash, contact: "555 0202"),
    )
    town.pry(town.outsiders())
    stop_short_of_the_ashes(town)
  })
}

// ## What only two families see

// It's either a first request, or one from a family that has turned the other down.
test "only the two families can tell what a request's message says" with scenarios {
  set_time_limit(10m)
  is_second_try = each(false, true)
  two_worlds.run(play, worlds => {
    town = new_town()
    if is_second_try {
      ask(town.birch, "Ash")
      answer(town.ash, "Birch", false)
    }

    _ = worlds.secretly_either(
      owner: town.birch,
      outsiders: town.outsiders(),
      () => town.ash.post_call(Server.partners.ask(town.birch_id, "We live by the park")),
      () => town.ash.post_call(Server.partners.ask(town.birch_id, "")),
    )
    town.pry(town.outsiders())
    town.trade_with_both()
  })
}

// This changes the two families' link and their news. A coordinator may tell, by their table.
test "no third family can tell whether a request was accepted or turned down" with scenarios {
  set_time_limit(10m)
  two_worlds.run(play, worlds => {
    town = new_town()
    ask(town.ash, "Birch")
    seen = seen_tie(town.birch, "Ash")
    _ = worlds.secretly_either(
      owner: town.ash,
      outsiders: [town.cedar, town.elm],
      () => town.birch.post_call(Server.partners.answer(seen, true)),
      () => town.birch.post_call(Server.partners.answer(seen, false)),
    )
    town.trade_with_both()
  })
}

test "neither another partner nor an admin can tell what a bundle's note says" with scenarios {
  set_time_limit(10m)
  two_worlds.run(play, worlds => {
    town = new_town()
    become_partners(town.ash, town.birch)
    promise_to(town.ash, "Birch")
    seen = seen_bundle(town.ash)
    _ = worlds.secretly_either(
      owner: town.birch,
      outsiders: town.outsiders(),
      () => town.ash.post_call(Server.bundles.pass_on(seen, "Coats")),
      () => town.ash.post_call(Server.bundles.pass_on(seen, "Boots")),
    )
    town.pry(town.outsiders())
    town.trade_with_both()
  })
}

test "neither another partner nor an admin can tell what a thank-you says" with scenarios {
  set_time_limit(10m)
  two_worlds.run(play, worlds => {
    town = new_town()
    become_partners(town.ash, town.birch)
    promise_to(town.ash, "Birch")
    pass_on(town.ash)
    seen = seen_bundle(town.birch)
    _ = worlds.secretly_either(
      owner: town.ash,
      outsiders: town.outsiders(),
      () => town.birch.post_call(Server.bundles.receive(seen, "He loves them")),
      () => town.birch.post_call(Server.bundles.receive(seen, "")),
    )
    town.pry(town.outsiders())
    town.trade_with_both()
  })
}

// ## What doesn't match
// Anyone may enter a child and see who matches them, and two_worlds has the outsiders copy each
// child in the scene. So these secrets match none of those.

// Ada's sizes 6 and 7 match, and are the same in both worlds. The outsiders' children wear 8 too,
// but at the wrong time. None of them wears 4T or 10.
test "not even a partner can tell the sizes and months of a plan that don't match" with scenarios {
  set_time_limit(10m)
  two_worlds.run(play, worlds => {
    town = new_town()
    longer = "2025-01 4T 2026-09 6 2027-03 7 2027-12 8 2028-10 10 2029-05"
    with_more_sizes = details_for(town.ash, "Ada", longer)
    _ = worlds.secretly_either(
      owner: town.ash,
      outsiders: [town.cedar, town.elm],
      () => change_ada(town, town.ada.details),
      () => change_ada(town, with_more_sizes),
    )
    town.trade_with_both()
    town.pry([town.cedar, town.elm])
  })
}

test "not even a partner can tell the taste or sizes of a child who doesn't match" with scenarios {
  set_time_limit(10m)
  two_worlds.run(play, worlds => {
    town = new_town()
    too_early = details_for(town.ash, "Al", "2021-01 7 2021-09")
    too_late = details_for(town.ash, "Al", "2031-01 5 2031-09 6 2032-06")
    _ = worlds.secretly_either(
      owner: town.ash,
      outsiders: [town.cedar, town.elm],
      () => town.ash.post_call(Server.children.add(too_early)),
      () => town.ash.post_call(Server.children.add(ChildDetails { ..too_late, taste: "Trains" })),
    )
    town.trade_with_both()
  })
}

test "a family that doesn't match can't tell another's name or neighborhood" with scenarios {
  set_time_limit(10m)
  two_worlds.run(play, worlds => {
    (town, fir) = (new_town(), joined("fir"))
    details = FamilyDetails { name: "Fir", area: "Hilltop", contact: "555 0100" }
    _ = worlds.secretly_either(
      owner: fir,
      outsiders: [town.cedar, town.elm],
      () => fir.post_call(Server.families.introduce(details)),
      () => fir.post_call(Server.families.introduce(FamilyDetails {
        ..details,
        name: "Yew",
        area: "",
      })),
    )
    _ = add_child(fir, "Fay", "2031-01 7 2031-06")
    town.trade_with_both()
  })
}

// ## Blocks

// So they can't tell the Ashes' neighborhood or plans either, which differ between the two worlds.
// The Ashes break it off first, since news that's sent in each world would have a random id.
test "a blocked family can't tell it from the other having moved and removed their child"
    with scenarios {
  set_time_limit(10m)
  were_partners = each(false, true)
  two_worlds.run(play, worlds => {
    town = new_town()

    // Mo needs Ada's size 6 so soon that the Cedars have a reminder of it.
    _ = add_child(town.cedar, "Mo", "2027-05 6 2027-12")
    ask(town.ash, "Cedar")
    if were_partners {
      answer(town.cedar, "Ash", true)
      promise_to(town.ash, "Cedar")
      pass_on(town.ash)
      end_with(town.ash, "Cedar")
    } else {
      take_back(town.ash, "Cedar")
    }

    _ = worlds.secretly_either(
      owner: town.ash,
      outsiders: [town.cedar],
      () => town.ash.post_call(Server.blocks.block(town.cedar_id)),
      () => move_and_remove_ada(town),
    )
    _ = town.cedar.post_call(Server.partners.ask(town.ash_id, ""))
    town.cedar.send(Server.blocks.lift(town.ash_id))
    town.pry([town.cedar])
    town.trade_requests(town.birch)
    town.trade_bundles(town.birch)
  })
}

fn move_and_remove_ada(town: Town) -> Reply {
  town.ash.send(Server.children.remove(Seen.of(town.ada)))
  change_details(town.ash, area: "Hilltop")
}

// A refused undo mustn't say why. The Cedars are the givers here.
test "a former partner who tries an undo can't tell a block from the child's removal"
    with scenarios {
  set_time_limit(10m)
  two_worlds.run(play, worlds => {
    town = new_town()
    (birch, cedar) = (town.birch, town.cedar)
    become_partners(town.cedar, town.birch)
    promise_to(town.cedar, "Birch")
    pass_on(town.cedar)
    end_with(town.birch, "Cedar")
    ben = birch.send(Server.children.mine())[0]
    _ = worlds.secretly_either(
      owner: birch,
      outsiders: [cedar],
      () => birch.post_call(Server.blocks.block(town.cedar_id)),
      () => birch.post_call(Server.children.remove(Seen.of(ben))),
    )
    _ = cedar.post_call(Server.bundles.undo(seen_bundle(cedar)))
    town.pry([cedar])
    town.trade_requests(town.ash)
    town.trade_bundles(town.ash)
  })
}

// The Cedars have a bundle on its way from the Ashes, and have passed one on to the Birches. Both
// families block them, and may try anything but lifting that.
test "a family can't tell anything that another writes while it blocks them" with scenarios {
  set_time_limit(10m)
  two_worlds.run(play, except: ["POST /_calls/blocks/lift"], worlds => {
    town = new_town()
    for (giver, receiver) in [(town.cedar, town.birch), (town.ash, town.cedar)] {
      become_partners(giver, receiver)
      promise_to(giver, family_name(receiver))
      pass_on(giver)
    }

    for blocker in [town.ash, town.birch] { block(blocker, "Cedar") }
    _ = worlds.secretly_either(
      owner: town.cedar,
      outsiders: [town.ash, town.birch],
      () => write_everywhere(town, "Look out"),
      () => write_everywhere(town, "Still here"),
    )
    ask(town.ash, "Elm")
    take_back(town.ash, "Elm")
    become_partners(town.birch, town.elm)
    end_with(town.birch, "Elm")
  })
}

// The Cedars put these words in each text that they can write.
fn write_everywhere(town: Town, words: Text) -> Reply {
  cedar = town.cedar
  _ = change_details(cedar, name: words, area: words, contact: words)
  for child in cedar.send(Server.children.mine()) {
    renamed = ChildDetails { ..child.details, name: words, taste: words }
    _ = cedar.send(Server.children.update(child.id, Edit.of(child.details, renamed)))
  }

  for id in [town.ash_id, town.birch_id] { _ = cedar.post_call(Server.partners.ask(id, words)) }
  cedar.post_call(Server.bundles.receive(seen_bundle(cedar), words))
}

// ## Disabled accounts

// The Cedars passed the Birches a bundle and ended it, the Ashes were turned down by them, and the
// Elms are strangers to them. Left to itself, two_worlds would sign in with the Birches' own
// password, so the scene tries that route with a wrong one.
test "a family with no partnership or request can't tell a disabled one from one with no children"
    with scenarios {
  set_time_limit(10m)
  two_worlds.run(play, except: ["POST /_calls/account/sign_in"], worlds => {
    town = new_town()
    become_partners(town.cedar, town.birch)
    promise_to(town.cedar, "Birch")
    pass_on(town.cedar)
    end_with(town.cedar, "Birch")
    ask(town.ash, "Birch")
    answer(town.birch, "Ash", false)
    ben = town.birch.send(Server.children.mine())[0]
    outsiders = [town.cedar, town.ash, town.elm]
    _ = worlds.secretly_either(
      owner: town.admin,
      outsiders: outsiders,
      () => town.admin.post_call(Server.people.set_disabled(town.birch_id, true)),
      () => town.birch.post_call(Server.children.remove(Seen.of(ben))),
    )
    for outsider in outsiders {
      _ = outsider.post_call(Server.partners.ask(town.birch_id, ""))
      _ = outsider.post_call(Server.blocks.block(town.birch_id))
      _ = outsider.post_call(Server.blocks.lift(town.birch_id))
      _ = outsider.post_call(Server.account.sign_in("Birch@example.com", "a-wrong-one"))
    }

    _ = town.cedar.post_call(Server.bundles.undo(seen_bundle(town.cedar)))
    town.trade_requests(town.ash)
    town.trade_bundles(town.ash)

    // This is last, since the mail that it sends in one world would shift the later steps' times.
    _ = town.elm.post_call(Server.reset.send_link("Birch@example.com"))
  })
}

// ## Mail and the log
// two_worlds only compares replies.

test "nothing private is logged or mailed" with scenarios {
  play(() => {
    (town, since) = (new_town(), checkpoint())
    (ash, birch) = (town.ash, town.birch)
    _ = change_details(town.ash, contact: "555 0101")
    _ = change_ada(town, ChildDetails { ..town.ada.details, name: "Adelaide", taste: "Dinosaurs" })

    // A day apart, so that each step is mailed.
    ask(ash, "Birch", message: "We live by the park")
    answer(town.birch, "Ash", true)
    wait(25h)
    promise_to(town.ash, "Birch")
    wait(25h)
    pass_on(ash, note: "Two coats")
    receive(birch, thanks: "He loves them")
    wait(1m)
    expect since.outgoing_calls("MAIL ").size == 5

    for private in ["555 0101", "Adelaide", "Dinosaurs", "by the park", "Two coats", "loves them"] {
      expect since.places_reached(private).is_empty()
    }

    expect since.places_reached("The Ash family") == [:mail("Birch@example.com")]
    expect since.places_reached("The Birch family") == [:mail("Ash@example.com")]
  })
}
