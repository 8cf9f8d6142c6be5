// Each of these plays a scene twice, changing only a secret, and fails if any route then sends an
// outsider something different. outsiders.tests has the town, and what its outsiders try.
import calls { Edit }
import server/scenarios { Reply, anonymous }
import server/two_worlds
import ./bundles { seen_bundle }
import ./children { ChildDetails }
import ./families { FamilyDetails }
import ./main { play }
import ./outsiders { Town, new_town }
import ./people

test "only coordinators can tell what a parent's email address is" with scenarios {
  set_time_limit(10m)
  two_worlds.run(play, worlds => {
    town = new_town()
    _ = worlds.secretly_either(
      owner: town.admin,
      outsiders: [town.cedar.client, anonymous()],
      () => town.admin.post_call(Server.people.invite("Ann", "ann@example.com", :parent)),
      () => town.admin.post_call(Server.people.invite("Ann", "amy@example.com", :parent)),
    )
    town.trade_requests(town.ash)
    town.trade_bundles(town.ash)
  })
}

// ## What only partners see

// The Elms used to be the Ashes' partners, and still have a bundle from them. The Birches are now.
fn town_with_former_partner() -> Town {
  town = new_town()
  town.ash.team_up(town.birch)
  town.ash.team_up(town.elm)
  town.ash.promise(town.elm)
  town.ash.pass_on()
  town.ash.end(town.elm)
  town
}

// The Cedars become partners of the Ashes' partners, but never of the Ashes.
fn stop_short_of_the_ashes(town: Town) {
  town.trade_requests(town.ash)
  town.trade_requests(town.birch)
  town.trade_bundles(town.birch)
}

fn change_ada(town: Town, details: ChildDetails) -> Reply {
  town.ash.client.post_call(Server.children.update(town.ada.id, Edit.of(town.ada.details, details)))
}

test "a family that matches, has asked or was a partner can't tell a child's name" with scenarios {
  set_time_limit(10m)
  two_worlds.run(play, worlds => {
    town = town_with_former_partner()
    _ = worlds.secretly_either(
      owner: town.ash.client,
      outsiders: [town.cedar.client, town.elm.client, anonymous()],
      () => change_ada(town, town.ada.details),
      () => change_ada(town, ChildDetails { ..town.ada.details, name: "Amy" }),
    )
    town.pry([town.cedar.client, town.elm.client])
    stop_short_of_the_ashes(town)
  })
}

test "only a family's partners can tell how to reach it, and not even an admin" with scenarios {
  set_time_limit(10m)
  two_worlds.run(play, worlds => {
    town = town_with_former_partner()
    _ = worlds.secretly_either(
      owner: town.birch.client,
      outsiders: town.outsiders(),
      () => change_contact(town, "555 0101"),
      () => change_contact(town, "555 0202"),
    )
    town.pry(town.outsiders())
    stop_short_of_the_ashes(town)
  })
}

fn change_contact(town: Town, contact: Text) -> Reply {
  saved = town.ash.client.send(Server.families.mine()) else never
  changed = FamilyDetails { ..saved, contact }
  town.ash.client.post_call(Server.families.update(Edit.of(saved, changed)))
}

// ## What only two families see

test "neither another partner nor an admin can tell what a bundle's note says" with scenarios {
  set_time_limit(10m)
  two_worlds.run(play, worlds => {
    town = new_town()
    town.ash.team_up(town.birch)
    town.ash.promise(town.birch)
    seen = seen_bundle(town.ash.client)
    _ = worlds.secretly_either(
      owner: town.birch.client,
      outsiders: town.outsiders(),
      () => town.ash.client.post_call(Server.bundles.pass_on(seen, "Coats")),
      () => town.ash.client.post_call(Server.bundles.pass_on(seen, "Boots")),
    )
    town.pry(town.outsiders())
    town.trade_with_both()
  })
}
