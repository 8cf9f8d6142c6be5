import calls { Seen }
import server/access_test { Customer }
import server/scenarios { TestClient }
import ./account
import ./blocks
import ./families { FamilyDetails }
import ./main { play_with_sizes }
import ./people
import ./scenes/accounts { invited, joined, signed_in }
import ./scenes/deeds {
  add_child, ask, become_partners, call_off, end_with, family, pass_on, promise_to, receive,
  take_back, undo,
}
import ./scenes/shown { size_named, suggested_id }
import ./sizes { SizeDetails }

// This fails if a user can see or change what's another's, or use what's only for coordinators. It
// finds each export by itself. What the app is meant to share is listed here.
test "each route keeps users apart" with scenarios {
  set_time_limit(5m)
  access_test.run(play_with_sizes, set_up_users, [
    :shared("/_calls/account/join"),
    :shared("/_calls/reset/*"),
    :shared("/_calls/sizes/list"),

    // Anyone whose child comes to match a family's sees that family's name, and may ask them.
    // secrets.tests covers what these mustn't show.
    :shared_reply("/_calls/matches/suggestions"),
    :shared_reply("/_calls/partners/list"),
    :shared_reply("/_calls/news/list"),
  ])
}

// List what a lower role may use after `except`, so that a route that's added later is refused too.
const only_for_admins = """
  /_calls/people/* except /_calls/people/list /_calls/people/invite /_calls/people/withdraw
  /_calls/people/set_disabled
  """

// This is called twice on one server, and makes a circle of families each time.
fn set_up_users(name: Str) -> Customer {
  (signed_out, admin) = (joined("old-{name}"), signed_in("admin"))
  expect signed_out.post("/_calls/sign_out", "").status() == 204
  (clerk, _) = invited("clerk-{name}", :coordinator)
  (leaver, leaver_id) = invited("left-{name}", :coordinator)
  leaver.send(Server.families.introduce(FamilyDetails {
    name: "left-{name}",
    contact: "Ring {name}",
  }))

  _ = add_child(leaver, "{name} cousin", "2020-01 4 2020-06")
  admin.send(Server.sizes.move(size_named(admin, "3").id, size_named(admin, "4").id))
  admin.send(Server.people.invite("new-{name}", "new-{name}@example.com", :parent))
  people = circle_of_families(name)
  admin.send(Server.sizes.add(SizeDetails { label: "spare" }))
  admin.send(Server.sizes.remove(Seen.of(size_named(admin, "spare"))))
  Customer {
    people,
    staff: [copy admin, copy clerk],
    staff_only: [
      "/_calls/people/*",
      "/_calls/overview/*",
      "/_calls/sizes/* except /_calls/sizes/list",
    ],
    refused: [(signed_out, "/_calls/account/my_name"), (clerk, only_for_admins)],
    leavers: [(leaver, admin.new_call(Server.people.set_disabled(leaver_id, true)))],
  }
}

// Two families go through every step. The two circles' plans are years apart, so they don't match.
fn circle_of_families(name: Str) -> List<TestClient> {
  year = if name == access_test.names[0] { 2030 } else { 2040 }
  younger_name = "{name}-younger"
  (older, younger) = (family(name), family(younger_name))
  _ = add_child(older, "{name} senior", "{year}-01 4 {year}-06 5 {year}-12")
  _ = add_child(younger, "{name} junior", "{year + 1}-01 4 {year + 1}-06 5 {year + 1}-12")
  _ = add_child(family("{name}-stranger"), "{name} minor", "{year + 1}-01 4 {year + 1}-06")
  asker = family("{name}-asker")
  _ = add_child(asker, "{name} minimus", "{year + 1}-06 5 {year + 1}-12")
  ask(asker, name, message: "May we, {name}?")
  pest = family("{name}-pest")
  _ = add_child(pest, "{name} pestling", "{year + 1}-01 4 {year + 1}-06")
  pest_id = suggested_id(older, "{name}-pest")
  become_partners(pest, older)
  end_with(older, "{name}-pest")
  older.send(Server.blocks.block(pest_id))
  older.send(Server.blocks.lift(pest_id))
  older.send(Server.blocks.block(pest_id))

  ask(older, younger_name, message: "Hello from {name}")
  take_back(older, younger_name)
  become_partners(younger, older)
  promise_to(older, younger_name)
  call_off(younger)
  promise_to(older, younger_name)
  pass_on(older, note: "Boots from {name}")
  undo(older)
  pass_on(older, note: "Coats from {name}")
  receive(younger, thanks: "Thanks, {name}")

  // This child matches nobody, and gives the family reminders.
  _ = add_child(older, "{name} infant", "2027-04 3 2027-06")
  changed = younger.post_call(Server.account.change_password("a-password", "another-password"))
  [older, younger.with_login(changed)]
}
