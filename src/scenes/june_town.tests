// The town in which Ada Ash outgrows size 4 in June 2027, three months after a scene begins. Ben
// Birch and Cal Cedar need it for a year from September. The list has sizes 2 to 4. It suits a
// scene that lasts for months, in which sessions run out, so get a fresh client with
// `signed_in("Ash")`.
import time
import server/scenarios { TestClient, wait }
import ../main { play }
import ../reminders
import ../sizes { SizeDetails }
import ./accounts { signed_in }
import ./deeds { add_child, become_partners, family, promise_to }

// The scene is given the Ashes, the Birches and the Cedars.
pub fn play_among_strangers(scene: fn(TestClient, TestClient, TestClient)) {
  play(() => {
    admin = signed_in("admin")
    for label in ["2", "3", "4"] { admin.send(Server.sizes.add(SizeDetails { label })) }
    (ash, birch, cedar) = (family("Ash"), family("Birch"), family("Cedar"))
    _ = add_child(ash, "Ada", "2026-09 4 2027-06")
    _ = add_child(birch, "Ben", "2027-09 4 2028-09")
    _ = add_child(cedar, "Cal", "2027-09 4 2028-09")
    scene(ash, birch, cedar)
  })
}

// The Ashes and the Birches are partners, and size 4 is promised to Ben unless you say otherwise.
pub fn play_among_partners(is_promised: Bool = true, scene: fn()) {
  play_among_strangers((ash, birch, _) => {
    become_partners(birch, ash)
    if is_promised { promise_to(ash, "Birch") }
    scene()
  })
}

// Takes a time in UTC, such as "2027-06-01 12:00".
pub fn wait_for_date(written: Str) {
  moment = time.parse("{written.replace(" ", "T")}:00Z") else panic("not a time")
  wait(moment - Clock.now(), jumps: 4)
}

// The words of a family's reminders today.
pub fn reminded(name: Str) -> List<Text> {
  signed_in(name).send(Server.reminders.list()).map(it => it.text)
}

// ## The reminders that this town gets

pub const out_of_line = "The promise of size 4 no longer lines up."
pub const ready = "Size 4 is ready to pass on, and is needed from Sep 2027."
pub const needed_now = "Size 4 is needed now, and hasn't been passed on."
pub const has_it_arrived = "Has size 4 arrived?"
pub const could_use = "Size 4 is outgrown, and a partner could use it."
pub const nothing_coming = "Nothing is coming in size 4, needed from Sep 2027."

pub const with_a_match =
  "Nothing is coming in size 4, needed from Sep 2027. You have a match for it."

pub const plan_ends = "A plan ends with size 2 in Jul 2027. Add the next size."
