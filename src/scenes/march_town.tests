// The town in which Ada Ash outgrows size 4 in March 2027, so it's ready as a scene begins. Ben
// Birch and Cal Cedar need it from September. Call these inside `play_with_sizes`, for sizes 3
// to 6.
import server/scenarios { TestClient }
import ./deeds { add_child, become_partners, family }

// Ada wore size 4 for an autumn and a winter, and is in size 5 until December.
pub fn ash_family() -> TestClient {
  ash = family("Ash")
  _ = add_child(ash, "Ada", "2026-09 4 2027-03 5 2027-12")
  ash
}

// This family's child is in size 3, and needs size 4 for the coming autumn and winter.
pub fn younger_family(name: Str, child: Str) -> TestClient {
  parent = family(name)
  _ = add_child(parent, child, "2027-01 3 2027-09 4 2028-03")
  parent
}

// The Ashes, the Birches and the Cedars.
pub fn three_strangers() -> (TestClient, TestClient, TestClient) {
  (ash_family(), younger_family("Birch", "Ben"), younger_family("Cedar", "Cal"))
}

// The same three, once the Ashes are partners of both.
pub fn three_partners() -> (TestClient, TestClient, TestClient) {
  (ash, birch, cedar) = three_strangers()
  become_partners(birch, ash)
  become_partners(ash, cedar)
  (ash, birch, cedar)
}
