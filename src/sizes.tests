import random
import test_tabs { css }
import server/rules
import server/saved_state
import server/scenarios { TestClient, anonymous, kill, start }
import server/store
import ./main { play, play_with_sizes }
import ./scenes/accounts { invited, joined, signed_in }
import ./scenes/shown { size_named }

fn labels(client: TestClient) -> List<Text> {
  client.send(Server.sizes.list()).map(size => size.details.label)
}

test "the size list starts empty, and a visitor can't read it" with scenarios {
  play(() => {
    expect joined("ann").send(Server.sizes.list()).is_empty()
    expect anonymous().send(Server.sizes.list()) fails e and e.kind is :signed_out
  })
}

test "a coordinator starts with a usual list, but only once" with scenarios, test_tabs {
  play(() => {
    (cora, _) = invited("cora", :coordinator)
    tab = cora.open_tab("/sizes")
    tab.click("By height: 50 to 164 cm")
    shown = tab.texts(css(".size-tag"))
    expect shown.size == 20 and shown[0] == "50" and shown[9] == "104" and shown[19] == "164"
    expect cora.send(Server.sizes.start_with(:by_age)) fails e
      and e.message.contains("already started")
  })
}

test "a coordinator adds, renames, moves and removes sizes" with scenarios, test_tabs {
  play_with_sizes(() => {
    tab = signed_in("admin").open_tab("/sizes")
    tab.type("Size", "2t")
    tab.click("Add size")
    tab.click("Edit 2t")
    tab.type("Name", "2T")
    tab.click("Save")
    tab.click("Remove 5")
    tab.click("Remove")
    expect tab.texts(css(".size-tag")) == ["3", "4", "6", "2T"]

    handle = css("li:last-child button[aria-roledescription], li:last-child .sortable-handle")
    tab.press_in(handle, "space")
    for _ in 0..3 { tab.press("up") }
    tab.press("space")
    tab.reload()
    expect tab.texts(css(".size-tag")) == ["2T", "3", "4", "6"]

    tab.type("Size", " 2t ")
    tab.click("Add size")
    expect tab.is_visible("That size is already on the list.")
  })
}

test "a size moves to the end, but not beside one that has gone" with scenarios {
  play_with_sizes(() => {
    admin = signed_in("admin")
    (three, five) = (size_named(admin, "3"), size_named(admin, "5"))
    admin.send(Server.sizes.move(three.id, none))
    admin.send(Server.sizes.remove(Seen.of(five)))
    expect admin.send(Server.sizes.move(three.id, five.id)) fails e and e.kind is :not_found
    expect labels(admin) == ["4", "6", "3"]
  })
}

test "a parent can't change the size list" with scenarios {
  play_with_sizes(() => {
    (ann, four) = (joined("ann"), size_named(signed_in("admin"), "4"))
    other = SizeDetails { label: "9" }
    replies = [
      ann.post_call(Server.sizes.start_with(:by_age)),
      ann.post_call(Server.sizes.add(other)),
      ann.post_call(Server.sizes.update(four.id, Edit.of(four.details, other))),
      ann.post_call(Server.sizes.move(four.id, none)),
      ann.post_call(Server.sizes.remove(Seen.of(four))),
    ]
    expect replies.all(reply => reply.status() == 403)
    expect labels(ann) == ["3", "4", "5", "6"]
  })
}

// ## Names that are the same

const taken = "That size is already on the list."

// These two return the refusal, or "" if there's none.
fn adding(staff: TestClient, label: Str) -> Text {
  staff.send(Server.sizes.add(SizeDetails { label })) catch e { return e.message }
  ""
}

fn changing(staff: TestClient, from: Str, label: Str, hint: Str = "") -> Text {
  size = size_named(staff, from)
  change = Edit.of(size.details, SizeDetails { label, hint })
  _ = staff.send(Server.sizes.update(size.id, change)) catch e { return e.message }
  ""
}

test "another dash or a space doesn't make a new size" with scenarios, test_tabs {
  play(() => {
    admin = signed_in("admin")
    admin.send(Server.sizes.start_with(:by_age))
    for label in ["0-3M", "0 – 3m", "0—3M", "2 T"] { expect adding(admin, label) == taken }
    expect changing(admin, "5", "3-6M") == taken
    expect adding(admin, "03M") == "" and changing(admin, "0–3M", "0-3M") == ""
    shown = admin.open_tab("/sizes").texts(css(".size-tag"))
    expect shown.size == 16 and shown[0] == "0-3M" and shown[15] == "03M"
  })
}

// Each row is the ways to type one sign.
const signs: List<List<Text>> = [
  ["3"],
  ["m", "M"],
  ["é", "É", "e\u{301}"],
  ["-", "\u{2010}", "\u{2011}", "\u{2013}", "\u{2014}", "\u{2212}"],
]

const gaps: [Str] = ["", "", " ", "  ", "\t", "\u{a0}", "\u{2009}"]

fn type_somehow(name: [Int], edit dice: random.Rng) -> Text {
  var typed: Text = gaps[dice.below(gaps.size)]
  for sign in name {
    typed += signs[sign][dice.below(signs[sign].size)]
    typed += gaps[dice.below(gaps.size)]
  }

  typed
}

// A name is drawn as its signs, and then typed, so the test knows which names are the same.
test "a name is refused just if another size has it, however each was typed" (seed: u32)
    with scenarios {
  play(() => {
    admin = signed_in("admin")
    var dice = random.new(seed), listed = List<(List<Int>, Text)>()
    for _ in 0..30 {
      name: List<Int> = List.filled_by(1 + dice.below(2), _ => dice.below(signs.size))
      typed = type_somehow(name, edit dice)
      holder = listed.find_where(it => it.0 == name)
      if listed.is_empty() or dice.below(2) == 0 {
        expect adding(admin, typed) == if holder is none { "" } else { taken }
        if holder is none { listed.push((name, typed)) }
      } else {
        at = dice.below(listed.size)
        is_free = holder is none or holder == at
        expect changing(admin, listed[at].1, typed) == if is_free { "" } else { taken }
        if is_free { listed[at] = (name, typed) }
      }

      expect labels(admin) == listed.map(it => it.1)
    }
  })
}

// This stands in for an earlier release, which let a list have both spellings.
type EarlierState { sizes: store.Table<Text, ClothingSize> = store.Table() }

EarlierState is store.Tables

EarlierState is saved_state.Stored {
  fn rules(_before: EarlierState, _after: EarlierState, edit _tx: saved_state.Tx) {}
}

fn upgrade_from_a_list_with_both() {
  kill()
  scenarios.main_host().run_function(() => {
    earlier = saved_state.Database<EarlierState>.new()
    with saved_state.Store = earlier.open_in("earlier") {
      earlier.upkeep().run(() => {
        earlier.change(rules.no_caller(), (db, _) => {
          db.sizes.insert("a", ClothingSize { label: "0–3M", hint: "", position: 0 })
          db.sizes.insert("b", ClothingSize { label: "0-3M", hint: "", position: 1 })
        })
      })
    }
  })

  start(["DATA=earlier"])
}

test "a list that has one name twice keeps both, and either can be changed" with scenarios {
  play(() => {
    upgrade_from_a_list_with_both()
    admin = signed_in("admin")
    for label in ["0–3M", "0-3M"] {
      expect changing(admin, label, label, hint: "Tiny") == ""
      expect size_named(admin, label).details.hint == "Tiny"
    }

    admin.send(Server.sizes.move(size_named(admin, "0–3M").id, none))
    expect labels(admin) == ["0-3M", "0–3M"]
    expect changing(admin, "0-3M", "0–3M") == taken and adding(admin, "0—3M") == taken
    expect changing(admin, "0-3M", "Newborn") == "" and labels(admin) == ["Newborn", "0–3M"]
  })
}
