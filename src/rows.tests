import calls { ExportCall }
import server/scenarios { TestClient }
import ./children { ChildDetails }
import ./families { FamilyDetails }
import ./partners
import ./scenes/accounts { joined, signed_in }
import ./scenes/deeds { details_for }
import ./scenes/june_town
import ./scenes/shown { suggested_id }
import ./sizes { SizeDetails }

fn longest(limit: Int) -> Text { "é".repeat(limit) }

// The call has the longest text that's allowed. Its types can't hold a longer one, so that's put in
// its JSON.
fn expect_limit<T: Owned>(client: TestClient, call: ExportCall<T>, refusal: Str) {
  var too_long = copy call
  too_long.body = call.body.replace("\"é", "\"éé")
  expect client.send(too_long) fails e and e.message == refusal
  _ = client.send(call)
}

test "each text may have its limit in characters, and one that's longer is told the number"
    with scenarios {
  june_town.play_among_partners(is_promised: false, () => {
    usual = FamilyDetails { name: "Elm", contact: "555 0100" }
    introductions: [(FamilyDetails, Str)] = [
      (FamilyDetails { ..usual, name: longest(40) }, "Enter a name of up to 40 characters."),
      (FamilyDetails { ..usual, area: longest(60) }, "Keep the neighborhood to 60 characters."),
      (
        FamilyDetails { ..usual, contact: longest(300) },
        "Say how to reach you, in up to 300 characters.",
      ),
    ]

    for i, (details, refusal) in introductions {
      expect_limit(joined("elm{i}"), Server.families.introduce(details), refusal)
    }

    cedar = signed_in("Cedar")
    cleo = ChildDetails { ..details_for(cedar, "Cleo", "2027-01 2 2027-07"), taste: longest(140) }
    expect_limit(cedar, Server.children.add(cleo), "Keep this to 140 characters.")
    request = Server.partners.ask(suggested_id(cedar, "Ash"), longest(500))
    expect_limit(cedar, request, "Keep this to 500 characters.")
    adding = Server.sizes.add(SizeDetails { label: longest(12) })
    expect_limit(signed_in("admin"), adding, "Name the size in up to 12 characters.")
  })
}
