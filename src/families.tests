import test_tabs { open_tab }
import server/scenarios
import ./main { play }
import ./scenes/accounts { join_by_form }
import ./scenes/deeds { family }

test "a newcomer introduces their family, and corrects it later" with scenarios, test_tabs {
  play(() => {
    tab = open_tab("/")
    join_by_form(tab, "ann")
    tab.type("Family name", "Ash")
    tab.type("How partners can reach you", " ")
    tab.click("Continue")
    expect tab.is_visible("Say how to reach you, in up to 300 characters.")
    tab.type("How partners can reach you", "555 0100")
    tab.click("Continue")
    expect tab.is_visible("The Ash family")

    tab.click("Your account")
    expect tab.value("How partners can reach you") == "555 0100"
    tab.type("Family name", "Ash-Lee")
    tab.click("Save")
    tab.click("Home")
    expect tab.is_visible("The Ash-Lee family")
  })
}

test "a form that was left open doesn't introduce a family again" with scenarios {
  play(() => {
    ash = family("Ash")
    again = Server.families.introduce(FamilyDetails { name: "Elm", contact: "555 0100" })
    expect ash.send(again) fails e and e.message == "You've already introduced your family."
  })
}
