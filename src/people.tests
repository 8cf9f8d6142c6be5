import calls { Seen }
import test_tabs { css }
import server/scenarios { anonymous, checkpoint }
import ./main { play, play_with_sizes }
import ./partners
import ./people
import ./promises
import ./reset
import ./scenes/accounts { disable, id_of, invited, signed_in }
import ./scenes/deeds {
  answer, ask, asking, become_partners, end_with, no_match, promise_to, replan, told_no,
}
import ./scenes/inbox { mailed_code }
import ./scenes/june_town
import ./scenes/march_town
import ./scenes/shown { bundle_warnings, offer_to, suggested, suggested_id, told }
import ./bundles

test "an admin invites a coordinator, demotes them, and disables them" with scenarios, test_tabs {
  play(() => {
    (office, since) = (signed_in("admin").open_tab("/sizes"), checkpoint())
    office.click("People")
    office.type("Their name", "ann")
    office.type("Their email", "ann@example.com")
    office.type("Their role", "coordinator")
    office.click("Invite")
    anonymous().send(Server.reset.set_password(mailed_code("ann", since), "a-password"))

    ann = signed_in("ann")
    expect ann.send(Server.people.list()).size == 2
    office.click("Make ann@example.com parent")
    expect ann.send(Server.people.list()) fails e and e.kind is :forbidden
    office.click("Disable ann@example.com")
    expect ann.send(Server.people.list()) fails e and e.kind is :signed_out
  })
}

test "a coordinator can't give a role, or change their equals or an admin" with scenarios {
  play(() => {
    ((ann, _), _) = (invited("ann", :coordinator), invited("bo", :coordinator))
    inviting = Server.people.invite("cy", "cy@example.com", :coordinator)
    expect ann.send(inviting) fails e and e.kind is :forbidden
    for person in ann.send(Server.people.list()) {
      expect ann.send(Server.people.set_disabled(person.id, true)) fails e and e.kind is :forbidden
    }
  })
}

test "an admin can disable another, even the first, but not themselves" with scenarios {
  play(() => {
    ((ann, ann_id), first) = (invited("ann", :admin), signed_in("admin"))
    ann.send(Server.people.set_disabled(id_of("admin", staff: ann), true))
    expect first.send(Server.people.list()) fails e and e.kind is :signed_out
    expect ann.send(Server.people.set_disabled(ann_id, true)) fails e and e.kind is :forbidden
  })
}

test "a disabled family isn't matched or accepted until it's enabled again" with scenarios {
  play_with_sizes(() => {
    (ash, birch, _) = march_town.three_strangers()
    ask(birch, "Ash")
    cedar_id = suggested_id(ash, "Cedar")
    for name in ["Birch", "Cedar"] { disable(name) }
    expect suggested(ash).is_empty()
    expect ash.send(Server.partners.ask(cedar_id, "")) fails e and e.message == no_match
    expect answer(ash, "Birch", true) fails e and e.message.contains("has been closed")
    disable("Cedar", is_disabled: false)
    expect suggested(ash).map(other => other.name) == ["Cedar"]
  })
}

test "a disabled family's partner is told, and can free the size" with scenarios, test_tabs {
  play_with_sizes(() => {
    (ash, _, _) = march_town.three_partners()
    promising = Server.promises.promise(Seen.of(offer_to(ash, "Birch")))
    ash.send(promising)
    disable("Birch")
    tab = ash.open_tab("/bundles")
    expect tab.has_text(css(".alert"), "The other family's account has been closed.")
    tab.click("Call off size 4 for Birch")
    tab.click("Call it off")
    tab.click("Partners")
    expect tab.is_visible("This family's account has been closed.")
    expect ash.send(promising) fails e and e.message.contains("has been closed")
    promise_to(ash, "Cedar")
  })
}

test "a plan that slips while the other family is disabled is news to them once they're back"
    with scenarios, test_tabs {
  june_town.play_among_partners(() => {
    ash = signed_in("Ash")
    disable("Birch")
    for _ in 0..2 {
      expect bundle_warnings(ash)
        == ["This no longer lines up. The other family's account has been closed."]
      replan(ash, "2026-09 4 2027-10")
    }

    disable("Birch", is_disabled: false)
    birch = signed_in("Birch")
    expect told(birch).last()
      == "The Ash family changed a child's plan, and the promise of size 4 no longer lines up."
    for parent in [ash, birch] {
      expect bundle_warnings(parent)
        == ["This no longer lines up. It won't be outgrown before it's needed."]
    }
  })
}

test "a page from before an upgrade is told of a disabled account under the names that it knows"
    with scenarios {
  june_town.play_among_partners(() => {
    disable("Birch")
    ash = signed_in("Ash")
    expect ash.post_call(Server.partners.list()).contains(`"is_away":true`)
    expect ash.post_call(Server.bundles.list()).contains(`"trouble":"account_closed"`)
  })
}

const told_disabled = "That family's account has been closed."

const no_sizes = "No sizes line up just now. New ones will show here as you both add sizes."

test "to a stranger, or after a no, a disabled family only seems not to match"
    with scenarios, test_tabs {
  is_ours_to_refuse = each(true, false)
  june_town.play_among_strangers((ash, birch, cedar) => {
    if is_ours_to_refuse {
      expect asking(cedar, "Ash") == ""
      answer(ash, "Cedar", false)
    } else {
      expect asking(ash, "Cedar") == ""
      answer(cedar, "Ash", false)
    }

    disable("Cedar")
    tab = ash.open_tab("/partners")
    expect not tab.screen().contains("closed") and tab.is_visible(no_sizes) == is_ours_to_refuse
    expect asking(ash, "Cedar") == if is_ours_to_refuse { no_match } else { told_no }
    expect asking(birch, "Cedar") == no_match
  })
}

test "a family is told of a disabled account only while they're partners or a request is waiting"
    with scenarios, test_tabs {
  june_town.play_among_strangers((ash, birch, cedar) => {
    become_partners(ash, birch)
    expect asking(cedar, "Ash") == ""
    for name in ["Birch", "Cedar"] { disable(name) }
    tab = ash.open_tab("/partners")
    expect tab.count(css(".family .alert", text: "This family's account has been closed.")) == 2
    expect asking(ash, "Birch") == told_disabled and asking(ash, "Cedar") == told_disabled
    expect answer(ash, "Cedar", true) fails e and e.message == told_disabled

    end_with(ash, "Birch")
    answer(ash, "Cedar", false)
    tab.reload()
    expect not tab.screen().contains("closed") and tab.count(css(".family p", text: no_sizes)) == 2
    expect asking(ash, "Birch") == no_match and asking(ash, "Cedar") == no_match
  })
}
