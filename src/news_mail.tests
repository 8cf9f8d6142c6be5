import calls { Edit, Seen }
import test_tabs
import server/scenarios { Checkpoint, TestClient, checkpoint, last_as_reply, wait }
import ./account { signed_in }
import ./bundles { seen_bundle }
import ./children
import ./promises { offer_to }
import ./families { FamilyDetails }
import ./matches { ash_family, younger_family }
import ./partners { become_partners, seen_tie, suggested_id }
import ./sizes { SizeDetails, play_with_sizes, size_named }
import ./news { pester, told }

fn mail_count(name: Str, since: Checkpoint) -> Int {
  wait(1m)
  since.outgoing_calls("MAIL {name}@example.com").size
}

const footer =
  "\n\nSee it at https://app.example\n\nYou can turn these emails off under your account.\n"

// What each mail to this family has said, oldest first, without the footer that they all have.
pub fn mailed(name: Str, since: Checkpoint) -> List<Text> {
  wait(5s)
  since.outgoing_calls("MAIL {name}@example.com").map(letter => {
    Text(
      letter.body.replace("\r\n", "\n").strip_suffix(footer) else panic("no footer: {letter.body}")
    )
  })
}

fn change_details(parent: TestClient, changed: fn(FamilyDetails) -> FamilyDetails) {
  saved = parent.send(Server.families.mine()) else panic("no family")
  _ = parent.send(Server.families.update(Edit.of(saved, changed(saved))))
}

test "news is mailed, but not for each of a flurry of changes" with scenarios {
  play_with_sizes(() => {
    (ash, _) = (ash_family(), younger_family("Birch", "Ben"))
    (birch_id, since) = (suggested_id(ash, "Birch"), checkpoint())
    ash.send(Server.partners.ask(birch_id, ""))
    ash.send(Server.partners.take_back(seen_tie(ash, "Birch")))
    ash.send(Server.partners.ask(birch_id, ""))
    expect mail_count("Birch", since) == 1 and mail_count("Ash", since) == 0
    letter = last_as_reply(since.outgoing_calls("MAIL Birch@example.com"))
    expect letter.contains("A family asked to be your partners.")

    wait(24h)
    ash.send(Server.partners.take_back(seen_tie(ash, "Birch")))
    expect mail_count("Birch", since) == 2
  })
}

test "two families that take turns can't fill another's inbox" with scenarios {
  play_with_sizes(() => {
    (_, pests) = (ash_family(), [younger_family("Birch", "Ben"), younger_family("Cedar", "Cal")])
    since = checkpoint()
    for turn in 0..4 { pester(pests[turn % 2], "Ash") }
    expect mail_count("Ash", since) == 2
  })
}

test "a family can turn the mail off" with scenarios, test_tabs {
  play_with_sizes(() => {
    (ash, birch) = (ash_family(), younger_family("Birch", "Ben"))
    tab = birch.open_tab("/account")
    expect tab.is_checked("Email me when there's news")
    tab.click("Email me when there's news")
    tab.click("Save")
    since = checkpoint()
    ash.send(Server.partners.ask(suggested_id(ash, "Birch"), ""))
    expect mail_count("Birch", since) == 0 and birch.send(Server.news.list()).size == 1
  })
}

// ## What another family can write in a mail

test "mail about a request names nobody, though the news in the app does" with scenarios {
  play_with_sizes(() => {
    (ash, birch, cedar) =
      (ash_family(), younger_family("Birch", "Ben"), younger_family("Cedar", "Cal"))
    since = checkpoint()
    birch.send(Server.partners.ask(suggested_id(birch, "Ash"), ""))
    expect mailed("Ash", since) == ["A family asked to be your partners."]
    wait(5m)
    cedar.send(Server.partners.ask(suggested_id(cedar, "Ash"), ""))
    expect mailed("Ash", since)[1..] == ["A family asked to be your partners."]
    expect told(ash) == [
      "The Birch family asked to be your partners.",
      "The Cedar family asked to be your partners.",
    ]

    wait(25h)
    cedar.send(Server.partners.take_back(seen_tie(cedar, "Ash")))
    expect mailed("Ash", since)[2..] == ["A family took back their request to be partners."]
    for name in ["Birch", "Cedar"] { expect since.places_reached(name).is_empty() }
  })
}

test "a line break in a family's name is mailed as a space" with scenarios {
  line_break = each("\n", "\r\n")
  play_with_sizes(() => {
    (ash, birch) = (ash_family(), younger_family("Birch", "Ben"))
    change_details(ash, it => FamilyDetails { ..it, name: "Ash{line_break}Lee" })
    since = checkpoint()
    become_partners(birch, ash)
    expect mailed("Birch", since) == ["The Ash Lee family said yes, and you're now partners."]
  })
}

// What might be typed in a name or a size, and what a mail should have in its place.
table Oddity          | typed: Str | in_mail: Str {
  line_feed           | "\n"       | " "
  carriage_return     | "\r"       | " "
  both                | "\r\n"     | " "
  blank_line          | "\n\n"     | "  "
  tab                 | "\t"       | " "
  null                | "\u{0}"    | " "
  form_feed           | "\u{c}"    | " "
  escape              | "\u{1b}"   | " "
  delete              | "\u{7f}"   | " "
  next_line           | "\u{85}"   | " "
  line_separator      | "\u{2028}" | " "
  paragraph_separator | "\u{2029}" | " "
  right_to_left       | "\u{202e}" | " "
  accent              | "é"        | "é"
  non_joiner          | "\u{200c}" | "\u{200c}"
}

// Both families have the same odd name. Each kind of news is sent, a day after the one before.
test "whatever is typed in a name or a size, each piece of news is one line of ours" (
  in_name: [Oddity; 2],
  in_size: Oddity,
) with scenarios {
  set_time_limit(5m)
  play_with_sizes(() => {
    (ash, birch) = (ash_family(), younger_family("Birch", "Ben"))
    (ash_id, birch_id) = (suggested_id(birch, "Ash"), suggested_id(ash, "Birch"))
    name: Text = "A{in_name[0].typed}s{in_name[1].typed}h"
    for parent in [copy ash, copy birch] {
      change_details(parent, it => FamilyDetails { ..it, name })
    }

    size = size_named(ash, "4")
    relabeled = Edit.of(size.details, SizeDetails { label: "4{in_size.typed}T" })
    _ = signed_in("admin").send(Server.sizes.update(size.id, relabeled))

    since = checkpoint()
    a_day_later(ash, Server.partners.ask(birch_id, ""))
    a_day_later(ash, Server.partners.take_back(seen_tie(ash, name)))
    a_day_later(birch, Server.partners.ask(ash_id, ""))
    a_day_later(ash, Server.partners.answer(seen_tie(ash, name), false))
    a_day_later(ash, Server.partners.ask(birch_id, ""))
    a_day_later(birch, Server.partners.answer(seen_tie(birch, name), true))
    a_day_later(ash, Server.promises.promise(Seen.of(offer_to(ash, name))))
    a_day_later(ash, Server.bundles.call_off(seen_bundle(ash)))
    a_day_later(ash, Server.promises.promise(Seen.of(offer_to(ash, name))))
    ada = ash.send(Server.children.mine())[0]
    var slower = copy ada.details
    slower.plan.steps[1].from += 7
    a_day_later(ash, Server.children.update(ada.id, Edit.of(ada.details, slower)))
    a_day_later(ash, Server.bundles.pass_on(seen_bundle(ash), ""))
    a_day_later(birch, Server.bundles.receive(seen_bundle(birch), ""))
    a_day_later(ash, Server.partners.end(seen_tie(ash, name)))

    they: Text = "The A{in_name[0].in_mail}s{in_name[1].in_mail}h family"
    four: Text = "size 4{in_size.in_mail}T"
    expect mailed("Birch", since) == [
      "A family asked to be your partners.",
      "A family took back their request to be partners.",
      "{they} can't be your partners just now.",
      "A family asked to be your partners.",
      "{they} promised you {four}.",
      "{they} called off the promise of {four}.",
      "{they} promised you {four}.",
      "{they} changed a child's plan, and the promise of {four} no longer lines up.",
      "{they} passed on {four} to you.",
      "{they} ended your partnership.",
    ]
    expect mailed("Ash", since) == [
      "A family asked to be your partners.",
      "{they} said yes, and you're now partners.",
      "{they} said that {four} has arrived.",
    ]
  })
}

fn a_day_later<T: Owned>(parent: TestClient, call: calls.ExportCall<T>) {
  wait(25h, jumps: 2)
  _ = parent.send(call)
  wait(1s)
}
