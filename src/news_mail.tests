import calls { Edit }
import test_tabs
import server/scenarios { Checkpoint, TestClient, checkpoint, last_as_reply, wait }
import ./families { FamilyDetails }
import ./matches { ash_family, younger_family }
import ./partners { become_partners, seen_tie, suggested_id }
import ./sizes { play_with_sizes }
import ./news { pester, told }

fn mail_count(name: Str, since: Checkpoint) -> Int {
  wait(1m)
  since.outgoing_calls("MAIL {name}@example.com").size
}

const footer =
  "\n\nSee it at https://app.example\n\nYou can turn these emails off under your account.\n"

// What each mail to this family has said, oldest first, without the footer that they all have.
pub fn mailed(name: Str, since: Checkpoint) -> List<Text> {
  wait(5s)
  since.outgoing_calls("MAIL {name}@example.com").map(letter => {
    Text(
      letter.body.replace("\r\n", "\n").strip_suffix(footer) else panic("no footer: {letter.body}")
    )
  })
}

fn change_details(parent: TestClient, changed: fn(FamilyDetails) -> FamilyDetails) {
  saved = parent.send(Server.families.mine()) else panic("no family")
  _ = parent.send(Server.families.update(Edit.of(saved, changed(saved))))
}

test "news is mailed, but not for each of a flurry of changes" with scenarios {
  play_with_sizes(() => {
    (ash, _) = (ash_family(), younger_family("Birch", "Ben"))
    (birch_id, since) = (suggested_id(ash, "Birch"), checkpoint())
    ash.send(Server.partners.ask(birch_id, ""))
    ash.send(Server.partners.take_back(seen_tie(ash, "Birch")))
    ash.send(Server.partners.ask(birch_id, ""))
    expect mail_count("Birch", since) == 1 and mail_count("Ash", since) == 0
    letter = last_as_reply(since.outgoing_calls("MAIL Birch@example.com"))
    expect letter.contains("The Ash family asked to be your partners.")

    wait(24h)
    ash.send(Server.partners.take_back(seen_tie(ash, "Birch")))
    expect mail_count("Birch", since) == 2
  })
}

test "two families that take turns can't fill another's inbox" with scenarios {
  play_with_sizes(() => {
    (_, pests) = (ash_family(), [younger_family("Birch", "Ben"), younger_family("Cedar", "Cal")])
    since = checkpoint()
    for turn in 0..4 { pester(pests[turn % 2], "Ash") }
    expect mail_count("Ash", since) == 2
  })
}

test "a family can turn the mail off" with scenarios, test_tabs {
  play_with_sizes(() => {
    (ash, birch) = (ash_family(), younger_family("Birch", "Ben"))
    tab = birch.open_tab("/account")
    expect tab.is_checked("Email me when there's news")
    tab.click("Email me when there's news")
    tab.click("Save")
    since = checkpoint()
    ash.send(Server.partners.ask(suggested_id(ash, "Birch"), ""))
    expect mail_count("Birch", since) == 0 and birch.send(Server.news.list()).size == 1
  })
}

// ## What another family can write in a mail

test "mail about a request names nobody, though the news in the app does" with scenarios {
  play_with_sizes(() => {
    (ash, birch, cedar) =
      (ash_family(), younger_family("Birch", "Ben"), younger_family("Cedar", "Cal"))
    since = checkpoint()
    birch.send(Server.partners.ask(suggested_id(birch, "Ash"), ""))
    expect mailed("Ash", since) == ["A family asked to be your partners."]
    wait(5m)
    cedar.send(Server.partners.ask(suggested_id(cedar, "Ash"), ""))
    expect mailed("Ash", since)[1..] == ["A family asked to be your partners."]
    expect told(ash) == [
      "The Birch family asked to be your partners.",
      "The Cedar family asked to be your partners.",
    ]

    wait(25h)
    cedar.send(Server.partners.take_back(seen_tie(cedar, "Ash")))
    expect mailed("Ash", since)[2..] == ["A family took back their request to be partners."]
    for name in ["Birch", "Cedar"] { expect since.places_reached(name).is_empty() }
  })
}

test "a line break in a family's name is mailed as a space" with scenarios {
  line_break = each("\n", "\r\n")
  play_with_sizes(() => {
    (ash, birch) = (ash_family(), younger_family("Birch", "Ben"))
    change_details(ash, it => FamilyDetails { ..it, name: "Ash{line_break}Lee" })
    since = checkpoint()
    become_partners(birch, ash)
    expect mailed("Birch", since) == ["The Ash Lee family said yes, and you're now partners."]
  })
}
