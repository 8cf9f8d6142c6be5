import calls { Edit }
import test_tabs
import server/scenarios { Checkpoint, checkpoint, last_as_reply, wait }
import ./matches { ash_family, younger_family }
import ./partners { seen_tie, suggested_id }
import ./sizes { play_with_sizes }
import ./news { pester }

fn mail_count(name: Str, since: Checkpoint) -> Int {
  wait(1m)
  since.outgoing_calls("MAIL {name}@example.com").size
}

test "news is mailed, but not for each of a flurry of changes" with scenarios {
  play_with_sizes(() => {
    (ash, _) = (ash_family(), younger_family("Birch", "Ben"))
    (birch_id, since) = (suggested_id(ash, "Birch"), checkpoint())
    ash.send(Server.partners.ask(birch_id, ""))
    ash.send(Server.partners.take_back(seen_tie(ash, "Birch")))
    ash.send(Server.partners.ask(birch_id, ""))
    expect mail_count("Birch", since) == 1 and mail_count("Ash", since) == 0
    letter = last_as_reply(since.outgoing_calls("MAIL Birch@example.com"))
    expect letter.contains("The Ash family asked to be your partners.")

    wait(24h)
    ash.send(Server.partners.take_back(seen_tie(ash, "Birch")))
    expect mail_count("Birch", since) == 2
  })
}

test "two families that take turns can't fill another's inbox" with scenarios {
  play_with_sizes(() => {
    (_, pests) = (ash_family(), [younger_family("Birch", "Ben"), younger_family("Cedar", "Cal")])
    since = checkpoint()
    for turn in 0..4 { pester(pests[turn % 2], "Ash") }
    expect mail_count("Ash", since) == 2
  })
}

test "a family can turn the mail off" with scenarios, test_tabs {
  play_with_sizes(() => {
    (ash, birch) = (ash_family(), younger_family("Birch", "Ben"))
    tab = birch.open_tab("/account")
    expect tab.is_checked("Email me when there's news")
    tab.click("Email me when there's news")
    tab.click("Save")
    since = checkpoint()
    ash.send(Server.partners.ask(suggested_id(ash, "Birch"), ""))
    expect mail_count("Birch", since) == 0 and birch.send(Server.news.list()).size == 1
  })
}
