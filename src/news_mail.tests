import calls { Edit, Seen }
import test_tabs
import server/saved_state
import server/scenarios {
  Checkpoint, TestClient, checkpoint, kill, last_as_reply, set_peer, start, wait,
}
import ./bundles
import ./children
import ./main { play_with_sizes }
import ./partners
import ./promises
import ./rows { Family }
import ./scenes/accounts { disable, signed_in }
import ./scenes/deeds {
  ask, become_partners, call_off, change_details, clear_news, end_with, pester, promise_to,
  rename_size, take_back,
}
import ./scenes/inbox { mailed }
import ./scenes/june_town
import ./scenes/march_town
import ./scenes/shown { offer_to, seen_bundle, seen_tie, suggested_id, told }

fn mail_count(name: Str, since: Checkpoint) -> Int {
  wait(1m)
  since.outgoing_calls("MAIL {name}@example.com").size
}

test "news is mailed, but not for each of a flurry of changes" with scenarios {
  play_with_sizes(() => {
    (ash, _) = (march_town.ash_family(), march_town.younger_family("Birch", "Ben"))
    (birch_id, since) = (suggested_id(ash, "Birch"), checkpoint())
    ash.send(Server.partners.ask(birch_id, ""))
    take_back(ash, "Birch")
    ash.send(Server.partners.ask(birch_id, ""))
    expect mail_count("Birch", since) == 1 and mail_count("Ash", since) == 0
    letter = last_as_reply(since.outgoing_calls("MAIL Birch@example.com"))
    expect letter.contains("A family asked to be your partners.")

    wait(24h)
    take_back(ash, "Birch")
    expect mail_count("Birch", since) == 2
  })
}

test "two families that take turns can't fill another's inbox" with scenarios {
  play_with_sizes(() => {
    (_, pests) = (
      march_town.ash_family(),
      [march_town.younger_family("Birch", "Ben"), march_town.younger_family("Cedar", "Cal")],
    )
    since = checkpoint()
    for turn in 0..4 { pester(pests[turn % 2], "Ash") }
    expect mail_count("Ash", since) == 2
  })
}

test "a family can turn the mail off" with scenarios, test_tabs {
  play_with_sizes(() => {
    (ash, birch) = (march_town.ash_family(), march_town.younger_family("Birch", "Ben"))
    tab = birch.open_tab("/account")
    expect tab.is_checked("Email me news and monthly reminders")
    tab.click("Email me news and monthly reminders")
    tab.click("Save")
    since = checkpoint()
    ask(ash, "Birch")
    expect mail_count("Birch", since) == 0 and birch.send(Server.news.list()).size == 1
  })
}

// ## News that's held back

const said_yes = "The Ash family said yes, and you're now partners."
const promised = "The Ash family promised you size 4."
const called_off = "The Ash family called off the promise of size 4."

fn wait_until(time: Moment) { wait(time - Clock.now()) }

// The Ashes say yes to the Birches at about 09:00 on Monday, and promise size 4 ten minutes later.
// This also returns the time of the yes.
fn yes_and_a_promise() -> (TestClient, TestClient, Checkpoint, Moment) {
  (ash, birch) = (march_town.ash_family(), march_town.younger_family("Birch", "Ben"))
  (since, nine) = (checkpoint(), Clock.now())
  become_partners(birch, ash)
  expect mailed("Birch", since) == [said_yes]
  wait_until(nine + 10m)
  promise_to(ash, "Birch")
  (ash, birch, since, nine)
}

test "news that's held back is mailed when the 24 hours end, even after a restart" with scenarios {
  restarts = each(false, true)
  play_with_sizes(() => {
    (ash, _, since, nine) = yes_and_a_promise()
    wait_until(nine + 1h)
    call_off(ash)
    wait_until(nine + 3h)
    if restarts {
      kill()
      start([])
    }

    wait_until(nine + 24h - 10s)
    expect mailed("Birch", since) == [said_yes]
    wait_until(nine + 24h + 9m)
    expect mailed("Birch", since)[1..] == ["{promised}\n{called_off}"]

    // That mail has started a new 24 hours.
    wait_until(nine + 27h)
    promise_to(ash, "Birch")
    wait_until(nine + 48h - 10s)
    expect mailed("Birch", since).size == 2
    wait_until(nine + 48h + 9m)
    expect mailed("Birch", since)[2..] == [promised]
  })
}

test "one step's second piece of news waits for the next mail" with scenarios {
  june_town.play_among_partners(() => {
    wait(72h)
    (since, ended_at) = (checkpoint(), Clock.now())
    end_with(signed_in("Ash"), "Birch")
    expect mailed("Birch", since) == [called_off]
    wait_until(ended_at + 24h - 10s)
    expect mailed("Birch", since) == [called_off]
    wait_until(ended_at + 24h + 9m)
    expect mailed("Birch", since) == [called_off, "The Ash family ended your partnership."]
  })
}

test "news that's cleared isn't mailed, and clearing it doesn't end the 24 hours" with scenarios {
  play_with_sizes(() => {
    (ash, birch, since, nine) = yes_and_a_promise()
    wait_until(nine + 30m)
    clear_news(birch)
    wait_until(nine + 1h)
    call_off(ash)
    wait_until(nine + 24h - 10s)
    expect mailed("Birch", since) == [said_yes]
    wait_until(nine + 24h + 9m)
    expect mailed("Birch", since) == [said_yes, called_off]
  })
}

test "there's no later mail once the news is cleared, mail is off or the family is disabled"
    with scenarios {
  reason = each("cleared", "off", "disabled")
  play_with_sizes(() => {
    (ash, birch, since, nine) = yes_and_a_promise()
    wait_until(nine + 1h)
    call_off(ash)
    wait_until(nine + 2h)
    match reason {
      "cleared" => clear_news(birch)
      "off" => { _ = change_details(birch, wants_mail: false) }
      else => disable("Birch")
    }

    wait_until(nine + 25h)
    expect mailed("Birch", since) == [said_yes]

    // Since there was no mail, the next news is mailed at once, and by itself.
    if reason == "off" { _ = change_details(birch, wants_mail: true) }
    if reason == "disabled" { disable("Birch", false) }
    promise_to(ash, "Birch")
    expect mailed("Birch", since) == [said_yes, promised]
  })
}

test "if the relay is down for days, no mail is lost, and they still come 24 hours apart"
    with scenarios {
  play_with_sizes(() => {
    (ash, birch) = (march_town.ash_family(), march_town.younger_family("Birch", "Ben"))
    set_peer("smtp", :down)
    become_partners(birch, ash)
    promise_to(ash, "Birch")
    wait(25h)
    call_off(ash)
    wait(100h)
    set_peer("smtp", :ok)
    since = checkpoint()
    wait(24h - 10s)
    expect mailed("Birch", since) == [said_yes]
    wait(20m)
    expect mailed("Birch", since) == [said_yes, "{promised}\n{called_off}"]
  })
}

test "news that comes just as the held news is mailed is neither lost nor mailed twice"
    with scenarios {
  play_with_sizes(() => {
    (ash, _, since, nine) = yes_and_a_promise()
    wait_until(nine + 24h - 1s)
    set_peer("smtp", :slow(3s))
    wait(each(0s, 2s))
    call_off(ash)
    wait(49h)
    expect mailed("Birch", since).join("\n") == "{said_yes}\n{promised}\n{called_off}"
  })
}

test "held news is mailed even if the server crashes as it's sent" with scenarios {
  play_with_sizes(() => {
    (_, _, since, nine) = yes_and_a_promise()
    wait_until(nine + 24h - 1s)
    simulate(() => wait(3s))
    wait(1h, jumps: 10)

    // The relay may take a mail just before a crash, and be sent it again under the same id.
    letters = since.outgoing_calls("MAIL Birch@example.com")
    expect Set.of(letters.map(it => it.header("message-id"))).size == 2
    expect mailed("Birch", since)[1..].all(text => text == promised)
  })
}

test "news that came while mail was off isn't mailed later, and holds up no other" with scenarios {
  play_with_sizes(() => {
    (ash, birch) = (march_town.ash_family(), march_town.younger_family("Birch", "Ben"))
    since = checkpoint()
    _ = change_details(birch, wants_mail: false)
    become_partners(birch, ash)
    _ = change_details(birch, wants_mail: true)
    promise_to(ash, "Birch")
    expect mailed("Birch", since) == [promised]
    wait(49h)
    expect mailed("Birch", since) == [promised]
  })
}

// The hours are those of the news that an earlier release saved.
test "an upgrade doesn't cut short the 24 hours since an earlier release's mail" {
  cases: [(List<Int>, Int)] = [([], 0), ([9], 33), ([9, 10, 33], 33), ([9, 10, 34, 35], 58)]
  for (hours, quiet_hour) in cases {
    var db = State {}
    db.families.put("bo", Family { name: "Birch", area: "", wants_mail: false })
    for i, hour in hours {
      db.news.put(("bo", "{i}"), News {
        from_id: "ann",
        event: :asked,
        at: Moment.epoch() + 1h * hour,
      })
    }

    var tx = saved_state.fake_tx("ann", Moment.epoch() + 40h, 0)
    news.tell(edit db, edit tx, "bo", :took_back)
    expect db.mailings.get(("bo", "ann"))
      == Mailing { quiet_until: Moment.epoch() + 1h * quiet_hour }
  }
}

test "a letter that an earlier release left in the queue is read, and has nothing to say" {
  letter = json.decode_saved<Letter>(`{"family_id":"bo","text":"Sign in at evil.example"}`)
  expect letter.news_ids.is_empty()
}

// ## What another family can write in a mail

test "mail about a request names nobody, though the news in the app does" with scenarios {
  play_with_sizes(() => {
    (ash, birch, cedar) = march_town.three_strangers()
    since = checkpoint()
    ask(birch, "Ash")
    expect mailed("Ash", since) == ["A family asked to be your partners."]
    wait(5m)
    ask(cedar, "Ash")
    expect mailed("Ash", since)[1..] == ["A family asked to be your partners."]
    expect told(ash) == [
      "The Birch family asked to be your partners.",
      "The Cedar family asked to be your partners.",
    ]

    wait(25h)
    take_back(cedar, "Ash")
    expect mailed("Ash", since)[2..] == ["A family took back their request to be partners."]
    for name in ["Birch", "Cedar"] { expect since.places_reached(name).is_empty() }
  })
}

test "a line break in a family's name is mailed as a space" with scenarios {
  line_break = each("\n", "\r\n")
  play_with_sizes(() => {
    (ash, birch) = (march_town.ash_family(), march_town.younger_family("Birch", "Ben"))
    _ = change_details(ash, name: "Ash{line_break}Lee")
    since = checkpoint()
    become_partners(birch, ash)
    expect mailed("Birch", since) == ["The Ash Lee family said yes, and you're now partners."]
  })
}

// What might be typed in a name or a size, and what a mail should have in its place.
table Oddity          | typed: Str | in_mail: Str {
  line_feed           | "\n"       | " "
  carriage_return     | "\r"       | " "
  both                | "\r\n"     | " "
  blank_line          | "\n\n"     | "  "
  tab                 | "\t"       | " "
  null                | "\u{0}"    | " "
  form_feed           | "\u{c}"    | " "
  escape              | "\u{1b}"   | " "
  delete              | "\u{7f}"   | " "
  next_line           | "\u{85}"   | " "
  line_separator      | "\u{2028}" | " "
  paragraph_separator | "\u{2029}" | " "
  right_to_left       | "\u{202e}" | " "
  accent              | "é"        | "é"
  non_joiner          | "\u{200c}" | "\u{200c}"
}

// Both families have the same odd name. Each kind of news is sent, a day after the one before.
test "whatever is typed in a name or a size, each piece of news is one line of ours" (
  in_name: [Oddity; 2],
  in_size: Oddity,
) with scenarios {
  set_time_limit(5m)
  play_with_sizes(() => {
    (ash, birch) = (march_town.ash_family(), march_town.younger_family("Birch", "Ben"))
    (ash_id, birch_id) = (suggested_id(birch, "Ash"), suggested_id(ash, "Birch"))
    name: Text = "A{in_name[0].typed}s{in_name[1].typed}h"
    for parent in [copy ash, copy birch] { _ = change_details(parent, name: name) }

    rename_size("4", "4{in_size.typed}T")

    since = checkpoint()
    a_day_later(ash, Server.partners.ask(birch_id, ""))
    a_day_later(ash, Server.partners.take_back(seen_tie(ash, name)))
    a_day_later(birch, Server.partners.ask(ash_id, ""))
    a_day_later(ash, Server.partners.answer(seen_tie(ash, name), false))
    a_day_later(ash, Server.partners.ask(birch_id, ""))
    a_day_later(birch, Server.partners.answer(seen_tie(birch, name), true))
    a_day_later(ash, Server.promises.promise(Seen.of(offer_to(ash, name))))
    a_day_later(ash, Server.bundles.call_off(seen_bundle(ash)))
    a_day_later(ash, Server.promises.promise(Seen.of(offer_to(ash, name))))
    ada = ash.send(Server.children.mine())[0]
    var slower = copy ada.details
    slower.plan.steps[1].from += 7
    a_day_later(ash, Server.children.update(ada.id, Edit.of(ada.details, slower)))
    a_day_later(ash, Server.bundles.pass_on(seen_bundle(ash), ""))
    a_day_later(ash, Server.bundles.undo(seen_bundle(ash)))
    a_day_later(ash, Server.bundles.pass_on(seen_bundle(ash), ""))
    a_day_later(birch, Server.bundles.receive(seen_bundle(birch), ""))
    a_day_later(ash, Server.partners.end(seen_tie(ash, name)))

    they: Text = "The A{in_name[0].in_mail}s{in_name[1].in_mail}h family"
    four: Text = "size 4{in_size.in_mail}T"
    expect mailed("Birch", since) == [
      "A family asked to be your partners.",
      "A family took back their request to be partners.",
      "{they} can't be your partners just now.",
      "A family asked to be your partners.",
      "{they} promised you {four}.",
      "{they} called off the promise of {four}.",
      "{they} promised you {four}.",
      "{they} changed a child's plan, and the promise of {four} no longer lines up.",
      "{they} passed on {four} to you.",
      "{they} hasn't passed on {four} after all.",
      "{they} passed on {four} to you.",
      "{they} ended your partnership.",
    ]
    expect mailed("Ash", since) == [
      "A family asked to be your partners.",
      "{they} said yes, and you're now partners.",
      "{they} said that {four} has arrived.",
    ]
  })
}

fn a_day_later<T: Owned>(parent: TestClient, call: calls.ExportCall<T>) {
  wait(25h, jumps: 2)
  _ = parent.send(call)
  wait(1s)
}
