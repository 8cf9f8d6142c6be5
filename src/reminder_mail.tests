import tasks
import server/scenarios { Checkpoint, checkpoint, kill, set_peer, start, wait }
import ./scenes/accounts { disable, signed_in }
import ./scenes/deeds {
  add_child, block, change_details, family, pass_on, promise_to, receive, rename_size, replan,
}
import ./scenes/inbox { mailed, mailed_reminders }
import ./scenes/june_town
import ./scenes/june_town {
  could_use, has_it_arrived, needed_now, nothing_coming, out_of_line, plan_ends, ready, reminded,
  wait_for_date, with_a_match,
}

// The reminder mail of the Ashes, the Birches and the Cedars, with "" for none.
fn town_mail(since: Checkpoint) -> List<Text> {
  ["Ash", "Birch", "Cedar"].map(name => mailed_reminders(name, since).join("\nand again: "))
}

// Waits for a month's mail. There mustn't be any from now until 09:00 on the first.
fn mail_in(month: Str) -> List<Text> {
  since = checkpoint()
  wait_for_date("{month}-01 08:59")
  wait(40s)
  expect town_mail(since) == ["", "", ""]
  wait_for_date("{month}-01 09:59")
  town_mail(since)
}

test "if nobody opens the app, each month's mail says how things stand" with scenarios {
  june_town.play_among_partners(() => {
    for month in ["2027-04", "2027-05"] { expect mail_in(month) == ["", "", ""] }
    for month in ["2027-06", "2027-07", "2027-08"] {
      expect mail_in(month) == [ready, "", nothing_coming]
    }

    expect mail_in("2027-09") == [ready, needed_now, nothing_coming]
    expect mail_in("2027-10") == [ready, needed_now, ""]
    wait_for_date("2028-05-02 12:00")
    wait(1m)
    expect mail_in("2028-06") == [out_of_line, out_of_line, ""]
  })
}

test "a size that isn't promised is mailed about for three months" with scenarios {
  june_town.play_among_partners(is_promised: false, () => {
    for month in ["2027-06", "2027-07", "2027-08"] {
      expect mail_in(month) == [could_use, with_a_match, with_a_match]
    }

    expect mail_in("2027-09") == ["", with_a_match, with_a_match]
  })
}

test "reminder mail starts no 24 hours, and a change brings no second one" with scenarios {
  june_town.play_among_partners(is_promised: false, () => {
    expect mail_in("2027-06") == [could_use, with_a_match, with_a_match]
    wait_for_date("2027-06-01 12:00")
    since = checkpoint()
    promise_to(signed_in("Ash"), "Birch")
    expect mailed("Birch", since) == ["The Ash family promised you size 4."]
    expect mail_in("2027-07") == [ready, "", nothing_coming]
  })
}

test "reminder mail doesn't wait for the 24 hours after news" with scenarios {
  june_town.play_among_partners(() => {
    wait_for_date("2027-06-30 23:00")
    pass_on(signed_in("Ash"))
    expect mail_in("2027-07")[1] == has_it_arrived
  })
}

test "a bundle is asked about until it arrives or its receiver blocks the giver" with scenarios {
  deed = each("nothing", "arrives", "blocks", "is blocked")
  june_town.play_among_partners(() => {
    wait_for_date("2027-06-20 12:00")
    pass_on(signed_in("Ash"))
    wait(1m)
    expect mail_in("2027-07")[..2] == ["", has_it_arrived]
    wait_for_date("2027-07-05 12:00")
    if deed == "arrives" { receive(signed_in("Birch")) }
    if deed == "blocks" { block(signed_in("Birch"), "Ash") }
    if deed == "is blocked" { block(signed_in("Ash"), "Birch") }
    line = if deed is "arrives" | "blocks" { "" } else { has_it_arrived }
    expect reminded("Birch").join("\n") == line
    for month in ["2027-08", "2027-09"] { expect mail_in(month)[..2] == ["", line] }
    expect mail_in("2027-10")[..2] == ["", ""]
  })
}

test "a promise that has slipped counts as nothing coming" with scenarios {
  june_town.play_among_partners(() => {
    wait_for_date("2027-04-10 12:00")
    replan(signed_in("Birch"), "2027-05 4 2028-09")
    both: Text = "{out_of_line}\nNothing is coming in size 4, needed from May 2027."
    expect mail_in("2027-05") == [out_of_line, both, ""]
    expect mail_in("2027-06")[..2] == [out_of_line, out_of_line]
  })
}

test "there's no mail in the month that this first runs, even before 09:00 on the first"
    with scenarios {
  june_town.play_among_partners(() => {
    (dale, since) = (family("Dale"), checkpoint())
    _ = add_child(dale, "Dee", "2027-01 2 2027-04")
    expect reminded("Dale").size == 1
    kill()
    scenarios.move_clock(0s - 2h)
    start([])
    wait_for_date("2027-04-01 08:59")
    expect mailed_reminders("Dale", since).is_empty()
    wait_for_date("2027-04-01 09:59")
    expect mailed_reminders("Dale", since)
      == ["A plan ends with size 2 in Apr 2027. Add the next size."]
  })
}

test "a family that has mail off or is disabled on the first gets none that month" with scenarios {
  is_disabled = each(false, true)
  june_town.play_among_partners(() => {
    wait_for_date("2027-05-31 12:00")
    if is_disabled {
      disable("Ash")
    } else {
      _ = change_details(signed_in("Ash"), wants_mail: false)
    }

    expect mail_in("2027-06")[0] == ""
    if not is_disabled { expect reminded("Ash") == [ready] }
    since = checkpoint()
    wait_for_date("2027-06-02 12:00")
    if is_disabled {
      disable("Ash", false)
    } else {
      _ = change_details(signed_in("Ash"), wants_mail: true)
    }

    expect reminded("Ash") == [ready]
    expect mail_in("2027-07")[0] == ready
    expect mailed_reminders("Ash", since).size == 1
  })
}

test "the mail names no family or child, and keeps a size on one line" with scenarios {
  june_town.play_among_partners(() => {
    rename_size("4", "4\r\nT\u{2028}all")
    wait_for_date("2027-08-02 12:00")
    since = checkpoint()
    expect mail_in("2027-09")[1] == "Size 4 T all is needed now, and hasn't been passed on."
    for name in ["Ada", "Ben", "Ash family", "Birch family"] {
      expect since.places_reached(name).is_empty()
    }
  })
}

test "a server that was off sends this month's mail once, and makes up no other" with scenarios {
  june_town.play_among_partners(() => {
    wait_for_date("2027-05-31 12:00")
    since = checkpoint()
    kill()
    wait_for_date("2027-07-03 12:00")
    start([])
    wait_for_date("2027-07-03 12:59")
    expect town_mail(since) == [ready, "", nothing_coming]
    for date in ["2027-07-03 13:30", "2027-07-20 09:00", "2027-08-01 08:00"] {
      wait_for_date(date)
      kill()
      start([])
    }

    expect town_mail(since) == [ready, "", nothing_coming]
    expect mail_in("2027-08") == [ready, "", nothing_coming]
  })
}

// ## When things fail

// The relay is down from 31 May until noon on this day.
fn with_relay_down(until: Str, meanwhile: fn()) -> List<Text> {
  wait_for_date("2027-05-31 12:00")
  set_peer("smtp", :down)
  wait_for_date("2027-06-01 10:00")
  wait(1m)
  meanwhile()
  wait_for_date("{until} 12:00")
  set_peer("smtp", :ok)
  since = checkpoint()
  wait(59m)
  town_mail(since)
}

test "mail that has waited for the relay says what's true when it goes" with scenarios {
  june_town.play_among_partners(() => {
    sent = with_relay_down("2027-06-03", () => {
      wait_for_date("2027-06-02 12:00")
      pass_on(signed_in("Ash"))
    })

    expect sent == ["", "", nothing_coming]

    // The Ashes' turn has gone, though they have a reminder again.
    _ = add_child(signed_in("Ash"), "Al", "2027-09 4 2028-09")
    expect mail_in("2027-07") == [nothing_coming, has_it_arrived, nothing_coming]
  })
}

test "a family doesn't miss its mail by having nothing to be sent for part of an outage"
    with scenarios {
  reason = each("no reminders", "off", "disabled")
  june_town.play_among_partners(() => {
    sent = with_relay_down(
      "2027-06-03",
      () => for is_over in [false, true] {
        match reason {
          "no reminders" => replan(
            signed_in("Cedar"),
            if is_over { "2027-08 4 2028-09" } else { "2028-09 4 2029-09" },
          )
          "off" => { _ = change_details(signed_in("Cedar"), wants_mail: is_over) }
          else => disable("Cedar", not is_over)
        }

        wait(12h)
      },
    )

    expect sent[2]
      == nothing_coming.replace("Sep", if reason == "no reminders" { "Aug" } else { "Sep" })
  })
}

test "an outage brings no mail to a family that had it off, on the first or when it's over"
    with scenarios {
  june_town.play_among_partners(() => {
    _ = change_details(signed_in("Ash"), wants_mail: false)
    sent = with_relay_down("2027-06-03", () => {
      _ = change_details(signed_in("Ash"), wants_mail: true)
      _ = change_details(signed_in("Cedar"), wants_mail: false)
    })

    expect sent == ["", "", ""]
    _ = change_details(signed_in("Cedar"), wants_mail: true)
    expect mail_in("2027-07") == [ready, "", nothing_coming]
  })
}

test "an outage of weeks loses no mail, and a month that has ended isn't made up" with scenarios {
  until = each("2027-06-30", "2027-07-02")
  june_town.play_among_partners(() => {
    expect with_relay_down(until, () => {}) == [ready, "", nothing_coming]
  })
}

test "a mail that the relay refuses is tried again" with scenarios {
  june_town.play_among_partners(() => {
    sent = with_relay_down("2027-06-10", () => set_peer("smtp", :status(550)))
    expect sent == [ready, "", nothing_coming]
  })
}

// The usual fake relay takes a mail at once, however slow it's set to be, so this plays one by
// hand.
test "a mail that stops being true while the relay dawdles is broken off and written again"
    with scenarios {
  stays_true = each(true, false)
  june_town.play_among_partners(is_promised: false, () => {
    for name in ["Birch", "Cedar"] { _ = change_details(signed_in(name), wants_mail: false) }
    wait_for_date("2027-06-01 08:59")
    scenarios.listen_at("relay", 2525)
    start(["SMTP=127.0.0.1:2525"])
    wait(65s)
    if not stays_true { promise_to(signed_in("Ash"), "Birch") }
    for reply in ["220 hello", "250 hello", "250 sender", "250 recipient"] {
      _ = scenarios.write_bytes("relay", "{reply}\r\n", 1s)
    }

    data = scenarios.write_bytes("relay", "354 go on\r\n", 1s).bytes()
    expect data.ends_with("\r\n.\r\n") == stays_true
    if stays_true { return }
    since = checkpoint()
    start(["SMTP={scenarios.mail_relay_address("smtp")}"])
    wait(50m)
    expect town_mail(since) == [ready, "", ""]
  })
}

test "each family gets one mail, whatever fails as the round is made" with scenarios {
  set_time_limit(10m)
  june_town.play_among_partners(is_promised: false, () => {
    wait_for_date("2027-06-01 08:59")
    since = checkpoint()
    wait(59s)
    simulate(() => wait(3s))
    wait(59m, jumps: 10)

    // The relay may take a mail just before a crash, and be sent it again under the same id.
    for (name, line) in [("Ash", could_use), ("Birch", with_a_match), ("Cedar", with_a_match)] {
      letters = since.outgoing_calls("MAIL {name}@example.com")
      expect Set.of(letters.map(it => it.header("message-id"))).size == 1
      expect mailed_reminders(name, since).all(text => text == line)
    }
  })
}

test "no two families or months share a message id" with scenarios {
  june_town.play_among_partners(() => {
    wait_for_date("2027-05-01 12:00")  // The promise's own mail has gone by then.
    since = checkpoint()
    for month in ["2027-06", "2027-07"] { _ = mail_in(month) }
    expect Set.of(since.outgoing_calls("MAIL").map(it => it.header("message-id"))).size == 4
  })
}

test "families that act as the round is made each get one mail, from before or after"
    with scenarios {
  june_town.play_among_partners(is_promised: false, () => {
    wait_for_date("2027-06-01 08:59")
    (ash, cedar, since) = (signed_in("Ash"), signed_in("Cedar"), checkpoint())
    wait_for_date("2027-06-01 09:00")
    simulate(only: [], () => {
      _ = tasks.map_index(2, i => if i == 0 {
        promise_to(ash, "Birch")
      } else {
        _ = change_details(cedar, wants_mail: true)
      })
    })

    wait(59m, jumps: 10)
    sent = town_mail(since)
    expect [could_use, ready].has(sent[0]) and [with_a_match, ""].has(sent[1])
    expect [with_a_match, nothing_coming].has(sent[2])
  })
}

// slow/monthly_mail.py has the built server do this, while a parent uses it.
test "each of 2,000 families has its one mail within the hour" with scenarios {
  set_time_limit(10m)
  has_outage = each(false, true)
  june_town.play_among_partners(() => {
    for number in 0..2000 {
      if number % 100 == 0 { wait(2h, jumps: 1) }  // Only so many may join at once.
      _ = add_child(family("f{number}"), "Kim", "2027-01 2 2027-07")
    }

    wait_for_date("2027-04-01 08:59")
    if has_outage {
      set_peer("smtp", :down)
      wait(6h)
    }

    since = checkpoint()
    set_peer("smtp", :slow(2s))
    wait(59m, jumps: 1000)
    letters = since.outgoing_calls("MAIL")
    expect letters.size == 2000 and Set.of(letters.map(it => it.header("to"))).size == 2000
    expect letters.all(it => it.body.starts_with(plan_ends))
  })
}
