// The Birches get news from a partner and from a stranger, while random things happen to them. They
// have to be sent just the mail that a plain model of NOTES.md is, at the times that it is.
import random
import server/scenarios { Checkpoint, TestClient, checkpoint, kill, start, wait }
import ./main { play_with_sizes }
import ./scenes/accounts { disable, signed_in }
import ./scenes/deeds {
  add_child, ask, become_partners, call_off, change_details, clear_news, family, promise_to,
  take_back,
}
import ./scenes/inbox { mailed }
import ./scenes/march_town

// ## The model

data Piece { line: Text, is_waiting: Bool }

// The news that's kept from one sender, and each mail about them so far. Both are oldest first.
data Inbox { kept: List<Piece> = [], mails: List<(Moment, Text)> = [] }

fn Inbox.may_mail_from(self) -> Moment {
  @mails.last().map(mail => mail.0 + 24h) else Moment.epoch()
}

fn Inbox.add(edit self, line: Text, now: Moment, wants_mail: Bool) {
  @kept.push(Piece { line, is_waiting: wants_mail })
  if @kept.size > 30 { _ = @kept.remove(0) }
  if now >= @may_mail_from() { @mail_all(now, wants_mail) }
}

fn Inbox.mail_all(edit self, now: Moment, can_be_mailed: Bool) {
  lines = @kept.filter(it => it.is_waiting).map(it => it.line)
  if can_be_mailed and not lines.is_empty() { @mails.push((now, lines.join("\n"))) }
  for edit piece in @kept { piece.is_waiting = false }
}

// ## The walk

type Sender = partner | stranger

data Walk {
  ash: TestClient,
  birch: TestClient,
  elm: TestClient,
  since: Checkpoint,
  inboxes: Map<Sender, Inbox> = Map.of(Sender.all, sender => (sender, Inbox {})),
  wants_mail: Bool = true,
  is_disabled: Bool = false,
  has_promised: Bool = false,
  has_asked: Bool = false,
}

test "no news goes unmailed, and no two mails about a family come within 24 hours" (seed: u32)
    with scenarios {
  set_time_limit(10m)
  play_with_sizes(() => {
    (ash, birch, elm) =
      (march_town.ash_family(), march_town.younger_family("Birch", "Ben"), family("Elm"))
    _ = add_child(elm, "Eve", "2026-09 4 2027-03")
    become_partners(birch, ash)
    clear_news(birch)
    wait(25h, jumps: 2)
    var walk = Walk { ash, birch, elm, since: checkpoint() }, dice = random.new(seed)
    for _ in 0..40 {
      walk.take_a_step(dice.below(20), Sender.all[dice.below(2)])
      wait(1s)
    }

    for _ in 0..3 { walk.pass_time() }
    for sender in Sender.all { walk.compare(sender) }
  })
}

fn Walk.take_a_step(edit self, roll: Int, sender: Sender) {
  if roll < 6 { return @pass_time() }
  if @is_disabled { return @set_disabled(false) }
  match roll {
    6 => {
      clear_news(@birch)
      for who in Sender.all { @inboxes[who].kept.clear() }
    }
    7 => @set_mail(false)
    8 | 9 => @set_mail(true)
    10 => @set_disabled(true)
    11 => {
      kill()
      start([])
    }
    12 => for _ in 0..33 { @send_news(sender) }
    else => @send_news(sender)
  }
}

// No number of these in a walk adds up to whole days, so no step comes just as a mail is due.
fn Walk.pass_time(edit self) {
  (earlier, end) = (Clock.now(), Clock.now() + 11h + 30m)
  for sender in Sender.all.sorted_by(it => @inboxes[it].may_mail_from()) {
    due = @inboxes[sender].may_mail_from()
    if not (earlier < due <= end) { continue }
    @inboxes[sender].mail_all(due, @wants_mail and not @is_disabled)

    // A long wait moves the clock in jumps, which would make the mail late.
    wait(max(0s, due - Clock.now()), jumps: 4)
    wait(5s)
  }

  wait(end - Clock.now(), jumps: 4)
}

fn Walk.send_news(edit self, sender: Sender) {
  now = Clock.now()
  line = if sender is :partner { @promise_or_call_off() } else { @ask_or_take_back() }
  @inboxes[sender].add(line, now, @wants_mail)
}

fn Walk.promise_or_call_off(edit self) -> Text {
  @has_promised = not @has_promised
  if @has_promised {
    promise_to(@ash, "Birch")
    return "The Ash family promised you size 4."
  }

  call_off(@ash)
  "The Ash family called off the promise of size 4."
}

fn Walk.ask_or_take_back(edit self) -> Text {
  @has_asked = not @has_asked
  if @has_asked {
    ask(@elm, "Birch")
    return "A family asked to be your partners."
  }

  take_back(@elm, "Birch")
  "A family took back their request to be partners."
}

fn Walk.set_mail(edit self, wants_mail: Bool) {
  _ = change_details(@birch, wants_mail: wants_mail)
  @wants_mail = wants_mail
}

fn Walk.set_disabled(edit self, is_disabled: Bool) {
  disable("Birch", is_disabled)
  @is_disabled = is_disabled
  if not is_disabled { @birch = signed_in("Birch") }
}

fn Walk.compare(self, sender: Sender) {
  (texts, letters) = (mailed("Birch", @since), @since.outgoing_calls("MAIL Birch@example.com"))
  var sent = List<(Moment, Text)>()
  for i, text in texts {
    if text.starts_with("The Ash family") != (sender is :partner) { continue }
    sent.push((Clock.now() - Duration.from_ms(scenarios.now() - letters[i].at), text))
  }

  expected = @inboxes[sender].mails
  expect sent.map(mail => mail.1) == expected.map(mail => mail.1)
  for i, mail in sent {
    expect expected[i].0 <= mail.0 <= expected[i].0 + 10m
    if i > 0 { expect mail.0 - sent[i - 1].0 >= 24h }
  }
}
