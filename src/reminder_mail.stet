// Mails each family its reminders on the first of the month. A round goes through the families
// once, and queues a letter for each that has some. What a letter says is worked out as it's sent.
import json { Json }
import server/backend { Tx }
import server/jobs
import server/mail
import server/rules
import ../share/calendar
import ../share/calendar { Month }
import ./family_mail
import ./mail_settings { Mailer }
import ./reminders
import ./rows { Round }
import ./state { State, database }

data Letter { family_id: Text, month: Month }

Letter is Json { is_saved = true }

data Letters {}

Letters is jobs.Queue {
  name = "reminders"
  Value = Letter
}

// ## Whom to mail

// Runs until the server stops. The first round is in the month after this first runs.
pub fn run_rounds() {
  database.change(rules.no_caller(), (db, tx) => schedule(edit db, calendar.month_at(tx.now) + 1))
  jobs.when_due(database, db => db.rounds.times(it => it.due), take_next_family)
}

fn schedule(edit db: State, month: Month) {
  if db.rounds.has(month) { return }
  db.rounds.insert(month, Round { due: calendar.start_of(month) + 9h })
}

// Each step takes one family, since every other change waits for it.
fn take_next_family(edit db: State, edit tx: Tx, month: Month) {
  // A letter moves the round past its family, and no round goes back, so none is queued twice.
  spec last_id = (old db).rounds.row(month)?.last_id else ""
  claim queue.calls.size <= 1
  claim before queue(_, letter) { letter.month == month and letter.family_id > last_id }
  claim after queue(_, letter) returned _ { db.rounds.row(month)?.last_id == letter.family_id }

  // No family's turn is skipped, unless the month has ended.
  claim if calendar.month_at(tx.now) <= month and db.rounds.row(month) is some(later) {
    every id: Text {
      if db.families.row(id) is not none and id > last_id {
        id >= later.last_id and later.due is not none
      }
    }
  }

  round = db.rounds.get(month) else panic("a round is never removed")
  due = round.due else panic("a round that's over isn't due")
  next_id = db.families.all().after(round.last_id).limit(1).keys().pop()
  if next_id is some(family_id) and calendar.month_at(tx.now) <= month {
    if is_wanted(db, family_id) and not reminders.for_family(db, family_id, month).is_empty() {
      queue(edit tx, Letter { family_id, month })
    }

    db.rounds.put(month, Round { last_id: family_id, due: due + 1ms })
  } else {
    db.rounds.put(month, Round { ..round, due: none })
    schedule(edit db, month + 1)
  }
}

fn queue(edit tx: Tx, letter: Letter) { Letters {}.add(edit tx, letter.family_id, letter) }

fn is_wanted(db: State, family_id: Str) -> Bool {
  db.family(family_id).wants_mail and not db.is_disabled(family_id)
}

// ## Sending

// Runs until the server stops. `account_mail.send_links` logs what's wrong with the settings.
pub fn send_queued() {
  (mailer, site_url) = mail_settings.mailer_and_site_url() catch _ { return }

  // A letter is tried until it goes or its month ends.
  options = jobs.Options { give_up: :not_ever }
  Letters {}.run_calls(
    database,
    :one_peer,
    job => send(mailer, site_url, job.value),
    options: options,
  )
}

fn send(mailer: Mailer, site_url: Href, letter: Letter) {
  if calendar.month_at(Clock.now()) > letter.month { return }
  member = database.members().get(letter.family_id) else return
  lines = lines_now(letter)
  subject = "Your hand-me-downs this month"
  message = family_mail.compose(mailer, site_url, member.name, subject, lines) else return

  // A family's mail for a month has one message id, even if a restored backup queues it again.
  key = "reminders/{letter.month}/{letter.family_id}"

  // What counts is how things stand when the relay is ready to take the mail. So even an empty
  // letter is only dropped then, since the family may have reminders again before an outage ends.
  // Unless this confirms it, the relay discards the mail.
  var is_dropped = false
  verdict = mail.try_send_smtp_if(mailer.relay, key, message, confirm: () => {
    latest = lines_now(letter)
    is_dropped = latest.is_empty()
    not is_dropped and latest == lines
  })

  if not is_dropped { jobs.require_sent(verdict) }
}

fn lines_now(letter: Letter) -> List<Text> {
  (db, today) = (database.state(), calendar.month_at(Clock.now()))
  if today > letter.month or not is_wanted(db, letter.family_id) { return [] }
  reminders.for_family(db, letter.family_id, today).map(it => reminders.explain(db, it, today).0)
}
