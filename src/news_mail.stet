// Sends news by email, since a parent may not open the app for months at a time. A family gets at
// most one mail in 24 hours about each sender, and what comes meanwhile waits for the next.
import json { Json }
import server/backend { Tx }
import server/jobs
import server/mail
import ./family_mail
import ./mail_settings { Mailer }
import ./news
import ./rows { Mailing, News }
import ./state { State, database }

// A mail that's in the queue. Its words are worked out as it's sent.
data Letter { family_id: Text, sender_id: Text = "", news_ids: List<Text> = [] }

// Old data: a release that didn't hold news queued each letter as a `family_id` and the finished
// `text`. Reading one drops that text, and the defaults above leave it no news, so it isn't sent.
Letter is Json {
  is_saved = true
  removed = ["text"]
}

data Letters {}

Letters is jobs.Queue {
  name = "news"
  Value = Letter
}

// ## When to mail

// Mails a piece of the user's news, at once or when the 24 hours end.
pub fn add(edit db: State, edit tx: Tx, family_id: Str, news_id: Str) {
  key: (Text, Text) = (family_id, tx.user_id)
  var mailing = db.mailings.get(key) else panic("`news.tell` has started it")
  mailing.unmailed.retain(id => db.news.has((family_id, id)))
  mailing.unmailed.push(news_id)
  db.mailings.put(key, mailing)
  queue_if_due(edit db, edit tx, key)
}

// This also empties a letter that's in the queue.
pub fn drop_unmailed(edit db: State, key: (Text, Text)) {
  _ = db.mailings.update(key, mailing => mailing.unmailed.clear())
}

// Runs until the server stops.
pub fn queue_held() {
  jobs.when_due(database, db => db.mailings.times(it => it.due), queue_if_due)
}

// There's one letter at a time, so that they can't pile up while the relay is down.
fn queue_if_due(edit db: State, edit tx: Tx, key: (Text, Text)) {
  mailing = db.mailings.get(key) else panic("a mailing is never removed")
  if mailing.is_sending or tx.now < mailing.quiet_until { return }
  letter = Letter { family_id: key.0, sender_id: key.1, news_ids: mailing.unmailed }
  Letters {}.add(edit tx, key.0, letter)
  db.mailings.put(key, Mailing { ..mailing, is_sending: true })
}

// The 24 hours start when the relay has taken the mail, which may be long after it was queued.
fn finish(edit db: State, edit tx: Tx, letter: Letter, was_sent: Bool) {
  // Only a mail starts the 24 hours, and the news that wasn't in this letter is still to go.
  spec key = (letter.family_id, letter.sender_id)
  claim if (old db).mailings.row(key) is some(earlier) {
    db.mailings.row(key) is some(later)
      and later.quiet_until == if was_sent { tx.now + 24h } else { earlier.quiet_until }
      and every id in earlier.unmailed { later.unmailed.has(id) != letter.news_ids.has(id) }
  }

  // Old data: a letter with no sender has no mailing to update.
  _ = db.mailings.update((letter.family_id, letter.sender_id), mailing => {
    mailing.unmailed.retain(id => not letter.news_ids.has(id))
    mailing.is_sending = false
    if was_sent { mailing.quiet_until = tx.now + 24h }
  })
}

// ## What to say

// This leaves out the news that has been removed or dropped since the letter was queued.
fn lines_of(db: State, letter: Letter) -> List<Text> {
  if not db.family(letter.family_id).wants_mail { return [] }

  // Old data: a letter with no sender has no mailing.
  mailing = db.mailings.get((letter.family_id, letter.sender_id)) else return []
  ids = letter.news_ids.filter(id => mailing.unmailed.has(id))
  ids.filter_map(id => line_for(db, letter.family_id, try db.news.get((letter.family_id, id))))
}

// A stranger chooses their own name, so mail about a request leaves it out.
fn line_for(db: State, family_id: Str, piece: News) -> Text {
  match piece.event {
    :asked => "A family asked to be your partners."
    :took_back => "A family took back their request to be partners."
    else => news.in_words(db, family_id, piece)
  }
}

// ## Sending

// Runs until the server stops. `account_mail.send_links` logs what's wrong with the settings.
pub fn send_queued() {
  (mailer, site_url) = mail_settings.mailer_and_site_url() catch _ { return }

  // Giving a letter up would lose its news, and hold up all that's behind it.
  options = jobs.Options { give_up: :not_ever }
  Letters {}.run(database, :one_peer, job => send(mailer, site_url, job), finish, options: options)
}

// Returns false if there's nothing to send, or nobody to send it to.
fn send(mailer: Mailer, site_url: Href, job: jobs.Job<Letter>) -> Bool {
  member = database.members().get(job.value.family_id) else return false
  lines = lines_of(database.state(), job.value)
  if member.disabled or lines.is_empty() { return false }
  subject = "News about your hand-me-downs"
  message = family_mail.compose(mailer, site_url, member.name, subject, lines) else return false

  // A later try may leave lines out but never adds one, so a mailbox may drop it as a repeat.
  with mail.Transport = mailer.relay {
    jobs.require_sent(mail.try_send(job.idempotency_key, message))
  }

  true
}
