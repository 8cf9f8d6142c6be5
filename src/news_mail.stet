// Sends news by email, since a parent may not open the app for months at a time.
import json { Json }
import smtp
import unicode
import server/backend { Tx }
import server/jobs
import server/mail
import ./mail_settings { Mailer }
import ./news
import ./rows { News }
import ./state { State, database }

data Letter { family_id: Text, text: Text }
Letter is Json { is_saved = true }

data Letters {}

Letters is jobs.Queue {
  name = "news"
  Value = Letter
}

// The letter is saved with the change that caused it, so a crash can't lose it.
pub fn queue(edit tx: Tx, family_id: Str, text: Str) {
  Letters {}.add(edit tx, family_id, Letter { family_id, text })
}

// A stranger chooses their own name, so mail about a request leaves it out.
pub fn line_for(db: State, piece: News) -> Text {
  match piece.event {
    :asked => "A family asked to be your partners."
    :took_back => "A family took back their request to be partners."
    else => on_one_line(news.in_words(db, piece))
  }
}

// Each line break or other control character becomes a space.
fn on_one_line(text: Str) -> Text {
  unicode.split_where(text.replace("\r\n", "\n"), c => c.is_unsafe_to_print()).join(" ")
}

// Runs until the server stops. `account_mail.send_links` logs what's wrong with the settings.
pub fn send_queued() {
  (mailer, site_url) = (mail_settings.mailer(), mail_settings.site_url()) catch _ { return }
  Letters {}.run_calls(database, :one_peer, job => send(mailer, site_url, job))
}

fn send(mailer: Mailer, site_url: Href, job: jobs.Job<Letter>) {
  member = database.members().get(job.value.family_id) else return
  if member.disabled { return }
  address = smtp.Address.parse_international(member.name) else return
  message = smtp.Mail {
    sender: smtp.Mailbox { name: "Hand-Me-Down Partners", address: mailer.sender },
    to: [smtp.Mailbox { name: "", address }],
    subject: "News about your hand-me-downs",
    text: "{job.value.text}\n\nSee it at {site_url}\n\nYou can turn these emails off under your account.\n",
  }

  with mail.Transport = mailer.relay {
    jobs.require_sent(mail.try_send(job.idempotency_key, message))
  }
}
