// Sends news by email, since a parent may not open the app for months at a time.
import json { Json }
import smtp
import server/backend { Tx }
import server/jobs
import server/mail
import ./mail_settings { Mailer }
import ./state { database }

data Letter { family_id: Text, text: Text }
Letter is Json { is_saved = true }

data Letters {}

Letters is jobs.Queue {
  name = "news"
  Value = Letter
}

// The letter is saved with the change that caused it, so a crash can't lose it.
pub fn queue(edit tx: Tx, family_id: Str, text: Str) {
  Letters {}.add(edit tx, family_id, Letter { family_id, text })
}

// Runs until the server stops. `account_mail.send_links` logs what's wrong with the settings.
pub fn send_queued() {
  (mailer, site_url) = (mail_settings.mailer(), mail_settings.site_url()) catch _ { return }
  Letters {}.run_calls(database, :one_peer, job => send(mailer, site_url, job))
}

fn send(mailer: Mailer, site_url: Href, job: jobs.Job<Letter>) {
  member = database.members().get(job.value.family_id) else return
  if member.disabled { return }
  address = smtp.Address.parse_international(member.name) else return
  message = smtp.Mail {
    sender: smtp.Mailbox { name: "Hand-Me-Down Partners", address: mailer.sender },
    to: [smtp.Mailbox { name: "", address }],
    subject: "News about your hand-me-downs",
    text: "{job.value.text}\n\nSee it at {site_url}\n\nYou can turn these emails off under your account.\n",
  }

  with mail.Transport = mailer.relay {
    jobs.require_sent(mail.try_send(job.idempotency_key, message))
  }
}
