// The form that every mail to a family has.
import smtp
import unicode
import ./mail_settings { Mailer }

// This is none if `email` isn't an address that mail can go to.
pub fn compose(
  mailer: Mailer,
  site_url: Href,
  email: Str,
  subject: Str,
  lines: [Text],
) -> smtp.Mail? {
  body = lines.map(line => on_one_line(line)).join("\n")
  smtp.Mail {
    sender: smtp.Mailbox { name: "Hand-Me-Down Partners", address: mailer.sender },
    to: [smtp.Mailbox { name: "", address: try smtp.Address.parse_international(email) }],
    subject,
    text: "{body}\n\nSee it at {site_url}\n\nYou can turn these emails off under your account.\n",
  }
}

// Each line break or other control character becomes a space.
fn on_one_line(text: Str) -> Text {
  unicode.split_where(text.replace("\r\n", "\n"), c => c.is_unsafe_to_print()).join(" ")
}
