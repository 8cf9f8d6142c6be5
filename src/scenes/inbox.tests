// The mail that someone has been sent since a checkpoint.
import server/scenarios { Checkpoint, OutgoingCall, becomes_true, last_as_reply, wait }

// Returns the code in the newest mail to them, which starts with that or with a link that ends in
// it.
pub fn mailed_code(name: Str, since: Checkpoint) -> Text {
  expect becomes_true(20s, () => not mail_to(name, since).is_empty())
  line = copy last_as_reply(mail_to(name, since)).body.lines()[0]
  Text(line.cut('#').1 else line)
}

// A code to join goes to the address in lower case, and an invitation to it as it was typed.
fn mail_to(name: Str, since: Checkpoint) -> List<OutgoingCall> {
  start: Text = "mail {name.lower_ascii()}@example.com"
  since.outgoing_calls("MAIL ").filter(letter => letter.text.lower_ascii().starts_with(start))
}

const footer =
  "\n\nSee it at https://app.example\n\nYou can turn these emails off under your account.\n"

// What each mail to this family has said, oldest first, without the footer that they all have.
pub fn mailed(name: Str, since: Checkpoint) -> List<Text> {
  wait(5s)
  since.outgoing_calls("MAIL {name}@example.com").map(letter => {
    Text(
      letter.body.replace("\r\n", "\n").strip_suffix(footer) else panic("no footer: {letter.body}")
    )
  })
}

// What each reminder mail to this family has said, oldest first.
pub fn mailed_reminders(name: Str, since: Checkpoint) -> List<Text> {
  (texts, letters) = (mailed(name, since), since.outgoing_calls("MAIL {name}@example.com"))
  var found = List<Text>()
  for i, text in texts {
    if letters[i].header("subject") == "Your hand-me-downs this month" { found.push(text) }
  }

  found
}
