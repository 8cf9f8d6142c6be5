// Tells a family what other families have done, so that nothing changes behind their back.
import server/backend { Tx, User }
import ./access
import ./news_mail
import ./old_data
import ./rows { Event, Mailing, News }
import ./state { State }

pub type Topic = partners | bundles

// `is_blocked` says whether the user blocks them, and never the other way round.
pub data Sender { id: Text, name: Text, is_blocked: Bool }

pub data Headline { key id: Text, text: Text, topic: Topic, at: Moment, sender: Sender }

// This is for each sender, so that one family's news can't push out another's.
const most_kept = 30

// Newest first.
export query list(user: User, db: State) -> List<Headline> {
  // Each headline puts into words a piece of news that was sent to the user.
  claim if succeeds {
    every it in result {
      db.news.row((user.id, it.id)) is some(saved)
        and it.text == in_words(db, user.id, saved)
        and it.sender.name == access.family_name(db, user.id, saved.from_id)
    }
  }

  access.own_news(db, user).reversed().map(((key, news)) => {
    sender = Sender {
      id: news.from_id,
      name: access.family_name(db, user.id, news.from_id),
      is_blocked: db.blocks.has((user.id, news.from_id)),
    }

    Headline {
      id: key.1,
      text: in_words(db, user.id, news),
      topic: topic_of(news.event),
      at: news.at,
      sender,
    }
  })
}

// Clears the news up to the newest that the user was shown. Any that has come since then stays.
export mutation clear(user: User, edit db: State, newest_id: Text) {
  for (key, _) in access.own_news(db, user) {
    if key.1 <= newest_id { db.news.remove(key) }
  }
}

// Tells a family of something that the user has done in this change, unless they block the user.
pub fn tell(edit db: State, edit tx: Tx, family_id: Str, event: Event) {
  key: (Text, Text) = (family_id, tx.user_id)
  if db.blocks.has(key) { return }
  kept = db.news.all().under(family_id).to_list().filter(((_, it)) => it.from_id == key.1)

  // A sender's first news starts a mailing, even if mail is off.
  if not db.mailings.has(key) {
    var mailing = Mailing { quiet_until: Moment.epoch() }

    // Old data: only an earlier release can have left news with no mailing.
    if not kept.is_empty() { mailing = old_data.mailing_after(kept.map(((_, it)) => it)) }
    db.mailings.insert(key, mailing)
  }

  if kept.size >= most_kept { db.news.remove(kept[0].0) }
  id = tx.new_id()
  db.news.insert((family_id, id), News { from_id: tx.user_id, event, at: tx.now })
  if db.family(family_id).wants_mail { news_mail.add(edit db, edit tx, family_id, id) }
}

// The news that other families have sent is as it was.
pub spec fn spares_other_senders(before: State, after: State, sender_id: Str) -> Bool {
  every key: (Text, Text) {
    if before.news.row(key) is some(news) and news.from_id != sender_id {
      after.news.row(key) == news
    }
  }
}

pub fn in_words(db: State, reader_id: Str, news: News) -> Text {
  deed: Text = match news.event {
    :asked => "asked to be your partners"
    :took_back => "took back their request to be partners"
    :accepted => "said yes, and you're now partners"
    :declined => "can't be your partners just now"
    :ended => "ended your partnership"
    :promised(size) => "promised you size {size}"
    :called_off(size) => "called off the promise of size {size}"
    :slipped(size) => "changed a child's plan, and the promise of size {size} no longer lines up"
    :passed_on(size) => "passed on size {size} to you"
    :not_passed_on(size) => "hasn't passed on size {size} after all"
    :arrived(size) => "said that size {size} has arrived"
  }

  "The {access.family_name(db, reader_id, news.from_id)} family {deed}."
}

table topic_of(event: Event) -> Topic {
  :asked or :took_back or :accepted or :declined or :ended => :partners
  _ => :bundles
}
