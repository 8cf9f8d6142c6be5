// The rows that the server saves. A form shows the message that follows each `where`.
import server/store
import ../share/calendar { Month }
import ../share/plans { Wear, Wears }

pub type UserName = Text
  where not it.is_blank() and it.char_count() <= 100, "Enter a name of up to 100 characters."

// ## Sizes

pub type SizeLabel = Text
  where not it.is_blank() and it.char_count() <= 12, "Name the size in up to 12 characters."

pub type SizeHint = Text where it.char_count() <= 60, "Keep the hint to 60 characters."

// Smaller sizes have lower positions.
pub data ClothingSize { label: SizeLabel, hint: SizeHint, position: Int }

// ## Families

pub type Name = Text
  where not it.is_blank() and it.char_count() <= 40, "Enter a name of up to 40 characters."

pub type Area = Text where it.char_count() <= 60, "Keep the neighborhood to 60 characters."

pub type Contact = Text
  where not it.is_blank() and it.char_count() <= 300,
    "Say how to reach you, in up to 300 characters."

// A family has the same id as its account.
pub data Family { name: Name, area: Area, wants_mail: Bool = true }

// ## Children

pub type Taste = Text where it.char_count() <= 140, "Keep this to 140 characters."

// This is what matching needs. A child's name is in a private table of its own.
pub data Child { family_id: Text, taste: Taste, wears: Wears }

pub fn Child.wear_of(self, size_id: Str) -> Wear? {
  // The rules and the code both call this, so only this claim would notice a mistake in it.
  claim if result is some(found) {
    found.size_id == size_id and @wears.has(found)
  } else {
    every wear in @wears { wear.size_id != size_id }
  }

  @wears.first_where(wear => wear.size_id == size_id)
}

pub data ChildIndexes { family: store.Index<Text>, size: store.Index<Text> }

pub ChildIndexes is store.Indexes<Text, Child> {
  fn add_keys(edit self, _id: Text, child: Child) {
    // A proof can't follow the loop, so these say which keys it adds.
    claim every id: Text {
      @family.has(id) == ((old @family).has(id) or id == child.family_id)
    }

    claim every id: Text {
      @size.has(id) == ((old @size).has(id) or any wear in child.wears { wear.size_id == id })
    }

    @family.add(child.family_id)
    for wear in child.wears { @size.add(wear.size_id) }
  }
}

// ## Partners

pub type Message = Text where it.char_count() <= 500, "Keep this to 500 characters."

// A request that's turned down is closed, and so is a partnership that has ended. `asked_again` is
// a request from the family that closed the link, which is closed again if they take it back.
pub type LinkStage = asked | partners | closed | asked_again

// What stands between two families. `by` is the one that brought it to this stage.
pub data Link { stage: LinkStage, by: Text, since: Moment, message: Message = "" }

// Two families have one key, whichever of them asks.
pub fn link_key(a: Str, b: Str) -> (Text, Text) {
  if a < b { (a, b) } else { (b, a) }
}

pub data LinkIndexes { family: store.Index<Text> }

pub LinkIndexes is store.Indexes<(Text, Text), Link> {
  fn add_keys(edit self, key: (Text, Text), _link: Link) {
    @family.add(key.0)
    @family.add(key.1)
  }
}

// ## Blocks

pub data BlockIndexes { blocked: store.Index<Text> }

pub BlockIndexes is store.Indexes<(Text, Text), Moment> {
  fn add_keys(edit self, key: (Text, Text), _since: Moment) { @blocked.add(key.1) }
}

// ## Bundles

pub type BundleStage = promised | passed_on | arrived

// A bundle's key is the giving child and the size, so there's no room for a second promise of it.
pub type BundleKey = (Text, Text)

pub data Bundle {
  giver_id: Text,
  receiver_id: Text,
  receiver_child_id: Text,
  stage: BundleStage = :promised,
  since: Moment,
  note: Message = "",
  thanks: Message = "",
  // If it arrived while the giver blocked them, when that block began.
  under_block: Moment? = none,
}

pub fn Bundle.involves(self, family_id: Str) -> Bool {
  @giver_id == family_id or @receiver_id == family_id
}

pub fn Bundle.other_family(self, family_id: Str) -> Str {
  if @giver_id == family_id { @receiver_id } else { @giver_id }
}

// The two that begin with `open` have only the bundles that are still to be passed on.
pub data BundleIndexes {
  family: store.Index<Text>,
  size: store.Index<Text>,
  open_child: store.Index<Text>,
  open_link: store.Index<(Text, Text)>,
}

pub BundleIndexes is store.Indexes<BundleKey, Bundle> {
  fn add_keys(edit self, key: BundleKey, bundle: Bundle) {
    @family.add(bundle.giver_id)
    @family.add(bundle.receiver_id)
    @size.add(key.1)
    if bundle.stage is not :promised { return }
    @open_child.add(key.0)
    @open_child.add(bundle.receiver_child_id)
    @open_link.add(link_key(bundle.giver_id, bundle.receiver_id))
  }
}

// ## News

// Those that are about a bundle hold its size's label.
pub type Event =
  | asked
  | took_back
  | accepted
  | declined
  | ended
  | promised(Text)
  | called_off(Text)
  | slipped(Text)
  | passed_on(Text)
  | arrived(Text)
  | not_passed_on(Text)

// Something that another family has done.
pub data News { from_id: Text, event: Event, at: Moment }

// ## Mail

// How a family's mail about one sender stands. The key is the family and then the sender.
pub data Mailing {
  unmailed: List<Text> = [],  // The news that's still to be mailed, by id and oldest first.
  is_sending: Bool = false,   // A letter is in the queue.
  quiet_until: Moment,        // This is 24 hours after the last mail.
}

pub data MailingIndexes { due: store.Due }

pub MailingIndexes is store.Indexes<(Text, Text), Mailing> {
  fn add_keys(edit self, _key: (Text, Text), mailing: Mailing) {
    if not mailing.is_sending and not mailing.unmailed.is_empty() { @due.add(mailing.quiet_until) }
  }
}

// One month's pass through the families, in the order of their ids, to mail them their reminders.
pub data Round {
  last_id: Text = "",  // The last family that has had its turn.
  due: Moment?,        // When the next has its turn, or none once the round is over.
}

pub data RoundIndexes { due: store.Due }

pub RoundIndexes is store.Indexes<Month, Round> {
  fn add_keys(edit self, _month: Month, round: Round) { @due.add(round.due) }
}
