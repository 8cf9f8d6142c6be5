// Promising a child's outgrown size to a partner, and calling promises off.
import calls { Seen }
import server/backend { Tx, User }
import ../share/calendar
import ../share/calendar { Month }
import ./access
import ./line_up
import ./match_rule { is_match }
import ./news
import ./rows { Bundle, BundleKey }
import ./state { State }

// The months are those that the giver was shown, so they can't promise to a changed plan unseen.
pub data Offer {
  child_id: Text,
  size_id: Text,
  receiver_child_id: Text,
  outgrown: Month,
  needed: Month,
}

export mutation promise(user: User, edit db: State, edit tx: Tx, seen: Seen<Offer>) {
  Offer { child_id, size_id, receiver_child_id, .. } = seen.value
  agreed =
    check_promise(db, user.id, child_id, size_id, receiver_child_id, calendar.month_at(tx.now))
  seen.check_unchanged(Offer { ..seen.value, outgrown: agreed.outgrown, needed: agreed.needed })
  bundle = Bundle {
    giver_id: user.id,
    receiver_id: agreed.receiver_id,
    receiver_child_id,
    since: tx.now,
  }

  db.bundles.insert((child_id, size_id), bundle)
  news.tell(edit db, edit tx, agreed.receiver_id, :promised(db.size_label(size_id)))
}

data Terms { receiver_id: Text, outgrown: Month, needed: Month }

// The rules would all hold if every promise were refused, so this claims exactly when one is
// allowed.
fn check_promise(
  db: State,
  giver_id: Str,
  child_id: Str,
  size_id: Str,
  receiver_child_id: Str,
  today: Month,
) -> Terms {
  claim succeeds
    == (db.bundles.row((child_id, size_id)) is none
      and db.children.row(child_id) is some(older)
      and db.children.row(receiver_child_id) is some(younger)
      and older.family_id == giver_id
      and younger.family_id != giver_id
      and db.are_partners(giver_id, younger.family_id)
      and db.away.row(younger.family_id) is none
      and older.wear_of(size_id) is some(worn)
      and younger.wear_of(size_id) is some(wanted)
      and is_match(worn, wanted, today))

  giver = db.children.get(child_id) else fail not_yours()
  if giver.family_id != giver_id { fail not_yours() }
  if db.bundles.has((child_id, size_id)) {
    fail calls.invalid("That size has already been promised, and it can go to only one family.")
  }

  receiver = db.children.get(receiver_child_id) else fail not_a_partner()
  if receiver.family_id == giver_id or not db.are_partners(giver_id, receiver.family_id) {
    fail not_a_partner()
  }

  access.refuse_if_known_disabled(db, giver_id, receiver.family_id)

  given = giver.wear_of(size_id) else fail no_match()
  needed = receiver.wear_of(size_id) else fail no_match()
  if not is_match(given, needed, today) { fail no_match() }
  Terms { receiver_id: receiver.family_id, outgrown: given.until, needed: needed.from }
}

fn not_yours() -> calls.CallError {
  calls.forbidden("You can only promise your own child's clothes.")
}

fn not_a_partner() -> calls.CallError {
  calls.invalid("You can only promise clothes to a partner's child.")
}

fn no_match() -> calls.CallError {
  calls.invalid("The two children no longer line up for that size.")
}

// Calls off those of these bundles that are the user's and haven't been passed on.
pub fn call_off_all(edit db: State, edit tx: Tx, keys: [BundleKey]) {
  claim if succeeds {
    every key in keys { not is_open_for(db, tx.user_id, key) }
  }

  claim only_removes_bundles(old db, db)

  spec start = db
  for done, key in keys {
    invariant only_removes_bundles(start, db) and news.spares_other_senders(start, db, tx.user_id)
    invariant every earlier in keys[..done] { not is_open_for(db, tx.user_id, earlier) }

    bundle = db.bundles.get(key) else continue
    if bundle.stage is not :promised or not bundle.involves(tx.user_id) { continue }
    db.bundles.remove(key)
    other_id = Text(bundle.other_family(tx.user_id))
    news.tell(edit db, edit tx, other_id, :called_off(db.size_label(key.1)))
  }
}

spec fn only_removes_bundles(before: State, after: State) -> Bool {
  every key: BundleKey {
    after.bundles.row(key) is none or after.bundles.row(key) == before.bundles.row(key)
  }
}

spec fn is_open_for(db: State, family_id: Str, key: BundleKey) -> Bool {
  db.bundles.row(key) is some(bundle) and bundle.stage is :promised and bundle.involves(family_id)
}

// The open promises from or for this child whose two plans still match. Those with a disabled
// family count too, though they don't line up, so that it finds the news of a slip when it's
// enabled again.
pub fn with_matching_plans(db: State, child_id: Str, today: Month) -> List<(BundleKey, Bundle)> {
  open = db.bundles.all_with_key(it => it.open_child, child_id).to_list()
  open.filter(((key, bundle)) => line_up.plans_of(db, key, bundle).still_match(today))
}

// Tells the other family about each of these promises that a change of plan has spoiled.
pub fn report_slips(
  edit db: State,
  edit tx: Tx,
  child_id: Str,
  were_matching: [(BundleKey, Bundle)],
) {
  still_matching = with_matching_plans(db, child_id, calendar.month_at(tx.now)).map(row => row.0)
  spec start = db
  for (key, bundle) in were_matching {
    invariant news.spares_other_senders(start, db, tx.user_id)

    if still_matching.has(key) { continue }
    other_id = Text(bundle.other_family(tx.user_id))
    news.tell(edit db, edit tx, other_id, :slipped(db.size_label(key.1)))
  }
}
