// Who may see and do what. Queries and mutations get their rows from these functions, and don't
// test the user themselves.
import calls
import server/backend { Staff, User }
import server/private_rows
import ./old_data
import ./roles { Role }
import ./rows { Bundle, BundleKey, BundleStage, Child, Contact, Family, Link, Name, News, link_key }
import ./state { State }

pub fn own_family(db: State, user: User) -> Family {
  db.families.get(user.id)
    else fail calls.forbidden("Introduce your family on the home page first.")
}

pub fn own_child(db: State, user: User, id: Str) -> Child {
  if db.children.get(id) is some(child) and child.family_id == user.id { return child }
  fail calls.not_found("That child isn't in your family's list.")
}

// The user's links, each with the other family's id.
pub fn own_links(db: State, user: User) -> List<(Text, Link)> {
  claim every own in result {
    db.links.row((user.id, own.0)) == own.1 or db.links.row((own.0, user.id)) == own.1
  }

  rows = db.links.all_with_key(it => it.family, user.id).to_list()
  rows.map(((key, link)) => (if key.0 == user.id { key.1 } else { key.0 }, link))
}

pub fn own_bundles(db: State, user: User) -> List<(BundleKey, Bundle)> { db.bundles_of(user.id) }

// Oldest first.
pub fn own_news(db: State, user: User) -> List<((Text, Text), News)> {
  db.news.all().under(user.id).to_list()
}

pub fn own_blocks(db: State, user: User) -> List<((Text, Text), Moment)> {
  db.blocks.all().under(user.id).to_list()
}

pub type BundleAction = pass_on | undo | receive | call_off

// Returns the bundle if the user may do this to it now. Otherwise the page shows why they may not.
pub fn bundle(db: State, user: User, key: BundleKey, action: BundleAction) -> Bundle {
  if db.bundles.get(key) is some(saved) and saved.involves(user.id) {
    refusal = bundle_refusal(action, saved.stage, is_giver: saved.giver_id == user.id)
    if refusal is some(reason) { fail calls.forbidden(reason) }
    return saved
  }

  fail calls.not_found("That promise has been called off.")
}

pub fn allows(user: User, saved: Bundle, action: BundleAction) -> Bool {
  saved.involves(user.id)
    and bundle_refusal(action, saved.stage, is_giver: saved.giver_id == user.id) is none
}

// The first row that matches wins.
table bundle_refusal(action: BundleAction, stage: BundleStage, is_giver: Bool) -> Str? {
  :pass_on              | _          | false => "Only the giver can mark a bundle as passed on."
  :pass_on or :call_off | :promised  | _     => none
  :pass_on or :call_off | _          | _     => "It has already been passed on."
  :undo                 | _          | false => "Only the giver can undo passing a bundle on."
  :undo                 | :promised  | _     => "It isn't marked as passed on."
  :undo                 | :passed_on | _     => none
  :receive              | _          | true  => "Only the receiver can say that a bundle has arrived."
  :receive              | :promised  | _     => "It hasn't been marked as passed on yet."
  :receive              | :passed_on | _     => none
  :receive or :undo     | :arrived   | _     => "It has already arrived."
}

// A family's name, as another family sees it. One that blocks it sees the name that it had then.
pub fn family_name(db: State, viewer_id: Str, family_id: Str) -> Text {
  db.blocked_names.get((viewer_id, family_id)) else db.family(family_id).name
}

// A bundle's thank-you, or "" if the viewer blocks its writer and it was written during that block.
pub fn thanks(db: State, viewer_id: Str, saved: Bundle) -> Text {
  // The bundles list and its claim both call this, so only this claim keeps it to their own words.
  claim result == saved.thanks
    or (result.is_empty() and db.blocks.row((viewer_id, saved.receiver_id)) is not none)

  blocked_at = db.blocks.get((viewer_id, saved.receiver_id)) else return saved.thanks

  // A thank-you is saved with the block that it was written under, whatever the clock says.
  if saved.under_block == blocked_at { return "" }

  // Old data: an earlier release didn't save that, so the times have to tell.
  if old_data.is_thanked_after(saved, blocked_at) { "" } else { saved.thanks }
}

// Whether a family is disabled, as far as the viewer may know. That takes a partnership or a
// request that's waiting, and to anyone else the family only matches nobody.
pub fn is_known_disabled(db: State, viewer_id: Str, family_id: Str) -> Bool {
  db.is_disabled(family_id)
    and db.links.get(link_key(viewer_id, family_id)) is some(link)
    and link.stage is not :closed
}

pub fn refuse_if_known_disabled(db: State, viewer_id: Str, family_id: Str) {
  if is_known_disabled(db, viewer_id, family_id) {
    fail calls.invalid("That family's account has been closed.")
  }
}

// How to reach a family, or none if that's not for this user to know.
pub fn contact(db: State, user: User, family_id: Str) -> Contact? {
  claim if result is not none {
    db.contacts.row(family_id) is some(row)
      and (row.owner == user.id or db.are_partners(user.id, row.owner))
  }

  stored = try db.contacts.get(family_id)
  if not is_close(db, user, stored.owner) { return none }
  stored.read(private_rows.read_as(stored.owner))
}

// A child's name, or none if that's not for this user to know.
pub fn child_name(db: State, user: User, id: Str) -> Name? {
  claim if result is not none {
    db.child_names.row(id) is some(row)
      and (row.owner == user.id or db.are_partners(user.id, row.owner))
  }

  stored = try db.child_names.get(id)
  if not is_close(db, user, stored.owner) { return none }
  stored.read(private_rows.read_as(stored.owner))
}

pub fn child_name_for_coordinator(db: State, staff: Staff, id: Str) -> Name? {
  claim if result is not none { staff.role >= Role.coordinator.rank() }

  stored = try db.child_names.get(id)
  if staff.role < Role.coordinator.rank() { return none }
  stored.read(private_rows.read_as(stored.owner))
}

fn is_close(db: State, user: User, family_id: Str) -> Bool {
  family_id == user.id or db.are_partners(user.id, family_id)
}
