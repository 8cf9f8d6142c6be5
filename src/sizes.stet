// The size list, which every family reads and the coordinators keep.
import calls { Edit, Seen }
import unicode
import server/backend { Staff, Tx, User }
import ./rows { ClothingSize, SizeHint, SizeLabel }
import ./size_charts
import ./state { State }

pub type Chart = size_charts.Chart
pub data SizeDetails { label: SizeLabel, hint: SizeHint = "" }
pub data ListedSize { key id: Text, details: SizeDetails }

fn details_of(size: ClothingSize) -> SizeDetails {
  SizeDetails { label: size.label, hint: size.hint }
}

// Smallest first.
pub fn in_order(db: State) -> List<ListedSize> {
  rows = db.sizes.all().to_list().sorted_by(((_, size)) => size.position)
  rows.map(((id, size)) => ListedSize { id, details: details_of(size) })
}

export query list(_user: User, db: State) -> List<ListedSize> { in_order(db) }

export mutation start_with(_: Staff, edit db: State, edit tx: Tx, chart: Chart) {
  if db.sizes.size() > 0 {
    fail calls.invalid("Someone has already started the size list.")
  }

  for details in chart.sizes() { append(edit db, tx.new_id(), details) }
}

export mutation add(_: Staff, edit db: State, edit tx: Tx, details: SizeDetails) {
  id = tx.new_id()
  check_label_is_free(db, id, details.label)
  append(edit db, id, details)
}

export mutation update(
  _: Staff,
  edit db: State,
  id: Text,
  change: Edit<SizeDetails>,
) -> SizeDetails {
  saved = find(db, id)
  details = change.over(details_of(saved))

  // Old data: a list may have this name twice, and each size can keep its own.
  if details.label != saved.label { check_label_is_free(db, id, details.label) }
  db.sizes.put(id, ClothingSize { ..saved, label: details.label, hint: details.hint })
  details
}

// Puts a size just before another, or at the end if `before` is none.
export mutation move(_: Staff, edit db: State, id: Text, before: Text?) {
  _ = find(db, id)
  if before == id { return }
  var ids = in_order(db).map(size => size.id).filter(other => other != id)
  place = if before is some(next) { ids.find(next) else fail gone() } else { ids.size }
  ids.insert(place, id)
  for position, size_id in ids {
    _ = db.sizes.update(size_id, size => { size.position = position })
  }
}

export mutation remove(_: Staff, edit db: State, seen: Seen<ListedSize>) {
  id = seen.value.id
  seen.check_unchanged(ListedSize { id, details: details_of(find(db, id)) })
  if db.is_size_used(id) {
    fail calls.invalid("Families are using that size, so it has to stay on the list.")
  }

  db.sizes.remove(id)
}

fn find(db: State, id: Str) -> ClothingSize { db.sizes.get(id) else fail gone() }

fn gone() -> calls.CallError { calls.not_found("That size is no longer on the list.") }

fn append(edit db: State, id: Str, details: SizeDetails) {
  last = db.sizes.all().values().map(size => size.position).max() else -1
  db.sizes.insert(id, ClothingSize { label: details.label, hint: details.hint, position: last + 1 })
}

// With two sizes of one name, children who wear the same size wouldn't match.
fn check_label_is_free(db: State, id: Str, label: Str) {
  wanted = label_key(label)
  if in_order(db).any(size => size.id != id and label_key(size.details.label) == wanted) {
    fail calls.invalid("That size is already on the list.", field: "label")
  }
}

// Two names are the same if they differ only in capitals, spaces or the kind of dash.
fn label_key(label: Str) -> Text {
  unspaced = unicode.words(label).join("")
  unicode.name_key(unicode.split_where(unspaced, is_dash).join("-"))
}

// Three hyphens, an en dash, an em dash and a minus sign.
fn is_dash(c: Char) -> Bool {
  c is '-' | '\u{2010}' | '\u{2011}' | '\u{2013}' | '\u{2014}' | '\u{2212}'
}
