// The size list, which every family reads and the coordinators keep.
import server/backend { User }
import ./state { SizeHint, SizeLabel, State }

pub data SizeDetails { label: SizeLabel, hint: SizeHint = "" }
pub data ListedSize { key id: Text, details: SizeDetails }

// Smallest first.
pub fn in_order(db: State) -> List<ListedSize> {
  rows = db.sizes.all().to_list().sorted_by(((_, size)) => size.position)
  rows.map(((id, size)) => ListedSize {
    id,
    details: SizeDetails { label: size.label, hint: size.hint },
  })
}

export query list(_user: User, db: State) -> List<ListedSize> { in_order(db) }
