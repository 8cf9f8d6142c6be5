import ../share/calendar { month }
import ./model { fits_plainly }

type Small = Int where 0 <= it <= 2
type Start = Int where 0 <= it <= 30
type Length = Int where 1 <= it <= 14

// A child who wears two sizes in turn.
data Drawn { family: Small, size: Small, start: Start, first: Length, second: Length }

fn town_of(drawn: [Drawn]) -> State {
  var db = State {}
  for i, child in drawn {
    from = month(2026, 1) + child.start
    change = from + child.first
    wears = [
      Wear { size_id: "{child.size}", from, until: change },
      Wear { size_id: "{child.size + 1}", from: change, until: change + child.second },
    ]
    db.children.insert("{i}", Child { family_id: "{child.family}", taste: "", wears })
  }

  db
}

fn plain_matches(db: State, family_id: Str, today: Int) -> List<(Text, Text, Text)> {
  var found = List<(Text, Text, Text)>()
  everyone = db.children.all().to_list()
  for (giver_id, giver) in everyone {
    for (receiver_id, receiver) in everyone {
      if (giver.family_id == family_id) == (receiver.family_id == family_id) { continue }
      for given in giver.wears {
        if receiver.wears.any(needed => fits_plainly(given, needed, today)) {
          found.push((giver_id, receiver_id, given.size_id))
        }
      }
    }
  }

  found
}

test "a family's matches are just those that trying every pair finds" (
  drawn: List<Drawn>,
  elapsed: Start,
) {
  (db, today) = (town_of(drawn), month(2026, 1) + elapsed)
  found = for_family(db, "0", today)
    .map(pair => (pair.giver.child_id, pair.receiver.child_id, pair.giver.wear.size_id))
  expect found.sorted() == plain_matches(db, "0", today).sorted()
}
