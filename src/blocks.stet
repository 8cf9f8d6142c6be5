// Blocking another family, so that they can't reach the user's, and lifting that block.
import calls
import server/backend { Tx, User }
import ../share/calendar
import ../share/calendar { Month }
import ./access
import ./matching
import ./news_mail
import ./partners
import ./state { State }

pub data BlockedFamily { key id: Text, name: Text }

// The families that the user has blocked, newest first.
export query list(user: User, db: State) -> List<BlockedFamily> {
  // Nobody is shown a block that's another family's, or a name that a block keeps from them.
  claim if succeeds {
    every it in result {
      db.blocks.row((user.id, it.id)) is not none
        and it.name == access.family_name(db, user.id, it.id)
    }
  }

  access.own_blocks(db, user)
    .sorted_by(((_, since)) => since)
    .reversed()
    .map(((key, _)) => BlockedFamily { id: key.1, name: access.family_name(db, user.id, key.1) })
}

// This takes no `Seen`, or a family could fend off a block by asking and taking it back.
export mutation block(user: User, edit db: State, edit tx: Tx, family_id: Text) {
  if db.blocks.has((user.id, family_id)) { return }
  if not is_shown(db, user, family_id, calendar.month_at(tx.now)) {
    fail calls.not_found("That family is no longer among your matches, partners or news.")
  }

  partners.break_off(edit db, edit tx, family_id)
  news_mail.drop_unmailed(edit db, (user.id, family_id))
  db.blocks.insert((user.id, family_id), tx.now)
}

export mutation lift(user: User, edit db: State, family_id: Text) {
  db.blocks.remove((user.id, family_id))
  db.blocked_names.remove((user.id, family_id))
}

// Whether one of the user's screens has this family's name. Otherwise a block would give it away.
fn is_shown(db: State, user: User, family_id: Str, today: Month) -> Bool {
  if access.own_news(db, user).any(((_, news)) => news.from_id == family_id) { return true }
  if access.own_bundles(db, user).any(((_, it)) => it.other_family(user.id) == family_id) {
    return true
  }

  match partners.standing(db, user.id, family_id) {
    :strangers => matching.have_a_match(db, user.id, family_id, today)
    :they_closed => false
    :we_asked | :they_asked | :partners | :we_closed => true
  }
}
