// What happens to a bundle after it's promised.
import calls { Seen }
import server/backend { Now, Tx, User }
import ../share/calendar
import ../share/calendar { Month }
import ../share/refusals
import ./access
import ./line_up
import ./line_up { Plans, Trouble }
import ./news
import ./promises
import ./rows { Bundle, BundleKey, BundleStage, Message }
import ./state { State }

// What a decision about a bundle depends on. `since` tells one promise from a later one, and one
// passing on from the next.
pub data Handover {
  child_id: Text,
  size_id: Text,
  receiver_child_id: Text,
  stage: BundleStage,
  since: Moment,
}

// A child's name is none if they've been removed, or their family is no longer a partner.
pub data ShownBundle {
  handover: Handover,
  size: Text,
  is_ours_to_give: Bool,
  other_family: Text,
  contact: Text?,
  giver: Text?,
  receiver: Text?,
  outgrown: Month?,
  needed: Month?,
  trouble: Trouble?,
  can_undo: Bool,
  note: Text,
  thanks: Text,
}

// The bundles that the user gives or gets, with the one that was last moved along first.
export query list(user: User, db: State, now: Now) -> List<ShownBundle> {
  // Each is a bundle that the user gives or gets, and its notes are that bundle's and no other's.
  claim if succeeds {
    every it in result {
      db.bundles.row((it.handover.child_id, it.handover.size_id)) is some(saved)
        and (saved.giver_id == user.id or saved.receiver_id == user.id)
        and it.note == saved.note
        and it.thanks == access.thanks(db, user.id, saved)
        and it.other_family == access.family_name(db, user.id, saved.other_family(user.id))
    }
  }

  // The page calls a promise ready by this month, so it's the one in the giver's plan, or none.
  claim if succeeds {
    every it in result {
      if it.handover.stage is :promised {
        it.outgrown == db.children.row(it.handover.child_id)?.wear_of(it.handover.size_id)?.until
      }
    }
  }

  rows = access.own_bundles(db, user).sorted_by(((_, bundle)) => bundle.since).reversed()
  rows.map(((key, bundle)) => shown(db, user, key, bundle, calendar.month_at(now)))
}

export mutation pass_on(
  user: User,
  edit db: State,
  edit tx: Tx,
  seen: Seen<Handover>,
  note: Message,
) {
  (key, bundle) = decide_on(db, user, seen, :pass_on)
  db.bundles.put(key, Bundle { ..bundle, stage: :passed_on, since: tx.now, note })
  news.tell(edit db, edit tx, bundle.receiver_id, :passed_on(db.size_label(key.1)))
}

// Makes a bundle that's passed on an open promise again, whether or not the plans still line up.
export mutation undo(user: User, edit db: State, edit tx: Tx, seen: Seen<Handover>) {
  (key, bundle) = decide_on(db, user, seen, :undo)
  if not can_reopen(db, key, bundle) { fail calls.invalid(refusals.cannot_undo) }

  db.bundles.put(key, Bundle { ..bundle, stage: :promised, since: tx.now, note: "" })
  news.tell(edit db, edit tx, bundle.receiver_id, :not_passed_on(db.size_label(key.1)))
}

// An open promise needs its partners and its children. This doesn't say which is missing, since a
// former partner mustn't learn that a child has been removed.
fn can_reopen(db: State, key: BundleKey, bundle: Bundle) -> Bool {
  db.are_partners(bundle.giver_id, bundle.receiver_id)
    and db.children.get(key.0)?.family_id == bundle.giver_id
    and db.children.get(bundle.receiver_child_id)?.family_id == bundle.receiver_id
}

export mutation receive(
  user: User,
  edit db: State,
  edit tx: Tx,
  seen: Seen<Handover>,
  thanks: Message,
) {
  (key, bundle) = decide_on(db, user, seen, :receive)
  under_block = db.blocks.get((bundle.giver_id, user.id))
  db.bundles.put(key, Bundle { ..bundle, stage: :arrived, since: tx.now, thanks, under_block })
  news.tell(edit db, edit tx, bundle.giver_id, :arrived(db.size_label(key.1)))
}

export mutation call_off(user: User, edit db: State, edit tx: Tx, seen: Seen<Handover>) {
  (key, _) = decide_on(db, user, seen, :call_off)
  promises.call_off_all(edit db, edit tx, [key])
}

fn decide_on(
  db: State,
  user: User,
  seen: Seen<Handover>,
  action: access.BundleAction,
) -> (BundleKey, Bundle) {
  key = (seen.value.child_id, seen.value.size_id)
  bundle = access.bundle(db, user, key, action)
  seen.check_unchanged(handover_of(key, bundle))
  (key, bundle)
}

fn handover_of(key: BundleKey, bundle: Bundle) -> Handover {
  Bundle { receiver_child_id, stage, since, .. } = bundle
  Handover { child_id: key.0, size_id: key.1, receiver_child_id, stage, since }
}

fn shown(db: State, user: User, key: BundleKey, bundle: Bundle, today: Month) -> ShownBundle {
  (child_id, size_id) = key
  other_id = bundle.other_family(user.id)

  // The plans are left out once they don't matter, since the families may no longer be partners.
  is_open = bundle.stage is :promised
  plans = if is_open { line_up.plans_of(db, key, bundle) } else { Plans {} }
  ShownBundle {
    handover: handover_of(key, bundle),
    size: db.size_label(size_id),
    is_ours_to_give: bundle.giver_id == user.id,
    other_family: access.family_name(db, user.id, other_id),
    contact: access.contact(db, user, other_id),
    giver: access.child_name(db, user, child_id),
    receiver: access.child_name(db, user, bundle.receiver_child_id),
    outgrown: plans.given?.until,
    needed: plans.needed?.from,
    trouble: if is_open { line_up.trouble(db, plans, other_id, today) } else { none },
    can_undo: access.allows(user, bundle, :undo) and can_reopen(db, key, bundle),
    note: bundle.note,
    thanks: access.thanks(db, user.id, bundle),
  }
}
