// A family's own children.
import calls { Edit, Seen }
import server/backend { Now, Tx, User }
import server/private_rows { Private }
import ../share/calendar
import ../share/plans { Plan }
import ./access
import ./plan_checks
import ./promises
import ./rows { BundleKey, Child, Name, Taste }
import ./state { State }

pub data ChildDetails { name: Name, taste: Taste = "", plan: Plan }
pub data OwnChild { key id: Text, details: ChildDetails }

const most_children = 12

// The page asks for this, so that it agrees with the server whatever the device's clock says.
export query this_month(_user: User, now: Now) -> calendar.Month { calendar.month_at(now) }

export query mine(user: User, db: State) -> List<OwnChild> {
  db.children_of(user.id).map(((id, _)) => own(db, user, id))
}

export query one(user: User, db: State, id: Text) -> OwnChild { own(db, user, id) }

export mutation add(user: User, edit db: State, edit tx: Tx, details: ChildDetails) -> Text {
  _ = access.own_family(db, user)
  if db.children_of(user.id).size >= most_children {
    fail calls.invalid("A family can list up to {most_children} children.")
  }

  id = tx.new_id()
  wears = plan_checks.checked(db, details.plan, calendar.month_at(tx.now))
  db.children.insert(id, Child { family_id: user.id, taste: details.taste, wears })
  db.child_names.insert(id, Private(user.id, details.name))
  id
}

export mutation update(
  user: User,
  edit db: State,
  edit tx: Tx,
  id: Text,
  change: Edit<ChildDetails>,
) -> ChildDetails {
  details = change.over(own(db, user, id).details)
  today = calendar.month_at(tx.now)
  wears = plan_checks.checked(db, details.plan, today)
  were_matching = promises.with_matching_plans(db, id, today)
  db.children.put(id, Child { family_id: user.id, taste: details.taste, wears })
  db.child_names.put(id, Private(user.id, details.name))
  promises.report_slips(edit db, edit tx, id, were_matching)
  details
}

export mutation remove(user: User, edit db: State, edit tx: Tx, seen: Seen<OwnChild>) {
  id = seen.value.id
  seen.check_unchanged(own(db, user, id))
  promises.call_off_all(edit db, edit tx, db.bundles.all_with_key(it => it.open_child, id).keys())

  // The index has missed no promise of this child's, which `all_open_promises_stand` rests on.
  prove every key: BundleKey {
    if db.bundles.row(key) is some(bundle)
        and bundle.stage is :promised
        and bundle.involves(tx.user_id) {
      key.0 != id and bundle.receiver_child_id != id
    }
  }

  db.children.remove(id)
  db.child_names.remove(id)
}

fn own(db: State, user: User, id: Str) -> OwnChild {
  child = access.own_child(db, user, id)
  name = access.child_name(db, user, id) else fail calls.not_found()
  OwnChild { id, details: ChildDetails { name, taste: child.taste, plan: Plan(child.wears) } }
}
