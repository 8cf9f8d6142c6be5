// Shows a coordinator which children have no partner, and why, and which need clothes.
import fields
import extra/text_order
import server/backend { Now, Request, Staff }
import server/members { Members }
import ../share/calendar
import ../share/calendar { Month }
import ./access
import ./matching
import ./matching { Wearer }
import ./partners
import ./partners { Standing }
import ./reminders
import ./reminders { Reminder }
import ./rows { Child }
import ./state { State, database }

pub type Reason = no_match | not_asked | awaiting_answer | no_next_size

// `size` and `next_size` are empty if the plan doesn't cover them. `matches` counts the families
// that could still become partners.
pub data Unpartnered {
  id: Text,
  name: Text,
  family: Text,
  area: Text,
  email: Text,
  size: Text,
  next_size: Text,
  needed: Month?,
  matches: Int,
  reason: Reason,
}

pub Unpartnered is fields.Fields

pub data Overview { child_count: Int, passed_on: Int, unpartnered: List<Unpartnered> }

// This takes seconds in a large town, and `read` lets other requests be served meanwhile.
export query children(staff: Staff, request: Request, now: Now) -> Overview {
  accounts = database.members()
  database.read(request, db => survey(db, accounts, staff, calendar.month_at(now)))
}

fn survey(db: State, accounts: Members, staff: Staff, today: Month) -> Overview {
  wearers = Map.of(db.sizes.all().keys(), id => (id, matching.wearers_of(db, id)))
  listed = db.children.all().to_list().filter(((_, child)) => not db.is_disabled(child.family_id))
  unpartnered = listed.filter_map(((id, child)) => {
    standings = matched_families(db, id, child, wearers, today)
    has_promise = db.bundles
      .all_with_key(it => it.open_child, id)
      .values()
      .any(bundle => { not db.is_disabled(bundle.other_family(child.family_id)) })

    if has_promise or standings.has(:partners) { return none }
    describe(db, accounts, staff, id, child, standings, today)
  })

  passed_on = db.bundles.all().values().count(bundle => bundle.stage is not :promised)
  Overview { child_count: listed.size, passed_on, unpartnered }
}

// How this child's family stands with each family that the child matches.
fn matched_families(
  db: State,
  id: Str,
  child: Child,
  wearers: Map<Text, List<Wearer>>,
  today: Month,
) -> List<Standing> {
  var families = Set<Text>()
  for one in matching.as_wearers(id, child) {
    others = wearers.get(one.wear.size_id) else panic("a size that's in use is on the list")
    for pair in matching.among(one, others, today) {
      if matching.is_available(db, pair) { _ = families.add(pair.other_family(child.family_id)) }
    }
  }

  var standings = List<Standing>()
  for other in families {
    if db.either_blocks(child.family_id, other) { continue }
    standings.push(partners.standing(db, child.family_id, other))
  }

  standings
}

fn describe(
  db: State,
  accounts: Members,
  staff: Staff,
  id: Str,
  child: Child,
  standings: [Standing],
  today: Month,
) -> Unpartnered {
  family = db.family(child.family_id)
  current = child.wears.first_where(wear => wear.from <= today < wear.until)
  next = child.wears.first_where(wear => wear.from > today)
  Unpartnered {
    id,
    name: access.child_name_for_coordinator(db, staff, id) else "",
    family: family.name,
    area: family.area,
    email: accounts.get(child.family_id)?.name else "",
    size: current.map(wear => db.size_label(wear.size_id)) else "",
    next_size: next.map(wear => db.size_label(wear.size_id)) else "",
    needed: next?.from,
    matches: standings.count(it => it is :strangers | :we_asked | :they_asked),
    reason: reason_for(standings, has_next_size: next is not none),
  }
}

fn reason_for(standings: [Standing], has_next_size: Bool) -> Reason {
  if standings.any(it => it is :we_asked | :they_asked) { return :awaiting_answer }
  if standings.has(:strangers) { return :not_asked }
  if has_next_size { :no_match } else { :no_next_size }
}

// ## Clothes needed

pub type Lack = not_passed_on | nothing_coming

// `id` is only the row's place in the list, since a bundle's key would tell whose child gives it.
pub data Need {
  id: Int = 0,
  name: Text,
  family: Text,
  email: Text,
  size: Text,
  needed: Month,
  lack: Lack,
}

pub Need is fields.Fields

// By month, and then by the child's name.
export query clothes_needed(staff: Staff, request: Request, now: Now) -> List<Need> {
  accounts = database.members()
  database.read(request, db => all_needs(db, accounts, staff, calendar.month_at(now)))
}

fn all_needs(db: State, accounts: Members, staff: Staff, today: Month) -> List<Need> {
  family_ids = db.families.all().keys().filter(id => not db.is_disabled(id))
  var needs = family_ids.flat_map(id => {
    reminders.shortages(db, id, today).map(it => need_for(db, accounts, staff, id, it))
  })

  needs.sort_by(need => (need.needed, text_order.sort_key(need.name)))
  for i, edit need in needs { need.id = i }
  needs
}

fn need_for(
  db: State,
  accounts: Members,
  staff: Staff,
  family_id: Str,
  reminder: Reminder,
) -> Need {
  (lack, needed) = match reminder.point {
    :not_passed_on(month) => (Lack.not_passed_on, month)
    :nothing_coming(month) => (Lack.nothing_coming, month)
    else => panic("a shortage is one of those two")
  }

  Need {
    name: access.child_name_for_coordinator(db, staff, reminder.child_id) else "",
    family: db.family(family_id).name,
    email: accounts.get(family_id)?.name else "",
    size: db.size_label(reminder.size_id),
    needed,
    lack,
  }
}
