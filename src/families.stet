// A family's own details.
import calls { Edit }
import server/backend { User }
import server/private_rows { Private }
import ./access
import ./rows { Area, Contact, Family, Name }
import ./state { State }

pub data FamilyDetails { name: Name, area: Area = "", contact: Contact, wants_mail: Bool = true }

// This is none until the user has introduced their family.
export query mine(user: User, db: State) -> FamilyDetails? { own_details(db, user) }

export mutation introduce(user: User, edit db: State, details: FamilyDetails) {
  if db.families.has(user.id) { fail calls.invalid("You've already introduced your family.") }
  save(edit db, user, details)
}

export mutation update(user: User, edit db: State, change: Edit<FamilyDetails>) -> FamilyDetails {
  saved = own_details(db, user) else fail calls.not_found()
  details = change.over(saved)
  if details.name != saved.name { keep_name_for_blockers(edit db, user.id, saved.name) }
  save(edit db, user, details)
  details
}

// Only the first change during a block has the name that its maker knew.
fn keep_name_for_blockers(edit db: State, family_id: Str, name: Name) {
  for key in db.blocks.all_with_key(it => it.blocked, family_id).keys() {
    if not db.blocked_names.has(key) { db.blocked_names.insert(key, name) }
  }
}

fn own_details(db: State, user: User) -> FamilyDetails? {
  family = try db.families.get(user.id)
  contact = try access.contact(db, user, user.id)
  FamilyDetails { name: family.name, area: family.area, contact, wants_mail: family.wants_mail }
}

fn save(edit db: State, user: User, details: FamilyDetails) {
  db.families.put(user.id, Family {
    name: details.name,
    area: details.area,
    wants_mail: details.wants_mail,
  })

  db.contacts.put(user.id, Private(user.id, details.contact))
}
