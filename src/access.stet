// Who may see and do what. Queries and mutations get their rows from these functions, and don't
// test the user themselves.
import calls
import server/backend { User }
import server/private_rows { Private }
import ./rows { Child, Contact, Family, Name }
import ./state { State }

pub fn own_family(db: State, user: User) -> Family {
  db.families.get(user.id)
    else fail calls.forbidden("Introduce your family on the home page first.")
}

// How to reach a family, or none if that's not for this user to know.
pub fn contact(user: User, stored: Private<Contact>) -> Contact? {
  claim if result is not none { stored.owner == user.id }

  stored.read(private_rows.read_as(user.id))
}

pub fn own_child(db: State, user: User, id: Str) -> Child {
  if db.children.get(id) is some(child) and child.family_id == user.id { return child }
  fail calls.not_found("That child isn't in your family's list.")
}

// A child's name, or none if that's not for this user to know.
pub fn child_name(db: State, user: User, id: Str) -> Name? {
  claim if result is not none { db.child_names.row(id)?.owner == user.id }

  stored = try db.child_names.get(id)
  stored.read(private_rows.read_as(user.id))
}
