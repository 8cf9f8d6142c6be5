// Who may see and do what. Queries and mutations get their rows from these functions, and don't
// test the user themselves.
import calls
import server/backend { User }
import server/private_rows { Private }
import ./rows { Contact, Family }
import ./state { State }

pub fn own_family(db: State, user: User) -> Family {
  db.families.get(user.id)
    else fail calls.forbidden("Introduce your family on the home page first.")
}

// How to reach a family, or none if that's not for this user to know.
pub fn contact(user: User, stored: Private<Contact>) -> Contact? {
  claim if result is not none { stored.owner == user.id }

  stored.read(private_rows.read_as(user.id))
}
