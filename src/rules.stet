// What every change to the saved data has to obey. state.stet enforces these.
import ./state { State }

pub fn only_own_family(before: State, after: State, user_id: Str) -> Bool {
  after.families.all_changes(before.families, (id, _, _) => id == user_id)
    and after.contacts.all_changes(
      before.contacts,
      (id, _, contact) => id == user_id and contact?.owner == user_id,
    )
}
