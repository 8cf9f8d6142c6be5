// What every change to the saved data has to obey. state.stet enforces these.
import ./rows { Link, LinkStage }
import ./state { State }

pub fn only_own_family(before: State, after: State, user_id: Str) -> Bool {
  after.families.all_changes(before.families, (id, _, _) => id == user_id)
    and after.contacts.all_changes(
      before.contacts,
      (id, _, contact) => id == user_id and contact?.owner == user_id,
    )
}

pub fn only_own_children(before: State, after: State, user_id: Str) -> Bool {
  after.children.all_old_rows(before.children, child => child.family_id == user_id)
    and after.children.all_new_values(
      before.children,
      child => child.family_id,
      id => id == user_id,
    )
    and after.child_names.all_changes(before.child_names, (id, _, name) => {
      child = after.children.get(id) else before.children.get(id)
      child?.family_id == user_id and (name is none or name?.owner == user_id)
    })
}

pub fn sizes_exist(before: State, after: State) -> Bool {
  after.sizes.all_changes(
    before.sizes,
    (id, _, size) => size is not none or not after.is_size_used(id),
  )
    and after.children.all_new_values(
      before.children,
      child => child.wears,
      wears => wears.all(wear => after.sizes.has(wear.size_id)),
    )
}

pub fn links_need_consent(before: State, after: State, user_id: Str) -> Bool {
  after.links.all_changes(before.links, (key, old_link, new_link) => {
    (key.0 == user_id or key.1 == user_id)
      and (new_link is none or new_link?.by == user_id)
      and may_move(old_link?.stage, old_link?.by == user_id, new_link?.stage)
  })
}

// Whether a family may take a link from one stage to another. None is no link at all.
table may_move(from: LinkStage?, was_ours: Bool, to: LinkStage?) -> Bool {
  none            | _     | some(:asked)                     => true
  some(:asked)    | true  | none                             => true
  some(:asked)    | false | some(:partners) or some(:closed) => true
  some(:partners) | _     | some(:closed)                    => true
  some(:closed)   | true  | some(:asked)                     => true
  _               | _     | _                                => false
}
