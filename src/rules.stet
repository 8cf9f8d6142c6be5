// What every change to the saved data has to obey. state.stet enforces these, under the same
// headings. Each spec function that begins with `all_` is true of all the rows, and follows the
// guard that tests it. Those read no index, since the code and the guards would share a mistake in
// one.
import ../share/calendar { Month }
import ./access
import ./match_rule { is_match }
import ./roles { Role }
import ./rows { Bundle, BundleKey, Link, LinkStage, link_key }
import ./state { State }

// ## Accounts

pub fn only_own_name(before: State, after: State, user_id: Str, role: Int) -> Bool {
  after.names.all_changes(before.names, (id, _, _) => id == user_id) or is_coordinator(role)
}

pub fn only_coordinator_disables(before: State, after: State, role: Int) -> Bool {
  after.away.all_changes(before.away, (_, _, _) => false) or is_coordinator(role)
}

fn is_coordinator(role: Int) -> Bool { role >= Role.coordinator.rank() }

// ## Sizes

pub fn only_coordinator_changes_sizes(before: State, after: State, role: Int) -> Bool {
  after.sizes.all_changes(before.sizes, (_, _, _) => false) or is_coordinator(role)
}

pub fn sizes_exist(before: State, after: State) -> Bool {
  after.sizes.all_changes(
    before.sizes,
    (id, _, size) => size is not none or not after.is_size_used(id),
  )
    and after.children.all_new_values(
      before.children,
      child => child.wears,
      wears => wears.all(wear => after.sizes.has(wear.size_id)),
    )
    and after.bundles.all_changes(
      before.bundles,
      (key, old_bundle, _) => old_bundle is not none or after.sizes.has(key.1),
    )
}

pub spec fn all_sizes_exist(db: State) -> Bool {
  (every id: Text {
    if db.children.row(id) is some(child) {
      every wear in child.wears { db.sizes.row(wear.size_id) is not none }
    }
  })
    and (every key: BundleKey {
      if db.bundles.row(key) is not none { db.sizes.row(key.1) is not none }
    })
}

// ## Families

pub fn only_own_family(before: State, after: State, user_id: Str) -> Bool {
  after.families.all_changes(
    before.families,
    (id, _, family) => id == user_id and family is not none,
  )
    and after.contacts.all_changes(
      before.contacts,
      (id, _, contact) => id == user_id and contact?.owner == user_id,
    )
}

pub fn only_own_children(before: State, after: State, user_id: Str) -> Bool {
  after.children.all_old_rows(before.children, child => child.family_id == user_id)
    and after.children.all_new_values(
      before.children,
      child => child.family_id,
      id => id == user_id,
    )
    and after.child_names.all_changes(before.child_names, (id, _, name) => {
      child = after.children.get(id) else before.children.get(id)
      child?.family_id == user_id and (name is none or name?.owner == user_id)
    })
}

// ## Partners

// A key has its two families in order, or they could have a second link beside a closed one.
pub fn links_need_consent(before: State, after: State, user_id: Str) -> Bool {
  after.links.all_changes(before.links, (key, old_link, new_link) => {
    key.0 <= key.1
      and (key.0 == user_id or key.1 == user_id)
      and may_change_link(user_id, old_link, new_link)
  })
}

fn may_change_link(user_id: Str, old_link: Link?, new_link: Link?) -> Bool {
  (new_link is none or new_link?.by == user_id)
    and may_move(old_link?.stage, old_link?.by == user_id, new_link?.stage)
}

// Whether a family may take a link from one stage to another. None is no link at all.
table may_move(from: LinkStage?, was_ours: Bool, to: LinkStage?) -> Bool {
  none                               | _     | some(:asked)                     => true
  some(:asked)                       | true  | none                             => true
  some(:asked) or some(:asked_again) | false | some(:partners) or some(:closed) => true
  some(:partners)                    | _     | some(:closed)                    => true
  some(:closed)                      | true  | some(:asked_again)               => true
  some(:asked_again)                 | true  | some(:closed)                    => true
  _                                  | _     | _                                => false
}

// The table looks at one step at a time, so this claims that no run of steps gets round it. A
// family closes a link, and then changes it any number of times. All that the other family can do
// next is to answer a request that's still waiting.
pub proof fn a_no_lasts(closer: Str, other: Str, history: [Link?], next: Link?) {
  require closer != other and history.size > 0
  require history[0]?.stage == :closed and history[0]?.by == closer
  require every i in 1..history.size { may_change_link(closer, history[i - 1], history[i]) }

  spec latest = history[history.size - 1]
  claim latest?.by == closer and latest?.stage is some(:closed) | some(:asked_again)
  claim if may_change_link(other, latest, next) {
    latest?.stage == :asked_again and next?.stage is some(:partners) | some(:closed)
  }

  if history.size > 1 { a_no_lasts(closer, other, history[..history.size - 1], next) }
}

// ## Bundles

pub fn only_giver_promises(before: State, after: State, user_id: Str) -> Bool {
  after.bundles.all_changes(before.bundles, (key, old_bundle, new_bundle) => {
    if old_bundle is not none { return true }
    new_bundle?.giver_id == user_id and after.children.get(key.0)?.family_id == user_id
  })
}

pub fn promises_match(before: State, after: State, today: Month) -> Bool {
  after.bundles.all_changes(before.bundles, (key, old_bundle, new_bundle) => {
    if old_bundle is not none { return true }
    new_bundle is some(bundle)
      and bundle.giver_id != bundle.receiver_id
      and after.are_partners(bundle.giver_id, bundle.receiver_id)
      and after.children.get(key.0) is some(giver)
      and after.children.get(bundle.receiver_child_id) is some(receiver)
      and receiver.family_id == bundle.receiver_id
      and giver.wear_of(key.1) is some(given)
      and receiver.wear_of(key.1) is some(needed)
      and is_match(given, needed, today)
  })
}

// A bundle never changes hands. It can only go if one of its families calls it off while it's
// an open promise.
pub fn promises_are_kept(before: State, after: State, user_id: Str) -> Bool {
  after.bundles.all_changes(before.bundles, (_, old_bundle, new_bundle) => {
    earlier = old_bundle else return true
    later = new_bundle
      else return earlier.stage is :promised
        and (earlier.giver_id == user_id or earlier.receiver_id == user_id)
    later.giver_id == earlier.giver_id
      and later.receiver_id == earlier.receiver_id
      and later.receiver_child_id == earlier.receiver_child_id
  })
}

pub fn bundles_move_in_order(before: State, after: State, user_id: Str) -> Bool {
  after.bundles.all_changes(before.bundles, (_, old_bundle, new_bundle) => {
    bundle = new_bundle else return true
    match bundle.stage {
      :promised if old_bundle is none => bundle.thanks.is_empty()
      :promised => old_bundle?.stage == :passed_on
        and bundle.giver_id == user_id
        and bundle.note.is_empty()
        and bundle.thanks == old_bundle?.thanks
      :passed_on => old_bundle?.stage == :promised
        and bundle.giver_id == user_id
        and bundle.thanks == old_bundle?.thanks
      :arrived => old_bundle?.stage == :passed_on
        and bundle.receiver_id == user_id
        and bundle.note == old_bundle?.note
    }
  })
}

// Whatever steps the rule above comes to allow, a family keeps what it has been given.
pub fn arrivals_are_final(before: State, after: State) -> Bool {
  after.bundles.all_old_rows(before.bundles, bundle => bundle.stage is not :arrived)
}

pub fn open_promises_stand(before: State, after: State) -> Bool {
  after.bundles.all_changes(before.bundles, (key, _, new_bundle) => {
    bundle = new_bundle else return true
    bundle.stage is not :promised
      or (after.are_partners(bundle.giver_id, bundle.receiver_id)
        and after.children.get(key.0)?.family_id == bundle.giver_id
        and after.children.get(bundle.receiver_child_id)?.family_id == bundle.receiver_id)
  })
    and after.links.all_changes(before.links, (key, _, link) => {
      link?.stage == :partners or after.bundles.count_by(it => it.open_link, key) == 0
    })
    and after.children.all_changes(before.children, (id, old_child, child) => {
      old_child is none
        or child?.family_id == old_child?.family_id
        or after.bundles.count_by(it => it.open_child, id) == 0
    })
}

pub spec fn all_open_promises_stand(db: State) -> Bool {
  every key: BundleKey {
    if db.bundles.row(key) is some(bundle) and bundle.stage is :promised {
      db.are_partners(bundle.giver_id, bundle.receiver_id)
        and db.children.row(key.0)?.family_id == bundle.giver_id
        and db.children.row(bundle.receiver_child_id)?.family_id == bundle.receiver_id
    }
  }
}

// ## Blocks

pub fn only_own_blocks(before: State, after: State, user_id: Str) -> Bool {
  after.blocks.all_changes(before.blocks, (key, _, _) => key.0 == user_id)
}

pub fn no_news_from_the_blocked(before: State, after: State) -> Bool {
  after.news.all_changes(before.news, (key, _, new_news) => {
    news = new_news else return true
    not before.blocks.has((key.0, news.from_id))
  })
}

// While a block stands, no change shows its maker a new name for the other family.
pub spec fn no_new_name_from_the_blocked(before: State, after: State) -> Bool {
  every key: (Text, Text) {
    if still_blocks(before, after, key.0, key.1) and before.families.row(key.1) is not none {
      access.family_name(after, key.0, key.1) == access.family_name(before, key.0, key.1)
    }
  }
}

// Nor does any show them a new note of that family's, whichever way the bundle goes.
pub spec fn no_new_note_from_the_blocked(before: State, after: State) -> Bool {
  every key: BundleKey {
    if after.bundles.row(key) is some(bundle) {
      earlier = before.bundles.row(key) else Bundle { ..bundle, note: "", thanks: "" }
      (giver, receiver) = (bundle.giver_id, bundle.receiver_id)
      (if still_blocks(before, after, receiver, giver) { bundle.note == earlier.note })
        and if still_blocks(before, after, giver, receiver) {
          thanks = access.thanks(after, giver, bundle)
          thanks.is_empty() or thanks == access.thanks(before, giver, earlier)
        }
    }
  }
}

spec fn still_blocks(before: State, after: State, by: Str, other: Str) -> Bool {
  before.blocks.row((by, other)) is not none and after.blocks.row((by, other)) is not none
}

pub fn blocks_stand(before: State, after: State) -> Bool {
  after.blocks.all_changes(before.blocks, (key, _, block) => {
    block is none or not is_open(after.links.get(link_key(key.0, key.1)))
  })
    and after.links.all_changes(before.links, (key, _, link) => {
      not is_open(link) or not after.either_blocks(key.0, key.1)
    })
}

fn is_open(link: Link?) -> Bool { link is some(it) and it.stage is not :closed }

// A family has no request or partnership with one that it blocks, in either direction.
pub spec fn all_blocks_stand(db: State) -> Bool {
  every key: (Text, Text) {
    if db.blocks.row(key) is not none {
      db.links.row(link_key(key.0, key.1))?.stage is none | some(:closed)
    }
  }
}

// ## News and mail

pub fn only_own_news(before: State, after: State, user_id: Str) -> Bool {
  after.news.all_new_values(before.news, news => news.from_id, id => id == user_id)
}

pub fn news_is_kept(before: State, after: State, user_id: Str) -> Bool {
  after.news.all_changes(before.news, (key, old_news, new_news) => {
    earlier = old_news else return true
    earlier.from_id == user_id or (key.0 == user_id and new_news is none)
  })
}

// A letter is only queued once the 24 hours are over, and they can only be started afresh.
pub fn letters_wait_a_day(before: State, after: State, now: Moment) -> Bool {
  after.mailings.all_changes(before.mailings, (_, old_mailing, new_mailing) => {
    later = new_mailing else return false
    earlier = old_mailing else return true
    is_queued = later.is_sending and not earlier.is_sending
    (not is_queued or now >= earlier.quiet_until)
      and (later.quiet_until == earlier.quiet_until or later.quiet_until == now + 24h)
  })
}

pub fn rounds_go_forward(before: State, after: State) -> Bool {
  after.rounds.all_changes(before.rounds, (_, old_round, new_round) => {
    earlier = old_round else return true
    later = new_round else return false
    earlier.due is not none and later.last_id >= earlier.last_id
  })
}

// ## A new server

pub proof fn a_new_server_starts_well() {
  claim all_blocks_stand(State {})
  claim all_sizes_exist(State {}) and all_open_promises_stand(State {})
}
