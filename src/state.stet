// What the server saves, and the rules that it follows. Rows are held in memory, and each change is
// synced to a log on disk before the reply is sent.
import server/members
import server/private_rows { Private }
import server/saved_state
import server/store
import ../share/calendar
import ../share/calendar { Month }
import ./roles { Role }
import ./rows {
  BlockIndexes, Bundle, BundleIndexes, BundleKey, Child, ChildIndexes, ClothingSize, Contact,
  Family, Link, LinkIndexes, Mailing, MailingIndexes, Name, News, Round, RoundIndexes, UserName,
  link_key,
}
import ./rules

pub type State {
  // The name on each account, by user id. Other families see the family's name instead.
  pub names: store.Table<Text, UserName> = store.Table(),
  pub sizes: store.Table<Text, ClothingSize> = store.Table(),  // by id
  pub families: store.Table<Text, Family> = store.Table(),  // by id
  pub contacts: store.Table<Text, Private<Contact>> = store.Table(),  // by family
  pub children: store.Table<Text, Child, store.InMemory, ChildIndexes> = store.Table(),  // by id
  pub child_names: store.Table<Text, Private<Name>> = store.Table(),  // by child
  pub links: store.Table<(Text, Text), Link, store.InMemory, LinkIndexes> = store.Table(),
  pub bundles: store.Table<BundleKey, Bundle, store.InMemory, BundleIndexes> = store.Table(),
  pub news: store.Table<(Text, Text), News> = store.Table(),  // by the family that it's for, and id
  pub mailings: store.Table<(Text, Text), Mailing, store.InMemory, MailingIndexes> = store.Table(),
  pub rounds: store.Table<Month, Round, store.InMemory, RoundIndexes> = store.Table(),
  // When each block was made, by the family that made it and then the one that's blocked.
  pub blocks: store.Table<(Text, Text), Moment, store.InMemory, BlockIndexes> = store.Table(),
  // The name that a family had when it was blocked, if it has changed it since, by the block's key.
  pub blocked_names: store.Table<(Text, Text), Name> = store.Table(),
  // When each disabled account was disabled, for code that can't see the members. Only its saved
  // name is "away", so read it through `is_disabled`.
  pub away: store.Table<Text, Moment> = store.Table(),
}

pub State is store.Tables

pub const database = saved_state.Database<State>.new()

// Users sign in with an email address that they've shown is theirs. Their session is in a cookie.
pub const store_options: saved_state.Options = saved_state.Options {
  members: members.Options {
    token_transport: :cookie,
    names: :confirmed_emails,
    // So that an admin who leaves can be removed by another. Any admin can then demote or disable
    // the rest.
    top_role: Role.admin.rank(),
  },
}

pub State is saved_state.Stored {
  keeps_members = true
  keeps_jobs = true
  staff_role = Role.coordinator.rank()  // The lowest rank for an export that takes `Staff`.

  // This runs after every change, whichever mutation, job or sign-up made it. If a rule is broken,
  // nothing is saved. Each is written out in rules.stet, under the same heading.
  //
  // A `proved require` never runs, and has `stet prove` show that no change can make it false.
  // `skips_proof` is only true in the tests that break a rule on purpose, since package.stet lets
  // no code skip a proof. `keeps_rule` allows for those tests by itself, and other lines need the
  // `if`.
  fn rules(before: State, after: State, edit tx: saved_state.Tx) {
    // A new table won't compile until it's listed here, so that its rules aren't forgotten.
    State {
      names: _,
      sizes: _,
      families: _,
      contacts: _,
      children: _,
      child_names: _,
      links: _,
      bundles: _,
      news: _,
      mailings: _,
      rounds: _,
      blocks: _,
      blocked_names: _,
      away: _,
    } = after

    // ## Accounts

    tx.guard_rule(
      "only a coordinator sets someone else's name",
      rules.only_own_name(before, after, tx.user_id, tx.role),
    )

    only_coordinator_disables = tx.keeps_rule(
      "only a coordinator takes a family out of matching",
      rules.only_coordinator_disables(before, after, tx.role),
    )
    proved require only_coordinator_disables

    // ## Sizes

    only_coordinator_changes_sizes = tx.keeps_rule(
      "only a coordinator changes the size list",
      rules.only_coordinator_changes_sizes(before, after, tx.role),
    )
    proved require only_coordinator_changes_sizes

    if not tx.skips_proof {
      // No change trips the invariant that a size that's in use is on the list.
      proved require if rules.all_sizes_exist(before) { rules.all_sizes_exist(after) }
    }

    // ## Families

    only_own_family = tx.keeps_rule(
      "only a family changes its details",
      rules.only_own_family(before, after, tx.user_id),
    )
    proved require only_own_family

    only_own_children = tx.keeps_rule(
      "only a family changes its children",
      rules.only_own_children(before, after, tx.user_id),
    )
    proved require only_own_children

    // ## Partners

    links_need_consent = tx.keeps_rule(
      "families are partners only if both agree",
      rules.links_need_consent(before, after, tx.user_id),
    )
    proved require links_need_consent

    // ## Bundles

    only_giver_promises = tx.keeps_rule(
      "only the giver promises a size",
      rules.only_giver_promises(before, after, tx.user_id),
    )
    proved require only_giver_promises

    promises_match = tx.keeps_rule(
      "a promise is between partners whose children match",
      rules.promises_match(before, after, calendar.month_at(tx.now)),
    )
    proved require promises_match

    promises_are_kept = tx.keeps_rule(
      "a promised size doesn't go to a second family",
      rules.promises_are_kept(before, after, tx.user_id),
    )
    proved require promises_are_kept

    bundles_move_in_order = tx.keeps_rule(
      "the giver passes a bundle on or undoes that, and the receiver says that it arrived",
      rules.bundles_move_in_order(before, after, tx.user_id),
    )
    proved require bundles_move_in_order

    arrivals_are_final = tx.keeps_rule(
      "a bundle that has arrived never changes",
      rules.arrivals_are_final(before, after),
    )
    proved require arrivals_are_final

    if not tx.skips_proof {
      // No change trips the invariant that an open promise has its partners and children.
      proved require if rules.all_open_promises_stand(before) {
        rules.all_open_promises_stand(after)
      }
    }

    // ## Blocks

    only_own_blocks = tx.keeps_rule(
      "only a family makes or lifts its own block",
      rules.only_own_blocks(before, after, tx.user_id),
    )
    proved require only_own_blocks

    no_news_from_the_blocked = tx.keeps_rule(
      "a family gets no news from one that it blocks",
      rules.no_news_from_the_blocked(before, after),
    )
    proved require no_news_from_the_blocked

    if not tx.skips_proof {
      // These two are about what a family is shown, and have no guard.
      proved require rules.no_new_name_from_the_blocked(before, after)
      proved require if rules.all_blocks_stand(before) and rules.all_open_promises_stand(before) {
        rules.no_new_note_from_the_blocked(before, after)
      }

      // No change trips the invariant that a block leaves no request or partnership.
      proved require if rules.all_blocks_stand(before) { rules.all_blocks_stand(after) }
    }

    // ## News and mail

    only_own_news = tx.keeps_rule(
      "nobody sends news in another family's name",
      rules.only_own_news(before, after, tx.user_id),
    )
    proved require only_own_news

    news_is_kept = tx.keeps_rule(
      "only its sender changes a piece of news, and only its two families remove it",
      rules.news_is_kept(before, after, tx.user_id),
    )
    proved require news_is_kept

    letters_wait_a_day = tx.keeps_rule(
      "a letter waits until 24 hours after the last mail about its sender",
      rules.letters_wait_a_day(before, after, tx.now),
    )
    proved require letters_wait_a_day

    rounds_go_forward = tx.keeps_rule(
      "a month's round of reminders never goes back to a family",
      rules.rounds_go_forward(before, after),
    )
    proved require rounds_go_forward
  }

  // These are true of all the rows. A new release tests them on the rows that it starts with too.
  // Each guard only looks at the rows that changed, and at indexes, so the line after it says that
  // that's enough.
  fn invariants(before: State, after: State, edit checks: saved_state.Checks) {
    // ## Sizes

    checks.guard_rule("a size that's in use is on the list", rules.sizes_exist(before, after))
    proved require if rules.all_sizes_exist(before) and checks.have_passed() {
      rules.all_sizes_exist(after)
    }

    // ## Bundles

    checks.guard_rule(
      "an open promise has its partners and children",
      rules.open_promises_stand(before, after),
    )
    proved require if rules.all_open_promises_stand(before) and checks.have_passed() {
      rules.all_open_promises_stand(after)
    }

    // ## Blocks

    checks.guard_rule("a block leaves no request or partnership", rules.blocks_stand(before, after))
    proved require if rules.all_blocks_stand(before) and checks.have_passed() {
      rules.all_blocks_stand(after)
    }
  }
}

// In the order that they were added.
pub fn State.children_of(self, family_id: Str) -> List<(Text, Child)> {
  claim every own in result {
    @children.row(own.0) == own.1 and own.1.family_id == family_id
  }

  @children.all_with_key(it => it.family, family_id).to_list()
}

// Those that it gives or gets.
pub fn State.bundles_of(self, family_id: Str) -> List<(BundleKey, Bundle)> {
  @bundles.all_with_key(it => it.family, family_id).to_list()
}

pub fn State.is_size_used(self, size_id: Str) -> Bool {
  @children.count_by(it => it.size, size_id) > 0 or @bundles.count_by(it => it.size, size_id) > 0
}

pub fn State.size_label(self, size_id: Str) -> Text {
  @sizes.get(size_id)?.label else panic("a size that's in use is on the list")
}

pub fn State.are_partners(self, a: Str, b: Str) -> Bool {
  // The rules and the code both call this, so only this claim would notice a mistake in it.
  claim result == (@links.row(if a < b { (a, b) } else { (b, a) })?.stage == :partners)

  @links.get(link_key(a, b))?.stage == :partners
}

pub fn State.either_blocks(self, a: Str, b: Str) -> Bool {
  // The rules and the code both call this, so only this claim would notice a mistake in it.
  claim result == (@blocks.row((a, b)) is not none or @blocks.row((b, a)) is not none)

  @blocks.has((a, b)) or @blocks.has((b, a))
}

// This is a secret from most families, so what one is told goes by `access.is_known_disabled`.
pub fn State.is_disabled(self, family_id: Str) -> Bool { @away.has(family_id) }

pub fn State.family(self, id: Str) -> Family {
  @families.get(id) else panic("a family is never removed")
}
