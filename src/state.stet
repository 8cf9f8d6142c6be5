// What the server saves, and the rules that it follows. Rows are held in memory, and each change is
// synced to a log on disk before the reply is sent.
import server/members
import server/private_rows { Private }
import server/saved_state
import server/store
import ../share/calendar
import ../share/calendar { Month }
import ./roles { Role }
import ./rows {
  BlockIndexes, Bundle, BundleIndexes, BundleKey, Child, ChildIndexes, ClothingSize, Contact,
  Family, Link, LinkIndexes, Mailing, MailingIndexes, Name, News, Round, RoundIndexes, UserName,
  link_key,
}
import ./rules

pub type State {
  // The name on each account, by user id. Other families see the family's name instead.
  pub names: store.Table<Text, UserName> = store.Table(),
  pub sizes: store.Table<Text, ClothingSize> = store.Table(),  // by id
  pub families: store.Table<Text, Family> = store.Table(),  // by id
  pub contacts: store.Table<Text, Private<Contact>> = store.Table(),  // by family
  pub children: store.Table<Text, Child, store.InMemory, ChildIndexes> = store.Table(),  // by id
  pub child_names: store.Table<Text, Private<Name>> = store.Table(),  // by child
  pub links: store.Table<(Text, Text), Link, store.InMemory, LinkIndexes> = store.Table(),
  pub bundles: store.Table<BundleKey, Bundle, store.InMemory, BundleIndexes> = store.Table(),
  pub news: store.Table<(Text, Text), News> = store.Table(),  // by the family that it's for, and id
  pub mailings: store.Table<(Text, Text), Mailing, store.InMemory, MailingIndexes> = store.Table(),
  pub rounds: store.Table<Month, Round, store.InMemory, RoundIndexes> = store.Table(),
  // When each block was made, by the family that made it and then the one that's blocked.
  pub blocks: store.Table<(Text, Text), Moment, store.InMemory, BlockIndexes> = store.Table(),
  // The name that a family had when it was blocked, if it has changed it since, by the block's key.
  pub blocked_names: store.Table<(Text, Text), Name> = store.Table(),
  // When each disabled account was disabled, for code that can't see the members. Only its saved
  // name is "away", so read it through `is_disabled`.
  pub away: store.Table<Text, Moment> = store.Table(),
}

pub State is store.Tables

pub const database = saved_state.Database<State>.new()

// Users sign in with an email address that they've shown is theirs. Their session is in a cookie.
pub const store_options: saved_state.Options = saved_state.Options {
  members: members.Options {
    token_transport: :cookie,
    names: :confirmed_emails,
    // So that an admin who leaves can be removed by another. Any admin can then demote or disable
    // the rest.
    top_role: Role.admin.rank(),
  },
}

pub State is saved_state.Stored {
  keeps_members = true
  keeps_jobs = true
  staff_role = Role.coordinator.rank()  // The lowest rank for an export that takes `Staff`.

  // This runs after every change, whichever mutation, job or sign-up made it. If a rule is broken,
  // nothing is saved. Each `proved require` has `stet prove` show that no change can break its
  // rule.
  fn rules(before: State, after: State, edit tx: saved_state.Tx) {
    // A new table won't compile until it's listed here. Those with `_` are tested in rules.stet.
    State {
      names,
      sizes,
      families: _,
      contacts: _,
      children: _,
      child_names: _,
      links: _,
      bundles: _,
      news,
      mailings: _,
      rounds: _,
      blocks: _,
      blocked_names: _,
      away,
    } = after

    is_coordinator = tx.role >= Role.coordinator.rank()

    only_own_name = names.all_changes(before.names, (member_id, _, _) => member_id == tx.user_id)
    tx.guard_rule("only a coordinator sets someone else's name", only_own_name or is_coordinator)

    same_away = away.all_changes(before.away, (_, _, _) => false)
    kept_away = tx.keeps_rule(
      "only a coordinator takes a family out of matching",
      same_away or is_coordinator,
    )
    proved require kept_away

    same_sizes = sizes.all_changes(before.sizes, (_, _, _) => false)
    kept_sizes =
      tx.keeps_rule("only a coordinator changes the size list", same_sizes or is_coordinator)
    proved require kept_sizes

    kept_families = tx.keeps_rule(
      "only a family changes its details",
      rules.only_own_family(before, after, tx.user_id),
    )
    proved require kept_families

    kept_children = tx.keeps_rule(
      "only a family changes its children",
      rules.only_own_children(before, after, tx.user_id),
    )
    proved require kept_children

    kept_consent = tx.keeps_rule(
      "families are partners only if both agree",
      rules.links_need_consent(before, after, tx.user_id),
    )
    proved require kept_consent

    kept_givers = tx.keeps_rule(
      "only the giver promises a size",
      rules.only_giver_promises(before, after, tx.user_id),
    )
    proved require kept_givers

    kept_matches = tx.keeps_rule(
      "a promise is between partners whose children match",
      rules.promises_match(before, after, calendar.month_at(tx.now)),
    )
    proved require kept_matches

    kept_one_family = tx.keeps_rule(
      "a promised size doesn't go to a second family",
      rules.promises_are_kept(before, after, tx.user_id),
    )
    proved require kept_one_family

    kept_steps = tx.keeps_rule(
      "the giver passes a bundle on or undoes that, and the receiver says that it arrived",
      rules.bundles_move_in_order(before, after, tx.user_id),
    )
    proved require kept_steps

    kept_arrivals = tx.keeps_rule(
      "a bundle that has arrived never changes",
      rules.arrivals_are_final(before, after),
    )
    proved require kept_arrivals

    is_own_news = news.all_new_values(before.news, it => it.from_id, id => id == tx.user_id)
    kept_news = tx.keeps_rule("nobody sends news in another family's name", is_own_news)
    proved require kept_news

    kept_history = tx.keeps_rule(
      "only its sender changes a piece of news, and only its two families remove it",
      rules.news_is_kept(before, after, tx.user_id),
    )
    proved require kept_history

    kept_pace = tx.keeps_rule(
      "a letter waits until 24 hours after the last mail about its sender",
      rules.letters_wait_a_day(before, after, tx.now),
    )
    proved require kept_pace

    kept_rounds = tx.keeps_rule(
      "a month's round of reminders never goes back to a family",
      rules.rounds_go_forward(before, after),
    )
    proved require kept_rounds

    kept_blocks = tx.keeps_rule(
      "only a family makes or lifts its own block",
      rules.only_own_blocks(before, after, tx.user_id),
    )
    proved require kept_blocks

    kept_peace = tx.keeps_rule(
      "a family gets no news from one that it blocks",
      rules.no_news_from_the_blocked(before, after),
    )
    proved require kept_peace

    // These two are about what a family is shown, and have no guard.
    if not tx.skips_proof {
      proved require rules.no_new_name_from_the_blocked(before, after)
      proved require if rules.all_blocks_stand(before) and rules.all_open_promises_stand(before) {
        rules.no_new_note_from_the_blocked(before, after)
      }
    }

    // No change trips the guards in `invariants`, since each keeps these true by itself.
    if not tx.skips_proof {
      proved require if rules.all_sizes_exist(before) { rules.all_sizes_exist(after) }
      proved require if rules.all_blocks_stand(before) { rules.all_blocks_stand(after) }
      proved require if rules.all_open_promises_stand(before) {
        rules.all_open_promises_stand(after)
      }
    }
  }

  // These are true of all the rows. A new release tests them on the rows that it starts with too.
  fn invariants(before: State, after: State, edit checks: saved_state.Checks) {
    checks.guard_rule("a size that's in use is on the list", rules.sizes_exist(before, after))
    checks.guard_rule(
      "an open promise has its partners and children",
      rules.open_promises_stand(before, after),
    )
    checks.guard_rule("a block leaves no request or partnership", rules.blocks_stand(before, after))

    // The guards only look at the rows that changed, and at indexes. These say that that's enough.
    proved require if rules.all_sizes_exist(before) and checks.have_passed() {
      rules.all_sizes_exist(after)
    }

    proved require if rules.all_blocks_stand(before) and checks.have_passed() {
      rules.all_blocks_stand(after)
    }

    proved require if rules.all_open_promises_stand(before) and checks.have_passed() {
      rules.all_open_promises_stand(after)
    }
  }
}

// In the order that they were added.
pub fn State.children_of(self, family_id: Str) -> List<(Text, Child)> {
  claim every own in result {
    @children.row(own.0) == own.1 and own.1.family_id == family_id
  }

  @children.all_with_key(it => it.family, family_id).to_list()
}

// Those that it gives or gets.
pub fn State.bundles_of(self, family_id: Str) -> List<(BundleKey, Bundle)> {
  @bundles.all_with_key(it => it.family, family_id).to_list()
}

pub fn State.is_size_used(self, size_id: Str) -> Bool {
  @children.count_by(it => it.size, size_id) > 0 or @bundles.count_by(it => it.size, size_id) > 0
}

pub fn State.size_label(self, size_id: Str) -> Text {
  @sizes.get(size_id)?.label else panic("a size that's in use is on the list")
}

pub fn State.are_partners(self, a: Str, b: Str) -> Bool {
  // The rules and the code both call this, so only this claim would notice a mistake in it.
  claim result == (@links.row(if a < b { (a, b) } else { (b, a) })?.stage == :partners)

  @links.get(link_key(a, b))?.stage == :partners
}

pub fn State.either_blocks(self, a: Str, b: Str) -> Bool {
  // The rules and the code both call this, so only this claim would notice a mistake in it.
  claim result == (@blocks.row((a, b)) is not none or @blocks.row((b, a)) is not none)

  @blocks.has((a, b)) or @blocks.has((b, a))
}

// This is a secret from most families, so what one is told goes by `access.is_known_disabled`.
pub fn State.is_disabled(self, family_id: Str) -> Bool { @away.has(family_id) }

pub fn State.family(self, id: Str) -> Family {
  @families.get(id) else panic("a family is never removed")
}
