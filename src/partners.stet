// Asking to be partners, answering, and ending it.
import calls { Seen }
import server/backend { Now, Tx, User }
import ../share/calendar
import ./access
import ./matches
import ./matches { OtherFamily }
import ./matching
import ./news
import ./promises
import ./rows { BundleKey, Event, Link, LinkStage, Message, link_key }
import ./state { State }

// A link, from one family's side.
pub type Standing = strangers | we_asked | they_asked | partners | we_closed | they_closed

// What a decision about another family depends on. `since` tells one request from a later one.
pub data Tie { family_id: Text, standing: Standing, since: Moment?, open_promises: Int }

// `contact` is none unless they're partners.
pub data Connection { family: OtherFamily, tie: Tie, message: Text, contact: Text? }

pub fn standing(db: State, ours: Str, theirs: Str) -> Standing {
  link = db.links.get(link_key(ours, theirs)) else return :strangers
  match link.stage {
    :asked | :asked_again => if link.by == ours { :we_asked } else { :they_asked }
    :partners => :partners
    :closed => if link.by == ours { :we_closed } else { :they_closed }
  }
}

fn tie_to(db: State, user: User, family_id: Str) -> Tie {
  key = link_key(user.id, family_id)
  Tie {
    family_id,
    standing: standing(db, user.id, family_id),
    since: db.links.get(key)?.since,
    open_promises: db.bundles.count_by(it => it.open_link, key),
  }
}

// The user's partners and requests, newest first, and the families that the user has closed a link
// with but doesn't block.
export query list(user: User, db: State, now: Now) -> List<Connection> {
  // Each is a link that the user is part of, and its message is that link's and no other's.
  claim if succeeds {
    every shown in result {
      db.links.row((user.id, shown.family.id))?.message == shown.message
        or db.links.row((shown.family.id, user.id))?.message == shown.message
    }
  }

  claim if succeeds {
    every shown in result {
      matches.shows_only_matches(db, user.id, shown.family, calendar.month_at(now))
        and matches.keeps_area_close(db, user.id, shown.family)
    }
  }

  // Only a partner, or a family with a request waiting, learns that an account is disabled.
  claim if succeeds {
    every shown in result {
      shown.family.is_known_disabled
        == (db.away.row(shown.family.id) is not none
          and db.links.row(link_key(user.id, shown.family.id))?.stage is some(:partners)
            | some(:asked)
            | some(:asked_again))
    }
  }

  today = calendar.month_at(now)
  found = matches.by_family(db, user, today)
  links = access.own_links(db, user).sorted_by(((_, link)) => link.since).reversed()
  links.filter_map(((id, link)) => {
    tie = tie_to(db, user, id)
    if tie.standing is :they_closed or db.blocks.has((user.id, id)) { return none }
    family = matches.other_family(db, user, id, found, today)
    Connection { family, tie, message: link.message, contact: access.contact(db, user, id) }
  })
}

// How many families are waiting for the user's answer.
export query request_count(user: User, db: State) -> Int {
  access.own_links(db, user).count(((id, _)) => standing(db, user.id, id) is :they_asked)
}

export mutation ask(user: User, edit db: State, edit tx: Tx, family_id: Text, message: Message) {
  access.refuse_if_known_disabled(db, user.id, family_id)
  current = standing(db, user.id, family_id)
  match current {
    :we_asked => fail calls.invalid("You've already asked them.")
    :partners => fail calls.invalid("You're already partners.")
    :they_closed => fail calls.invalid("They aren't looking to be partners with you just now.")

    // Each has asked the other, so both have said yes.
    :they_asked => set_stage(edit db, edit tx, family_id, :partners, :accepted)
    :strangers | :we_closed => {
      if not matching.have_a_match(db, user.id, family_id, calendar.month_at(tx.now)) {
        fail calls.invalid("None of your children match theirs just now.")
      }

      stage: LinkStage = if current is :we_closed { :asked_again } else { :asked }
      set_stage(edit db, edit tx, family_id, stage, :asked, message: message)
    }
  }
}

export mutation take_back(user: User, edit db: State, edit tx: Tx, seen: Seen<Tie>) {
  check_standing(db, user, seen, :we_asked, "That request is no longer waiting for an answer.")
  withdraw_request(edit db, edit tx, seen.value.family_id)
}

export mutation answer(user: User, edit db: State, edit tx: Tx, seen: Seen<Tie>, is_yes: Bool) {
  check_standing(db, user, seen, :they_asked, "That request is no longer waiting for your answer.")
  if not is_yes {
    return set_stage(edit db, edit tx, seen.value.family_id, :closed, :declined)
  }

  access.refuse_if_known_disabled(db, user.id, seen.value.family_id)
  set_stage(edit db, edit tx, seen.value.family_id, :partners, :accepted)
}

export mutation end(user: User, edit db: State, edit tx: Tx, seen: Seen<Tie>) {
  check_standing(db, user, seen, :partners, "You aren't partners with them now.")
  end_partnership(edit db, edit tx, seen.value.family_id)
}

// Leaves no request or partnership between the user and this family.
pub fn break_off(edit db: State, edit tx: Tx, family_id: Str) {
  match standing(db, tx.user_id, family_id) {
    :they_asked => set_stage(edit db, edit tx, family_id, :closed, :declined)
    :we_asked => withdraw_request(edit db, edit tx, family_id)
    :partners => end_partnership(edit db, edit tx, family_id)
    :strangers | :we_closed | :they_closed => {}
  }
}

fn withdraw_request(edit db: State, edit tx: Tx, family_id: Str) {
  key = link_key(tx.user_id, family_id)

  // Removing this link would forget that the other family may not ask.
  if db.links.get(key)?.stage == :asked_again {
    return set_stage(edit db, edit tx, family_id, :closed, :took_back)
  }

  db.links.remove(key)
  news.tell(edit db, edit tx, family_id, :took_back)
}

fn end_partnership(edit db: State, edit tx: Tx, family_id: Str) {
  key = link_key(tx.user_id, family_id)
  promises.call_off_all(edit db, edit tx, db.bundles.all_with_key(it => it.open_link, key).keys())

  // The index has missed no promise between them, which `all_open_promises_stand` rests on.
  prove every other: BundleKey {
    if db.bundles.row(other) is some(bundle) and bundle.stage is :promised {
      link_key(bundle.giver_id, bundle.receiver_id) != key
    }
  }

  set_stage(edit db, edit tx, family_id, :closed, :ended)
}

fn check_standing(db: State, user: User, seen: Seen<Tie>, needed: Standing, refusal: Str) {
  tie = tie_to(db, user, seen.value.family_id)
  if tie.standing != needed { fail calls.invalid(refusal) }
  seen.check_unchanged(tie)
}

// Moves the link on, and tells the other family.
fn set_stage(
  edit db: State,
  edit tx: Tx,
  family_id: Str,
  stage: LinkStage,
  event: Event,
  message: Message = "",
) {
  link = Link { stage, by: tx.user_id, since: tx.now, message }
  db.links.put(link_key(tx.user_id, family_id), link)
  news.tell(edit db, edit tx, family_id, event)
}
