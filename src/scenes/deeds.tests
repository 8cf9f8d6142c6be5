// What a parent does, as the page would send it. Each deed takes the client of the parent who acts,
// and any other family by its name. It fails if the server refuses.
import calls { Edit, Seen }
import time
import server/scenarios { Reply, TestClient }
import ../../share/calendar
import ../../share/plans { Plan, Step }
import ../blocks
import ../bundles
import ../children { ChildDetails }
import ../families { FamilyDetails }
import ../news
import ../partners
import ../promises
import ../sizes { SizeDetails }
import ./accounts { id_of, joined, signed_in }
import ./shown { family_name, offer_to, seen_bundle, seen_tie, shown_id, size_named }

// ## Their family

// Has someone join and introduce their family, which is named after them.
pub fn family(name: Str) -> TestClient {
  parent = joined(name)
  parent.send(Server.families.introduce(FamilyDetails {
    name,
    area: "Riverside",
    contact: "Ring {name}'s bell",
  }))

  parent
}

// Changes just the details that are given. It returns the reply, for `two_worlds`.
pub fn change_details(
  parent: TestClient,
  name: Text? = none,
  area: Text? = none,
  contact: Text? = none,
  wants_mail: Bool? = none,
) -> Reply {
  saved = parent.send(Server.families.mine()) else panic("no family")
  changed = FamilyDetails {
    name: name else saved.name,
    area: area else saved.area,
    contact: contact else saved.contact,
    wants_mail: wants_mail else saved.wants_mail,
  }

  reply = parent.post_call(Server.families.update(Edit.of(saved, changed)))
  expect reply.status() == 200
  reply
}

// ## Their children

// A plan is written as its months and sizes in turn. "2026-09 4 2027-03 5 2027-12" is size 4 from
// September 2026, and size 5 from March 2027 until December.
pub fn details_for(parent: TestClient, name: Str, written: Str) -> ChildDetails {
  words = written.words().list()
  steps = List.filled_by(words.size / 2, i => {
    Step { size_id: size_named(parent, words[2 * i + 1]).id, from: month_in(words[2 * i]) }
  })

  ChildDetails { name, plan: Plan { steps, until: month_in(words[words.size - 1]) } }
}

pub fn month_in(word: Str) -> calendar.Month {
  parsed = time.YearMonth.parse(word) else panic("not a month")
  calendar.month(parsed.year, parsed.month)
}

pub fn add_child(parent: TestClient, name: Str, written: Str) -> Text {
  parent.send(Server.children.add(details_for(parent, name, written)))
}

// Changes the plan of the family's first child.
pub fn replan(parent: TestClient, written: Str) {
  child = parent.send(Server.children.mine())[0]
  changed = details_for(parent, child.details.name, written)
  _ = parent.send(Server.children.update(child.id, Edit.of(child.details, changed)))
}

pub fn remove_first_child(parent: TestClient) {
  parent.send(Server.children.remove(Seen.of(parent.send(Server.children.mine())[0])))
}

// ## Partners and blocks

pub fn ask(parent: TestClient, name: Str, message: Str = "") {
  parent.send(Server.partners.ask(shown_id(parent, name), message))
}

pub fn take_back(parent: TestClient, name: Str) {
  parent.send(Server.partners.take_back(seen_tie(parent, name)))
}

pub fn answer(parent: TestClient, name: Str, is_yes: Bool) {
  parent.send(Server.partners.answer(seen_tie(parent, name), is_yes))
}

pub fn become_partners(asker: TestClient, asked: TestClient) {
  ask(asker, family_name(asked))
  answer(asked, family_name(asker), true)
}

pub fn end_with(parent: TestClient, name: Str) {
  parent.send(Server.partners.end(seen_tie(parent, name)))
}

pub fn block(parent: TestClient, name: Str) {
  parent.send(Server.blocks.block(shown_id(parent, name)))
}

pub fn lift(parent: TestClient, name: Str) {
  parent.send(Server.blocks.lift(shown_id(parent, name)))
}

// Sends a request even if no screen offers that family. Returns the refusal, or "" if there's none.
pub fn asking(parent: TestClient, name: Str) -> Text {
  parent.send(Server.partners.ask(id_of(name), "")) catch e { return e.message }
  ""
}

pub const no_match = "None of your children match theirs just now."
pub const told_no = "They aren't looking to be partners with you just now."

// ## Bundles

pub fn promise_to(parent: TestClient, name: Str) {
  parent.send(Server.promises.promise(Seen.of(offer_to(parent, name))))
}

// This and the next three act on the parent's newest bundle.
pub fn call_off(parent: TestClient) { parent.send(Server.bundles.call_off(seen_bundle(parent))) }

pub fn pass_on(parent: TestClient, note: Str = "") {
  parent.send(Server.bundles.pass_on(seen_bundle(parent), note))
}

pub fn undo(parent: TestClient) { parent.send(Server.bundles.undo(seen_bundle(parent))) }

pub fn receive(parent: TestClient, thanks: Str = "") {
  parent.send(Server.bundles.receive(seen_bundle(parent), thanks))
}

// ## News

pub fn clear_news(parent: TestClient) {
  newest = parent.send(Server.news.list()).first() else return
  parent.send(Server.news.clear(newest.id))
}

// This sends the other family 30 pieces of news.
pub fn pester(pest: TestClient, name: Str) {
  for _ in 0..15 {
    ask(pest, name)
    take_back(pest, name)
  }
}

// ## The size list

// The admin does this one.
pub fn rename_size(from: Str, label: Str) {
  admin = signed_in("admin")
  size = size_named(admin, from)
  _ = admin.send(Server.sizes.update(size.id, Edit.of(size.details, SizeDetails { label })))
}
