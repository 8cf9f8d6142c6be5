// What a parent does, as the page would send it.
import calls { Edit, Seen }
import time
import server/scenarios { Reply, TestClient }
import ../../share/calendar
import ../../share/plans { Plan, Step }
import ../blocks
import ../bundles
import ../children { ChildDetails }
import ../families { FamilyDetails }
import ../news
import ../partners
import ../promises
import ./accounts { id_of, joined, signed_in }
import ./shown {
  connection, family_name, offer_to, seen_bundle, seen_tie, size_named, suggested_id,
}

// ## Their family

// Has someone join and introduce their family, which is named after them.
pub fn family(name: Str) -> TestClient {
  parent = joined(name)
  parent.send(Server.families.introduce(FamilyDetails {
    name,
    area: "Riverside",
    contact: "Ring {name}'s bell",
  }))

  parent
}

// Changes just the details that are given. It returns the reply, for `two_worlds`.
pub fn change_details(
  parent: TestClient,
  name: Text? = none,
  area: Text? = none,
  contact: Text? = none,
  wants_mail: Bool? = none,
) -> Reply {
  saved = parent.send(Server.families.mine()) else panic("no family")
  changed = FamilyDetails {
    name: name else saved.name,
    area: area else saved.area,
    contact: contact else saved.contact,
    wants_mail: wants_mail else saved.wants_mail,
  }

  reply = parent.post_call(Server.families.update(Edit.of(saved, changed)))
  expect reply.status() == 200
  reply
}

// ## Their children

// A plan is written as its months and sizes in turn. "2026-09 4 2027-03 5 2027-12" is size 4 from
// September 2026, and size 5 from March 2027 until December.
pub fn details_for(parent: TestClient, name: Str, written: Str) -> ChildDetails {
  words = written.words().list()
  steps = List.filled_by(words.size / 2, i => {
    Step { size_id: size_named(parent, words[2 * i + 1]).id, from: month_in(words[2 * i]) }
  })

  ChildDetails { name, plan: Plan { steps, until: month_in(words[words.size - 1]) } }
}

pub fn month_in(word: Str) -> calendar.Month {
  parsed = time.YearMonth.parse(word) else panic("not a month")
  calendar.month(parsed.year, parsed.month)
}

pub fn add_child(parent: TestClient, name: Str, written: Str) -> Text {
  parent.send(Server.children.add(details_for(parent, name, written)))
}

// Changes the plan of the family's first child.
pub fn replan(parent: TestClient, written: Str) {
  child = parent.send(Server.children.mine())[0]
  changed = details_for(parent, child.details.name, written)
  _ = parent.send(Server.children.update(child.id, Edit.of(child.details, changed)))
}

pub fn remove_first_child(parent: TestClient) {
  parent.send(Server.children.remove(Seen.of(parent.send(Server.children.mine())[0])))
}

// ## Partners and blocks

// What a family is told when it asks, or "" if the request is sent.
pub fn asking(parent: TestClient, name: Str) -> Text {
  parent.send(Server.partners.ask(id_of(name), "")) catch e { return e.message }
  ""
}

pub const no_match = "None of your children match theirs just now."

pub const told_no = "They aren't looking to be partners with you just now."

pub fn become_partners(asker: TestClient, asked: TestClient) {
  (asker_name, asked_name) = (family_name(asker), family_name(asked))
  asker.send(Server.partners.ask(suggested_id(asker, asked_name), ""))
  asked.send(Server.partners.answer(seen_tie(asked, asker_name), true))
}

pub fn block(name: Str, other: Str) {
  parent = signed_in(name)
  parent.send(Server.blocks.block(connection(parent, other).family.id))
}

// ## Bundles

pub fn promise_to(parent: TestClient, name: Str) {
  parent.send(Server.promises.promise(Seen.of(offer_to(parent, name))))
}

pub fn pass_on(name: Str) {
  parent = signed_in(name)
  parent.send(Server.bundles.pass_on(seen_bundle(parent), ""))
}

pub fn receive(name: Str) {
  parent = signed_in(name)
  parent.send(Server.bundles.receive(seen_bundle(parent), ""))
}

// ## News

pub fn clear_news(parent: TestClient) {
  newest = parent.send(Server.news.list()).first() else return
  parent.send(Server.news.clear(newest.id))
}

// This sends the other family 30 pieces of news.
pub fn pester(pest: TestClient, name: Str) {
  id = suggested_id(pest, name)
  for _ in 0..15 {
    pest.send(Server.partners.ask(id, ""))
    pest.send(Server.partners.take_back(seen_tie(pest, name)))
  }
}
