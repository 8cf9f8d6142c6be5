// The town in which secrets.tests keeps each secret, and all that its outsiders do to find it out.
// two_worlds can't make up most of these writes, since their arguments have to agree.
import calls { Edit, Seen }
import server/scenarios { TestClient }
import ./blocks
import ./bundles
import ./children { OwnChild }
import ./matches
import ./news
import ./partners
import ./people
import ./promises { Offer }
import ./reminders
import ./scenes/accounts { id_of, invited }
import ./scenes/deeds {
  add_child, answer, ask, become_partners, block, call_off, end_with, family, lift, pass_on,
  promise_to, receive, take_back, undo,
}
import ./scenes/shown { family_name, suggested_id }
import ./sizes

// The Ashes and the Birches have the secrets, and Ada Ash's size 6 suits Ben Birch. The Cedars and
// the Elms match with both families. Sizes go by age here, unlike those of the towns in scenes/.
// `ada` is as she was entered, for an outsider to guess with.
pub data Town {
  ash: TestClient,
  birch: TestClient,
  cedar: TestClient,
  elm: TestClient,
  admin: TestClient,
  ash_id: Text,
  birch_id: Text,
  cedar_id: Text,
  ada: OwnChild,
}

pub fn new_town() -> Town {
  // These also show two_worlds how to set a password, start the list and withdraw an invitation.
  (admin, _) = invited("cora", :admin)
  admin.send(Server.sizes.start_with(:by_age))
  admin.send(Server.people.invite("dan", "dan@example.com", :parent))
  admin.send(Server.people.withdraw(id_of("dan", staff: admin)))

  (ash, birch, cedar, elm) = (family("Ash"), family("Birch"), family("Cedar"), family("Elm"))
  ada_id = add_child(ash, "Ada", "2026-09 6 2027-03 7 2027-12")
  _ = add_child(birch, "Ben", "2027-01 5 2027-09 6 2028-03")
  for outsider in [copy cedar, copy elm] {
    _ = add_child(outsider, "Kim", "2027-09 6 2028-03 7 2028-09 8 2029-03")
    _ = add_child(outsider, "Lee", "2026-01 5 2026-12")
  }

  Town {
    ash,
    birch,
    cedar,
    elm,
    admin,
    ash_id: suggested_id(birch, "Ash"),
    birch_id: suggested_id(ash, "Birch"),
    cedar_id: suggested_id(ash, "Cedar"),
    ada: ash.send(Server.children.one(ada_id)),
  }
}

// Everyone who is signed in, apart from the Ashes and the Birches.
pub fn Town.outsiders(self) -> List<TestClient> { [@cedar, @elm, @admin] }

// two_worlds only calls the queries when the scene ends, which would miss the stages on the way.
fn look_around(outsider: TestClient) {
  _ = outsider.send(Server.matches.suggestions(100))
  _ = outsider.send(Server.partners.list())
  _ = outsider.send(Server.partners.request_count())
  _ = outsider.send(Server.bundles.list())
  _ = outsider.send(Server.news.list())
  _ = outsider.send(Server.blocks.list())
  _ = outsider.send(Server.reminders.list())
}

// The Cedars go through a block and each kind of request with this family, and are left waiting for
// an answer. They write no messages, so that there's room for somebody else's.
pub fn Town.trade_requests(self, insider: TestClient) {
  name = family_name(insider)
  look_around(@cedar)
  ask(@cedar, name)
  look_around(@cedar)
  take_back(@cedar, name)
  block(@cedar, name)
  look_around(@cedar)
  lift(@cedar, name)
  ask(insider, "Cedar")
  look_around(@cedar)
  answer(@cedar, name, false)
  look_around(@cedar)
  ask(@cedar, name)
  look_around(@cedar)
}

// The family says yes, a bundle goes through each stage, and the Cedars end it and start again.
pub fn Town.trade_bundles(self, insider: TestClient) {
  name = family_name(insider)
  (giver, receiver) = if name == "Ash" { (insider, @cedar) } else { (@cedar, insider) }
  answer(insider, "Cedar", true)
  look_around(@cedar)
  promise_to(giver, family_name(receiver))
  look_around(@cedar)
  call_off(@cedar)
  promise_to(giver, family_name(receiver))
  pass_on(giver)
  look_around(@cedar)
  undo(giver)
  look_around(@cedar)
  pass_on(giver)
  receive(receiver)
  end_with(@cedar, name)
  look_around(@cedar)
  ask(@cedar, name)
  take_back(@cedar, name)
  become_partners(@cedar, insider)
}

// The Cedars deal with both families in every way, and end up as the partners of both.
pub fn Town.trade_with_both(self) {
  for insider in [copy @ash, copy @birch] {
    @trade_requests(insider)
    @trade_bundles(insider)
  }
}

// Each outsider sends what's on the two families' own screens, in case a refusal says too much.
pub fn Town.pry(self, outsiders: [TestClient]) {
  for outsider in outsiders {
    @pry_at_link(outsider)
    @pry_at_bundles(outsider)
    @pry_at_ada(outsider)
  }
}

fn Town.pry_at_link(self, outsider: TestClient) {
  for (ours, their_id) in [(copy @ash, copy @birch_id), (copy @birch, copy @ash_id)] {
    for link in ours.send(Server.partners.list()) {
      if link.family.id != their_id { continue }
      _ = outsider.post_call(Server.partners.take_back(Seen.of(link.tie)))
      _ = outsider.post_call(Server.partners.answer(Seen.of(link.tie), true))
      _ = outsider.post_call(Server.partners.end(Seen.of(link.tie)))
    }
  }
}

fn Town.pry_at_bundles(self, outsider: TestClient) {
  for bundle in @ash.send(Server.bundles.list()) {
    if bundle.other_family != "Birch" { continue }
    _ = outsider.post_call(Server.bundles.pass_on(Seen.of(bundle.handover), ""))
    _ = outsider.post_call(Server.bundles.undo(Seen.of(bundle.handover)))
    _ = outsider.post_call(Server.bundles.receive(Seen.of(bundle.handover), ""))
    _ = outsider.post_call(Server.bundles.call_off(Seen.of(bundle.handover)))
  }
}

// The offers have the wrong months, so that even one that matches isn't saved.
fn Town.pry_at_ada(self, outsider: TestClient) {
  _ = outsider.post_call(Server.children.update(@ada.id, Edit.of(@ada.details, @ada.details)))
  _ = outsider.post_call(Server.children.remove(Seen.of(@ada)))
  for child in outsider.send(Server.children.mine()) {
    for step in child.details.plan.steps {
      for (from_id, to_id) in [(child.id, @ada.id), (@ada.id, child.id)] {
        offer = Offer {
          child_id: from_id,
          size_id: step.size_id,
          receiver_child_id: to_id,
          outgrown: 0,
          needed: 0,
        }

        _ = outsider.post_call(Server.promises.promise(Seen.of(offer)))
      }
    }
  }
}
