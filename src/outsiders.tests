// The town in which secrets.tests keeps each secret, and all that its outsiders do to find it out.
// two_worlds can't make up most of these writes, since their arguments have to agree.
import calls { Edit, Seen }
import server/scenarios { TestClient }
import ./blocks
import ./bundles
import ./children { OwnChild }
import ./matches
import ./news
import ./partners
import ./people
import ./promises { Offer }
import ./reminders
import ./scenes/accounts { id_of, invited }
import ./scenes/deeds { add_child, family }
import ./scenes/shown { connection, seen_bundle, seen_tie, suggested_id }
import ./sizes

pub data Household { client: TestClient, name: Text, id: Text }

// The Ashes and the Birches have the secrets, and Ada Ash's size 6 suits Ben Birch. The Cedars and
// the Elms match with both families. `ada` is as she was entered, for an outsider to guess with.
pub data Town {
  ash: Household,
  birch: Household,
  cedar: Household,
  elm: Household,
  admin: TestClient,
  ada: OwnChild,
}

pub fn new_town() -> Town {
  // These also show two_worlds how to set a password, start the list and withdraw an invitation.
  (admin, _) = invited("cora", :admin)
  admin.send(Server.sizes.start_with(:by_age))
  admin.send(Server.people.invite("dan", "dan@example.com", :parent))
  admin.send(Server.people.withdraw(id_of("dan", staff: admin)))

  (ash, birch, cedar, elm) = (family("Ash"), family("Birch"), family("Cedar"), family("Elm"))
  ada_id = add_child(ash, "Ada", "2026-09 6 2027-03 7 2027-12")
  _ = add_child(birch, "Ben", "2027-01 5 2027-09 6 2028-03")
  for outsider in [copy cedar, copy elm] {
    _ = add_child(outsider, "Kim", "2027-09 6 2028-03 7 2028-09 8 2029-03")
    _ = add_child(outsider, "Lee", "2026-01 5 2026-12")
  }

  Town {
    ash: Household { client: ash, name: "Ash", id: suggested_id(birch, "Ash") },
    birch: Household { client: birch, name: "Birch", id: suggested_id(ash, "Birch") },
    cedar: Household { client: cedar, name: "Cedar", id: suggested_id(ash, "Cedar") },
    elm: Household { client: elm, name: "Elm", id: suggested_id(ash, "Elm") },
    admin,
    ada: ash.send(Server.children.one(ada_id)),
  }
}

// Everyone who is signed in, apart from the Ashes and the Birches.
pub fn Town.outsiders(self) -> List<TestClient> { [@cedar.client, @elm.client, @admin] }

pub fn Household.ask(self, other: Household) { @client.send(Server.partners.ask(other.id, "")) }

pub fn Household.take_back(self, other: Household) {
  @client.send(Server.partners.take_back(seen_tie(@client, other.name)))
}

pub fn Household.answer(self, other: Household, is_yes: Bool) {
  @client.send(Server.partners.answer(seen_tie(@client, other.name), is_yes))
}

pub fn Household.end(self, other: Household) {
  @client.send(Server.partners.end(seen_tie(@client, other.name)))
}

pub fn Household.block(self, other: Household) { @client.send(Server.blocks.block(other.id)) }

pub fn Household.lift(self, other: Household) { @client.send(Server.blocks.lift(other.id)) }

pub fn Household.team_up(self, other: Household) {
  @ask(other)
  other.answer(self, true)
}

// Promises the first size that's still free.
pub fn Household.promise(self, other: Household) {
  pair = connection(@client, other.name).family.matches.first_where(it => it.stage is none)
    else panic("nothing to promise")
  @client.send(Server.promises.promise(Seen.of(Offer {
    child_id: pair.giver.id,
    size_id: pair.size_id,
    receiver_child_id: pair.receiver.id,
    outgrown: pair.giver.until,
    needed: pair.receiver.from,
  })))
}

pub fn Household.pass_on(self) {
  @client.send(Server.bundles.pass_on(seen_bundle(@client), ""))
}

// two_worlds only calls the queries when the scene ends, which would miss the stages on the way.
fn look_around(outsider: TestClient) {
  _ = outsider.send(Server.matches.suggestions(100))
  _ = outsider.send(Server.partners.list())
  _ = outsider.send(Server.partners.request_count())
  _ = outsider.send(Server.bundles.list())
  _ = outsider.send(Server.news.list())
  _ = outsider.send(Server.blocks.list())
  _ = outsider.send(Server.reminders.list())
}

// The Cedars go through a block and each kind of request with this family, and are left waiting for
// an answer. They write no messages, so that there's room for somebody else's.
pub fn Town.trade_requests(self, insider: Household) {
  look_around(@cedar.client)
  @cedar.ask(insider)
  look_around(@cedar.client)
  @cedar.take_back(insider)
  @cedar.block(insider)
  look_around(@cedar.client)
  @cedar.lift(insider)
  insider.ask(@cedar)
  look_around(@cedar.client)
  @cedar.answer(insider, false)
  look_around(@cedar.client)
  @cedar.ask(insider)
  look_around(@cedar.client)
}

// The family says yes, a bundle goes through each stage, and the Cedars end it and start again.
pub fn Town.trade_bundles(self, insider: Household) {
  (giver, receiver) = if insider.name == "Ash" { (insider, @cedar) } else { (@cedar, insider) }
  insider.answer(@cedar, true)
  look_around(@cedar.client)
  giver.promise(receiver)
  look_around(@cedar.client)
  @cedar.client.send(Server.bundles.call_off(seen_bundle(@cedar.client)))
  giver.promise(receiver)
  giver.pass_on()
  look_around(@cedar.client)
  giver.client.send(Server.bundles.undo(seen_bundle(giver.client)))
  look_around(@cedar.client)
  giver.pass_on()
  receiver.client.send(Server.bundles.receive(seen_bundle(receiver.client), ""))
  @cedar.end(insider)
  look_around(@cedar.client)
  @cedar.ask(insider)
  @cedar.take_back(insider)
  @cedar.team_up(insider)
}

// The Cedars deal with both families in every way, and end up as the partners of both.
pub fn Town.trade_with_both(self) {
  for insider in [copy @ash, copy @birch] {
    @trade_requests(insider)
    @trade_bundles(insider)
  }
}

// Each outsider sends what's on the two families' own screens, in case a refusal says too much.
pub fn Town.pry(self, outsiders: [TestClient]) {
  for outsider in outsiders {
    @pry_at_link(outsider)
    @pry_at_bundles(outsider)
    @pry_at_ada(outsider)
  }
}

fn Town.pry_at_link(self, outsider: TestClient) {
  for (ours, theirs) in [(copy @ash, copy @birch), (copy @birch, copy @ash)] {
    for link in ours.client.send(Server.partners.list()) {
      if link.family.id != theirs.id { continue }
      _ = outsider.post_call(Server.partners.take_back(Seen.of(link.tie)))
      _ = outsider.post_call(Server.partners.answer(Seen.of(link.tie), true))
      _ = outsider.post_call(Server.partners.end(Seen.of(link.tie)))
    }
  }
}

fn Town.pry_at_bundles(self, outsider: TestClient) {
  for bundle in @ash.client.send(Server.bundles.list()) {
    if bundle.other_family != "Birch" { continue }
    _ = outsider.post_call(Server.bundles.pass_on(Seen.of(bundle.handover), ""))
    _ = outsider.post_call(Server.bundles.undo(Seen.of(bundle.handover)))
    _ = outsider.post_call(Server.bundles.receive(Seen.of(bundle.handover), ""))
    _ = outsider.post_call(Server.bundles.call_off(Seen.of(bundle.handover)))
  }
}

// The offers have the wrong months, so that even one that matches isn't saved.
fn Town.pry_at_ada(self, outsider: TestClient) {
  _ = outsider.post_call(Server.children.update(@ada.id, Edit.of(@ada.details, @ada.details)))
  _ = outsider.post_call(Server.children.remove(Seen.of(@ada)))
  for child in outsider.send(Server.children.mine()) {
    for step in child.details.plan.steps {
      for (from_id, to_id) in [(child.id, @ada.id), (@ada.id, child.id)] {
        offer = Offer {
          child_id: from_id,
          size_id: step.size_id,
          receiver_child_id: to_id,
          outgrown: 0,
          needed: 0,
        }

        _ = outsider.post_call(Server.promises.promise(Seen.of(offer)))
      }
    }
  }
}
