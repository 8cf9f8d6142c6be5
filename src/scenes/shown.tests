// What a parent is shown, as the page would get it. Other families go by their names.
import calls { Seen }
import test_tabs { css }
import server/scenarios { TestClient }
import ../blocks
import ../bundles { Handover, ShownBundle }
import ../families
import ../matches { OtherFamily }
import ../news
import ../partners { Connection, Tie }
import ../promises { Offer }
import ../sizes { ListedSize }

pub fn size_named(client: TestClient, label: Str) -> ListedSize {
  client.send(Server.sizes.list()).first_where(size => size.details.label == label)
    else panic("no such size")
}

pub fn family_name(parent: TestClient) -> Text {
  parent.send(Server.families.mine())?.name else panic("no family")
}

pub fn suggested(parent: TestClient) -> List<OtherFamily> {
  parent.send(Server.matches.suggestions(100)).families
}

pub fn suggested_id(parent: TestClient, name: Str) -> Text {
  suggested(parent).first_where(other => other.name == name)?.id else panic("not suggested")
}

// The id of a family that's on the parent's Matches or Partners screen.
pub fn shown_id(parent: TestClient, name: Str) -> Text {
  suggested(parent).first_where(it => it.name == name)?.id
    else parent.send(Server.partners.list()).first_where(it => it.family.name == name)?.family.id
    else parent.send(Server.blocks.list()).first_where(it => it.name == name)?.id
    else panic("not shown")
}

pub fn connection(parent: TestClient, name: Str) -> Connection {
  parent.send(Server.partners.list()).first_where(it => it.family.name == name)
    else panic("not listed")
}

pub fn seen_tie(parent: TestClient, name: Str) -> Seen<Tie> {
  Seen.of(connection(parent, name).tie)
}

// The first match with that family that isn't promised yet.
pub fn offer_to(parent: TestClient, name: Str) -> Offer {
  pair = connection(parent, name).family.matches.first_where(it => it.stage is none)
    else panic("nothing to promise")
  Offer {
    child_id: pair.giver.id,
    size_id: pair.size_id,
    receiver_child_id: pair.receiver.id,
    outgrown: pair.giver.until,
    needed: pair.receiver.from,
  }
}

pub fn newest_bundle(parent: TestClient) -> ShownBundle {
  copy parent.send(Server.bundles.list())[0]
}

pub fn seen_bundle(parent: TestClient) -> Seen<Handover> { Seen.of(newest_bundle(parent).handover) }

// The warnings on the parent's Bundles screen. It takes a test `with test_tabs`.
pub fn bundle_warnings(parent: TestClient) -> List<Text> {
  tab = parent.open_tab("/bundles")
  warnings = tab.texts(css(".bundle .alert"))
  tab.close()
  warnings
}

// Oldest first.
pub fn told(parent: TestClient) -> List<Text> {
  parent.send(Server.news.list()).reversed().map(it => it.text)
}
