// These tests break each rule on purpose. The mutations never do, so nothing else would notice if a
// rule were weakened or removed.
import ../share/calendar { month }
import ../share/plans { Wear }
import ./rows { BundleStage, LinkStage }

// A child who wears size 4 for six months.
fn child(family_id: Str, from: Int, size_id: Str = "4") -> Child {
  Child { family_id, taste: "", wears: [Wear { size_id, from, until: from + 6 }] }
}

// Ann's child wore size 4 last autumn and winter. Bo's and Cy's will wear it next. Ann and Bo are
// partners, Cy has asked Ann, and Bo has turned Cy down.
fn sample_state() -> State {
  var sample = State {}
  sample.sizes.put("4", ClothingSize { label: "4", hint: "", position: 0 })
  sample.children.put("ann's", child("ann", month(2026, 9)))
  sample.children.put("bo's", child("bo", month(2027, 9)))
  sample.children.put("cy's", child("cy", month(2027, 10)))
  set_link(edit sample, "ann", "bo", :partners)
  set_link(edit sample, "cy", "ann", :asked)
  set_link(edit sample, "bo", "cy", :closed)
  sample
}

fn set_link(edit db: State, by: Str, other: Str, stage: LinkStage) {
  db.links.put(link_key(by, other), Link { stage, by, since: Moment.epoch() })
}

// Ann's size 4 is in a bundle for Bo's child.
fn with_bundle(stage: BundleStage) -> State {
  var sample = sample_state()
  sample.bundles.put(ann_4, bundle("ann", "bo", stage))
  sample
}

const ann_4: BundleKey = ("ann's", "4")

fn bundle(giver_id: Str, receiver_id: Str, stage: BundleStage = :promised) -> Bundle {
  Bundle {
    giver_id,
    receiver_id,
    receiver_child_id: "{receiver_id}'s",
    stage,
    since: Moment.epoch(),
  }
}

fn is_allowed(
  user_id: Str,
  role: Role = :parent,
  from: State = sample_state(),
  make_edit: fn(edit State),
) -> Bool {
  var after = copy from, tx = saved_state.fake_tx(user_id, Moment.epoch(), role.rank())
  make_edit(edit after)
  saved_state.run_rules(from, after, edit tx)
  tx.broken_rule is none
}

test "only a coordinator sets someone else's name" {
  expect is_allowed("ann", db => db.names.put("ann", "Ann"))
  expect not is_allowed("bo", db => db.names.put("ann", "Ann"))
  expect is_allowed("bo", :coordinator, db => db.names.put("ann", "Ann"))
}

test "only a coordinator changes the size list" {
  size = ClothingSize { label: "5", hint: "", position: 1 }
  id = each("4", "5")
  expect is_allowed("cora", :coordinator, db => db.sizes.put(id, size))
  expect not is_allowed("ann", db => db.sizes.put(id, size))
}

test "only a family changes its details" {
  family = Family { name: "Ash", area: "" }
  expect is_allowed("ann", db => db.families.put("ann", family))
  expect not is_allowed("bo", each(:parent, :admin), db => db.families.put("ann", family))
  expect is_allowed("ann", db => db.contacts.put("ann", Private("ann", "555 0100")))
  expect not is_allowed("bo", db => db.contacts.put("ann", Private(each("ann", "bo"), "555 0100")))
}

test "a family is never removed, since other families' screens name it" {
  var introduced = sample_state()
  introduced.families.put("ann", Family { name: "Ash", area: "" })
  expect not is_allowed("ann", from: introduced, db => db.families.remove("ann"))
}

test "only a family changes its children" {
  expect is_allowed("ann", db => db.children.put("new", child("ann", 0)))
  expect not is_allowed("bo", db => db.children.put("new", child("ann", 0)))
  expect not is_allowed("bo", db => db.children.put("ann's", child("bo", 0)))
  expect not is_allowed("bo", :admin, db => db.children.remove("ann's"))
  expect is_allowed("ann", db => db.child_names.put("ann's", Private("ann", "Ada")))
  expect not is_allowed("bo", db => db.child_names.put("ann's", Private(each("ann", "bo"), "Ada")))
}

test "a size that's in use is on the list" {
  expect not is_allowed("cora", :coordinator, db => db.sizes.remove("4"))
  expect not is_allowed("ann", db => db.children.put("new", child("ann", 0, "99")))

  // Only a bundle has the size here.
  var childless = with_bundle(:passed_on)
  for id in childless.children.all().keys() { childless.children.remove(id) }
  expect not is_allowed("cora", :coordinator, from: childless, db => db.sizes.remove("4"))
}

test "families are partners only if both agree" {
  expect is_allowed("ann", db => set_link(edit db, "ann", "cy", :partners))
  expect not is_allowed("cy", db => set_link(edit db, "cy", "ann", :partners))
  expect not is_allowed("di", db => set_link(edit db, "di", "ann", :partners))
  expect not is_allowed("di", db => set_link(edit db, "ann", "di", :asked))
  expect not is_allowed("di", :admin, db => db.links.put(link_key("ann", "cy"), Link {
    stage: :partners,
    by: "di",
    since: Moment.epoch(),
  }))
}

test "only the family that closed a link can open it again" {
  expect is_allowed("bo", db => set_link(edit db, "bo", "cy", :asked_again))
  expect not is_allowed("cy", db => set_link(edit db, "cy", "bo", each(LinkStage.all)))
  expect not is_allowed(each("bo", "cy"), db => db.links.remove(link_key("cy", "bo")))
}

test "a closed link isn't got round by a second one with its key reversed" {
  request = Link { stage: :asked, by: "cy", since: Moment.epoch() }
  expect not is_allowed("cy", db => db.links.put(("cy", "bo"), request))
}

test "a link that was closed isn't forgotten by asking again" {
  expect not is_allowed("bo", db => set_link(edit db, "bo", "cy", :asked))
  var reopened = sample_state()
  set_link(edit reopened, "bo", "cy", :asked_again)
  expect not is_allowed("bo", from: reopened, db => db.links.remove(link_key("bo", "cy")))
  expect not is_allowed("bo", from: reopened, db => set_link(edit db, "bo", "cy", :partners))
  expect is_allowed("bo", from: reopened, db => set_link(edit db, "bo", "cy", :closed))
  expect is_allowed("cy", from: reopened, db => set_link(edit db, "cy", "bo", :partners))
}

// Every move that Di could try on a link with Ed, whoever brought it to its stage.
test "a link moves in just these ways" {
  stages: List<LinkStage?> = [none] + LinkStage.all.map(stage => some(stage))
  var allowed = List<Text>()
  for from in stages {
    for (by, other) in [("di", "ed"), ("ed", "di")] {
      if from is none and by == "ed" { continue }
      var start = State {}
      if from is some(stage) { set_link(edit start, by, other, stage) }
      for to in stages {
        if to == from and by == "di" { continue }
        is_fine = is_allowed("di", from: start, db => {
          if to is some(stage) {
            set_link(edit db, "di", "ed", stage)
          } else {
            db.links.remove(("di", "ed"))
          }
        })

        name: Text = if from is some(stage) { "{stage.name} by {by}" } else { "none" }
        if is_fine { allowed.push("{name}: {to?.name else "none"}") }
      }
    }
  }

  expect allowed == [
    "none: asked",
    "asked by di: none",
    "asked by ed: partners",
    "asked by ed: closed",
    "partners by di: closed",
    "partners by ed: closed",
    "closed by di: asked_again",
    "asked_again by di: closed",
    "asked_again by ed: partners",
    "asked_again by ed: closed",
  ]
}

test "only the giver promises a size" {
  expect is_allowed("ann", db => db.bundles.put(ann_4, bundle("ann", "bo")))
  expect not is_allowed(each("bo", "di"), :admin, db => db.bundles.put(ann_4, bundle("ann", "bo")))

  // Cy is Bo's partner here, so all that's wrong is that the child isn't Cy's.
  var sample = sample_state()
  set_link(edit sample, "bo", "cy", :partners)
  expect not is_allowed("cy", from: sample, db => db.bundles.put(ann_4, bundle("cy", "bo")))
}

test "a promise is between partners whose children match" {
  expect not is_allowed("ann", db => db.bundles.put(ann_4, bundle("ann", "cy")))
  expect not is_allowed("bo", db => db.bundles.put(("bo's", "4"), bundle("bo", "ann")))
  expect not is_allowed("ann", db => db.bundles.put(ann_4, Bundle {
    ..bundle("ann", "bo"),
    receiver_child_id: "cy's",
  }))
}

test "a promised size doesn't go to a second family" {
  var promised = with_bundle(:promised)
  set_link(edit promised, "ann", "cy", :partners)
  expect not is_allowed("ann", from: promised, db => db.bundles.put(ann_4, bundle("ann", "cy")))
  expect is_allowed(each("ann", "bo"), from: promised, db => db.bundles.remove(ann_4))
  expect not is_allowed("cy", :admin, from: promised, db => db.bundles.remove(ann_4))
  expect not is_allowed(
    "ann",
    from: with_bundle(each(:passed_on, :arrived)),
    db => db.bundles.remove(ann_4),
  )
}

test "a bundle isn't sent elsewhere as it's passed on" {
  (promised, kept) = (with_bundle(:promised), bundle("ann", "bo", :passed_on))
  expect is_allowed("ann", from: promised, db => db.bundles.put(ann_4, kept))
  moved = each(Bundle { ..kept, receiver_id: "cy" }, Bundle { ..kept, receiver_child_id: "cy's" })
  expect not is_allowed("ann", from: promised, db => db.bundles.put(ann_4, moved))
  taken = bundle("cy", "bo", :passed_on)
  expect not is_allowed("cy", from: promised, db => db.bundles.put(ann_4, taken))
}

test "an open promise has its partners and children" {
  (promised, passed_on) = (with_bundle(:promised), with_bundle(:passed_on))
  expect not is_allowed("bo", from: promised, db => set_link(edit db, "bo", "ann", :closed))
  expect not is_allowed("bo", from: promised, db => db.children.remove("bo's"))
  expect not is_allowed("ann", from: promised, db => db.children.remove("ann's"))
  expect is_allowed("bo", from: passed_on, db => set_link(edit db, "bo", "ann", :closed))
}

// A start tests the invariants as a change from no rows at all.
test "a release starts on sound rows, and not on a bundle that has lost what it needs" {
  sound = with_bundle(each(BundleStage.all))
  expect rules.sizes_exist(State {}, sound) and rules.open_promises_stand(State {}, sound)

  var sizeless = State {}
  sizeless.bundles.put(ann_4, bundle("ann", "bo", :arrived))
  expect not rules.sizes_exist(State {}, sizeless)

  var mixed_up = with_bundle(:promised)
  mixed_up.children.put(each("ann's", "bo's"), child("cy", 0))
  expect not rules.open_promises_stand(State {}, mixed_up)
}

test "the giver passes a bundle on or undoes that, and the receiver says that it arrived" {
  (promised, passed_on) = (with_bundle(:promised), with_bundle(:passed_on))
  user = each("ann", "bo", "cy")
  expect is_allowed(user, from: promised, db => set_stage(edit db, :passed_on)) == (user == "ann")
  expect is_allowed(user, from: passed_on, db => set_stage(edit db, :arrived)) == (user == "bo")
  expect not is_allowed(user, from: promised, db => set_stage(edit db, :arrived))
  expect is_allowed(user, from: passed_on, db => set_stage(edit db, :promised)) == (user == "ann")
  expect not is_allowed(user, db => set_stage(edit db, :passed_on))
}

test "an undo leaves no note, and is for the same child of a family that's still a partner" {
  var passed_on = with_bundle(:passed_on)
  set_link(edit passed_on, "ann", "cy", :partners)
  open = bundle("ann", "bo")
  for changed in [
    Bundle { ..open, note: "Coats" },
    Bundle { ..open, thanks: "Lovely" },
    bundle("ann", "cy"),
  ] {
    expect not is_allowed("ann", from: passed_on, db => db.bundles.put(ann_4, changed))
  }

  match each("ended", "ann's", "bo's") {
    "ended" => set_link(edit passed_on, "bo", "ann", :closed)
    child_id => passed_on.children.remove(child_id)
  }

  expect not is_allowed("ann", from: passed_on, db => set_stage(edit db, :promised))
}

test "a bundle that has arrived never changes" {
  arrived = with_bundle(:arrived)
  var after = copy arrived
  if each(none, some(BundleStage.promised), some(BundleStage.passed_on)) is some(stage) {
    set_stage(edit after, stage)
  } else {
    after.bundles.remove(ann_4)
  }

  expect not rules.arrivals_are_final(arrived, after)
  expect not is_allowed(each("ann", "bo"), :admin, from: arrived, db => { db = copy after })
}

test "only the giver writes a bundle's note, and only the receiver its thank-you" {
  (promised, passed_on) = (with_bundle(:promised), with_bundle(:passed_on))
  (note, thanks) = each(("", ""), ("Coats", ""), ("", "Lovely"))
  written = Bundle { ..bundle("ann", "bo"), note, thanks }
  expect is_allowed("ann", db => db.bundles.put(ann_4, written)) == thanks.is_empty()
  (sent, received) =
    (Bundle { ..written, stage: :passed_on }, Bundle { ..written, stage: :arrived })
  expect is_allowed("ann", from: promised, db => db.bundles.put(ann_4, sent)) == thanks.is_empty()
  expect is_allowed("bo", from: passed_on, db => db.bundles.put(ann_4, received)) == note.is_empty()
}

fn set_stage(edit db: State, stage: BundleStage) {
  db.bundles.put(ann_4, bundle("ann", "bo", stage))
}

test "nobody sends news in another family's name" {
  from_ann = News { from_id: "ann", event: :asked, at: Moment.epoch() }
  expect is_allowed("ann", db => db.news.put(("bo", "1"), from_ann))
  expect not is_allowed("cy", db => db.news.put(("bo", "1"), from_ann))
}

test "only its sender changes a piece of news, and only its two families remove it" {
  key: (Text, Text) = ("bo", "1")
  from_ann = News { from_id: "ann", event: :asked, at: Moment.epoch() }
  var told = sample_state()
  told.news.put(key, from_ann)
  user = each("ann", "bo", "cy")
  expect is_allowed(user, :admin, from: told, db => db.news.remove(key)) == (user != "cy")
  reworded = News { ..from_ann, event: :ended }
  expect is_allowed(user, from: told, db => db.news.put(key, reworded)) == (user == "ann")
}

test "only a coordinator takes a family out of matching" {
  expect is_allowed("cora", :coordinator, db => db.away.put("ann", Moment.epoch()))
  expect not is_allowed("bo", db => db.away.put("ann", Moment.epoch()))
}

test "a letter waits until 24 hours after the last mail about its sender" {
  key: (Text, Text) = ("bo", "ann")
  now = Moment.epoch()
  (was_sending, wait_left) = (each(false, true), each(0s, 1ms))
  mailing = Mailing { is_sending: was_sending, quiet_until: now + wait_left }
  var mailed = sample_state()
  mailed.mailings.put(key, mailing)
  expect not is_allowed("bo", from: mailed, db => db.mailings.remove(key))

  queued = Mailing { ..mailing, is_sending: true }
  expect is_allowed("ann", from: mailed, db => db.mailings.put(key, queued))
    == (was_sending or wait_left == 0s)
  for quiet_until in [now - 1h, now + 23h, now + 24h] {
    expect is_allowed("", from: mailed, db => db.mailings.put(key, Mailing { quiet_until }))
      == (quiet_until == now + 24h)
  }
}

test "a month's round of reminders never goes back to a family" {
  (june, due) = (month(2027, 6), each(none, some(Moment.epoch())))
  var begun = sample_state()
  begun.rounds.put(june, Round { last_id: "bo", due })
  expect not is_allowed("", from: begun, db => db.rounds.remove(june))
  for last_id in ["", "ann", "cy"] {
    moved = Round { last_id, due: Moment.epoch() + 1ms }
    expect is_allowed("", from: begun, db => db.rounds.put(june, moved))
      == (last_id == "cy" and due is not none)
  }
}

fn with_block(by: Str, other: Str) -> State {
  var sample = sample_state()
  sample.blocks.put((by, other), Moment.epoch())
  sample
}

test "only a family makes or lifts its own block" {
  (user, blocked) = (each("ann", "di", "cy"), with_block("ann", "di"))
  expect is_allowed(user, :admin, db => db.blocks.put(("ann", "di"), Moment.epoch()))
    == (user == "ann")
  expect is_allowed(user, :admin, from: blocked, db => db.blocks.remove(("ann", "di")))
    == (user == "ann")
}

test "a family gets no news from one that it blocks" {
  from_di = News { from_id: "di", event: :arrived("4"), at: Moment.epoch() }
  expect not is_allowed(
    "di",
    from: with_block("ann", "di"),
    db => db.news.put(("ann", "1"), from_di),
  )
  expect is_allowed("di", from: with_block("di", "ann"), db => db.news.put(("ann", "1"), from_di))
}

test "a block leaves no request or partnership" {
  for (by, other) in [("ann", "bo"), ("bo", "ann"), ("ann", "cy"), ("cy", "ann")] {
    expect not is_allowed(by, db => db.blocks.put((by, other), Moment.epoch()))
    expect not rules.blocks_stand(State {}, with_block(by, other))
  }

  expect is_allowed("cy", db => db.blocks.put(("cy", "bo"), Moment.epoch()))
  expect rules.blocks_stand(State {}, with_block("cy", "bo"))
  for (by, other) in [("ann", "di"), ("di", "ann")] {
    expect not is_allowed(
      by,
      from: with_block("ann", "di"),
      db => set_link(edit db, by, other, :asked),
    )
  }
}
