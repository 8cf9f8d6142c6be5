// Three families take random steps, allowed or not, on the real server and in model.tests. The
// server has to accept just the steps that the model does, and show each family just what it does.
import calls { Seen }
import random
import server/scenarios { TestClient, checkpoint, kill, start, wait }
import ../share/calendar
import ../share/plans { Wear }
import ./blocks
import ./bundles { Handover, ShownBundle }
import ./children
import ./main { play_with_sizes }
import ./matches { OtherFamily, ShownChild }
import ./model { Deed, Kid, Model, Parcel, Who }
import ./news
import ./overview
import ./partners { Tie }
import ./people
import ./promises { Offer }
import ./reminders
import ./scenes/accounts { id_of, signed_in }
import ./scenes/deeds { add_child, change_details, family, month_in, replan }
import ./scenes/inbox { mailed_reminders }
import ./scenes/shown { size_named }

// Each of the first three can give to those after it. The next ones just miss, or soon lapse, and
// the last ends with the largest size.
const timetables: [Str] = [
  "2026-03 4 2027-03 5 2028-03",
  "2027-04 4 2027-10 5 2028-04",
  "2027-11 4 2028-05 5 2029-01",
  "2027-03 4 2028-04 5 2028-06",
  "2025-09 4 2026-04",
  "2026-05 4 2027-04",
  "2027-05 4 2027-07 5 2027-08 6 2027-10",
]

data Walk {
  model: Model,
  clients: Map<Who, TestClient>,
  admin: TestClient,
  ids: Map<Who, Text>,
  dice: random.Rng,
}

test "the server agrees with a plain model" (seed: u32) with scenarios {
  set_time_limit(10m)
  play_with_sizes(() => {
    var walk = new_walk(seed)
    for step in 0..70 {
      walk.take_a_step("text {step}")
      walk.compare()
    }
  })
}

// Most reminders need a partnership, and months for a promise to fall due.
test "it agrees as well between partners, as a year goes by" (seed: u32) with scenarios {
  set_time_limit(10m)
  play_with_sizes(() => {
    var walk = new_walk(seed)
    walk.pair_up()
    for step in 0..28 {
      if step % 2 == 0 { walk.take_a_step("text {step}") } else { walk.skip_a_month() }
      walk.compare()
    }
  })
}

// An undo depends on all that has happened since the bundle was passed on.
test "it agrees on which bundles can be undone, whatever has happened since" (seed: u32)
    with scenarios {
  set_time_limit(10m)
  play_with_sizes(() => {
    var walk = new_walk(seed)
    walk.pair_up()
    for round in 0..6 {
      for gift in copy walk.model.gifts {
        if not walk.model.disabled.has(gift.giver) {
          walk.attempt(gift.giver, :pass_on(gift.parcel, "note {round}"))
        }
      }

      for step in 0..3 { walk.take_a_step("text {step}") }
      walk.compare()
      for gift in copy walk.model.gifts {
        for who in walk.present() { walk.attempt(who, :undo(gift.parcel)) }
      }

      walk.compare()
    }
  })
}

// The other walks seldom have a bundle on its way when a block is made.
test "it agrees on the names and thank-yous that are shown, as blocks come and go" (seed: u32)
    with scenarios {
  set_time_limit(10m)
  play_with_sizes(() => {
    var walk = new_walk(seed)
    walk.pair_up()
    for gift in copy walk.model.gifts { walk.attempt(gift.giver, :pass_on(gift.parcel, "note")) }
    for step in 0..20 {
      gift = copy walk.model.gifts[walk.dice.below(walk.model.gifts.size)]
      match walk.dice.below(8) {
        0 | 1 => walk.attempt(gift.giver, :block(gift.receiver))
        2 => walk.attempt(gift.receiver, :block(gift.giver))
        3 => walk.attempt(gift.giver, :lift(gift.receiver))
        4 => walk.attempt(gift.receiver, :lift(gift.giver))
        5 => walk.attempt(gift.receiver, :receive(gift.parcel, "thanks {step}"))
        else => walk.change_name(Who.all[walk.dice.below(3)])
      }

      walk.compare()
    }
  })
}

// All three become partners, and the older of each two tries a promise.
fn Walk.pair_up(edit self) {
  for (us, them) in [(Who.ash, Who.birch), (Who.ash, Who.cedar), (Who.birch, Who.cedar)] {
    @attempt(us, :ask(them, ""))
    @attempt(them, :answer(us, true))
    @attempt(us, :promise(them, ["4", "5"][@dice.below(2)]))
  }
}

fn new_walk(seed: u32) -> Walk {
  clients = Map.of(Who.all, who => (who, family(who.name)))
  admin = signed_in("admin")
  var walk = Walk {
    model: Model { today: calendar.month_at(Clock.now()) },
    clients,
    admin,
    ids: Map.of(Who.all, who => (who, id_of(who.name, staff: admin))),
    dice: random.new(seed),
  }

  for i, who in Who.all { walk.set_plan(who, timetables[i]) }
  walk
}

fn Walk.take_a_step(edit self, text: Text) {
  us = Who.all[@dice.below(3)]
  if @model.disabled.has(us) { return @set_disabled(us, false) }
  match @dice.below(49) {
    0 | 1 | 2 => @set_plan(us, timetables[@dice.below(timetables.size)])
    3 => @remove_kid(us)
    4 | 5 => @set_disabled(us, true)
    6 => @skip_a_month()
    7 => {
      kill()
      start([])
    }
    8 | 9 => @attempt(us, :block(Who.all[@dice.below(3)]))
    10..=13 => for them in Who.all {
      if @dice.below(4) > 0 { @attempt(us, :lift(them)) }
    }
    14..=16 => @change_name(us)
    else => {
      (allowed, refused) = (@deeds(us, text, true), @deeds(us, text, false))
      for _ in 0..4 { @attempt(us, refused[@dice.below(refused.size)]) }
      if not allowed.is_empty() { @attempt(us, allowed[@dice.below(allowed.size)]) }
    }
  }
}

// Some are listed several times, so that a partnership often lasts long enough to see a bundle.
fn Walk.deeds(self, us: Who, text: Text, are_allowed: Bool) -> List<Deed> {
  var all = List<Deed>()
  for them in Who.all {
    all.extend([:ask(them, text), :ask(them, ""), :take_back(them), :end(them)])
    all.extend([:answer(them, true), :answer(them, true), :answer(them, false)])
    for size in ["4", "4", "4", "5", "5", "5"] { all.push(:promise(them, size)) }
  }

  for gift in @model.gifts {
    all.push(:call_off(gift.parcel))
    for _ in 0..2 {
      all.extend([:pass_on(gift.parcel, text), :undo(gift.parcel), :receive(gift.parcel, text)])
    }
  }

  all.filter(deed => @model.allows(us, deed) == are_allowed)
}

fn Walk.attempt(edit self, us: Who, deed: Deed) {
  status = @clients[us].post_call(@call_for(us, deed)).status()
  if not @model.allows(us, deed) {
    expect 400 <= status < 500
    return
  }

  expect status == 200
  @model.apply(us, deed)
}

fn Walk.call_for(self, us: Who, deed: Deed) -> calls.ExportCall<()> {
  match deed {
    :ask(them, message) => Server.partners.ask(@ids[them], message)
    :take_back(them) => Server.partners.take_back(@tie(us, them))
    :answer(them, is_yes) => Server.partners.answer(@tie(us, them), is_yes)
    :end(them) => Server.partners.end(@tie(us, them))
    :block(them) => Server.blocks.block(@ids[them])
    :lift(them) => Server.blocks.lift(@ids[them])
    :pass_on(parcel, note) => Server.bundles.pass_on(@handover(parcel), note)
    :undo(parcel) => Server.bundles.undo(@handover(parcel))
    :receive(parcel, thanks) => Server.bundles.receive(@handover(parcel), thanks)
    :call_off(parcel) => Server.bundles.call_off(@handover(parcel))
    :promise(them, size) => Server.promises.promise(Seen.of(Offer {
      child_id: @model.kids.get(us)?.id else "",
      size_id: size_named(@admin, size).id,
      receiver_child_id: @model.kids.get(them)?.id else "",
      outgrown: @model.wear(us, size)?.until else 0,
      needed: @model.wear(them, size)?.from else 0,
    }))
  }
}

// These two are up to date wherever they can be, so that it's the rule that refuses a step.
fn Walk.tie(self, us: Who, them: Who) -> Seen<Tie> {
  listed = @clients[us].send(Server.partners.list()).first_where(it => it.family.id == @ids[them])
  Seen.of(listed?.tie
    else Tie { family_id: @ids[them], standing: :strangers, since: none, open_promises: 0 })
}

fn Walk.handover(self, parcel: Parcel) -> Seen<Handover> {
  for who in @present() {
    for bundle in @clients[who].send(Server.bundles.list()) {
      if (bundle.handover.child_id, bundle.size) == parcel { return Seen.of(bundle.handover) }
    }
  }

  Seen.of(Handover {
    child_id: parcel.0,
    size_id: "",
    receiver_child_id: "",
    stage: :promised,
    since: Clock.now(),
  })
}

fn Walk.present(self) -> List<Who> { Who.all.filter(who => not @model.disabled.has(who)) }

fn Walk.set_plan(edit self, us: Who, plan: Str) {
  id = @model.kids.get(us)?.id else add_child(@clients[us], "{us.name}-kid", plan)
  replan(@clients[us], plan)
  words = plan.words().list()
  wears = List.filled_by(words.size / 2, i => Wear {
    size_id: words[2 * i + 1],
    from: month_in(words[2 * i]),
    until: month_in(words[2 * i + 2]),
  })

  @model.set_kid(us, Kid { id, wears })
}

// There are few to choose from, so a name often comes back.
fn Walk.change_name(edit self, us: Who) {
  name: Text = "{us.name}{["", "-hill", "-wood"][@dice.below(3)]}"
  _ = change_details(@clients[us], name: name)
  @model.new_names[us] = name
}

fn Walk.remove_kid(edit self, us: Who) {
  for child in @clients[us].send(Server.children.mine()) {
    @clients[us].send(Server.children.remove(Seen.of(child)))
  }

  @model.remove_kid(us)
}

fn Walk.set_disabled(edit self, us: Who, is_disabled: Bool) {
  @admin.send(Server.people.set_disabled(@ids[us], is_disabled))
  @model.disabled.retain(who => who != us)
  if is_disabled { @model.disabled.push(us) } else { @clients[us] = signed_in(us.name) }
}

// Sessions don't last that long.
fn Walk.skip_a_month(edit self) {
  since = checkpoint()
  wait(24h * 31)
  @model.today = calendar.month_at(Clock.now())
  for who in Who.all {
    expect mailed_reminders(who.name, since) == @model.monthly_mail(who)
  }

  @admin = signed_in("admin")
  for who in @present() { @clients[who] = signed_in(who.name) }
}

// ## The replies, in the model's words

fn Walk.compare(self) {
  for who in @present() {
    expect view_of(@clients[who]).sorted() == @model.view(who).sorted()
    expect reminder_lines(@clients[who])
      == @model.reminders(who).map(it => "{it.text} {it.names} {it.screen}")
  }

  listed = @admin.send(Server.overview.children()).unpartnered.map(child => child.name)
  expect listed.sorted() == @model.unpartnered().sorted()

  needs = @admin.send(Server.overview.clothes_needed())
  expect needs.map(it => "{it.needed} {it.name} {it.size} {it.lack.name}").sorted()
    == @model.clothes_needed().sorted()
}

fn reminder_lines(client: TestClient) -> List<Text> {
  client.send(Server.reminders.list()).map(it => {
    "{it.text} {it.child else "hidden"} {it.other_family else "none"} {it.screen.name}"
  })
}

fn view_of(client: TestClient) -> List<Text> {
  var lines = List<Text>()
  suggestions = client.send(Server.matches.suggestions(100))
  expect suggestions.total == suggestions.families.size
  for other in suggestions.families {
    lines.push("{other.name} strangers disabled={other.is_known_disabled} '' hidden 0")
    lines.append(match_lines(other))
  }

  for it in client.send(Server.partners.list()) {
    lines.push(
      "{it.family.name} {it.tie.standing.name} disabled={it.family.is_known_disabled} '{it.message}' {it.contact else "hidden"} {it.tie.open_promises}"
    )
    lines.append(match_lines(it.family))
  }

  lines.append(client.send(Server.blocks.list()).map(it => "{it.name} blocked"))
  lines.append(client.send(Server.bundles.list()).map(bundle_line))
  lines.push("requests {client.send(Server.partners.request_count())}")
  senders = client.send(Server.news.list()).map(it => Text(it.text.words().list()[1]))
  lines.push("news {senders.join(" ")}")
  lines
}

fn match_lines(other: OtherFamily) -> List<Text> {
  other.matches.map(it => {
    "{other.name} match {it.size} ours={it.is_ours_to_give} {it.stage?.name else "free"} {wearer(it.giver)} {wearer(it.receiver)}"
  })
}

fn wearer(child: ShownChild) -> Text { "{child.name else "hidden"} {child.from}-{child.until}" }

fn bundle_line(it: ShownBundle) -> Text {
  names = "{it.giver else "hidden"} {it.receiver else "hidden"}"
  "{it.other_family} bundle {it.size} ours={it.is_ours_to_give} {it.handover.stage.name} {names} {it.contact else "hidden"} {it.outgrown else 0} {it.needed else 0} trouble={it.trouble is not none} undo={it.can_undo} '{it.note}' '{it.thanks}'"
}
