// A slow, plain model of three families, written from NOTES.md. It shares no code with the server,
// and keeps requests, partners and refusals in lists of their own where the server has one link.
import ../share/plans { Wear }

pub type Who = ash | birch | cedar

// A bundle is known by its child's id and its size's label.
pub type Parcel = (Text, Text)

pub type Deed =
  | ask(Who, Text)
  | take_back(Who)
  | answer(Who, Bool)
  | end(Who)
  | block(Who)
  | lift(Who)
  | promise(Who, Text)
  | pass_on(Parcel, Text)
  | undo(Parcel)
  | receive(Parcel, Text)
  | call_off(Parcel)

// Here a Wear's `size_id` is the size's label.
pub data Kid { id: Text, wears: List<Wear> }

pub data Gift {
  parcel: Parcel,
  giver: Who,
  receiver: Who,
  receiver_kid: Text,
  stage: Text = "promised",
  note: Text = "",
  thanks: Text = "",
  is_thanks_held: Bool = false,
  passed_in: Int = 0,
}

// A family has at most one child. `barred` has who may not ask whom, `blocks` who blocks whom, and
// `news` who told whom. `names_at_block` has what the second was called when the first blocked it.
pub data Model {
  today: Int,
  kids: Map<Who, Kid> = Map(),
  requests: Map<(Who, Who), Text> = Map(),
  partners: List<(Who, Who)> = [],
  barred: List<(Who, Who)> = [],
  blocks: List<(Who, Who)> = [],
  new_names: Map<Who, Text> = Map(),
  names_at_block: Map<(Who, Who), Text> = Map(),
  gifts: List<Gift> = [],
  news: List<(Who, Who)> = [],
  disabled: List<Who> = [],
}

// The brief's rule, worked out a month at a time with none of the app's code.
pub fn fits_plainly(given: Wear, needed: Wear, today: Int) -> Bool {
  seasons = "WWPPPSSSAAAW"
  var has_season = false
  for worn in given.from..given.until {
    for wanted in needed.from..needed.until {
      if wanted >= today and seasons[worn % 12] == seasons[wanted % 12] { has_season = true }
    }
  }

  given.size_id == needed.size_id and given.until < needed.from <= given.until + 12 and has_season
}

pub fn Model.wear(self, who: Who, size: Str) -> Wear? {
  (try @kids.get(who)).wears.first_where(wear => wear.size_id == size)
}

pub fn Model.gift(self, parcel: Parcel) -> Gift? { @gifts.first_where(it => it.parcel == parcel) }

fn Model.lines_up(self, giver: Who, receiver: Who, size: Str) -> Bool {
  @wear(giver, size) is some(given)
    and @wear(receiver, size) is some(needed)
    and fits_plainly(given, needed, @today)
}

// The sizes in which one family's child is a match for another's.
fn Model.sizes_for(self, giver: Who, receiver: Who) -> List<Text> {
  (some(older), some(younger)) = (@kids.get(giver), @kids.get(receiver)) else return []
  if giver == receiver or @disabled.has(giver) or @disabled.has(receiver) { return [] }
  if @blocks.has((giver, receiver)) or @blocks.has((receiver, giver)) { return [] }
  older.wears.map(wear => wear.size_id).filter(size => {
    @lines_up(giver, receiver, size)
      and (@gift((older.id, size))?.receiver_kid else younger.id) == younger.id
  })
}

fn Model.matches(self, us: Who, them: Who) -> Bool {
  not (@sizes_for(us, them) + @sizes_for(them, us)).is_empty()
}

// ## What a family may do

pub fn Model.allows(self, us: Who, deed: Deed) -> Bool {
  match deed {
    :ask(them, _) if @requests.has((them, us)) => not @disabled.has(them)
    :ask(them, _) => @matches(us, them) and @standing(us, them) is "strangers" | "we_closed"
    :take_back(them) => @requests.has((us, them))
    :answer(them, is_yes) => @requests.has((them, us)) and not (is_yes and @disabled.has(them))
    :end(them) => @partners.has((us, them))
    :block(them) => @has_card(us, them)
      or @blocks.has((us, them))
      or @news.has((them, us))
      or @gifts.any(it => it.has(us) and it.other(us) == them)
    :lift(_) => true
    :promise(them, size) => @partners.has((us, them))
      and @sizes_for(us, them).has(size)
      and @gift((@kids[us].id, size)) is none
    :pass_on(parcel, _) => @gift(parcel) is some(it) and it.stage == "promised" and it.giver == us
    :undo(parcel) => @gift(parcel) is some(it)
      and it.stage == "passed_on"
      and it.giver == us
      and @partners.has((us, it.receiver))
      and @kids.get(us)?.id == parcel.0
      and @kids.get(it.receiver)?.id == it.receiver_kid
    :receive(parcel, _) =>
      @gift(parcel) is some(it) and it.stage == "passed_on" and it.receiver == us
    :call_off(parcel) => @gift(parcel) is some(it) and it.stage == "promised" and it.has(us)
  }
}

fn Gift.has(self, who: Who) -> Bool { @giver == who or @receiver == who }

fn Gift.other(self, who: Who) -> Who {
  if @giver == who { @receiver } else { @giver }
}

fn Gift.is_open_for(self, who: Who) -> Bool { @stage == "promised" and @has(who) }

pub fn Model.apply(edit self, us: Who, deed: Deed) {
  today = copy @today
  match deed {
    :ask(them, _) if @requests.has((them, us)) => @settle(us, them, true)
    :ask(them, message) => {
      @requests[(us, them)] = message
      @tell(us, them)
    }
    :take_back(them) => {
      _ = @requests.swap_remove((us, them))
      @tell(us, them)
    }
    :answer(them, is_yes) => @settle(us, them, is_yes)
    :end(them) => {
      @call_off(us, it => it.has(them))
      @settle(us, them, false)
    }
    :block(them) => {
      for first in [Deed.answer(them, false), Deed.take_back(them), Deed.end(them)] {
        if @allows(us, first) { @apply(us, first) }
      }

      if @blocks.has((us, them)) { return }
      @names_at_block[(us, them)] = @name(us, them)
      @blocks.push((us, them))
    }
    :lift(them) => {
      @blocks.retain(pair => pair != (us, them))
      for edit gift in @gifts {
        if (gift.giver, gift.receiver) == (us, them) { gift.is_thanks_held = false }
      }
    }
    :promise(them, size) => {
      parcel = (@kids[us].id, size)
      @gifts.push(Gift { parcel, giver: us, receiver: them, receiver_kid: @kids[them].id })
      @tell(us, them)
    }
    :pass_on(parcel, note) =>
      @move_along(us, parcel, it => Gift { ..it, stage: "passed_on", note, passed_in: today })
    :undo(parcel) => @move_along(us, parcel, it => Gift { ..it, stage: "promised", note: "" })
    :receive(parcel, thanks) => {
      is_thanks_held = @gift(parcel) is some(gift) and @blocks.has((gift.giver, us))
      @move_along(us, parcel, it => Gift { ..it, stage: "arrived", thanks, is_thanks_held })
    }
    :call_off(parcel) => @call_off(us, it => it.parcel == parcel)
  }
}

fn Model.tell(edit self, us: Who, them: Who) {
  if not @blocks.has((them, us)) { @news.push((us, them)) }
}

// A yes or a no replaces all that stood between the two.
fn Model.settle(edit self, us: Who, them: Who, is_yes: Bool) {
  both: List<(Who, Who)> = [(us, them), (them, us)]
  @requests.retain((pair, _) => not both.has(pair))
  @partners.retain(pair => not both.has(pair))
  @barred.retain(pair => not both.has(pair))
  if is_yes { @partners.append(both) } else { @barred.push((them, us)) }
  @tell(us, them)
}

fn Model.move_along(edit self, us: Who, parcel: Parcel, moved: fn(Gift) -> Gift) {
  at = @gifts.find_where(it => it.parcel == parcel) else panic("it was allowed")
  @gifts[at] = moved(@gifts[at])
  @tell(us, @gifts[at].other(us))
}

fn Model.call_off(edit self, us: Who, is_chosen: fn(Gift) -> Bool) {
  gone = @gifts.filter(it => it.is_open_for(us) and is_chosen(it))
  @gifts.retain(it => not gone.has(it))
  for gift in gone { @tell(us, gift.other(us)) }
}

pub fn Model.remove_kid(edit self, us: Who) {
  @call_off(us, _ => true)
  _ = @kids.swap_remove(us)
}

pub fn Model.set_kid(edit self, us: Who, kid: Kid) {
  sound = @gifts.filter(it => it.is_open_for(us) and @is_sound(it))
  @kids[us] = kid
  for gift in sound {
    if not @is_sound(gift) { @tell(us, gift.other(us)) }
  }
}

fn Model.is_sound(self, gift: Gift) -> Bool { @lines_up(gift.giver, gift.receiver, gift.parcel.1) }

// ## What a family sees

fn Model.standing(self, us: Who, them: Who) -> Str {
  if @partners.has((us, them)) { return "partners" }
  if @requests.has((us, them)) { return "we_asked" }
  if @requests.has((them, us)) { return "they_asked" }
  if @barred.has((us, them)) { return "they_closed" }
  if @barred.has((them, us)) { "we_closed" } else { "strangers" }
}

fn Model.name(self, us: Who, them: Who) -> Text {
  if @blocks.has((us, them)) { return @names_at_block[(us, them)] }
  @new_names.get(them) else them.name
}

fn Model.has_card(self, us: Who, them: Who) -> Bool {
  if @blocks.has((us, them)) or @standing(us, them) == "they_closed" { return false }
  @standing(us, them) != "strangers" or @matches(us, them)
}

// A line for each fact, in no order. walks.tests puts the server's replies in the same words.
pub fn Model.view(self, us: Who) -> List<Text> {
  var lines = List<Text>()
  for them in Who.all {
    if @blocks.has((us, them)) { lines.push("{@name(us, them)} blocked") }
    if not @has_card(us, them) { continue }
    standing = @standing(us, them)
    message = @requests.get((us, them)) else @requests.get((them, us)) else ""
    is_known_disabled = @disabled.has(them) and standing is "partners" | "we_asked" | "they_asked"
    open = @gifts.count(it => it.is_open_for(us) and it.has(them))
    lines.push(
      "{@name(us, them)} {standing} disabled={is_known_disabled} '{message}' {@contact(us, them)} {open}"
    )
    for (giver, receiver) in [(us, them), (them, us)] {
      for size in @sizes_for(giver, receiver) {
        stage = @gift((@kids[giver].id, size))?.stage else "free"
        lines.push(
          "{@name(us, them)} match {size} ours={giver == us} {stage} {@wearer(us, giver, size)} {@wearer(us, receiver, size)}"
        )
      }
    }
  }

  for gift in @gifts {
    if gift.has(us) { lines.push(@gift_line(us, gift)) }
  }

  lines.push("requests {@requests.count((pair, _) => pair.1 == us)}")
  var senders = List<Who>()
  for (sender, told) in reverse @news {
    if told == us and senders.count(who => who == sender) < 30 { senders.push(sender) }
  }

  lines.push("news {senders.map(them => @name(us, them)).join(" ")}")
  lines
}

fn Model.gift_line(self, us: Who, gift: Gift) -> Text {
  (kid, size) = gift.parcel
  (them, is_open) = (gift.other(us), gift.stage == "promised")
  outgrown = if is_open { @wear(gift.giver, size)?.until else 0 } else { 0 }
  needed = if is_open { @wear(gift.receiver, size)?.from else 0 } else { 0 }
  thanks: Text = if gift.is_thanks_held and gift.giver == us { "" } else { gift.thanks }
  has_trouble = is_open and (@disabled.has(them) or not @is_sound(gift))
  names = "{@kid_name(us, gift.giver, kid)} {@kid_name(us, gift.receiver, gift.receiver_kid)}"
  "{@name(us, them)} bundle {size} ours={gift.giver == us} {gift.stage} {names} {@contact(us, them)} {outgrown} {needed} trouble={has_trouble} undo={@allows(us, :undo(gift.parcel))} '{gift.note}' '{thanks}'"
}

fn Model.wearer(self, us: Who, whose: Who, size: Str) -> Text {
  wear = @wear(whose, size) else panic("it matches")
  "{@kid_name(us, whose, @kids[whose].id)} {wear.from}-{wear.until}"
}

fn Model.kid_name(self, us: Who, whose: Who, id: Str) -> Text {
  is_shown = @kids.get(whose)?.id == id and (whose == us or @partners.has((us, whose)))
  if is_shown { "{whose.name}-kid" } else { "hidden" }
}

fn Model.contact(self, us: Who, them: Who) -> Text {
  if @partners.has((us, them)) { "Ring {them.name}'s bell" } else { "hidden" }
}

// The children in the coordinator's table.
pub fn Model.unpartnered(self) -> List<Text> {
  alone = @kids.keys().filter(us => {
    not @disabled.has(us)
      and not Who.all.any(them => @partners.has((us, them)) and @matches(us, them))
      and not @gifts.any(it => it.is_open_for(us) and not @disabled.has(it.other(us)))
  })

  alone.map(us => "{us.name}-kid")
}

// ## Reminders

// `names` is the child's and then the other family's. `need` is its row among the clothes needed.
pub data Nudge { text: Text, names: Text, screen: Text, need: Text? = none }

const size_list: [Str] = ["3", "4", "5", "6"]

pub fn Model.reminders(self, us: Who) -> List<Nudge> {
  var all = List<Nudge>()
  for number in 1..=7 {
    for size in size_list {
      if number > 4 {
        if @plan_nudge(number, us, size) is some(nudge) { all.push(nudge) }
        continue
      }

      // Two bundles with the same words go by their giving child.
      for gift in @gifts
          .filter(it => it.has(us) and it.parcel.1 == size)
          .sorted_by(it => it.parcel) {
        if @gift_nudge(number, us, gift) is some(nudge) { all.push(nudge) }
      }
    }
  }

  all
}

fn Model.looks_sound(self, us: Who, gift: Gift) -> Bool {
  @is_sound(gift) and not @disabled.has(gift.other(us))
}

fn Model.gift_nudge(self, number: Int, us: Who, gift: Gift) -> Nudge? {
  (size, is_open, is_giver) = (gift.parcel.1, gift.stage == "promised", gift.giver == us)
  is_live = is_open and @looks_sound(us, gift)
  outgrown = @wear(gift.giver, size)?.until else 0
  needed = @wear(gift.receiver, size)?.from else 0
  text: Text = match number {
    1 if is_open and not is_live => "The promise of size {size} no longer lines up."
    2 if is_live and is_giver and @today >= outgrown =>
      "Size {size} is ready to pass on, and is needed from {in_words(needed)}."
    3 if is_live and not is_giver and @today >= needed =>
      "Size {size} is needed now, and hasn't been passed on."
    4
      if gift.stage == "passed_on"
        and not is_giver
        and @today - gift.passed_in is 1 | 2 | 3
        and not @blocks.has((us, gift.giver)) => "Has size {size} arrived?"
    else => return none
  }

  kid = @kid_name(us, us, if is_giver { gift.parcel.0 } else { gift.receiver_kid })
  need: Text? = if number == 3 { "{needed} {kid} {size} not_passed_on" } else { none }
  Nudge { text, names: "{kid} {@name(us, gift.other(us))}", screen: "bundles", need }
}

fn Model.plan_nudge(self, number: Int, us: Who, size: Str) -> Nudge? {
  (kid, wear) = (try @kids.get(us), try @wear(us, size))
  names: Text = "{us.name}-kid none"
  is_coming = @gifts.any(it => {
    it.receiver_kid == kid.id
      and it.parcel.1 == size
      and (it.stage != "promised" or @looks_sound(us, it))
  })

  match number {
    5
      if @today - wear.until is 0 | 1 | 2
        and Who.all.any(them => @allows(us, :promise(them, size))) => Nudge {
          text: "Size {size} is outgrown, and a partner could use it.",
          names,
          screen: "partners",
        }
    6 if wear.from - @today is 0 | 1 | 2 | 3 and not is_coming => {
      givers = Who.all.filter(them => @has_card(us, them) and @sizes_for(them, us).has(size))
      hint = if givers.is_empty() { "" } else { " You have a match for it." }
      is_linked = givers.any(them => @standing(us, them) != "strangers")
      Nudge {
        text: "Nothing is coming in size {size}, needed from {in_words(wear.from)}.{hint}",
        names,
        screen: if is_linked { "partners" } else { "matches" },
        need: "{wear.from} {us.name}-kid {size} nothing_coming",
      }
    }
    7
      if kid.wears.last() == wear
        and wear.until - @today is 0 | 1 | 2 | 3
        and size != "6" => Nudge {
          text: "A plan ends with size {size} in {in_words(wear.until)}. Add the next size.",
          names,
          screen: "plan",
        }
    else => none
  }
}

fn in_words(month: Int) -> Text {
  "{"Jan Feb Mar Apr May Jun Jul Aug Sep Oct Nov Dec".words().list()[month % 12]} {month / 12}"
}

// The rows of the coordinator's second list.
pub fn Model.clothes_needed(self) -> List<Text> {
  Who.all
    .filter(us => not @disabled.has(us))
    .flat_map(us => @reminders(us).filter_map(it => it.need))
}

// What a family is mailed on the first of the month.
pub fn Model.monthly_mail(self, us: Who) -> List<Text> {
  lines = @reminders(us).map(it => it.text)
  if lines.is_empty() or @disabled.has(us) { [] } else { [lines.join("\n")] }
}
