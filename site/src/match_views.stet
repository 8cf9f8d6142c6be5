// Another family's card, and the matches on it.
import avatar { Avatar }
import ../../share/calendar
import ../../share/calendar { Month, Season }
import ../../src/matches { OtherFamily, ShownMatch }
import ./block_views { BlockButton }
import ./promise_button { PromiseState }
import ./timeline { Bar, Span, Timeline, Track, Years }

// The buttons go beside the family's name, and the children above its matches.
pub view FamilyCard(
  family: OtherFamily,
  today: Month,
  is_partner: Bool = false,
  buttons: view(),
  children: view() = view() {},
) {
  <div class="card stack family" role="group" aria-label="The {family.name} family">
    <header class="row">
      <Avatar name={family.name}/>
      <hgroup>
        <h2>"The {family.name} family"</h2>
        <p>{family.area}</p>
      </hgroup>
      <div class="row end">
        <BlockButton family_id={family.id} name={family.name}/>
        buttons()
      </div>
    </header>
    children()
    for pair in family.matches key (pair.giver.id, pair.receiver.id, pair.size_id) {
      <MatchRow pair={pair} today={today}>
        if is_partner {
          <div class="promise"><PromiseState pair={pair} family_name={family.name}/></div>
        }
      </MatchRow>
    }
  </div>
}

view MatchRow(pair: ShownMatch, today: Month, children: view()) {
  live (giver, receiver) = (pair.giver, pair.receiver)
  live giver_name = @giver.name else "Their child"
  live receiver_name = @receiver.name else "Their child"
  live their_taste = if pair.is_ours_to_give { @receiver.taste } else { @giver.taste }
  live span = Span(max(@giver.from, @giver.until - 18), min(@receiver.until, @receiver.from + 18))

  <div class="match">
    <span class="size-tag">{pair.size}</span>
    <div class="words">
      <h3>"From {@giver.name else "their child"} to {@receiver.name else "their child"}"</h3>
      <p class="timing">
        "Outgrown in {calendar.name(@giver.until)}, {(@receiver.from - @giver.until).with_noun("month", "months")} before it's needed."
      </p>
      <p class="in-season">"Right for {in_words(pair.seasons)}."</p>
      if not @their_taste.is_blank() {
        <p class="muted taste">"Their child likes: {@their_taste}"</p>
      }
      children()
    </div>
    <div class="picture">
      <Years span={@span}/>
      <Timeline span={@span} today={today} lit={pair.seasons}>
        <Track>
          <Bar
            span={@span}
            from={@giver.from}
            until={@giver.until}
            label={@giver_name}
            tone={if pair.is_ours_to_give { :ours } else { :theirs }}
          />
          <Bar
            span={@span}
            from={@receiver.from}
            until={@receiver.until}
            label={@receiver_name}
            tone={if pair.is_ours_to_give { :theirs } else { :ours }}
          />
        </Track>
      </Timeline>
    </div>
  </div>
}

fn in_words(seasons: [Season]) -> Text {
  names = seasons.map(season => Text(season.name))
  match names.size {
    0 | 1 | 2 => names.join(" and ")
    3 => "{names[0]}, {names[1]} and {names[2]}"
    else => "all four seasons"
  }
}

expect in_words([:spring, :autumn, :winter]) == "spring, autumn and winter"
expect in_words(Season.all) == "all four seasons"
