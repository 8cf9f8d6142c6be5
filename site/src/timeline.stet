// Draws stretches of months as bars, over a background of seasons.
import icons { Icon }
import ../../share/calendar
import ../../share/calendar { Month, Season }

// The months that a timeline shows, which are always whole seasons.
pub type Span { from: Int, until: Int }

pub fn Span.new(from: Int, until: Int) -> Span {
  Span { from: season_start(from), until: season_start(until - 1) + 3 }
}

// Seasons begin in March, June, September and December.
fn season_start(when: Int) -> Int { when - (when + 1).floor_mod(3) }

// How far across the timeline a month begins, from 0 to 100.
fn Span.percent(self, when: Int) -> F64 {
  F64(when.clamp(@from, @until) - @from) * 100.0 / F64(@until - @from)
}

// Seasons that aren't in `lit` are left gray.
pub view Timeline(span: Span, today: Month, lit: [Season] = Season.all, children: view()) {
  <div class="timeline">
    <div class="seasons" aria-hidden="true">
      for start in span.from..span.until by 3 {
        season = calendar.season_of(start)
        <div class="season {season.name}" class.unlit={not lit.has(season)} title={season.name}>
          <SeasonIcon season={season}/>
          <span>
            {calendar.short_name(start)}
            <span class="year">" ’{(start / 12 % 100).zero_pad(2)}"</span>
          </span>
        </div>
      }
    </div>
    if span.from <= today < span.until {
      <div
        class="today"
        title="This month"
        style.left="{(span.percent(today) + span.percent(today + 1)) / 2.0}%"
      ></div>
    }
    children()
  </div>
}

// The years, to go above a timeline. Its seasons only have room for theirs while they're wide.
pub view Years(span: Span) {
  <div class="years" aria-hidden="true">
    for year in span.from / 12..=(span.until - 1) / 12 {
      width = span.percent(12 * year + 12) - span.percent(12 * year)
      <div style.width="{width.round_to(2)}%">
        <span>
          <span class="in-full">"{year}"</span>
          <span class="in-short">"’{(year % 100).zero_pad(2)}"</span>
        </span>
      </div>
    }
  </div>
}

pub view Track(children: view()) { <div class="track">children()</div> }

pub type Tone = ours | theirs

pub view Bar(span: Span, from: Month, until: Month, label: Str, tone: Tone = :ours) {
  (left, right) = (span.percent(from), span.percent(until))

  if left < right {
    <div
      class="bar {tone.name}"
      class.began-earlier={from < span.from}
      class.ends-later={until > span.until}
      style.left="{left.round_to(2)}%"
      style.width="{(right - left).round_to(2)}%"
      title="{label}: {calendar.name(from)} until {calendar.name(until)}"
    >
      {label}
    </div>
  }
}

view SeasonIcon(season: Season) {
  match season {
    :spring => <Icon name={icons.sprout}/>
    :summer => <Icon name={icons.sun}/>
    :autumn => <Icon name={icons.leaf}/>
    :winter => <Icon name={icons.snowflake}/>
  }
}
