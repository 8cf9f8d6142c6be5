// Draws stretches of months as bars, over a background of seasons.
import icons { Icon }
import ../../share/calendar
import ../../share/calendar { Month, Season }

// The months that a timeline shows, which are always whole seasons.
pub type Span { from: Int, until: Int }

pub fn Span.new(from: Int, until: Int) -> Span {
  Span { from: season_start(from), until: season_start(until - 1) + 3 }
}

// Seasons begin in March, June, September and December.
fn season_start(when: Int) -> Int { when - (when + 1).floor_mod(3) }

// How far across the timeline a month begins, from 0 to 100.
fn Span.percent(self, when: Int) -> F64 {
  F64(when.clamp(@from, @until) - @from) * 100.0 / F64(@until - @from)
}

// Seasons that aren't in `lit` are left gray.
pub view Timeline(span: Span, today: Month, lit: [Season] = Season.all, children: view()) {
  <div class="timeline">
    <div class="seasons" aria-hidden="true">
      for start in span.from..span.until by 3 {
        season = calendar.season_of(start)
        <div class="season {season.name}" class.unlit={not lit.has(season)} title={season.name}>
          <SeasonIcon season={season}/>
          <span>
            {calendar.short_name(start)}
            <span class="year">" ’{(start / 12 % 100).zero_pad(2)}"</span>
          </span>
        </div>
      }
    </div>
    if span.from <= today < span.until {
      <div
        class="today"
        title="This month"
        style.left="{(span.percent(today) + span.percent(today + 1)) / 2.0}%"
      ></div>
    }
    children()
  </div>
}

// The years, to go above a timeline. Its seasons only have room for theirs while they're wide.
pub view Years(span: Span) {
  // A phone has room to name about ten, so a longer timeline skips some.
  stride = (span.until - span.from).ceil_div(120)

  <div class="years" aria-hidden="true">
    for year in span.from / 12..=(span.until - 1) / 12 {
      width = span.percent(12 * year + 12) - span.percent(12 * year)
      <div style.width="{width.round_to(2)}%">
        if year % stride == 0 {
          <span>
            <span class="in-full">"{year}"</span>
            <span class="in-short">"’{(year % 100).zero_pad(2)}"</span>
          </span>
        }
      </div>
    }
  </div>
}

pub view Track(children: view()) { <div class="track">children()</div> }

pub type Tone = ours | theirs

pub view Bar(
  span: Span,
  from: Month,
  until: Month,
  label: Str,
  tone: Tone = :ours,
  shows_label: Bool = true,
) {
  (left, right) = (span.percent(from), span.percent(until))

  if left < right {
    <div
      class="bar {tone.name}"
      class.began-earlier={from < span.from}
      class.ends-later={until > span.until}
      style.left="{left.round_to(2)}%"
      style.width="{(right - left).round_to(2)}%"
      title="{label}: {calendar.name(from)} until {calendar.name(until)}"
    >
      if shows_label { {label} }
    </div>
  }
}

pub data Stretch { from: Month, until: Month, label: Text }

fn Span.share(self, stretch: Stretch) -> F64 { @percent(stretch.until) - @percent(stretch.from) }

// Bars that follow on from each other, with every label whole. They share a track where the
// timeline is wide enough for that, and otherwise each has a lane of its own.
pub view Sequence(span: Span, stretches: [Stretch]) {
  live drawn = stretches.filter(it => span.share(it) > 0.0)

  <div
    class="sequence"
    class.fits-narrow={@drawn.all(it => fits(span, it, narrow_rems))}
    class.fits-wide={@drawn.all(it => fits(span, it, wide_rems))}
  >
    <Track>
      for it in @drawn key it.from {
        <Bar span={span} from={it.from} until={it.until} label={it.label}/>
      }
    </Track>
    for it in @drawn key it.from { <Lane span={span} stretch={it}/> }
  </div>
}

// The two widths of a timeline that timeline.css tests for.
const narrow_rems = 15.0
const wide_rems = 30.0

// Whether the label is sure to fit in its bar. This allows for a wide font, and the bar's padding.
fn fits(span: Span, stretch: Stretch, timeline_rems: F64) -> Bool {
  var rems = 0.85
  for c in stretch.label.chars {
    rems += if c is '0'..='9' | '–' | '-' | ' ' { 0.6 } else { 1.0 }
  }

  rems <= timeline_rems * span.share(stretch) / 100.0
}

// A label that's too long for its bar goes where there's most room, and wraps if it has to.
view Lane(span: Span, stretch: Stretch) {
  (left, right) = (span.percent(stretch.from), span.percent(stretch.until))
  (place, start, end): (Literal, F64, F64) = if fits(span, stretch, narrow_rems)
      or right - left >= max(left, 100.0 - right) {
    ("inside", left, right)
  } else if left > 100.0 - right {
    ("before", 0.0, left)
  } else {
    ("after", right, 100.0)
  }

  <div class="lane">
    <Bar
      span={span}
      from={stretch.from}
      until={stretch.until}
      label={stretch.label}
      shows_label={false}
    />
    <div
      class="label {place}"
      style.left="{start.round_to(2)}%"
      style.width="{(end - start).round_to(2)}%"
    >
      <span>{stretch.label}</span>
    </div>
  </div>
}

view SeasonIcon(season: Season) {
  match season {
    :spring => <Icon name={icons.sprout}/>
    :summer => <Icon name={icons.sun}/>
    :autumn => <Icon name={icons.leaf}/>
    :winter => <Icon name={icons.snowflake}/>
  }
}
