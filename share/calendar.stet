// Months and seasons.
import time

// Counted from January of the year 0, so that one month minus another is the time between them.
pub type Month = Int where 0 <= it < 120_000

pub fn month(year: time.Year, number: time.Month) -> Month { year * 12 + number - 1 }

pub fn month_at(moment: Moment) -> Month {
  date = time.date(moment)
  month(date.year, date.month)
}

pub fn start_of(when: Month) -> Moment {
  time.Date { year: when / 12, month: when % 12 + 1, day: 1 }.start_of_day()
}

// Such as "Mar".
pub fn short_name(when: Month) -> Str { time.month_names[when % 12].first_bytes(3) }

// Such as "Mar 2027".
pub fn name(when: Month) -> Text { "{short_name(when)} {when / 12}" }

pub type Season = spring | summer | autumn | winter

pub fn season_of(when: Int) -> Season {
  // The match rule and its claim both call this, so only this claim would notice a mistake in it.
  // The year's seasons go in order from March, three months each.
  claim Int(result) == (when - 2).floor_mod(12) / 3

  match when.floor_mod(12) + 1 {
    3..=5 => :spring
    6..=8 => :summer
    9..=11 => :autumn
    else => :winter
  }
}

// Whether any month from `from` up to, but not including, `until` is in this season.
pub fn touches(season: Season, from: Month, until: Month) -> Bool {
  claim result == any when in from..until { season_of(when) == season }

  for when in from..until {
    if season_of(when) == season { return true }
  }

  false
}

expect name(month(2027, 1)) == "Jan 2027" and name(month(2026, 12)) == "Dec 2026"
expect month(2027, 1) - month(2026, 12) == 1
expect start_of(month(2027, 12)) == time.parse("2027-12-01T00:00:00Z")
expect month_at(time.parse("2027-02-28T23:59:59Z") else never) == month(2027, 2)

test "each season is three months, and winter runs over the new year" {
  seasons = List.filled_by(12, i => season_of(month(2027, 1) + i).name.first_bytes(2))
  expect seasons.join(" ") == "wi wi sp sp sp su su su au au au wi"
}
