import ../share/calendar { month }

const today = month(2027, 3)

fn size_4(from: Month, until: Month) -> Wear { Wear { size_id: "4", from, until } }

const autumn_and_winter = size_4(month(2026, 9), month(2027, 3))

test "clothes from last autumn and winter suit a child who needs them next winter and spring" {
  needed = size_4(month(2027, 12), month(2028, 6))
  expect is_match(autumn_and_winter, needed, today)
  expect shared_seasons(autumn_and_winter, needed, today) == [:winter]
}

test "the month of moving up doesn't count as a season of wear" {
  spring_and_summer = size_4(month(2027, 4), month(2027, 9))
  expect misfit(autumn_and_winter, spring_and_summer, today) == some(:no_season_in_common)
}

test "the giver has to move on in an earlier month, by up to a year" {
  whole_year = size_4(month(2026, 6), month(2027, 6))
  answers = [-1, 0, 1, 12, 13].map(wait => {
    misfit(whole_year, size_4(whole_year.until + wait, whole_year.until + wait + 6), today)
  })

  expect answers
    == [some(:not_ready_in_time), some(:not_ready_in_time), none, none, some(:waits_too_long)]
}

test "a match lapses once the seasons in common have gone by" {
  needed = size_4(month(2027, 12), month(2028, 6))
  expect is_match(autumn_and_winter, needed, month(2028, 2))
  expect misfit(autumn_and_winter, needed, month(2028, 3)) == some(:no_season_in_common)
  expect misfit(autumn_and_winter, needed, month(2028, 6)) == some(:already_outgrown)
}

test "different sizes never match" {
  needed = Wear { size_id: "5", from: month(2027, 9), until: month(2028, 3) }
  expect misfit(autumn_and_winter, needed, today) == some(:other_size)
}
