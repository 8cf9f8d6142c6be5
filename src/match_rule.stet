// Decides whether one child's time in a size suits another's.
import ../share/calendar
import ../share/calendar { Month, Season }
import ../share/plans { Wear }

// How many months clothes may wait in a box, and still be outgrown "shortly before" they're needed.
const longest_wait = 12

pub type Misfit =
  | other_size
  | already_outgrown
  | not_ready_in_time
  | waits_too_long
  | no_season_in_common

// The seasons in which the giver wore the size, and the receiver has yet to. A winter coat is no
// use to a child whose only winter in that size is over.
pub fn shared_seasons(given: Wear, needed: Wear, today: Month) -> List<Season> {
  Season.all.filter(season => is_shared(season, given, needed, today))
}

fn is_shared(season: Season, given: Wear, needed: Wear, today: Month) -> Bool {
  calendar.touches(season, given.from, given.until)
    and calendar.touches(season, max(today, needed.from), needed.until)
}

// Says why these two don't match, or none if they do.
pub fn misfit(given: Wear, needed: Wear, today: Month) -> Misfit? {
  if given.size_id != needed.size_id { return :other_size }
  if needed.until <= today { return :already_outgrown }
  if given.until >= needed.from { return :not_ready_in_time }
  if needed.from - given.until > longest_wait { return :waits_too_long }
  if not Season.all.any(season => is_shared(season, given, needed, today)) {
    return :no_season_in_common
  }

  none
}

pub fn is_match(given: Wear, needed: Wear, today: Month) -> Bool {
  // The rule, which says both that every match is right and that none is missed.
  claim result
    == (given.size_id == needed.size_id
      and 1 <= needed.from - given.until <= 12
      and have_a_season_in_common(given, needed, today))

  // No child has to give up clothes in a month when they may still be wearing them.
  claim if result {
    every worn in given.from..=given.until { not (needed.from <= worn <= needed.until) }
  }

  // No family is offered a size that their child has already left behind.
  claim if result { today < needed.until }

  misfit(given, needed, today) is none
}

spec fn have_a_season_in_common(given: Wear, needed: Wear, today: Month) -> Bool {
  any worn in given.from..given.until {
    any wanted in needed.from..needed.until {
      wanted >= today and calendar.season_of(worn) == calendar.season_of(wanted)
    }
  }
}

// Two children never each wait for the other to finish with a size.
pub proof fn clothes_go_one_way(a: Wear, b: Wear, today: Month) {
  claim not (is_match(a, b, today) and is_match(b, a, today))
}
