// When a child wears each size.
import ./calendar { Month }

// `from` is the month that a child moves into a size, and `until` the month that they move out.
// That last month counts toward their next size's seasons, and not this one's.
pub data Wear { size_id: Text, from: Month, until: Month } where from < until

pub const most_sizes = 12

// A child's sizes follow on from each other, and none comes twice, so a child who has moved out of
// a size is finished with it.
pub type Wears = List<Wear> where 1 <= it.size <= most_sizes and follow_on(it)

fn follow_on(wears: [Wear]) -> Bool {
  every i in 1..wears.size {
    wears[i - 1].until == wears[i].from
      and wears[..i].all(earlier => earlier.size_id != wears[i].size_id)
  }
}

// The same, as a parent enters it: when each size starts, and when the last one ends.
pub data Plan { steps: List<Step>, until: Month }
pub data Step { size_id: Text, from: Month }

pub fn Plan.new(wears: Wears) -> Plan {
  Plan {
    steps: wears.map(wear => Step { size_id: wear.size_id, from: wear.from }),
    until: wears[wears.size - 1].until,
  }
}

// The month that ends the step at this position.
pub fn Plan.end_of(self, position: Size) -> Month { @steps.get(position + 1)?.from else @until }

// This is none if the months are out of order, or the sizes aren't as `Wears` requires.
pub fn Plan.wears(self) -> Wears? {
  var wears = List<Wear>()
  for position, step in @steps {
    until = @end_of(position)
    if until <= step.from { return none }
    wears.push(Wear { size_id: step.size_id, from: step.from, until })
  }

  Wears.of(wears)
}

test "a plan reads back as it was entered" {
  plan = Plan {
    steps: [Step { size_id: "4", from: 10 }, Step { size_id: "5", from: 16 }],
    until: 25,
  }

  wears = plan.wears() else panic("it's in order")
  expect wears
    == [Wear { size_id: "4", from: 10, until: 16 }, Wear { size_id: "5", from: 16, until: 25 }]
  expect Plan(wears) == plan
}

test "a child's sizes can't be missing, overlap or come twice" {
  first = Wear { size_id: "4", from: 10, until: 16 }
  expect Wears.of([]) is none
  expect Wears.of([first, Wear { size_id: "5", from: 15, until: 25 }]) is none
  expect Wears.of([first, Wear { size_id: "4", from: 16, until: 25 }]) is none
}
