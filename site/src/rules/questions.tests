import ./entry { Receipt }
import ./papers { Few, cross, fuel, numbered, stop }

fn doubts_in(papers: [Entry]) -> List<Doubt> {
  find(Route(numbered(papers)), Truck {}).map(question => question.doubt)
}

fn doubts_with(paper: Entry) -> List<Doubt> {
  doubts_in([paper, stop(10, :ohio), cross(50, :ohio, :indiana), stop(90, :indiana)])
}

fn day(number: Int) -> time.Date { time.Date.of(2027, 1, number) else panic("no such day") }

fn on_day(number: Int, paper: Entry) -> Entry { Entry { ..paper, day: day(number) } }

test "fuel is questioned from one mile past the state line" {
  expect doubts_with(fuel(49, :indiana, 5)) == [:misplaced_fuel(5, :indiana, :ohio)]
  expect doubts_with(fuel(50, :indiana, 5)).is_empty()
  expect doubts_with(fuel(50, :ohio, 5)).is_empty()
  expect doubts_with(fuel(51, :ohio, 5)) == [:misplaced_fuel(5, :ohio, :indiana)]
}

test "nothing places the truck before its first waypoint or after its last" {
  expect doubts_with(fuel(10, :ohio, 5)).is_empty()
  expect doubts_with(fuel(9, :ohio, 5)) == [:misplaced_fuel(5, :ohio, none)]
  expect doubts_with(fuel(91, :indiana, 5)) == [:misplaced_fuel(5, :indiana, none)]
}

test "nothing places the truck where a crossing is missing" {
  state = each(State.ohio, State.indiana)
  papers = [stop(0, :ohio), fuel(5, state, 5), stop(90, :indiana)]
  expect doubts_in(papers) == [:misplaced_fuel(5, state, none)]
}

test "receipts don't vouch for each other" {
  expect doubts_in([fuel(1, :ohio, 5), fuel(2, :ohio, 5), fuel(3, :ohio, 5)]).size == 3
}

test "one receipt can raise two questions" {
  doubts = doubts_with(fuel(20, :utah, 500))
  expect doubts == [:misplaced_fuel(500, :utah, :ohio), :tank(:too_much_to_fit(500, 200))]
}

test "a date can't go back while the odometer goes on" {
  papers = [on_day(5, stop(0, :ohio)), stop(5, :ohio), on_day(4, stop(9, :ohio))]
  expect doubts_in(papers) == [:early_date(day(4), day(5), 0)]
}

test "a truck can stand at one reading for days" {
  expect doubts_in([on_day(5, stop(9, :ohio)), on_day(4, stop(9, :ohio))]).is_empty()
}

fn days_later(count: Int) -> time.Date { day(1).plus_days(count) else panic("no such day") }

test "dates that are far apart get one question, besides any others" {
  late = Entry { ..stop(5, :ohio), day: days_later(61) }
  papers = [
    on_day(1, stop(0, :ohio)),
    late,
    Entry { ..late, odometer: 7 },
    on_day(1, stop(9, :ohio)),
  ]
  expect find(Route(numbered(papers)), Truck {}) == [
    Question { entry_id: 4, odometer: 9, doubt: :early_date(day(1), days_later(61), 7) },
    Question { entry_id: 3, odometer: 7, doubt: :far_apart(days_later(61), day(1), 0) },
  ]
}

test "a new paper within those dates and readings leaves the question as it was" {
  last = Entry { ..fuel(9, :ohio, 5), day: days_later(61) }
  papers = [on_day(1, stop(0, :ohio)), last, stop(9, :ohio)]
  added = each(Entry { ..stop(9, :ohio), day: last.day }, on_day(1, stop(5, :ohio)))
  asked = find(Route(numbered(papers)), Truck {})
  expect asked.size == 1 and find(Route(numbered(papers + [added])), Truck {}) == asked
}

test "a later paper takes over the question about the dates, which keeps its topic" {
  papers = [on_day(1, stop(0, :ohio)), Entry { ..stop(5, :ohio), day: days_later(61) }]
  later = Entry { ..stop(9, :ohio), day: days_later(62) }
  [before] = find(Route(numbered(papers)), Truck {}) else panic("there's one question")
  [after] = find(Route(numbered(papers + [later])), Truck {}) else panic("there's still one")
  expect before.entry_id != after.entry_id and before.topic() == after.topic()
}

test "each of a trip's questions has a topic of its own" {
  papers = [
    Entry { ..stop(0, :ohio), day: days_later(61) },
    on_day(2, fuel(5000, :utah, 250)),
    on_day(1, fuel(5000, :utah, 250)),
  ]
  topics = find(Route(numbered(papers)), Truck {}).map(question => question.topic())
  expect topics.size == 8 and Set.of(topics).size == 8
}

test "dates may be 60 days apart, and no more, in whatever year" {
  first = time.Date { year: each(0, 2026, 2028, 9998), month: each(1, 12), day: 31 }
  apart = each(0, 60, 61, 365)
  papers = [
    Entry { ..stop(0, :ohio), day: first },
    Entry { ..stop(9, :ohio), day: first.plus_days(apart) },
  ]
  expect doubts_in(papers).size == Int(apart > 60)
}

// The first three fields say which purchase it is, and `detail` changes only what doesn't.
data Slip { is_later: Bool, is_in_utah: Bool, is_larger: Bool, detail: Few }

fn from_slip(slip: Slip) -> Entry {
  receipt = Receipt {
    state: if slip.is_in_utah { :utah } else { :ohio },
    gallons: if slip.is_larger { 40.001 } else { 40 },
    cost: if slip.detail == 0 { 150 } else { none },
    is_fill_up: slip.detail == 1,
  }

  Entry {
    odometer: if slip.is_later { 51 } else { 50 },
    paper: :fuel(receipt),
    place: if slip.detail == 2 { "Dayton" } else { "" },
    day: day(9 - slip.detail),
  }
}

test "each receipt but the first that's entered with its reading, state and gallons is questioned" (
  slips: List<Slip>,
) {
  purchases = slips.map(slip => Slip { ..slip, detail: 0 })
  asked = find(Route(numbered(slips.map(from_slip))), Truck {})
    .filter(question => question.doubt is :entered_twice(_, _))
  for at, purchase in purchases {
    expect asked.count(question => question.entry_id == at + 1)
      == Int(purchases[..at].has(purchase))
  }
}
