import ./entry { Receipt }
import ./papers { Scrap, cross, few_states, from_scraps, fuel, stop }

fn miles_of(papers: [Entry]) -> List<Text> { distances_of(papers, :miles) }

fn distances_of(papers: [Entry], measure: Measure) -> List<Text> {
  by_state(Route(papers), measure).map((state, it) => "{state.code} {it.distance}/{it.unconfirmed}")
}

test "a state that's entered twice has one total" {
  papers = [
    cross(1450, :indiana, :ohio),
    stop(1500, :ohio),
    stop(1000, :ohio),
    stop(1300, :indiana),
    cross(1120, :ohio, :indiana),
  ]
  expect miles_of(papers) == ["OH 170/0", "IN 330/0"]
}

test "miles over a missing crossing stay with the last known state, unconfirmed" {
  papers = [stop(0, :ohio), stop(40, :ohio), stop(300, :indiana), stop(310, :indiana)]
  expect miles_of(papers) == ["OH 300/260", "IN 10/0"]
}

test "a receipt's reading counts, but its state gets no miles" {
  papers = [fuel(0, :utah, 5), stop(10, :ohio), stop(40, :ohio), fuel(45, :iowa, 5)]
  expect miles_of(papers) == ["OH 45/15", "UT 0/0", "IA 0/0"]
}

test "where the truck could have driven on either side of a line, a first stop settles it" {
  dips = [0, 50].flat_map(at => [cross(at, :texas, :arkansas), cross(at, :arkansas, :texas)])
  expect miles_of(dips + [stop(0, :texas)]) == ["TX 50/0"]
  expect miles_of(dips + [stop(0, :texas), stop(0, :arkansas)]) == ["AR 50/0"]
}

test "it takes two readings to make a mile" {
  expect miles_of([]).is_empty() and miles_of([stop(7, :ohio)]).is_empty()
  expect miles_of([stop(0, :ohio), stop(9_999_999, :ohio)]) == ["OH 9999999/0"]
}

test "kilometers add up to the readings, where rounding each state's wouldn't" {
  papers = [
    stop(0, :ohio),
    cross(1, :ohio, :indiana),
    cross(2, :indiana, :illinois),
    stop(3, :illinois),
  ]
  expect distances_of(papers, :kilometers) == ["OH 2/0", "IN 1/0", "IL 2/0"]
  expect distance(Route(papers), :kilometers) == 5
}

test "unconfirmed kilometers are part of their state's, and a receipt's state gets none" {
  papers = [stop(2200, :ohio), fuel(2250, :utah, 5), stop(2300, :indiana), stop(2400, :indiana)]
  expect distances_of(papers, :kilometers) == ["OH 160/160", "IN 161/0", "UT 0/0"]
  expect distances_of([stop(0, :ohio), stop(9_999_999, :iowa)], :kilometers)
    == ["OH 16093438/16093438"]
}

test "gallons and costs add up exactly" {
  paid = Entry { odometer: 5, paper: :fuel(Receipt { state: :ohio, gallons: 0.1, cost: 0.39 }) }
  totals = by_state(Route([paid, paid, fuel(5, :ohio, 100.001)]), each(Measure.miles, :kilometers))
  expect totals.get(:ohio) == Totals { gallons: 100.201, cost: 0.78, unpriced: 1 }
}

test "the totals match a drive that's taken one mile at a time" (scraps: List<Scrap>) {
  route = Route([stop(0, :illinois)] + from_scraps(scraps))
  waypoints = route.waypoints()
  driven = List.filled_by(distance(route, :miles), mile => {
    waypoints.last_where(waypoint => waypoint.odometer <= mile)?.state_after()
  })

  for state in few_states {
    expect (by_state(route, :miles).get(state)?.distance else 0)
      == driven.count(seen => seen == state)
  }

  // An odometer that shows the nearest kilometer turns over halfway through each one.
  turns = List.filled_by(driven.size * 2, count => (count * 1_000_000 + 500_000) / 1_609_344)
  for state in few_states {
    expect (by_state(route, :kilometers).get(state)?.distance else 0)
      == turns.count(mile => mile < driven.size and driven[mile] == state)
  }
}
