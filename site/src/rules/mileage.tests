import ./entry { Receipt }
import ./papers { Scrap, cross, few_states, from_scraps, fuel, stop }

fn miles_of(papers: [Entry]) -> List<Text> {
  by_state(Route(papers)).map((state, it) => "{state.code} {it.distance}/{it.unconfirmed}")
}

test "a state that's entered twice has one total" {
  papers = [
    cross(1450, :indiana, :ohio),
    stop(1500, :ohio),
    stop(1000, :ohio),
    stop(1300, :indiana),
    cross(1120, :ohio, :indiana),
  ]
  expect miles_of(papers) == ["OH 170/0", "IN 330/0"]
}

test "miles over a missing crossing stay with the last known state, unconfirmed" {
  papers = [stop(0, :ohio), stop(40, :ohio), stop(300, :indiana), stop(310, :indiana)]
  expect miles_of(papers) == ["OH 300/260", "IN 10/0"]
}

test "a receipt's reading counts, but its state gets no miles" {
  papers = [fuel(0, :utah, 5), stop(10, :ohio), stop(40, :ohio), fuel(45, :iowa, 5)]
  expect miles_of(papers) == ["OH 45/15", "UT 0/0", "IA 0/0"]
}

test "where the truck could have driven on either side of a line, a first stop settles it" {
  dips = [0, 50].flat_map(at => [cross(at, :texas, :arkansas), cross(at, :arkansas, :texas)])
  expect miles_of(dips + [stop(0, :texas)]) == ["TX 50/0"]
  expect miles_of(dips + [stop(0, :texas), stop(0, :arkansas)]) == ["AR 50/0"]
}

test "it takes two readings to make a mile" {
  expect miles_of([]).is_empty() and miles_of([stop(7, :ohio)]).is_empty()
  expect miles_of([stop(0, :ohio), stop(9_999_999, :ohio)]) == ["OH 9999999/0"]
}

test "gallons and costs add up exactly" {
  paid = Entry { odometer: 5, paper: :fuel(Receipt { state: :ohio, gallons: 0.1, cost: 0.39 }) }
  totals = by_state(Route([paid, paid, fuel(5, :ohio, 100.001)]))
  expect totals.get(:ohio) == Totals { gallons: 100.201, cost: 0.78, unpriced: 1 }
}

test "the totals match a drive that's taken one mile at a time" (scraps: List<Scrap>) {
  route = Route([stop(0, :illinois)] + from_scraps(scraps))
  waypoints = route.waypoints()
  driven = List.filled_by(distance(route), mile => {
    waypoints.last_where(waypoint => waypoint.odometer <= mile)?.state_after()
  })

  for state in few_states {
    expect (by_state(route).get(state)?.distance else 0) == driven.count(seen => seen == state)
  }
}
