import ./entry { Entry }
import ./papers { fuel, on, paid, stop }
import ./trips { finished, missouri_by_october }

fn trip(id: Int, papers: [Entry]) -> CountedTrip {
  CountedTrip.of(id, finished(papers)) else panic("the trip has a date")
}

fn miles(trips: [CountedTrip]) -> List<Text> {
  stretches(trips).map(it => "{it.from}-{it.to} {it.trip_id} {it.state.code} Q{it.quarter.number}")
}

fn fuel_of(trips: [CountedTrip]) -> List<Text> {
  without_repeats(purchases(trips)).map(it => "{it.odometer} {it.trip_id} Q{it.quarter.number}")
}

test "a trip's miles are divided at its borders and at the quarter's end" {
  expect miles([trip(2, missouri_by_october())]) == [
    "1250-1300 2 IN Q3",
    "1300-1350 2 IL Q3",
    "1350-1400 2 IL Q3",
    "1400-1500 2 IL Q4",
    "1500-1550 2 MO Q4",
    "1550-1600 2 MO Q4",
  ]
}

test "a shared mile goes to the lowest-numbered trip, and a gap to none" {
  expect miles([
    trip(9, [on(1, 1, stop(0, :ohio)), stop(30, :ohio)]),
    trip(4, [on(4, 1, stop(10, :utah)), stop(20, :utah)]),
    trip(5, [on(7, 1, stop(40, :iowa)), stop(9_999_999, :iowa)]),
  ]) == ["0-10 9 OH Q1", "10-20 4 UT Q2", "20-30 9 OH Q1", "40-9999999 5 IA Q3"]
  expect miles([]).is_empty()
}

test "a receipt goes by its own date, or else its reading's" {
  start = [on(10, 1, stop(0, :ohio)), on(9, 30, fuel(0, :ohio, 1)), fuel(0, :ohio, 2)]
  expect fuel_of([trip(1, start + [stop(9, :ohio)])]) == ["0 1 Q3", "0 1 Q4"]
}

test "a receipt on several trips counts for the lowest-numbered, as often as it's there" {
  ends = [on(1, 1, stop(0, :ohio)), stop(9, :ohio)]
  expect fuel_of([
    trip(3, ends + [fuel(5, :ohio, 1), fuel(5, :ohio, 2), fuel(5, :utah, 1), fuel(6, :ohio, 1)]),
    trip(2, ends + [paid(5, :ohio, 1, 4), paid(5, :ohio, 1, 3)]),
  ]) == ["5 3 Q1", "5 3 Q1", "6 3 Q1", "5 2 Q1", "5 2 Q1"]
}
