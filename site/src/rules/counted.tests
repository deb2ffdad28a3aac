import ./papers { cross, fuel, ohio_trip, on, stop }
import ./trips { drafted, finished, missouri_by_october, q3, q4 }

fn counted(papers: [Entry]) -> CountedTrip {
  CountedTrip.of(1, finished(papers)) else panic("the trip has a date")
}

test "a trip counts if it's finished and has a dated paper" {
  expect CountedTrip.of(1, finished(missouri_by_october())) is not none
  expect CountedTrip.of(1, drafted(missouri_by_october())) is none
  expect CountedTrip.of(1, finished(ohio_trip())) is none
}

test "a reading takes the latest date at or below it, or else the earliest at the first" {
  trip = counted([
    stop(0, :ohio),
    on(10, 1, stop(50, :ohio)),
    on(9, 30, fuel(50, :ohio, 5)),
    on(4, 1, fuel(70, :ohio, 5)),
    stop(90, :ohio),
  ])
  expect [0, 49, 50, 69, 70, 90].map(reading => "{trip.day_at(reading)}")
    == ["2026-09-30", "2026-09-30", "2026-10-01", "2026-10-01", "2026-04-01", "2026-04-01"]
}

test "a quarter is three months" {
  numbers = List.filled_by(12, at => quarter_of(time.Date { year: 2026, month: at + 1, day: 1 }))
  expect numbers.map(it => "{it.number}").join("") == "111222333444"
  expect numbers[8].label() == "2026 Q3"
}

test "a mile that starts on a border is in the state that's entered" {
  trip = counted(missouri_by_october())
  expect [1250, 1299, 1300, 1599].map(mile => trip.state_at(mile).code) == ["IN", "IN", "IL", "MO"]
  expect [1249, 1250, 1599, 1600].map(mile => trip.covers(mile)) == [false, true, true, false]
}

test "a trip begins before a crossing at its first reading, and ends after one at its last" {
  trip = counted([
    on(1, 1, stop(0, :kansas)),
    cross(0, :missouri, :kansas),
    stop(90, :kansas),
    cross(90, :kansas, :colorado),
  ])
  expect (trip.begins_in, trip.ends_in) == (:missouri, :colorado)
}

test "the quarters of a range of readings include both ends" {
  trip = counted(missouri_by_october())
  expect trip.gives(q4, 1300, 1400) and not trip.gives(q4, 1300, 1399)
  expect trip.gives(q3, 1399, 1500) and not trip.gives(q3, 1400, 1500)
}
