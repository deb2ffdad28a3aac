import ./papers { ohio_trip, on, stop }
import ./trips { autumn_and, book_of, drafted, finished, q3, q4 }

test "units that differ only in capitals are one, and the sample's is none" {
  trips = ["T7", "t7", "T07", "é1", "É1"].map(name => finished(ohio_trip(), unit: name))
  logged = book_of(trips).trips
  expect names(logged) == ["T7", "T07", "é1"]
  expect Unit("t7", logged).trips.keys() == [1, 2] and Unit("4417", logged).trips.is_empty()
}

test "a unit has the quarters of its dated papers, on a draft too" {
  early = drafted([on(12, 31, stop(0, :ohio), year: 2025)])
  other = drafted([on(1, 1, stop(0, :ohio))], unit: "13")
  unit = Unit("12", autumn_and([early, other, finished(ohio_trip())]).trips)
  expect unit.quarters() == [Quarter { year: 2025, number: 4 }, q3, q4]
  expect unit.counted.map(trip => trip.id) == [1, 2]
}
