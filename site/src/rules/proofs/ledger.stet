// Why looking at the first mile after each reading does for all of the miles up to the next.
part of ledger

spec fn has_miles_below(end: Int, driven: [Stretch], trips: [CountedTrip]) -> Bool {
  every trip in trips {
    every mile in trip.from..trip.to {
      mile >= end or any it in driven { it.from <= mile < it.to }
    }
  }
}

spec fn has_readings(readings: [Odometer], trips: [CountedTrip]) -> Bool {
  every trip in trips {
    every paper in trip.route.entries { readings.has(paper.odometer) }
  }
}

spec fn has_no_paper_between(trip: CountedTrip, from: Int, to: Int) -> Bool {
  (every paper in trip.route.entries { paper.odometer <= from or to <= paper.odometer })
    and (trip.from <= from or to <= trip.from)
    and (trip.to <= from or to <= trip.to)
}

proof fn none_between(trips: [CountedTrip], readings: [Odometer], at: Int) {
  require has_readings(readings, trips) and 1 <= at < readings.size
  require every later in 0..readings.size {
    every earlier in 0..later { readings[earlier] <= readings[later] }
  }

  claim every trip in trips { has_no_paper_between(trip, readings[at - 1], readings[at]) }
}

proof fn first_mile_decides(trip: CountedTrip, stretch: Stretch, trips: [CountedTrip]) {
  require every other in trips { has_no_paper_between(other, stretch.from, stretch.to) }
  require trips.has(trip) and trip.covers(stretch.from) and trip.id == stretch.trip_id
  require every other in trips { trip.id <= other.id or not other.covers(stretch.from) }
  require trip.state_at(stretch.from) == stretch.state
  require trip.quarter_at(stretch.from) == stretch.quarter
  claim is_true_of(stretch, trips)

  // Only a paper changes a state or a date, and none lies inside the stretch.
  prove every mile in stretch.from..stretch.to {
    trip.state_at(mile) == stretch.state and trip.quarter_at(mile) == stretch.quarter
  } by {
    // So each mile is like the first.
    counted.miles_are_alike(trip, stretch.from, mile)
  }
}
