// Gives each mile and each receipt of a unit's counted trips to one trip and one quarter.
import ./counted { CountedTrip }
import ./entry { Entry, Gallons, Odometer, Receipt }
import ./measure { Measure }
import ./quarter { Quarter, quarter_of }
import ./states { State }

part proofs/ledger

// A run of miles that all count alike.
pub data Stretch { from: Odometer, to: Odometer, trip_id: Int, state: State, quarter: Quarter }
  where from < to

pub fn Stretch.distance(self, measure: Measure) -> Int { measure.between(@from, @to) }

// Each mile that a trip covers is in one stretch, and no other mile is in any.
pub spec fn are_miles_of(driven: [Stretch], trips: [CountedTrip]) -> Bool {
  is_in_line(driven) and (every it in driven { is_true_of(it, trips) }) and every trip in trips {
    every mile in trip.from..trip.to {
      any it in driven { it.from <= mile < it.to }
    }
  }
}

pub spec fn is_in_line(driven: [Stretch]) -> Bool {
  every later in 0..driven.size {
    every earlier in 0..later { driven[earlier].to <= driven[later].from }
  }
}

// Its trip is the lowest-numbered that has any of its miles, and gives each that state and quarter.
pub spec fn is_true_of(stretch: Stretch, trips: [CountedTrip]) -> Bool {
  any trip in trips { trip.id == stretch.trip_id and owns(trip, stretch, trips) }
}

pub spec fn owns(trip: CountedTrip, stretch: Stretch, trips: [CountedTrip]) -> Bool {
  trip.from <= stretch.from
    and stretch.to <= trip.to
    and (every other in trips {
      trip.id <= other.id or other.to <= stretch.from or stretch.to <= other.from
    })
    and every mile in stretch.from..stretch.to {
      trip.state_at(mile) == stretch.state and trip.quarter_at(mile) == stretch.quarter
    }
}

// They come in the order of their readings, and none lies where no trip does.
pub fn stretches(trips: [CountedTrip]) -> List<Stretch> {
  claim are_miles_of(result, trips)

  // Nothing about a mile changes between one paper's reading and the next.
  readings = trips.flat_map(trip => trip.route.entries.map(entry => entry.odometer)).sorted()
  if readings.is_empty() { return [] }

  by_number = trips.sorted_by(trip => trip.id)
  var found = List<Stretch>()
  for at in 1..readings.size {
    invariant is_in_line(found) and every it in found { it.to <= readings[at - 1] }
    invariant every it in found { is_true_of(it, trips) }
    invariant has_miles_below(readings[at - 1], found, trips)

    (from, to) = (readings[at - 1], readings[at])
    if from == to { continue }

    proof none_between(trips, readings, at)
    trip = by_number.first_where(trip => trip.covers(from)) else continue
    (state, quarter) = (trip.state_at(from), trip.quarter_at(from))
    stretch = Stretch { from, to, trip_id: trip.id, state, quarter }
    proof first_mile_decides(trip, stretch, trips)
    found.push(stretch)
  }

  found
}

// A receipt on a counted trip.
pub data Purchase { trip_id: Int, odometer: Odometer, receipt: Receipt, quarter: Quarter }

// Receipts that agree in these are alike.
pub fn Purchase.likeness(self) -> (Odometer, State, Gallons) {
  (@odometer, @receipt.state, @receipt.gallons)
}

pub spec fn purchases_on(trips: [CountedTrip]) -> [Purchase] {
  trips.flat_map(trip => trip.route.entries.filter_map(paper => purchase_on(paper, trip)))
}

// A receipt goes by its own date, or else its reading's.
pub spec fn purchase_on(paper: Entry, trip: CountedTrip) -> Purchase? {
  :fuel(receipt) = paper.paper else return none
  day = if paper.day is some(own) { own } else { trip.day_at(paper.odometer) }
  Purchase { trip_id: trip.id, odometer: paper.odometer, receipt, quarter: quarter_of(day) }
}

pub spec fn are_alike(one: Purchase, other: Purchase) -> Bool {
  one.odometer == other.odometer
    and one.receipt.state == other.receipt.state
    and one.receipt.gallons == other.receipt.gallons
}

// A receipt is repeated if it's on several trips. Only the lowest-numbered trip's counts.
pub spec fn repeats_a_lower_trip(purchase: Purchase, all: [Purchase]) -> Bool {
  any other in all {
    other.trip_id < purchase.trip_id and are_alike(purchase, other)
  }
}

// This has the repeated ones too.
pub fn purchases(trips: [CountedTrip]) -> List<Purchase> {
  claim result == purchases_on(trips)

  var found = List<Purchase>()
  for trip in trips {
    for entry in trip.route.entries {
      receipt = entry.receipt() else continue
      quarter = quarter_of(entry.day else trip.day_at(entry.odometer))
      found.push(Purchase { trip_id: trip.id, odometer: entry.odometer, receipt, quarter })
    }
  }

  found
}

// Leaves out each one that's also on a lower-numbered trip.
pub fn without_repeats(all: [Purchase]) -> List<Purchase> {
  claim result == all.filter(it => not repeats_a_lower_trip(it, all))

  alike = all.group_by(it => it.likeness())
  prove every it in all {
    alike[it.likeness()].all(other => it.trip_id <= other.trip_id) != repeats_a_lower_trip(it, all)
  }

  all.filter(it => alike[it.likeness()].all(other => it.trip_id <= other.trip_id))
}
