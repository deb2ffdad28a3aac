// Gives each mile and each receipt of a unit's counted trips to one trip and one quarter.
import ./counted { CountedTrip }
import ./entry { Gallons, Odometer, Receipt }
import ./quarter { Quarter, quarter_of }
import ./states { State }

// A run of miles that all count alike.
pub data Stretch { from: Odometer, to: Odometer, trip_id: Int, state: State, quarter: Quarter }
  where from < to

pub fn Stretch.miles(self) -> Int { @to - @from }

// They come in the order of their readings, and none lies where no trip does.
pub fn stretches(trips: [CountedTrip]) -> List<Stretch> {
  // Nothing about a mile changes between one paper's reading and the next.
  readings = trips.flat_map(trip => trip.route.entries.map(entry => entry.odometer)).sorted()
  by_number = trips.sorted_by(trip => trip.id)
  var found = List<Stretch>()
  for at in 1..readings.size {
    (from, to) = (readings[at - 1], readings[at])
    if from == to { continue }

    trip = by_number.first_where(trip => trip.covers(from)) else continue
    (state, quarter) = (trip.state_at(from), trip.quarter_at(from))
    found.push(Stretch { from, to, trip_id: trip.id, state, quarter })
  }

  found
}

// A receipt on a counted trip.
pub data Purchase { trip_id: Int, odometer: Odometer, receipt: Receipt, quarter: Quarter }

// Receipts that agree in these are alike.
pub fn Purchase.likeness(self) -> (Odometer, State, Gallons) {
  (@odometer, @receipt.state, @receipt.gallons)
}

// This has the repeated ones too.
pub fn purchases(trips: [CountedTrip]) -> List<Purchase> {
  var found = List<Purchase>()
  for trip in trips {
    for entry in trip.route.entries {
      receipt = entry.receipt() else continue
      quarter = quarter_of(entry.day else trip.day_at(entry.odometer))
      found.push(Purchase { trip_id: trip.id, odometer: entry.odometer, receipt, quarter })
    }
  }

  found
}

// Leaves out each one that's also on a lower-numbered trip.
pub fn without_repeats(all: [Purchase]) -> List<Purchase> {
  alike = all.group_by(it => it.likeness())
  all.filter(it => alike[it.likeness()].all(other => it.trip_id <= other.trip_id))
}
