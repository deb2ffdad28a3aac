// One truck's trips, gathered from the logbook.
import unicode
import ./counted { CountedTrip }
import ./ledger { Purchase, Stretch }
import ./logbook { sample_id }
import ./quarter { Quarter, quarter_of }
import ./trip { Trip }

pub type Unit {
  // All of its trips, whether they count or not.
  pub readonly trips: Map<Int, Trip>,
  pub readonly counted: List<CountedTrip>,
  pub readonly stretches: List<Stretch>,
  pub readonly purchases: List<Purchase>,
}

pub fn Unit.new(name: Str, logged: Map<Int, Trip>) -> Unit {
  trips = logged.filter((id, trip) => id != sample_id and is_same(trip.sheet.details.unit, name))
  counted = trips.filter_map((id, trip) => CountedTrip.of(id, trip)).sorted_by(trip => trip.id)
  Unit {
    trips,
    counted,
    stretches: ledger.stretches(counted),
    purchases: ledger.purchases(counted),
  }
}

pub fn is_same(name: Str, other: Str) -> Bool { unicode.name_key(name) == unicode.name_key(other) }

// Each unit is spelled as on its lowest-numbered trip.
pub fn names(logged: Map<Int, Trip>) -> List<Text> {
  var spellings = Map<Text, Text>()
  for id in logged.keys().sorted() {
    name = logged[id].sheet.details.unit
    if id != sample_id { _ = spellings.get_or_insert(unicode.name_key(name), name) }
  }

  spellings.values()
}

// The quarters in which one of its papers is dated, with the earliest first.
pub fn Unit.quarters(self) -> List<Quarter> {
  var found = List<Quarter>()
  for _, trip in @trips {
    for entry in trip.sheet.entries {
      if entry.day is some(day) { found.push_unique(quarter_of(day)) }
    }
  }

  found.sorted()
}
