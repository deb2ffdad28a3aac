// One truck's trips, gathered from the logbook.
import unicode
import ./counted { CountedTrip }
import ./ledger { Purchase, Stretch }
import ./logbook { sample_id }
import ./quarter { Quarter, is_dated_in, quarters_of }
import ./trip { Trip }

pub type Unit {
  // All of its trips, whether they count or not.
  pub readonly trips: Map<Int, Trip>,
  pub readonly counted: List<CountedTrip>,
  pub readonly stretches: List<Stretch>,
  pub readonly purchases: List<Purchase>,
}
  claim are_counted_of(@counted, @trips)
  claim ledger.are_miles_of(@stretches, @counted) and @purchases == ledger.purchases_on(@counted)

// These are just the trips that count, each of them once.
pub spec fn are_counted_of(counting: [CountedTrip], trips: Map<Int, Trip>) -> Bool {
  (every it in counting {
    trips.get(it.id) is some(trip) and counted.counts(trip) and it.is_from(it.id, trip)
  })
    and (every id, trip in trips {
      if counted.counts(trip) {
        any it in counting { it.id == id }
      }
    })
    and every later in 0..counting.size {
      every earlier in 0..later { counting[earlier].id < counting[later].id }
    }
}

pub fn Unit.new(name: Str, logged: Map<Int, Trip>) -> Unit {
  claim every id, trip in logged {
    result.trips.has(id)
      == (id != sample_id and unicode.name_key(trip.sheet.details.unit) == unicode.name_key(name))
  }

  claim every id, trip in result.trips { identical(logged.get(id), trip) }

  trips = logged.filter((id, trip) => id != sample_id and is_same(trip.sheet.details.unit, name))
  counting = those_that_count(trips)
  Unit {
    trips,
    counted: counting,
    stretches: ledger.stretches(counting),
    purchases: ledger.purchases(counting),
  }
}

fn those_that_count(trips: Map<Int, Trip>) -> List<CountedTrip> {
  claim are_counted_of(result, trips)

  var found = List<CountedTrip>()
  ids = trips.keys().sorted()
  for at, id in ids {
    invariant every it in found {
      trips.get(it.id) is some(trip) and counted.counts(trip) and it.is_from(it.id, trip)
    }

    invariant every it in found { at > 0 and it.id <= ids[at - 1] }
    invariant every done in ids[..at] {
      if counted.counts(trips[done]) {
        any it in found { it.id == done }
      }
    }

    invariant every later in 0..found.size {
      every earlier in 0..later { found[earlier].id < found[later].id }
    }

    if CountedTrip.of(id, trips[id]) is some(trip) { found.push(trip) }
  }

  found
}

pub fn is_same(name: Str, other: Str) -> Bool { unicode.name_key(name) == unicode.name_key(other) }

// Each unit is spelled as on its lowest-numbered trip.
pub fn names(logged: Map<Int, Trip>) -> List<Text> {
  var spellings = Map<Text, Text>()
  for id in logged.keys().sorted() {
    name = logged[id].sheet.details.unit
    if id != sample_id { _ = spellings.get_or_insert(unicode.name_key(name), name) }
  }

  spellings.values()
}

// Whether any of its trips, finished or not, has a mile or a paper between these readings.
pub fn Unit.reaches_into(self, from: Int, to: Int) -> Bool {
  @trips.any((_, trip) => {
    papers = trip.sheet.entries
    papers.any(paper => paper.odometer > from) and papers.any(paper => paper.odometer < to)
  })
}

// The quarters in which one of its papers is dated, with the earliest first.
pub fn Unit.quarters(self) -> List<Quarter> {
  claim every quarter: Quarter {
    result.has(quarter) == any _, trip in @trips { is_dated_in(quarter, trip.sheet.entries) }
  }

  claim every later in 0..result.size {
    every earlier in 0..later { result[earlier] < result[later] }
  }

  var found = List<Quarter>()
  for _, trip in @trips {
    invariant every quarter: Quarter {
      found.has(quarter) == any id, done in @trips {
        not _rest.has(id) and is_dated_in(quarter, done.sheet.entries)
      }
    }

    found += quarters_of(trip.sheet.entries)
  }

  found.sort()
  found.dedup()
  found
}
