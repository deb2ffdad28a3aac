// The draft that would fill a gap between two counted trips.
import ./entry { Entry }
import ./problems { Gap }
import ./sheet { Details }
import ./unit { Unit }

pub data MissingTrip { details: Details, papers: List<Entry> }

// This is none if some trip of the unit reaches into the gap, since that may be the missing one.
pub fn for_gap(gap: Gap, unit: Unit) -> MissingTrip? {
  if unit.reaches_into(gap.from, gap.to) { return none }

  earlier = try unit.counted.first_where(trip => trip.id == gap.trip_below)
  later = try unit.counted.first_where(trip => trip.id == gap.trip_above)
  var details = earlier.details
  details.truck.gauge_at_start = :unknown
  MissingTrip {
    details,
    papers: [
      Entry { odometer: gap.from, paper: :stop(earlier.ends_in), day: earlier.day_at(gap.from) },
      Entry { odometer: gap.to, paper: :stop(later.begins_in), day: later.day_at(gap.to) },
    ],
  }
}
