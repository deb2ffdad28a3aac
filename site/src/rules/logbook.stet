// Every trip that's kept in this browser.
import json { Json }
import ./sample
import ./sheet { Refusal }
import ./trip { Trip }

// The sample is always there, so there's always a trip to show.
pub const sample_id = 0

pub data Logbook { trips: Map<Int, Trip> } where trips.has(sample_id)
Logbook is Json

pub fn Logbook.new() -> Logbook {
  Logbook { trips: Map.of([sample_id], id => (id, Trip(sample.sheet()))) }
}

pub fn Logbook.change_trip(edit self, id: Int, change: fn(edit Trip) fails Refusal) {
  edit trip = @trips.get(id) else fail Refusal.gone
  change(edit trip)
}
