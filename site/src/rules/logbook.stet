// Every trip that's kept in this browser.
import json { Json }
import ./entry { Entry }
import ./sample
import ./sheet { Details, Refusal, SavedSheet, Sheet }
import ./trip { Trip }

// The sample is always there, so there's always a trip to show.
pub const sample_id = 0

// Saved text that couldn't be read. `trip_count` is 0 if there's no telling how many it stands for.
pub data Unread { text: Text, trip_count: Size }

pub data Logbook {
  trips: Map<Int, Trip>,
  next_id: Int = 1,
  last_opened: Int = sample_id,
  unread: List<Unread> = [],
} where trips.has(sample_id) and every id, _ in trips { id < next_id }

Logbook is Json

pub fn Logbook.new() -> Logbook {
  Logbook { trips: Map.of([sample_id], id => (id, Trip(sample.sheet()))) }
}

pub fn Logbook.change_trip(edit self, id: Int, change: fn(edit Trip) fails Refusal) {
  claim differ_only_at(id, @trips, old @trips) and @unread == old @unread

  edit trip = @trips.get(id) else fail Refusal.gone
  change(edit trip)
}

// Returns the new trip's id.
pub fn Logbook.start_trip(edit self, details: Details, papers: [Entry] = []) -> Int {
  claim every id, trip in old @trips { identical(@trips.get(id), trip) }
  claim not (old @trips).has(result) and result >= old @next_id and @unread == old @unread
  claim @trips.get(result) is some(trip)
    and trip.finished_on is none
    and sheet.are_same_papers(trip.sheet.entries, papers)
    and trip.sheet.details == details

  id = @next_id
  @next_id += 1
  @trips[id] = Trip(Sheet(details, papers))
  id
}

pub fn Logbook.delete_trip(edit self, id: Int) {
  claim differ_only_at(id, @trips, old @trips) and @trips.has(id) == (id == sample_id)
  claim @unread == old @unread

  @trips.retain((other, _) => other != id or other == sample_id)
}

pub fn Logbook.reset_sample(edit self) {
  claim differ_only_at(sample_id, @trips, old @trips) and @unread == old @unread
  claim @trips.get(sample_id) is some(trip)
    and trip.finished_on is none
    and trip.sheet.saved() == SavedSheet { ..sample.sheet().saved(), next_id: trip.sheet.next_id }

  // Undo and an open correction still know papers by their ids, so none is given out again.
  claim every id, earlier in old @trips {
    @trips.get(id) is some(trip) and trip.sheet.next_id >= earlier.sheet.next_id
  }

  edit current = @trips.get(sample_id) else panic("the sample is always there")
  current = Trip(sample.sheet().following(current.sheet))
}

// Another tab may have found more damage since the driver was asked, and that stays.
pub fn Logbook.discard_unread(edit self, seen: [Unread]) {
  claim identical(self, Logbook { ..old self, unread: @unread })
  claim every unread in old @unread { @unread.has(unread) != seen.has(unread) }

  @unread.retain(unread => not seen.has(unread))
}

spec fn differ_only_at(id: Int, trips: Map<Int, Trip>, before: Map<Int, Trip>) -> Bool {
  every other: Int {
    other == id or identical(trips.get(other), before.get(other))
  }
}

// A driver tends to keep the same truck, but the gauge has to be read afresh.
pub fn Logbook.usual_details(self) -> Details {
  own_trips = @trips.filter((id, _) => id != sample_id).values()
  var details = own_trips.last()?.sheet.details else Details {}
  details.truck.gauge_at_start = :unknown
  details
}
