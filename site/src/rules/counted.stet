// A trip that counts toward its unit's quarters, with the date and the state of each reading.
import time
import ./entry { Entry, Odometer }
import ./evidence { arrives_in, last_seen_in, leaves_in, sightings }
import ./quarter { Quarter, quarter_of }
import ./route { DatedPaper, Route, are_dates_of }
import ./sheet { Details }
import ./states { State }
import ./trip { Trip }

part proofs/counted

pub type CountedTrip {
  pub readonly id: Int,
  pub readonly details: Details,
  pub readonly route: Route,
  pub readonly from: Odometer,
  pub readonly to: Odometer,
  pub readonly begins_in: State,
  pub readonly ends_in: State,
  dates: List<DatedPaper>,
}
  claim @from < @to and runs_between(@route.entries, @from, @to)
  claim @dates.size > 0 and are_dates_of(@dates, @route.entries)

spec fn runs_between(papers: [Entry], from: Int, to: Int) -> Bool {
  (every paper in papers { from <= paper.odometer <= to })
    and (any paper in papers { paper.odometer == from and evidence.is_sighting(paper) })
    and any paper in papers { paper.odometer == to }
}

// The latest date at the nearest dated reading at or below this one, or else the earliest date at
// the first dated reading.
pub spec fn is_day_of(day: time.Date, reading: Int, papers: [Entry]) -> Bool {
  any paper in papers {
    paper.day == day and every other in papers {
      if other.day is some(other_day) {
        if paper.odometer <= reading {
          other.odometer > reading or (other.odometer, other_day) <= (paper.odometer, day)
        } else {
          (paper.odometer, day) <= (other.odometer, other_day)
        }
      }
    }
  }
}

pub spec fn counts(trip: Trip) -> Bool {
  trip.finished_on is not none and any paper in trip.sheet.entries { paper.day is not none }
}

pub spec fn CountedTrip.is_from(self, id: Int, trip: Trip) -> Bool {
  @id == id and @details == trip.sheet.details and @route == Route(trip.sheet.entries)
}

// This is none for a trip that doesn't count.
pub fn CountedTrip.of(id: Int, trip: Trip) -> CountedTrip? {
  claim (result is not none) == counts(trip)
  claim if result is some(counted) { counted.is_from(id, trip) }

  if not trip.is_finished() { return none }

  route = trip.sheet.route()
  dates = route.dated_papers()
  if dates.is_empty() { return none }

  // This saves the prover a long search.
  prove any paper in route.entries { paper.day == dates[0].day }

  [first, .., last] = route.waypoints() else panic("a finished trip has a stop at each end")
  proof stops_at_each_end(route.entries)
  CountedTrip {
    id,
    details: trip.sheet.details,
    route,
    from: first.odometer,
    to: last.odometer,
    begins_in: first.state_before(),
    ends_in: last.state_after(),
    dates,
  }
}

// A mile is named by the reading at which it starts.
pub fn CountedTrip.covers(self, mile: Int) -> Bool { @from <= mile < @to }

pub fn CountedTrip.state_at(self, mile: Int) -> State {
  claim if mile >= @from { result == last_seen_in(@route.entries, mile) }

  seen = @route.entries.last_where(entry => entry.is_waypoint() and entry.odometer <= mile)
  seen?.state_after() else @begins_in
}

pub fn CountedTrip.day_at(self, reading: Int) -> time.Date {
  claim is_day_of(result, reading, @route.entries)

  (@dates.last_where(dated => dated.odometer <= reading) else @dates[0]).day
}

pub fn CountedTrip.quarter_at(self, reading: Int) -> Quarter { quarter_of(@day_at(reading)) }

// Whether any reading from one to the other, both included, falls in this quarter.
pub fn CountedTrip.gives(self, quarter: Quarter, from: Int, to: Int) -> Bool {
  claim if from <= to {
    result == any reading in from..=to { @quarter_at(reading) == quarter }
  }

  @quarter_at(from) == quarter
    or @dates.any(dated => from < dated.odometer <= to and @quarter_at(dated.odometer) == quarter)
}
