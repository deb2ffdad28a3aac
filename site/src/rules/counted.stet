// A trip that counts toward its unit's quarters, with the date and the state of each reading.
import time
import ./entry { Entry, Odometer }
import ./quarter { Quarter, quarter_of }
import ./route { Route }
import ./sheet { Details }
import ./states { State }
import ./trip { Trip }

pub type CountedTrip {
  pub readonly id: Int,
  pub readonly details: Details,
  pub readonly route: Route,
  pub readonly from: Odometer,
  pub readonly to: Odometer,
  pub readonly begins_in: State,
  pub readonly ends_in: State,
  // Each dated paper, by its reading and then its date.
  dates: List<(Odometer, time.Date)>,
}

// This is none for a trip that doesn't count.
pub fn CountedTrip.of(id: Int, trip: Trip) -> CountedTrip? {
  if not trip.is_finished() { return none }

  route = trip.sheet.route()
  dates = route.entries.filter_map(entry => entry.day.map(day => (entry.odometer, day))).sorted()
  if dates.is_empty() { return none }

  [first, .., last] = route.waypoints() else panic("a finished trip has a stop at each end")
  CountedTrip {
    id,
    details: trip.sheet.details,
    route,
    from: first.odometer,
    to: last.odometer,
    begins_in: first.state_before(),
    ends_in: last.state_after(),
    dates,
  }
}

// A mile is named by the reading at which it starts.
pub fn CountedTrip.covers(self, mile: Int) -> Bool { @from <= mile < @to }

pub fn CountedTrip.state_at(self, mile: Int) -> State {
  seen = @route.entries.last_where(entry => entry.is_waypoint() and entry.odometer <= mile)
  seen?.state_after() else @begins_in
}

pub fn CountedTrip.day_at(self, reading: Int) -> time.Date {
  (@dates.last_where(dated => dated.0 <= reading) else @dates[0]).1
}

pub fn CountedTrip.quarter_at(self, reading: Int) -> Quarter { quarter_of(@day_at(reading)) }

// Whether any reading from one to the other, both included, falls in this quarter.
pub fn CountedTrip.gives(self, quarter: Quarter, from: Int, to: Int) -> Bool {
  @quarter_at(from) == quarter
    or @dates.any(dated => from < dated.0 <= to and @quarter_at(dated.0) == quarter)
}
