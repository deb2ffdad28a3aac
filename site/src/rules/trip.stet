// A trip is a sheet that can be finished, which locks it.
import json { Json }
import time
import ./borders
import ./entry { Entry }
import ./evidence { arrives_in, has_no_jump, is_in_order, leaves_in, sightings }
import ./measure { Measure }
import ./mileage
import ./questions
import ./route { Route }
import ./sheet { Change, Refusal, SavedSheet, Sheet }

// Other files can't write these fields, so no handler can finish a trip that isn't ready.
pub type Trip {
  pub readonly sheet: Sheet,
  pub readonly finished_on: time.Date?,
  // When it had been finished, if it's a draft again because it stopped passing the checks.
  pub readonly lapsed_finish: time.Date? = none,
}
  claim @finished_on is none or @sheet.is_ready()
  claim @finished_on is none or @lapsed_finish is none

pub fn Trip.new(take sheet: Sheet) -> Trip { Trip { sheet, finished_on: none } }

pub fn Trip.is_finished(self) -> Bool { @finished_on is not none }

pub fn Trip.apply(edit self, change: Change) {
  claim if old @is_finished() { fails and identical(self, old self) }
  claim succeeds == (old @finished_on is none and sheet.is_allowed(change, old @sheet))
  claim if fails {
    identical(self, old self)
  } else {
    sheet.does_just_that(change, old @sheet, @sheet)
  }

  claim @finished_on == old @finished_on and @lapsed_finish == old @lapsed_finish

  if @is_finished() { fail Refusal.finished }
  @sheet.apply(change)
}

pub fn Trip.finish(edit self, today: time.Date) {
  claim succeeds == (not old @is_finished() and @sheet.is_ready())
  claim if succeeds { @finished_on == today } else { @finished_on == old @finished_on }
  claim identical(@sheet, old @sheet) and if fails { @lapsed_finish == old @lapsed_finish }

  if @is_finished() { fail Refusal.finished }
  if not @sheet.is_ready() { fail Refusal.not_ready }
  @finished_on = today
  @lapsed_finish = none
}

pub fn Trip.reopen(edit self) {
  claim @finished_on is none and identical(@sheet, old @sheet)
  claim @lapsed_finish == old @lapsed_finish

  @finished_on = none
}

pub data SavedTrip {
  sheet: SavedSheet,
  finished_on: time.Date? = none,
  lapsed_finish: time.Date? = none,
}

pub SavedTrip is Json

// A saved trip has to earn its finish again as it's loaded. If it can't, as when the checks have
// changed, it opens as a draft and nothing is lost.
pub Trip is StandIn {
  fn stand_in(self) -> SavedTrip {
    SavedTrip { sheet: @sheet.saved(), finished_on: @finished_on, lapsed_finish: @lapsed_finish }
  }

  fn from_stand_in(take saved: SavedTrip) -> Trip? {
    loaded = Sheet.load(saved.sheet)
    if saved.finished_on is some(day) and loaded.is_ready() {
      return Trip { sheet: loaded, finished_on: day }
    }

    Trip {
      sheet: loaded,
      finished_on: none,
      lapsed_finish: saved.finished_on else saved.lapsed_finish,
    }
  }
}

pub proof fn saving_loses_nothing(trip: Trip) { claim Trip.from_stand_in(trip.stand_in()) == trip }

// Loading never drops the day that a trip was finished: the trip is still finished if it passes the
// checks, and otherwise it says when it had been.
pub proof fn no_finish_lapses_unsaid(saved: SavedTrip) {
  require saved.finished_on is not none
  claim Trip.from_stand_in(saved) is some(trip)
    and saved.finished_on
      == if trip.sheet.is_ready() { trip.finished_on } else { trip.lapsed_finish }
}

pub proof fn no_finished_trip_has_unconfirmed_miles(trip: Trip, measure: Measure) {
  require trip.finished_on is not none
  claim every _, totals in mileage.by_state(Route(trip.sheet.entries), measure) {
    totals.unconfirmed == 0
  }

  mileage.unblocked_miles_are_confirmed(Route(trip.sheet.entries), measure)
}

// The brief's second rule: a finished trip never moves between states that don't touch, either at
// a waypoint or on the way to it.
pub proof fn no_finished_trip_jumps(trip: Trip) {
  require trip.finished_on is not none

  spec waypoints = sightings(Route(trip.sheet.entries).entries)
  claim every at in 1..waypoints.size { leaves_in(waypoints[at - 1]) == arrives_in(waypoints[at]) }
  claim every entry in trip.sheet.entries {
    if entry.paper is :crossing(crossing) { borders.neighbors(crossing.from).has(crossing.to) }
  }
}

// The same rule with no word about order: two stops in different states have a crossing between
// their readings.
pub proof fn no_finished_trip_skips_a_crossing(trip: Trip, here: Entry, there: Entry) {
  require trip.finished_on is not none
  require trip.sheet.entries.has(here) and trip.sheet.entries.has(there)
  require here.paper is :stop(state) and there.paper is :stop(other) and state != other
  require here.odometer <= there.odometer
  claim any entry in trip.sheet.entries {
    entry.paper is :crossing(_) and here.odometer <= entry.odometer <= there.odometer
  }

  spec waypoints = sightings(Route(trip.sheet.entries).entries)
  prove is_in_order(waypoints) and has_no_jump(waypoints)
  prove waypoints.has(here) and waypoints.has(there)
  if waypoints.find(here) is some(from) and waypoints.find(there) is some(to) {
    spec crossing = waypoints[find_crossing(waypoints, min(from, to), max(from, to))]
    prove waypoints.has(crossing) and Route(trip.sheet.entries).entries.has(crossing)
    permutation_has_same_items(Route(trip.sheet.entries).entries, trip.sheet.entries)

    // Naming the crossing saves the prover a long search for it.
    prove trip.sheet.entries.has(crossing) and here.odometer <= crossing.odometer <= there.odometer
  }
}

spec fn find_crossing(waypoints: [Entry], from: Int, to: Int) -> Int {
  require has_no_jump(waypoints) and 0 <= from <= to < waypoints.size
  require arrives_in(waypoints[from]) != leaves_in(waypoints[to])
  claim from <= result <= to and waypoints[result].paper is :crossing(_)

  if waypoints[to].paper is :crossing(_) { to } else { find_crossing(waypoints, from, to - 1) }
}

// A finished trip carries the driver's explanation for each receipt from the wrong state.
pub proof fn misplaced_fuel_is_explained(trip: Trip, paper: Entry) {
  require trip.finished_on is not none and trip.sheet.entries.has(paper)
  require questions.is_misplaced(paper, Route(trip.sheet.entries))
  claim any answer in trip.sheet.answers { questions.doubts_state_of(answer.question, paper) }

  questions.misplaced_fuel_is_questioned(trip.sheet.entries, trip.sheet.details.truck, paper)
}

// No fuel counts twice in a finished trip without the driver's word, however else the two receipts
// differ.
pub proof fn doubled_fuel_is_explained(trip: Trip, first: Entry, second: Entry) {
  require trip.finished_on is not none and first.id < second.id
  require trip.sheet.entries.has(first) and trip.sheet.entries.has(second)
  require first.odometer == second.odometer
  require first.paper is :fuel(one)
    and second.paper is :fuel(other)
    and (one.state, one.gallons) == (other.state, other.gallons)

  claim any answer in trip.sheet.answers {
    questions.asks_if_entered_twice(answer.question, second)
  }

  spec route = Route(trip.sheet.entries)
  questions.receipt_entered_twice_is_questioned(route, trip.sheet.details.truck, second)
}

// A wrong year on one paper takes no miles or fuel far from the rest without the driver's word.
pub proof fn far_apart_dates_are_explained(trip: Trip, one: Entry, other: Entry) {
  require trip.finished_on is not none
  require trip.sheet.entries.has(one) and trip.sheet.entries.has(other)
  require questions.are_far_apart(one, other)
  claim any answer in trip.sheet.answers {
    questions.asks_about_dates(answer.question, Route(trip.sheet.entries).entries)
  }

  spec route = Route(trip.sheet.entries)
  questions.far_apart_dates_are_questioned(route, trip.sheet.details.truck, one, other)
}
