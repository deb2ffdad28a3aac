// A trip is a sheet that can be finished, which locks it.
import time
import ./borders
import ./entry { Entry }
import ./questions
import ./sheet { Change, Refusal, Sheet }

// Other files can't write these fields, so no handler can finish a trip that isn't ready.
pub type Trip { pub readonly sheet: Sheet, pub readonly finished_on: time.Date? }
  claim @finished_on is none or @sheet.is_ready()

pub fn Trip.new(take sheet: Sheet) -> Trip { Trip { sheet, finished_on: none } }

pub fn Trip.is_finished(self) -> Bool { @finished_on is not none }

pub fn Trip.apply(edit self, change: Change) {
  claim if old @is_finished() { fails and identical(self, old self) }

  if @is_finished() { fail Refusal.finished }
  @sheet.apply(change)
}

pub fn Trip.finish(edit self, today: time.Date) {
  claim succeeds == (not old @is_finished() and @sheet.is_ready())
  claim if succeeds { @finished_on == today }
  claim identical(@sheet, old @sheet)

  if @is_finished() { fail Refusal.finished }
  if not @sheet.is_ready() { fail Refusal.not_ready }
  @finished_on = today
}

pub fn Trip.reopen(edit self) { @finished_on = none }

pub data SavedTrip { sheet: Sheet, finished_on: time.Date? = none }

// A saved trip has to earn its finish again as it's loaded. If it can't, as when it's been edited
// by hand, it opens as a draft and nothing is lost.
pub Trip is StandIn {
  fn stand_in(self) -> SavedTrip { SavedTrip { sheet: @sheet, finished_on: @finished_on } }

  fn from_stand_in(take saved: SavedTrip) -> Trip? {
    is_finished = saved.finished_on is not none and saved.sheet.is_ready()
    Trip { sheet: saved.sheet, finished_on: if is_finished { saved.finished_on } else { none } }
  }
}

// The brief's second rule: a finished trip never moves between states that don't touch, either at
// a waypoint or on the way to it.
pub proof fn no_finished_trip_jumps(trip: Trip, at: Size) {
  require trip.is_finished() and at < trip.sheet.route().waypoints().size

  spec waypoints = trip.sheet.route().waypoints()
  spec (before, after) = (waypoints[at].state_before(), waypoints[at].state_after())
  claim before == after or borders.touch(before, after)
  claim at == 0 or waypoints[at - 1].state_after() == before
}

// A finished trip carries the driver's explanation for each receipt from the wrong state.
pub proof fn misplaced_fuel_is_explained(trip: Trip, paper: Entry) {
  require trip.is_finished() and trip.sheet.entries.has(paper)
  require questions.is_misplaced(paper, trip.sheet.route())
  claim any answer in trip.sheet.answers { questions.doubts_state_of(answer.question, paper) }

  questions.misplaced_fuel_is_questioned(trip.sheet.entries, trip.sheet.details.truck, paper)
}
