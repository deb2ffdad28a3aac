// The saved logbook, the trip that's open, and all that's worked out from it.
import storage
import ./rules/logbook { Logbook, sample_id }
import ./rules/mileage
import ./rules/states { State }
import ./rules/tank

const state_colors = 8

// This area outlasts a browser that's killed, as a phone's often is.
live saved = storage.slot("logbook", Logbook(), area: :unsent)

pub live trip_id = sample_id
pub live trip = @saved.value.trips.get(@trip_id) else panic("the open trip is in the logbook")
pub live route = @trip.sheet.route()
pub live distance = mileage.distance(@route)
pub live totals = mileage.by_state(@route)
pub live truck = @trip.sheet.details.truck
pub live estimates = tank.estimate(@route, @truck)

// States are colored in the order that they're reached, so that those side by side differ. A state
// that has no miles gets color 0, which is gray.
pub fn color_of(state: State) -> Int {
  driven = @totals.filter((_, totals) => totals.miles > 0).keys()
  driven.find(state).map(at => at % state_colors + 1) else 0
}
