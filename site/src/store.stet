// The saved logbook, the trip that's open, and all that's worked out from it.
import storage
import widgets/toasts
import ./rules/logbook { Logbook, sample_id }
import ./rules/mileage
import ./rules/sheet { Change, Refusal }
import ./rules/states { State }
import ./rules/tank

const state_colors = 8

// This area outlasts a browser that's killed, as a phone's often is.
live saved = storage.slot("logbook", Logbook(), area: :unsent)

pub live trip_id = sample_id
pub live trip = @saved.value.trips.get(@trip_id) else panic("the open trip is in the logbook")
pub live route = @trip.sheet.route()
pub live distance = mileage.distance(@route)
pub live totals = mileage.by_state(@route)
pub live truck = @trip.sheet.details.truck
pub live estimates = tank.estimate(@route, @truck)

// Changes the open trip. If that's refused, it tells the driver why and returns false.
pub fn apply(change: Change) -> ignorable Bool { apply_to(@trip_id, change) }

pub fn apply_to(id: Int, change: Change) -> ignorable Bool {
  @saved.change(book => book.change_trip(id, trip => trip.apply(change))) catch refusal {
    toasts.show(reason_for(refusal), kind: :error)
    return false
  }

  true
}

table reason_for(refusal: Refusal) -> Str {
  :duplicate => "That paper is already on this trip."
  :gone      => "That has been removed, perhaps in another tab."
  :finished  => "That trip is finished. Reopen it to make changes."
  :not_ready => "This trip still has something to fix."
}

// States are colored in the order that they're reached, so that those side by side differ. A state
// that has no miles gets color 0, which is gray.
pub fn color_of(state: State) -> Int {
  driven = @totals.filter((_, totals) => totals.miles > 0).keys()
  driven.find(state).map(at => at % state_colors + 1) else 0
}
