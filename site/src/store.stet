// The saved logbook, the reports' measure, the open trip, and all that's worked out from it.
import locale
import storage
import widgets/toasts
import ./rules/blockers { Blocker }
import ./rules/entry { Entry }
import ./rules/logbook { Logbook, Unread, sample_id }
import ./rules/measure { Measure }
import ./rules/mileage
import ./rules/salvage
import ./rules/sheet { Change, Details, Refusal }
import ./rules/states { State }
import ./rules/tank
import ./rules/trip { Trip }

const state_colors = 8

// This area outlasts a browser that's killed, as a phone's often is.
live saved = storage.slot(
  "logbook",
  Logbook(),
  from_text: text => some(salvage.read(text)),
  area: :unsent,
  shows_notice: false,
)

// Earlier releases moved the whole logbook to this key if any of it was damaged.
const moved_key = "logbook.unread"
live moved = storage.slot(moved_key, "", from_text: text => some(Text(text)), area: :unsent)

live moved_aside: List<Unread> = if @moved.found is some(text) {
  [Unread { text, trip_count: 0 }]
} else {
  []
}

// This has a key of its own, so that choosing never writes to the logbook.
live saved_measure = storage.slot("measure", Measure.miles)
pub live measure = @saved_measure.value

pub live has_save_failed = @saved.has_failed
pub live unread = @saved.value.unread + @moved_aside

// Each tab has its own open trip, which another tab may delete.
var opened_id = @saved.value.last_opened

// The Quarters screen takes the open trip's place.
pub var is_showing_quarters = false

pub live trips = @saved.value.trips
pub live usual_details = @saved.value.usual_details()
pub live trip_id = if @trips.has(@opened_id) { @opened_id } else { sample_id }
pub live trip = @trips.get(@trip_id) else panic("the open trip is in the logbook")
pub live route = @trip.sheet.route()

// These stay in miles. A report works out its own figures, in the chosen measure.
pub live miles = mileage.distance(@route, :miles)
pub live totals_in_miles = mileage.by_state(@route, :miles)

pub live truck = @trip.sheet.details.truck
pub live estimates = tank.estimate(@route, @truck)
pub live blocking: List<Blocker> = blockers.find(@route)
pub live questions = @trip.sheet.questions()
pub live open_questions = @trip.sheet.open_questions()

pub fn choose_measure(chosen: Measure) { @saved_measure.set(chosen) }

pub fn show_quarters() { @is_showing_quarters = true }

pub fn open_trip(id: Int) {
  @opened_id = id
  if @is_showing_quarters { Window.scroll("html", 0, 0) }
  @is_showing_quarters = false
  @saved.change(book => book.last_opened = id)
}

pub fn start_trip(details: Details, papers: [Entry] = []) {
  free_id = salvage.first_free_id(@moved.value)
  open_trip(@saved.change(book => {
    book.next_id = max(book.next_id, free_id)
    book.start_trip(details, papers)
  }))
}

pub fn delete_trip(id: Int) { @saved.change(book => book.delete_trip(id)) }

pub fn reset_sample() { @saved.change(book => book.reset_sample()) }

pub fn discard_unread(seen: [Unread]) {
  if @moved_aside.any(it => seen.has(it)) { _ = Storage.set(:unsent, moved_key, none) }
  @saved.change(book => book.discard_unread(seen))
}

// Changes the open trip. If that's refused, it tells the driver why and returns false.
pub fn apply(change: Change) -> ignorable Bool { apply_to(@trip_id, change) }

pub fn apply_to(id: Int, change: Change) -> ignorable Bool {
  change_trip(id, trip => trip.apply(change))
}

pub fn finish(id: Int) {
  today = locale.local_date(Clock.now()) else panic("the device's clock gives a date")
  change_trip(id, trip => trip.finish(today))
}

pub fn reopen() { change_trip(@trip_id, trip => trip.reopen()) }

fn change_trip(id: Int, change: pure fn(edit Trip) fails Refusal) -> ignorable Bool {
  @saved.change(book => book.change_trip(id, change)) catch refusal {
    toasts.show(reason_for(refusal), kind: :error)
    return false
  }

  true
}

table reason_for(refusal: Refusal) -> Str {
  :duplicate => "That paper is already on this trip."
  :gone      => "That has been removed, perhaps in another tab."
  :changed   => "That has changed since you opened it. Cancel, and open it again."
  :finished  => "That trip is finished. Reopen it to make changes."
  :not_ready => "This trip still has something to fix."
}

// States are colored in the order that they're reached, so that those side by side differ. A state
// that has no miles gets color 0, which is gray.
pub fn color_of(state: State) -> Int {
  driven = @totals_in_miles.filter((_, totals) => totals.distance > 0).keys()
  driven.find(state).map(at => at % state_colors + 1) else 0
}
