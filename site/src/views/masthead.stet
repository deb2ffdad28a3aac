// The bar along the top, from which trips are started, opened, deleted and totaled.
import icons { Icon }
import widgets/dialog
import widgets/menus
import ../rules/logbook { sample_id }
import ../store
import ../wording
import ./details_dialog { DetailsDialog }

var is_starting_trip = false

pub fn ask_for_new_trip() { @is_starting_trip = true }

action ask_to_delete(id: Int) {
  skip if running

  detail = "Its papers and its report will be gone for good."
  if await dialog.confirm("Delete trip {id}?", detail, accept: "Delete", is_destructive: true) {
    store.delete_trip(id)
  }
}

action ask_to_reset() {
  skip if running

  detail = "Whatever you've added to it or changed will be gone for good."
  if await dialog.confirm("Reset the sample?", detail, accept: "Reset", is_destructive: true) {
    store.reset_sample()
  }
}

pub view Masthead() {
  <header class="masthead">
    <span class="wordmark"><Icon name={icons.truck}/>"Trip Mileage Report"</span>
    <TripMenu/>
    <button on.click={store.show_quarters()}><Icon name={icons.calendar_range}/>"Quarters"</button>
    <button on.click={ask_for_new_trip()}><Icon name={icons.plus}/>"New trip"</button>
  </header>
  if @is_starting_trip {
    <DetailsDialog
      title="Start a trip"
      accept="Start trip"
      initial={store.usual_details}
      on.save={
        store.start_trip(value)
        @is_starting_trip = false
      }
      on.close={@is_starting_trip = false}
    />
  }
}

view TripMenu() {
  <menus.Menu>
    view label() { "Trips" <Icon name={icons.chevron_down}/> }
    for id in store.trips.keys().reversed() {
      trip = store.trips.get(id) else continue
      is_open = id == store.trip_id and not store.is_showing_quarters
      <menus.RadioItem checked={is_open} on.click={store.open_trip(id)}>
        "{wording.trip_number(id)}: {wording.trip_name(trip.sheet.route())}"
        if trip.is_finished() { " (finished)" }
      </menus.RadioItem>
    }
    if not store.is_showing_quarters { <DiscardItem/> }
  </menus.Menu>
}

view DiscardItem() {
  <hr/>
  if store.trip_id == sample_id {
    <menus.MenuItem on.click={ask_to_reset()}>"Reset the sample…"</menus.MenuItem>
  } else {
    <menus.MenuItem on.click={ask_to_delete(store.trip_id)}>"Delete this trip…"</menus.MenuItem>
  }
}
