// A leased truck's trip report, which turns odometer readings into miles for each state.
import router
import widgets/dialog
import widgets/tabs
import widgets/toasts
import widgets/tooltips
import ./rules/logbook { Logbook, sample_id }
import ./store
import ./views/cab { Cab }
import ./views/entry_form { EntryForm }
import ./views/findings
import ./views/heading { Heading }
import ./views/masthead { Masthead }
import ./views/notices { LapseNotice, Notices }
import ./views/quarters { Quarters }
import ./views/road_chart { RoadChart }
import ./views/route_map { RouteMap }
import ./views/timeline { Timeline }
import ./views/trip_report { TripReport }

table Screen | label: Str {
  worksheet  | "Worksheet"
  report     | "Report"
}

// These are the three ways to discard a whole trip, and none can be undone.
claim before Logbook.delete_trip { dialog.confirm returned true }
claim before Logbook.reset_sample { dialog.confirm returned true }
claim before store.discard_unread { dialog.confirm returned true }
claim before Logbook.discard_unread { dialog.confirm returned true }

task warn_before_leaving {
  run while store.has_save_failed
    or store.trips.any((id, _) => entry_form.has_typing(id) or findings.has_typing(id))

  await router.ask_before_leaving("Leave without saving?")
}

view Page() {
  <div class="app">
    <Masthead/>
    if store.is_showing_quarters { <Quarters/> } else { <OpenTrip key={store.trip_id}/> }
    <dialog.ConfirmDialog/>
    <toasts.ToastList/>
    <tooltips.Tooltips/>
  </div>
}

view OpenTrip() {
  <main>
    <Notices/>
    <LapseNotice/>
    <Heading/>
    if store.trip.is_finished() { <TripReport/> } else { <Unfinished/> }
  </main>
}

view Unfinished() {
  var screen = Screen.worksheet

  <tabs.Tabs
    id="screens"
    aria-label="Screens"
    items={Screen.all}
    selected={@screen}
    on.select={@screen = value}
  >
    view label(choice) { {choice.label} }
  </tabs.Tabs>
  <tabs.Panel id="screens">
    match @screen {
      :worksheet => <Worksheet/>
      :report => <TripReport/>
    }
  </tabs.Panel>
}

view Worksheet() {
  if store.trip_id == sample_id { <Cab/> }
  <div class="workspace">
    <div class="form-column stack"><EntryForm/></div>
    <RoadChart/>
    <Timeline/>
    <RouteMap/>
  </div>
}
