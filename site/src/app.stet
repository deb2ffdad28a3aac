// A leased truck's trip report, which turns odometer readings into miles for each state.
import icons { Icon }
import widgets/toasts
import widgets/tooltips
import ./store
import ./views/entry_form { EntryForm }
import ./views/timeline { Timeline }
import ./wording

view Page() {
  <div class="app">
    <header class="masthead">
      <span class="wordmark"><Icon name={icons.truck}/>"Trip Mileage Report"</span>
    </header>
    <main>
      <Heading/>
      <Workspace/>
    </main>
    <toasts.ToastList/>
    <tooltips.Tooltips/>
  </div>
}

view Workspace() {
  <div class="workspace">
    <div class="form-column stack"><EntryForm/></div>
    <Timeline/>
  </div>
}

view Heading() {
  live details = store.trip.sheet.details

  <hgroup>
    <h1>{wording.trip_name(store.route)}</h1>
    <p>"{store.distance.with_noun("mile", "miles")} · {@details.driver} · Unit {@details.unit}"</p>
  </hgroup>
}
