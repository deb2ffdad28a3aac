// A leased truck's trip report, which turns odometer readings into miles for each state.
import icons { Icon }
import widgets/dialog
import widgets/toasts
import widgets/tooltips
import ./store
import ./views/details_dialog { DetailsDialog }
import ./views/entry_form { EntryForm }
import ./views/masthead { Masthead }
import ./views/timeline { Timeline }
import ./wording

claim before store.delete_trip(_) { dialog.confirm returned true }

view Page() {
  <div class="app">
    <Masthead/>
    <main>
      <Heading key={store.trip_id}/>
      <Workspace/>
    </main>
    <dialog.ConfirmDialog/>
    <toasts.ToastList/>
    <tooltips.Tooltips/>
  </div>
}

view Workspace() {
  <div class="workspace">
    <div class="form-column stack"><EntryForm/></div>
    <Timeline/>
  </div>
}

view Heading() {
  var is_editing = false
  live details = store.trip.sheet.details

  <header class="row">
    <hgroup>
      <h1>{wording.trip_name(store.route)}</h1>
      <p>
        "{wording.trip_number(store.trip_id)} · {store.distance.with_noun("mile", "miles")} · "
        "{@details.driver} · Unit {@details.unit}"
      </p>
    </hgroup>
    <button class="end" on.click={@is_editing = true}>
      <Icon name={icons.settings_2}/>"Driver and truck"
    </button>
  </header>
  if @is_editing {
    <DetailsDialog
      title="Who's driving what"
      accept="Save"
      initial={@details}
      on.save={if store.apply(:set_details(value)) { @is_editing = false }}
      on.close={@is_editing = false}
    />
  }
}
