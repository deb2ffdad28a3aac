// The open trip's name, how near it is to being finished, and what can be done with it as a whole.
import icons { Icon }
import widgets/dialog
import ../rules/sheet { Details }
import ../store
import ../wording
import ./details_dialog { DetailsDialog }
import ./entry_form
import ./findings

action finish() {
  skip if running

  trip_id = store.trip_id
  if entry_form.has_typing(trip_id) or findings.has_typing(trip_id) {
    detail =
      "A paper or an explanation that you've typed hasn't been saved, so the report won't have it."
    if not await dialog.confirm("Finish without it?", detail, accept: "Finish anyway") { return }
  }

  store.finish(trip_id)
}

pub view Heading() {
  live details = store.trip.sheet.details

  <header class="row trip-heading">
    <hgroup>
      <h1>{wording.trip_name(store.route)}</h1>
      <p>
        "{wording.trip_number(store.trip_id)} · {store.miles.with_noun("mile", "miles")} · "
        "{@details.driver} · Unit {@details.unit}"
      </p>
    </hgroup>
    <div class="row" tabindex="-1">
      if store.trip.is_finished() {
        <button on.click={store.reopen()}><Icon name={icons.lock_open}/>"Reopen"</button>
      } else {
        <Readiness/>
        <DetailsButton/>
        <button
          class="primary"
          aria-describedby="readiness"
          disabled={not store.trip.sheet.is_ready()}
          on.click={finish()}
        >
          <Icon name={icons.flag}/>"Finish trip"
        </button>
      }
    </div>
  </header>
}

view Readiness() {
  live to_fix = store.blocking.size
  live to_answer = store.open_questions.size

  <span id="readiness" class="row" role="status">
    if store.route.entries.is_empty() {
      <span class="badge">"Waiting for papers"</span>
    } else if @to_fix > 0 {
      <span class="badge danger">"{@to_fix} to fix"</span>
    }
    if @to_answer > 0 { <span class="badge warning">"{@to_answer} to answer"</span> }
    if @to_fix + @to_answer == 0 { <span class="badge success">"Ready to finish"</span> }
  </span>
}

view DetailsButton() {
  var editing: Details? = none

  <button on.click={@editing = store.trip.sheet.details}>
    <Icon name={icons.settings_2}/>"Driver and truck"
  </button>
  if @editing is some(seen) {
    <DetailsDialog
      title="Who's driving what"
      accept="Save"
      initial={seen}
      on.save={if store.apply(:set_details(seen, value)) { @editing = none }}
      on.close={@editing = none}
    />
  }
}
