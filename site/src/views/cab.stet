// The sample trip's introduction, with the papers that are still lying in its cab.
import ../rules/entry { Entry }
import ../rules/sample
import ../rules/typed_paper { TypedPaper }
import ../store
import ../wording
import ./entry_form
import ./masthead

pub view Cab() {
  live slips = sample.still_in_cab(store.trip.sheet)

  <aside class="cab" aria-label="About the sample">
    <p>
      <strong>"This is a sample trip. "</strong>
      if @slips.is_empty() {
        "The cab is empty now. Finish the trip, or "
      } else {
        "Pick up the papers that are still in the cab, and watch its problems clear. Or "
      }
      <button class="link" on.click={masthead.ask_for_new_trip()}>"start your own"</button>"."
    </p>
    <div class="slips">
      for slip in @slips key slip.odometer { <Slip entry={slip}/> }
    </div>
  </aside>
}

view Slip(entry: Entry) {
  live is_correction = store.trip.sheet.entry(entry.id) is not none

  fn pick_up() {
    if @is_correction {
      entry_form.correct(entry)
    } else {
      entry_form.suggest(TypedPaper.from_entry(entry))
    }
  }

  <button class="plain slip" on.click={pick_up()}>
    <small>
      if @is_correction { "Misread receipt" } else { {entry.kind().noun} }
    </small>
    <strong>
      if entry.paper is :crossing(crossing) {
        "{crossing.from.code} → {crossing.to.code}"
      } else {
        {wording.location(entry)}
      }
    </strong>
    <span>"ODO {entry.odometer}"</span>
  </button>
}
