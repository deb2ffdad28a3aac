// The form for adding a paper, or correcting one.
import widgets/toasts
import ../rules/draft { Draft, Kind }
import ../rules/entry { Entry }
import ../store
import ./form_fields { Field, NumberField, StateField }

var typed = Draft {}
var correcting: Entry? = none
var was_submitted = false
var hint = ""

// A paper that was half typed when another was put in the form. It comes back afterward.
var set_aside: Draft? = none

live problems = if @was_submitted { @typed.problems() } else { Map() }
pub live has_unsaved_paper = not @typed.is_blank() or @set_aside?.is_blank() == false

// An id or a suggestion means nothing on another trip.
task follow_trip {
  restart on store.trip_id

  if @set_aside is not none { move_on() }
}

// Puts a new paper in the form, for the driver to check and complete.
pub fn suggest(take suggestion: Draft, odometer_hint: Str = "") {
  if @set_aside is none { @set_aside = @typed }
  (@typed, @correcting, @was_submitted) = (suggestion, none, false)
  @hint = odometer_hint
  Window.focus("odometer")
}

pub fn correct(entry: Entry) {
  suggest(Draft.from_entry(entry))
  @correcting = store.trip.sheet.entry(entry.id)
}

pub fn is_correcting(entry: Entry) -> Bool { @correcting?.id == entry.id }

pub fn move_on() {
  // The papers come in any order, so no date or state is carried over to the next.
  @typed = @set_aside.take() else Draft { kind: @typed.kind }
  (@correcting, @was_submitted, @hint) = (none, false, "")
}

fn submit() {
  @was_submitted = true
  entry = @typed.entry() else return Window.focus(@typed.problems().keys()[0].name)
  is_saved = match @correcting {
    some(seen) => store.apply(:correct(seen, Entry { ..entry, id: seen.id }))
    none => store.apply(:add(entry))
  }

  if not is_saved { return }

  message = "Saved the {@typed.kind.noun} at {entry.odometer.with_commas()}."
  if not store.has_save_failed { toasts.show(message, kind: :success, duration: 3s) }
  move_on()
  Window.focus("odometer")
}

pub view EntryForm() {
  live is_new = @correcting is none

  <form
    class="card entry-form"
    autocomplete="off"
    aria-labelledby="form-title"
    on.submit={submit()}
  >
    <hgroup>
      <h2 id="form-title">
        if @is_new { "Add a paper" } else { "Correct a paper" }
      </h2>
      <p>"Any order will do. The odometer sorts them."</p>
    </hgroup>
    <div class="segmented" role="group" aria-label="Kind of paper">
      for kind in Kind.all {
        <button type="button" aria-pressed={@typed.kind == kind} on.click={@typed.kind = kind}>
          {kind.label}
        </button>
      }
    </div>
    <Fields/>
    <footer>
      if @set_aside is not none {
        <button type="button" on.click={move_on()}>"Cancel"</button>
      }
      <button class="primary">
        if @is_new { "Add {@typed.kind.noun}" } else { "Save changes" }
      </button>
    </footer>
  </form>
}

view Fields() {
  live is_crossing = @typed.kind == :crossing

  <NumberField
    id="odometer"
    label="Odometer"
    inputmode="numeric"
    placeholder={@hint}
    text={edit @typed.odometer}
    problem={@problems.get(:odometer)}
  />
  <div class="pair">
    <StateField
      id="state"
      label={if @is_crossing { "Leaving" } else { "State" }}
      text={edit @typed.state}
      problem={@problems.get(:state)}
    />
    if @is_crossing {
      <StateField
        id="to_state"
        label="Entering"
        text={edit @typed.to_state}
        problem={@problems.get(:to_state)}
      />
    }
  </div>
  if @typed.kind == :fuel { <FuelFields/> }
  <div class="pair">
    <Field id="place" label={if @is_crossing { "Highway" } else { "Town" }}>
      <input
        id="place"
        aria-labelledby="place-label"
        placeholder="Optional"
        value={edit @typed.place}
      />
    </Field>
    <Field id="day" label="Date">
      <input id="day" aria-labelledby="day-label" type="date" value={edit @typed.day}/>
    </Field>
  </div>
}

view FuelFields() {
  <div class="pair">
    <NumberField
      id="gallons"
      label="Gallons"
      inputmode="decimal"
      text={edit @typed.gallons}
      problem={@problems.get(:gallons)}
    />
    <NumberField
      id="cost"
      label="Total paid"
      inputmode="decimal"
      placeholder="Optional"
      text={edit @typed.cost}
      problem={@problems.get(:cost)}
    />
  </div>
  <label><input type="checkbox" checked={edit @typed.is_fill_up}/>"I filled the tank"</label>
}
