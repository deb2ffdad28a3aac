// The form for adding a paper, or correcting one.
import widgets/toasts
import ../rules/entry { Entry, Kind }
import ../rules/typed_paper { TypedPaper }
import ../store
import ../wording
import ./form_fields { DateField, Field, NumberField, StateField }

// A paper that's being typed. A suggestion or a correction means nothing on another trip, so it has
// a `trip_id`. The plain form has none.
data Job {
  trip_id: Int? = none,
  correcting: Entry? = none,
  began_as: TypedPaper = TypedPaper {},
  typed: TypedPaper = TypedPaper {},
  hint: Text = "",
  was_submitted: Bool = false,
}

fn Job.has_typing(self) -> Bool { @typed != @began_as and not @typed.is_blank() }

fn Job.is_for(self, trip_id: Int) -> Bool { (@trip_id else trip_id) == trip_id }

var job = Job {}

// Each job that the form takes up gets a date field of its own, by this key.
var jobs_shown = 0

// The jobs that were interrupted. The latest comes back first, and the plain form last.
var set_aside: List<Job> = []

live problems = if @job.was_submitted { @job.typed.problems() } else { Map() }

pub fn has_typing(trip_id: Int) -> Bool {
  (@set_aside + [@job]).any(it => it.is_for(trip_id) and it.has_typing())
}

task follow_trip {
  restart on store.trip_id

  interrupt()
  resume()
}

fn show(take next: Job) {
  @job = next
  @jobs_shown += 1
}

fn interrupt() {
  if @job.trip_id is none {
    @set_aside.insert(0, @job)
  } else if @job.has_typing() {
    @set_aside.push(@job)
  }
}

fn resume() {
  at = @set_aside.find_last_where(it => it.is_for(store.trip_id))
  show(@set_aside.remove(at else panic("the plain form is for every trip")))
}

// Puts a new paper in the form, for the driver to check and complete.
pub fn suggest(suggestion: TypedPaper, odometer_hint: Str = "") {
  begin(Job { began_as: suggestion, hint: odometer_hint })
}

pub fn correct(entry: Entry) {
  begin(Job {
    began_as: TypedPaper.from_entry(entry),
    correcting: store.trip.sheet.entry(entry.id),
  })
}

// If the same job was begun before, the driver goes on with that one.
fn begin(request: Job) {
  fresh = Job { ..request, trip_id: store.trip_id, typed: request.began_as }
  interrupt()
  begun =
    @set_aside.find_where(it => Job { ..it, typed: it.began_as, was_submitted: false } == fresh)
  show(if begun is some(at) { @set_aside.remove(at) } else { fresh })
  Window.focus("odometer")
}

pub fn is_correcting(entry: Entry) -> Bool { @job.correcting?.id == entry.id }

pub fn stop_correcting(entry: Entry) {
  @set_aside.retain(it => it.trip_id != store.trip_id or it.correcting?.id != entry.id)
  if is_correcting(entry) { resume() }
}

fn submit() {
  @job.was_submitted = true
  entry = @job.typed.entry() else return Window.focus(@problems.keys()[0].name)
  is_saved = match @job.correcting {
    some(seen) => store.apply(:correct(seen, Entry { ..entry, id: seen.id }))
    none => store.apply(:add(entry))
  }

  if not is_saved { return }

  message = "Saved {wording.mention(entry)}."
  if not store.has_save_failed { toasts.show(message, kind: :success, duration: 3s) }

  // The papers come in any order, so no date or state is carried over to the next.
  if @job.trip_id is none {
    show(Job { typed: TypedPaper { kind: @job.typed.kind } })
  } else {
    resume()
  }

  Window.focus("odometer")
}

pub view EntryForm() {
  live is_new = @job.correcting is none

  <form
    class="card entry-form"
    autocomplete="off"
    aria-labelledby="form-title"
    on.submit={submit()}
  >
    <hgroup>
      <h2 id="form-title">
        if @is_new { "Add a paper" } else { "Correct a paper" }
      </h2>
      <p>"Any order will do. The odometer sorts them."</p>
    </hgroup>
    <div class="segmented" role="group" aria-label="Kind of paper">
      for kind in Kind.all {
        <button
          type="button"
          aria-pressed={@job.typed.kind == kind}
          on.click={@job.typed.kind = kind}
        >
          {kind.label}
        </button>
      }
    </div>
    <Fields/>
    <footer>
      if @job.trip_id is not none {
        <button type="button" on.click={resume()}>"Cancel"</button>
      }
      <button class="primary">
        if @is_new { "Add {@job.typed.kind.noun}" } else { "Save changes" }
      </button>
    </footer>
  </form>
}

view Fields() {
  live is_crossing = @job.typed.kind == :crossing

  <NumberField
    id="odometer"
    label="Odometer"
    inputmode="numeric"
    placeholder={@job.hint}
    text={edit @job.typed.odometer}
    problem={@problems.get(:odometer)}
  />
  <div class="pair">
    <StateField
      id="state"
      label={if @is_crossing { "Leaving" } else { "State" }}
      text={edit @job.typed.state}
      problem={@problems.get(:state)}
    />
    if @is_crossing {
      <StateField
        id="to_state"
        label="Entering"
        text={edit @job.typed.to_state}
        problem={@problems.get(:to_state)}
      />
    }
  </div>
  if @job.typed.kind == :fuel { <FuelFields/> }
  <div class="pair">
    <Field id="place" label={if @is_crossing { "Highway" } else { "Town" }}>
      <input
        id="place"
        aria-labelledby="place-label"
        placeholder="Optional"
        value={edit @job.typed.place}
      />
    </Field>
    <DateField
      key={@jobs_shown}
      id="day"
      label="Date"
      text={edit @job.typed.day}
      is_half_typed={edit @job.typed.is_day_half_typed}
      problem={@problems.get(:day)}
    />
  </div>
}

view FuelFields() {
  <div class="pair">
    <NumberField
      id="gallons"
      label="Gallons"
      inputmode="decimal"
      text={edit @job.typed.gallons}
      problem={@problems.get(:gallons)}
    />
    <NumberField
      id="cost"
      label="Total paid"
      inputmode="decimal"
      placeholder="Optional"
      text={edit @job.typed.cost}
      problem={@problems.get(:cost)}
    />
  </div>
  <label>
    <input type="checkbox" checked={edit @job.typed.is_fill_up}/>"I filled the tank"
  </label>
}
