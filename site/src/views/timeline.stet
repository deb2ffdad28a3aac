// The papers in the order that the truck met them.
import icons { Icon }
import widgets/toasts
import ../rules/entry { Entry }
import ../rules/tank { Estimate }
import ../store
import ../wording
import ./entry_form
import ./findings { BlockerNote, QuestionNote }

action remove(entry: Entry) {
  overlap if running

  // Another trip may be open by the time that Undo is pressed.
  trip_id = store.trip_id
  if not store.apply(:remove(entry.id)) { return }
  entry_form.stop_correcting(entry)
  if await toasts.show_with_button("Removed {wording.mention(entry)}.", "Undo") {
    store.apply_to(trip_id, :restore(entry))
  }
}

pub view Timeline() {
  <section class="card stack timeline" aria-labelledby="timeline-title" tabindex="-1">
    <header>
      <h2 id="timeline-title">"Papers, in road order"</h2>
      if not store.estimates.is_empty() { <small>"Estimated fuel on leaving"</small> }
    </header>
    if store.estimates.is_empty() {
      <p class="empty">"No papers yet. Start with whichever is on top of the pile."</p>
    } else {
      if store.blocking.has(:no_start) { <BlockerNote blocker={:no_start}/> }
      <ol>
        for here in store.estimates key here.entry.id { <RowWithNotes here={here}/> }
      </ol>
      if store.blocking.has(:no_end) { <BlockerNote blocker={:no_end}/> }
    }
  </section>
}

// A note about a missing paper stands where that paper would. One about this paper follows it.
view RowWithNotes(here: Estimate) {
  live asked = store.questions.filter(question => question.entry_id == here.entry.id)

  <li>
    for blocker in store.blocking
        if blocker is :jump(jump) and jump.next_id == here.entry.id
        key blocker {
      <BlockerNote blocker={blocker}/>
    }
    for question in @asked if question.suggests_a_receipt() key question {
      <QuestionNote question={question} entry={here.entry}/>
    }
    <Row here={here}/>
    if store.blocking.has(:impossible_crossing(here.entry)) {
      <BlockerNote blocker={:impossible_crossing(here.entry)}/>
    }
    for question in @asked if not question.suggests_a_receipt() key question {
      <QuestionNote question={question} entry={here.entry}/>
    }
  </li>
}

view Row(here: Estimate) {
  live entry = here.entry

  <div
    class="paper state-{store.color_of(@entry.state_after())}"
    class.chosen={entry_form.is_correcting(@entry)}
  >
    <span class="odometer">{@entry.odometer.with_commas()}</span>
    <span class="marker" class.hollow={not @entry.is_waypoint()}><PaperIcon entry={@entry}/></span>
    <div class="words">
      <strong>{wording.title(@entry)}</strong>
      <small>{wording.small_print(@entry)}</small>
    </div>
    <TankLevel here={here}/>
    <Buttons entry={@entry}/>
  </div>
}

view Buttons(entry: Entry) {
  <span class="buttons">
    <button
      class="ghost icon small"
      aria-label="Edit {wording.mention(entry)}"
      data-tip="Edit"
      on.click={entry_form.correct(entry)}
    >
      <Icon name={icons.pencil}/>
    </button>
    <button
      class="ghost icon small"
      aria-label="Remove {wording.mention(entry)}"
      data-tip="Remove"
      on.click={remove(entry)}
    >
      <Icon name={icons.trash_2}/>
    </button>
  </span>
}

view PaperIcon(entry: Entry) {
  match entry.paper {
    :stop(_) => <Icon name={icons.map_pin}/>
    :crossing(_) => <Icon name={icons.signpost}/>
    :fuel(_) => <Icon name={icons.fuel}/>
  }
}

view TankLevel(here: Estimate) {
  live gallons = wording.whole_gallons(here.leaving.likely)

  <span class="tank-level">
    "≈ {@gallons} gal"
    <span class="bar"><span style.width="{@gallons * 100 / store.truck.tank_size}%"></span></span>
  </span>
}
