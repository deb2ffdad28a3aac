// The papers in the order that the truck met them.
import icons { Icon }
import ../rules/entry { Entry }
import ../rules/tank { Estimate }
import ../store
import ../wording

pub view Timeline() {
  <section class="card stack" aria-labelledby="timeline-title" tabindex="-1">
    <h2 id="timeline-title">"Papers, in road order"</h2>
    if store.estimates.is_empty() {
      <p class="empty">"No papers yet. Start with whichever is on top of the pile."</p>
    }
    <ol>
      for here in store.estimates key here.entry.id {
        <li><Row here={here}/></li>
      }
    </ol>
  </section>
}

view Row(here: Estimate) {
  live entry = here.entry

  <div class="paper state-{store.color_of(@entry.state_after())}">
    <span class="odometer">{@entry.odometer.with_commas()}</span>
    <span class="marker" class.hollow={not @entry.is_waypoint()}><PaperIcon entry={@entry}/></span>
    <div class="words">
      <strong>{wording.title(@entry)}</strong>
      <small>{wording.small_print(@entry)}</small>
    </div>
    <TankLevel here={here}/>
  </div>
}

view PaperIcon(entry: Entry) {
  match entry.paper {
    :stop(_) => <Icon name={icons.map_pin}/>
    :crossing(_) => <Icon name={icons.signpost}/>
    :fuel(_) => <Icon name={icons.fuel}/>
  }
}

view TankLevel(here: Estimate) {
  live gallons = wording.whole_gallons(here.leaving.likely)

  <span class="tank-level" data-tip="Estimated fuel on leaving">
    "≈ {@gallons} gal"
    <span class="bar"><span style.width="{@gallons * 100 / store.truck.tank_size}%"></span></span>
  </span>
}
