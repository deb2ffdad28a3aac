// The trip drawn to scale from its first reading to its last: the fuel in the tank, and under it
// the road through each state.
import icons { Icon }
import ../advice
import ../rules/entry { Gallons }
import ../rules/mileage { Leg }
import ../rules/tank { Level }
import ../store
import ../wording

live first_reading = store.route.entries.first()?.odometer else 0

// Positions are percentages of the chart's width and height.
fn across(odometer: Int) -> F64 { F64(odometer - @first_reading) * 100.0 / F64(store.miles) }

fn down(gallons: Gallons) -> F64 {
  100.0 - F64(gallons.units) * 100.0 / F64(store.truck.capacity().units)
}

// The corners of a line that follows one figure of the estimate, and steps up at each receipt.
fn corners(figure: fn(Level) -> Gallons) -> List<Text> {
  var points = List<Text>()
  for here in store.estimates {
    x = across(here.entry.odometer).to_fixed(1)
    points.push("{x},{down(figure(here.arriving)).to_fixed(1)}")
    if not here.entry.is_waypoint() { points.push("{x},{down(figure(here.leaving)).to_fixed(1)}") }
  }

  points
}

pub view RoadChart() {
  <section class="card road-chart" aria-labelledby="chart-title">
    <header>
      <h2 id="chart-title">"The tank and the road"</h2>
      <small><span class="key-line"></span>"At {store.truck.mpg} mpg"</small>
      <small><span class="key-band"></span>"Possible range"</small>
    </header>
    if store.miles == 0 {
      <p class="empty">"Two different readings will draw the trip here."</p>
    } else {
      <div class="chart">
        <div class="scale" aria-hidden="true"><span>"F"</span><span>"½"</span><span>"E"</span></div>
        <Tank/>
        <div class="road">
          for visit in mileage.visits(store.route) key visit.from { <Visit visit={visit}/> }
        </div>
        <div class="ends">
          <span>{@first_reading.with_commas()}</span>
          <span>{(@first_reading + store.miles).with_commas()}</span>
        </div>
      </div>
    }
  </section>
}

view Tank() {
  live band = corners(level => level.most) + corners(level => level.least).reversed()

  <div class="tank">
    // The picture's edge cuts off any level that's below empty.
    <svg
      viewBox="0 0 100 100"
      preserveAspectRatio="none"
      role="img"
      aria-label="Estimated fuel along the trip"
    >
      <polygon points={@band.join(" ")}/>
      <polyline points={corners(level => level.likely).join(" ")}/>
    </svg>
    for here in store.estimates if not here.entry.is_waypoint() key here.entry.id {
      <span
        class="pump"
        class.questioned={store.questions.any(question => question.entry_id == here.entry.id)}
        style.left="{across(here.entry.odometer)}%"
        style.top="{down(here.leaving.likely)}%"
        data-tip={wording.title(here.entry)}
      >
        <Icon name={icons.fuel}/>
      </span>
    }
  </div>
}

view Visit(visit: Leg) {
  live name = if visit.is_confirmed { visit.state.label } else { "Unconfirmed" }

  <div
    class="visit state-{store.color_of(visit.state)}"
    class.unconfirmed={not visit.is_confirmed}
    style.width="{across(visit.to) - across(visit.from)}%"
    tabindex="0"
    role="img"
    aria-label={@name}
    data-tip="{@name}: {visit.miles().with_noun("mile", "miles")}, {advice.between(visit.from, visit.to)}"
  >
    <span>
      if visit.is_confirmed { {visit.state.code} } else { "?" }
    </span>
  </div>
}
