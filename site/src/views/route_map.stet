// A sketch map of the trip, with the running total for each state under it.
import widgets/floating
import ../map/atlas { Point, shape_of }
import ../map/labels { Label }
import ../rules/borders
import ../rules/mileage { Totals }
import ../rules/states { State }
import ../store

live visited = store.route.states()

// The moves that the papers don't account for.
live broken_moves = store.blocking.filter_map(blocker => blocker.move())
live suggested = @broken_moves.flat_map(((from, to)) => borders.next_states(from, to))

// Alaska and Hawaii are out of place on the map, so they'd only confuse a trip through Texas.
fn is_drawn(state: State) -> Bool { state is not :alaska | :hawaii or @visited.has(state) }

pub view RouteMap() {
  live total = mileage.grand_total(store.totals_in_miles)

  <section class="card route-map" aria-labelledby="map-title">
    <Sketch/>
    <div class="tally">
      <h2 id="map-title">"Miles by state"</h2>
      <dl>
        for state, totals in store.totals_in_miles if totals.distance > 0 {
          <StateMiles state={state} totals={totals}/>
        }
        <div class="sum"><dt>"Total"</dt><dd>{@total.distance.with_commas()}</dd></div>
      </dl>
    </div>
  </section>
}

view Sketch() {
  // A tooltip needs a mouse. This is the state that a finger has tapped, and the part of it.
  var tapped: (State, Text)? = none
  live labeled = State.all.filter(state => @visited.has(state) or @suggested.has(state))
  live layout = labels.lay_out(@labeled)
  live frame = @layout.frame

  fn note_tap(state: State, part: Str, event: PointerEvent) {
    if event.touch or event.pen { @tapped = (state, part) }
  }

  task forget_tap {
    run while @tapped is not none

    await Window.wait_for_press_outside("#tapped-state")
    @tapped = none
  }

  <svg
    viewBox="{@frame.left} {@frame.top} {@frame.width} {@frame.height}"
    role="img"
    aria-label="Map of the trip"
    on.pointerenter={@tapped = none}
  >
    for state in State.all if is_drawn(state) {
      <polygon
        class="state-{store.color_of(state)}"
        class.visited={@visited.has(state)}
        class.suggested={@suggested.has(state)}
        data-tip={state.label}
        on.pointerup={note_tap(state, "polygon", event)}
        points={shape_of(state).corners.map(corner => "{corner.x},{corner.y}").join(" ")}
      />
    }
    for at in 1..@visited.size { <Move from={@visited[at - 1]} to={@visited[at]}/> }
    for label in @layout.labels if label.at != label.home() {
      <Leader label={label} radius={@layout.radius}/>
    }
    for label in @layout.labels {
      <Shield
        state={label.state}
        center={label.at}
        radius={@layout.radius}
        on.pointerup={note_tap(label.state, ".shield", event)}
      />
    }
  </svg>
  if @tapped is some((state, part)) { <TappedName state={state} part={part}/> }
}

view Move(from: State, to: State) {
  live start = shape_of(from).center
  live end = shape_of(to).center

  <line
    class.broken={@broken_moves.has((from, to))}
    x1={@start.x}
    y1={@start.y}
    x2={@end.x}
    y2={@end.y}
  />
}

view Leader(label: Label, radius: Int) {
  live home = label.home()

  <g class="leader">
    <path d="M {@home.x} {@home.y} L {label.at.x} {label.at.y}"/>
    <circle cx={@home.x} cy={@home.y} r={radius / 5}/>
  </g>
}

view Shield(state: State, center: Point, radius: Int, ...g) {
  <g class="shield" class.maybe={not @visited.has(state)} data-tip={state.label} ...>
    <circle cx={center.x} cy={center.y} r={radius}/>
    <text x={center.x} y={center.y} font-size={radius * 9 / 10}>{state.code}</text>
  </g>
}

view TappedName(state: State, part: Str) {
  <floating.Panel
    id="tapped-state"
    popup_class="tapped-name"
    anchor={:element(".route-map {part}[data-tip='{state.label}']")}
    placement={floating.Placement { align: :center }}
  >
    <div role="tooltip">{state.label}</div>
  </floating.Panel>
}

view StateMiles(state: State, totals: Totals) {
  live longest =
    store.totals_in_miles.values().map(other => other.distance).max() else totals.distance

  <div>
    <dt>
      {state.label}
      if totals.unconfirmed > 0 {
        <small class="danger">" {totals.unconfirmed.with_commas()} unconfirmed"</small>
      }
    </dt>
    <dd>{totals.distance.with_commas()}</dd>
    <dd class="bar state-{store.color_of(state)}" aria-hidden="true">
      <span style.width="{(totals.distance - totals.unconfirmed) * 100 / @longest}%"></span>
      <span class="unsure" style.width="{totals.unconfirmed * 100 / @longest}%"></span>
    </dd>
  </div>
}
