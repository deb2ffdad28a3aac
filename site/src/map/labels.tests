import ../rules/papers { east_coast }

fn expect_readable(chosen: [State]) {
  states = State.all.filter(state => chosen.has(state))
  Layout { frame, radius, labels: placed } = lay_out(states)
  expect placed.map(label => label.state) == states
  for label in placed {
    expect frame.left < label.at.x - radius and label.at.x + radius < frame.left + frame.width
    expect frame.top < label.at.y - radius and label.at.y + radius < frame.top + frame.height
    for other in placed {
      if other == label { continue }
      expect are_apart(label.at, other.at, 2 * radius) and are_apart(label.at, other.home(), radius)
    }
  }
}

fn are_apart(one: Point, other: Point, least: Int) -> Bool {
  (one.x - other.x).pow(2) + (one.y - other.y).pow(2) > least.pow(2)
}

test "every label is whole, and covers no other, nor another's dot" (chosen: List<State>) {
  set_time_limit(120s)  // A generated set can crowd in every state.
  expect_readable(chosen)
}

test "that holds up the east coast, for every state at once, and for each one alone" {
  expect_readable(east_coast)
  expect_readable(State.all)
  expect_readable(State.all.filter(state => state is not :alaska | :hawaii))
  for state in State.all { expect_readable([state]) }
}

test "up the east coast, the small states' labels stand at sea, with their leaders in sight" {
  layout = lay_out(State.all.filter(state => east_coast.has(state)))
  outside = layout.labels.filter(label => not shape_of(label.state).has(label.at))
  expect outside.map(label => label.state.code) == ["CT", "DE", "DC", "MD", "MA", "RI"]
  for label in outside {
    expect not State.all.any(state => shape_of(state).has(label.at))
    expect not layout.labels.any(other => label.is_under(other, layout.radius))
  }
}

test "labels that have room stay at their states' centers, in the same frame" {
  states: List<State> = [:illinois, :indiana, :missouri, :ohio]
  expect lay_out(states).labels.all(label => label.at == shape_of(label.state).center)
  expect lay_out(states).frame == atlas.frame_around(states)
}
