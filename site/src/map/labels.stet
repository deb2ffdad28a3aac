// Finds room on the map for each state's label.
import ../rules/states { State }
import ./atlas { Frame, Point, shape_of }

// A label is a disc. If it isn't at its state's center, a leader joins the two.
pub data Label { key state: State, at: Point }

pub fn Label.home(self) -> Point { shape_of(@state).center }

pub data Layout { frame: Frame, radius: Int, labels: List<Label> }

const directions = 24

// How many radii longer a leader would rather be than run under a label, or end on land.
const hidden_cost = 6
const land_cost = 4

// A label stays in its state if it can. The others stand back, and the frame grows to hold them.
pub fn lay_out(states: [State]) -> Layout {
  var frame = atlas.frame_around(states)
  radius = frame.width / 30
  var placed = List<Label>(), crowded = List<State>()
  for state in states {
    label = Label { state, at: shape_of(state).center }
    if has_room(label, placed, states, radius) { placed.push(label) } else { crowded.push(state) }
  }

  var outside = List<State>()
  for state in crowded {
    nudged = nudges(state, radius).first_where(label => has_room(label, placed, states, radius))
    if nudged is some(label) { placed.push(label) } else { outside.push(state) }
  }

  first_outside = placed.size
  for state in outside.sorted_by(state => shape_of(state).center.y) {
    placed.push(stand_back(state, outside, placed, states, radius))
  }

  untangle(edit placed, first_outside, radius)
  for label in placed { frame = frame.holding(label.at, radius * 12 / 10) }
  Layout { frame, radius, labels: placed.sorted_by(label => Int(label.state)) }
}

// It covers no other label, and no other state's center, allowing for their outlines.
fn has_room(label: Label, placed: [Label], states: [State], radius: Int) -> Bool {
  placed.all(other => distance(label.at, other.at) > radius * 21 / 10)
    and states.all(
      other => other == label.state or distance(label.at, shape_of(other).center) > radius * 13 / 10
    )
}

fn ring(state: State, length: Int) -> List<Label> {
  home = shape_of(state).center
  List.filled_by(directions, turn => {
    angle = F64(turn) * 6.2832 / F64(directions)
    (across, down) = (F64(length) * angle.cos(), F64(length) * angle.sin())
    Label { state, at: Point { x: home.x + whole(across), y: home.y + whole(down) } }
  })
}

// The nearby places inside the state. One that its label would hide has none.
fn nudges(state: State, radius: Int) -> List<Label> {
  shape = shape_of(state)
  if shape.corners.all(corner => distance(corner, shape.center) < radius * 3 / 2) { return [] }
  (ring(state, radius / 2) + ring(state, radius)).filter(label => shape.has(label.at))
}

// This keeps well clear of the crowd's centers, so that their leaders can fan out. A spot on land
// counts as farther away, since a label there could be taken for that state's.
fn stand_back(
  state: State,
  crowd: [State],
  placed: [Label],
  states: [State],
  radius: Int,
) -> Label {
  var best: (Int, Label)? = none, length = 3 * radius
  loop {
    if best is some((cost, label)) and cost <= length { return label }

    for label in ring(state, length) {
      is_clear = crowd.all(other => distance(label.at, shape_of(other).center) > radius * 29 / 10)
      if not (is_clear and has_room(label, placed, states, radius)) { continue }

      is_on_land = State.all.any(other => shape_of(other).has(label.at))
      hidden = placed.count(other => label.is_under(other, radius) or other.is_under(label, radius))
      cost = length + (hidden_cost * hidden + land_cost * Int(is_on_land)) * radius
      if best.map(it => cost < it.0) else true { best = (cost, label) }
    }

    length += radius / 2
  }
}

// Leaders that cross are longer than they need be, so two labels trade places whenever that helps.
fn untangle(edit labels: [Label], first_outside: Int, radius: Int) {
  var least = cost_of(labels, radius), has_traded = true
  while has_traded {
    has_traded = false
    for later in first_outside..labels.size {
      for earlier in first_outside..later {
        trade(edit labels, earlier, later)
        cost = cost_of(labels, radius)
        if cost < least {
          (least, has_traded) = (cost, true)
        } else {
          trade(edit labels, earlier, later)
        }
      }
    }
  }
}

fn trade(edit labels: [Label], one: Int, other: Int) {
  (labels[one].at, labels[other].at) = (labels[other].at, labels[one].at)
}

fn cost_of(labels: [Label], radius: Int) -> Int {
  labels.filter(label => label.at != label.home()).sum(label => {
    distance(label.home(), label.at)
      + hidden_cost * radius * labels.count(other => label.is_under(other, radius))
  })
}

// Whether this one's leader runs under the other label.
fn Label.is_under(self, other: Label, radius: Int) -> Bool {
  (from, to) = (@home(), @at)
  (across, down) = (to.x - from.x, to.y - from.y)
  along = (other.at.x - from.x) * across + (other.at.y - from.y) * down
  aside = (other.at.y - from.y) * across - (other.at.x - from.x) * down
  0 < along < across * across + down * down and aside.abs() < distance(from, to) * radius * 11 / 10
}

fn distance(one: Point, other: Point) -> Int {
  (across, down) = (one.x - other.x, one.y - other.y)
  whole(F64(across * across + down * down).sqrt())
}

fn whole(length: F64) -> Int {
  length.round().to_int() else panic("the map isn't that large")
}
