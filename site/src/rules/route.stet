// Puts a heap of papers in the order that the truck met them.
import time
import ./entry { Entry }
import ./evidence { sightings }
import ./states { State }

pub type Route { pub readonly entries: List<Entry> }
  claim is_in_order(@entries)

spec fn is_in_order(entries: [Entry]) -> Bool {
  every later in 0..entries.size {
    every earlier in 0..later { entries[earlier].odometer <= entries[later].odometer }
  }
}

pub fn Route.new(papers: [Entry]) -> Route {
  claim is_permutation(result.entries, papers)

  var entries = papers.sorted_by(entry => entry.odometer)
  var truck_in: State? = none
  for at in 0..entries.size {
    entries.swap(at, at + next_among_ties(entries[at..], truck_in))
    if entries[at].is_waypoint() { truck_in = entries[at].state_after() }
  }

  Route { entries }
}

pub fn Route.waypoints(self) -> List<Entry> {
  claim identical(result, sightings(@entries))

  @entries.filter(entry => entry.is_waypoint())
}

// The states that the waypoints name, in order. One appears again if the truck comes back to it.
pub fn Route.states(self) -> List<State> {
  var states = List<State>()
  for waypoint in @waypoints() {
    for state in [waypoint.state_before(), waypoint.state_after()] {
      if states.last() != state { states.push(state) }
    }
  }

  states
}

// The earliest and the latest date on any paper.
pub fn Route.days(self) -> (time.Date, time.Date)? {
  days = @entries.filter_map(entry => entry.day)
  (try days.min(), try days.max())
}

// Several papers can share a reading, as at a truck stop on a state line. Of those that share the
// first one's, this returns the position of the one that should come next.
fn next_among_ties(rest: [Entry], truck_in: State?) -> Size {
  require not rest.is_empty()
  claim result < rest.size and rest[result].odometer == rest[0].odometer

  tied = rest[..rest.find_where(entry => entry.odometer != rest[0].odometer) else rest.size]
  var best: Size = 0
  for at in 1..tied.size {
    if rank(tied[at], tied, truck_in) < rank(tied[best], tied, truck_in) { best = at }
  }

  best
}

// The id comes last, so the order of entry only matters for papers that tell the same story.
fn rank(entry: Entry, tied: [Entry], truck_in: State?) -> (Int, Bool, Int, Int, Bool, Int, Int) {
  state = entry.state_before()
  is_ahead = tied.any(other => other.paper is :crossing(crossing) and crossing.to == state)

  // A dip into another state and back goes before the crossing that leaves for good.
  is_dip =
    tied.any(other => (other.state_before(), other.state_after()) == (entry.state_after(), state))
  (
    turn(entry, truck_in == state, is_ahead),
    not is_dip,
    Int(state),
    Int(entry.state_after()),
    entry.receipt()?.is_fill_up else false,
    entry.receipt()?.gallons.units else 0,
    entry.id,
  )
}

// The truck does its business in a state before it crosses out, and a paper waits for the crossing
// that leads to its state.
fn turn(entry: Entry, is_here: Bool, is_ahead: Bool) -> Int {
  match entry.paper {
    :fuel(_) if is_here => 0
    :stop(_) if is_here => 1
    :crossing(_) if is_here => 2
    :stop(_) if not is_ahead => 3
    :crossing(_) if not is_ahead => 4
    :stop(_) => 5
    :crossing(_) => 6
    :fuel(_) => 7
  }
}
