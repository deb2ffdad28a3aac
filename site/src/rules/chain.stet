// Chains stops and crossings, so that each begins in the state where the one before it ended. The
// odometer settles most of that, but several can share a reading, as at a truck stop on a state
// line, and the right order for those may depend on where the truck goes next.
import ./entry { Entry }
import ./states { State }

// Reorders only those that share a reading. Where two choices are as good, the earlier one wins.
pub fn order(waypoints: [Entry]) -> List<Entry> {
  var ordered = List<Entry>()
  while ordered.size < waypoints.size {
    ordered += next_stretch(waypoints[ordered.size..], ordered.last()?.state_after())
  }

  ordered
}

// At the start, or after a gap, nothing says which state the truck is in. So this tries each that
// it could be, and keeps the one that goes furthest.
fn next_stretch(rest: [Entry], truck_in: State?) -> List<Entry> {
  tied = rest[..count_ties(rest)]
  var longest = List<Entry>()
  for start in Set.of(tied.map(entry => entry.state_before())) {
    stretch = drive(rest, start)
    if stretch.size > longest.size { longest = stretch }
  }

  if longest.is_empty() { order_with_gaps(tied, truck_in) } else { longest }
}

// Goes a whole reading at a time, and stops short of the first that leaves a gap.
fn drive(rest: [Entry], start: State) -> List<Entry> {
  var driven = List<Entry>()
  while driven.size < rest.size {
    (ahead, here) = (rest[driven.size..], end_of(driven, start))
    var left = ahead[..count_ties(ahead)].list()
    trail = take_trail(edit left, here)
    if not left.is_empty() or not follows_on(trail, here) { break }
    driven += trail
  }

  driven
}

// Takes out all that can be reached from `start`, by Hierholzer's method. A crossing that strands
// the truck has to be the last, so it's put off, and the search goes on from the state before it.
fn take_trail(edit left: List<Entry>, start: State) -> List<Entry> {
  var path = List<Entry>(), put_off = List<Entry>()
  loop {
    here = end_of(path, start)
    if left.find_where(entry => entry.state_before() == here) is some(at) {
      path.push(left.remove(at))
    } else {
      last = path.pop() else return put_off
      put_off.insert(0, last)
    }
  }
}

// For a reading that lacks a crossing however it's ordered.
fn order_with_gaps(tied: [Entry], truck_in: State?) -> List<Entry> {
  var left = tied.list(), ordered = List<Entry>()
  if truck_in is some(state) { ordered = take_trail(edit left, state) }
  while not left.is_empty() {
    start = (left.first_where(entry => not is_led_to(entry, left)) else left[0]).state_before()
    ordered += take_trail(edit left, start)
  }

  ordered
}

fn is_led_to(entry: Entry, others: [Entry]) -> Bool {
  others.any(other => other.paper is :crossing(crossing) and crossing.to == entry.state_before())
}

// How many share the first one's reading.
fn count_ties(rest: [Entry]) -> Size {
  rest.find_where(entry => entry.odometer != rest[0].odometer) else rest.size
}

fn end_of(trail: [Entry], start: State) -> State { trail.last()?.state_after() else start }

fn follows_on(trail: [Entry], start: State) -> Bool {
  for at, entry in trail {
    if entry.state_before() != end_of(trail[..at], start) { return false }
  }

  true
}
