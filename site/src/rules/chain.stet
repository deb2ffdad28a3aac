// Chains stops and crossings, so that each begins in the state where the one before it ended. The
// odometer settles most of that, but several can share a reading, as at a truck stop on a state
// line, and the right order for those may depend on where the truck goes next.
import ./borders
import ./entry { Crossing, Entry }
import ./evidence { has_no_jump, is_in_order, is_sighting }
import ./states { State }

part proofs/chain

// Reorders only those that share a reading. Where two choices are as good, the earlier one wins.
pub fn order(waypoints: [Entry]) -> List<Entry> {
  proved require is_in_order(waypoints) and every waypoint in waypoints { is_sighting(waypoint) }
  claim is_permutation(result, waypoints) and is_in_order(result)
  claim every other: List<Entry> {
    if is_permutation(other, waypoints) and is_in_order(other) and has_no_jump(other) {
      has_no_jump(result)
    }
  } by {
    order_with_no_jump_can_be_driven(other, waypoints)
  }

  var ordered = List<Entry>()
  while ordered.size < waypoints.size {
    invariant ordered.is_empty() or is_whole_if_possible(ordered, waypoints)

    ordered += drive_furthest(waypoints[ordered.size..], ordered.last()?.state_after())
  }

  if lacks_one_crossing_at_most(ordered) { return ordered }
  order_with_one_jump(waypoints) else ordered
}

fn lacks_one_crossing_at_most(ordered: [Entry]) -> Bool {
  claim if is_chain(ordered) { result }

  var has_jump = false
  for at in 1..ordered.size {
    (from, to) = (ordered[at - 1].state_after(), ordered[at].state_before())
    if from == to { continue }
    if has_jump or not borders.touch(from, to) { return false }
    has_jump = true
  }

  true
}

// Drives until it's stuck, and then tries each crossing that might be missing at that reading. No
// earlier reading needs trying: if a crossing there would do, the readings since then can be driven
// on either side of it, so it can as well come after them.
fn order_with_one_jump(waypoints: [Entry]) -> List<Entry>? {
  proved require is_in_order(waypoints)
  claim if result is some(ordered) { is_permutation(ordered, waypoints) and is_in_order(ordered) }

  for start in Set.of(waypoints[..count_ties(waypoints)].map(entry => entry.state_before())) {
    driven = drive(waypoints, start)
    (rest, here) = (waypoints[driven.size..], end_of(driven, start))
    stuck_at = rest.first()?.odometer else return driven
    for crossing in might_be_missing(rest[..count_ties(rest)], here) {
      missing = Entry { odometer: stuck_at, paper: :crossing(crossing) }
      var onward = drive([missing] + rest, here)
      if onward.size == 1 + rest.size and onward.find(missing) is some(at) {
        _ = onward.remove(at)
        return driven + onward
      }
    }
  }

  none
}

// A missing crossing leads out of a state that the truck comes into more often than it leaves. The
// only other such state can be the one in which it drives on from this reading.
fn might_be_missing(tied: [Entry], truck_in: State) -> List<Crossing> {
  stranded_in = State.all.filter(state => {
    Int(state == truck_in) + tied.count(entry => entry.state_after() == state)
      > tied.count(entry => entry.state_before() == state)
  })

  if stranded_in.size > 2 { return [] }
  stranded_in.flat_map(from => borders.neighbors(from).map(to => Crossing { from, to }))
}

// At the start, or after a jump, nothing says which state the truck is in. So this tries each that
// it could be, and keeps the one that goes furthest.
fn drive_furthest(rest: [Entry], truck_in: State?) -> List<Entry> {
  proved require is_in_order(rest) and not rest.is_empty()
  claim reorders_start_of(result, rest) and not result.is_empty()
  claim is_whole_if_possible(result, rest)

  tied = rest[..count_ties(rest)]
  var longest = List<Entry>()
  starts = Set.of(tied.map(entry => entry.state_before()))
  prove every state: State {
    if can_drive(rest, state) { starts.has(state) }
  } by {
    starts_among_ties(rest, tied.size, state)
  }

  for start in starts {
    invariant reorders_start_of(longest, rest) and is_chain(longest)
    invariant every state: State {
      if can_drive(rest, state) and not _rest.has(state) { longest.size == rest.size }
    }

    driven = drive(rest, start)
    if driven.size > longest.size { longest = driven }
  }

  if longest.is_empty() { order_with_jumps(tied, truck_in) } else { longest }
}

// Goes a whole reading at a time, and stops short of the first that leaves a jump.
fn drive(rest: [Entry], start: State) -> List<Entry> {
  proved require is_in_order(rest)
  claim reorders_start_of(result, rest) and is_trail(result, start)
  claim if can_drive(rest, start) { result.size == rest.size }

  var driven = List<Entry>()
  while driven.size < rest.size {
    // What's driven has no jump, and no choice within a reading can spoil a later one.
    invariant reorders_start_of(driven, rest) and is_trail(driven, start)
    invariant if can_drive(rest, start) { can_drive(rest[driven.size..], end_of(driven, start)) }

    (ahead, here) = (rest[driven.size..], end_of(driven, start))
    var left = ahead[..count_ties(ahead)].list()
    trail = take_trail(edit left, here)
    proof drives_by_readings(ahead, count_ties(ahead), here, trail)
    if not left.is_empty() or not follows_on(trail, here) { break }
    driven += trail
  }

  driven
}

// Takes out all that can be reached from `start`, by Hierholzer's method. A crossing that strands
// the truck has to be the last, so it's put off, and the search goes on from the state before it.
fn take_trail(edit left: List<Entry>, start: State) -> List<Entry> {
  claim is_permutation(result + left, old left)
  claim if can_drive(old left, start) { left.is_empty() and is_trail(result, start) }

  var path = List<Entry>(), put_off = List<Entry>()
  loop {
    invariant is_permutation(path + put_off + left, old left) and is_trail(path, start)
    invariant leads_to_none(put_off, left)
    invariant if can_drive(old left, start) { is_chain(put_off) }
    invariant if can_drive(old left, start) and not put_off.is_empty() {
      is_balanced(left, end_of(path, start), put_off[0].state_before())
    }

    here = end_of(path, start)
    if left.find_where(entry => entry.state_before() == here) is some(at) {
      path.push(left.remove(at))
    } else {
      proof when_stranded(old left, start, path, put_off, left)
      last = path.pop() else return put_off
      put_off.insert(0, last)
    }
  }
}

// For a reading that lacks a crossing however it's ordered.
fn order_with_jumps(tied: [Entry], truck_in: State?) -> List<Entry> {
  claim is_permutation(result, tied)

  var left = tied.list(), ordered = List<Entry>()
  if truck_in is some(state) { ordered = take_trail(edit left, state) }
  while not left.is_empty() {
    invariant is_permutation(ordered + left, tied)

    start = (left.first_where(entry => not is_led_to(entry, left)) else left[0]).state_before()
    ordered += take_trail(edit left, start)
  }

  ordered
}

fn is_led_to(entry: Entry, others: [Entry]) -> Bool {
  others.any(other => other.paper is :crossing(crossing) and crossing.to == entry.state_before())
}

// How many share the first one's reading.
fn count_ties(rest: [Entry]) -> Size {
  claim if is_in_order(rest) and not rest.is_empty() { ends_ties(rest, result) }

  rest.find_where(entry => entry.odometer != rest[0].odometer) else rest.size
}

fn end_of(trail: [Entry], start: State) -> State { trail.last()?.state_after() else start }

fn follows_on(trail: [Entry], start: State) -> Bool {
  claim result == is_trail(trail, start)

  for at, entry in trail {
    if entry.state_before() != end_of(trail[..at], start) { return false }
  }

  true
}
