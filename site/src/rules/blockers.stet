// Finds what's wrong with a route itself. No explanation makes up for one of these, since the miles
// by state can't be trusted until it's mended.
import ./borders
import ./entry { Entry, Odometer }
import ./evidence {
  ends_at_a_stop, has_no_jump, is_in_order, is_sighting, sightings, starts_at_a_stop,
}
import ./route { Route }
import ./states { State }

// The truck leaves one waypoint in `from`, and reaches the next in `to`, with no crossing between.
// It must have left `from` between the readings `earliest` and `latest`.
pub data Jump { from: State, to: State, earliest: Odometer, latest: Odometer, next_id: Int }

pub type Blocker = no_start | no_end | jump(Jump) | impossible_crossing(Entry)

// The two states that the truck isn't shown to have driven between.
pub fn Blocker.move(self) -> (State, State)? {
  match self {
    :no_start | :no_end => none
    :jump(jump) => (jump.from, jump.to)
    :impossible_crossing(entry) => (entry.state_before(), entry.state_after())
  }
}

pub fn find(route: Route) -> List<Blocker> {
  claim result.is_empty()
    == (starts_at_a_stop(route.entries)
      and ends_at_a_stop(route.entries)
      and is_drivable(sightings(route.entries)))

  var found = breaks(route.waypoints())
  if not has_start(route) { found.insert(0, :no_start) }
  if not has_end(route) { found.push(:no_end) }
  found
}

// The truck changes state only at a crossing, and only between states that touch.
pub spec fn is_drivable(waypoints: [Entry]) -> Bool {
  has_no_jump(waypoints) and every waypoint in waypoints {
    if waypoint.paper is :crossing(crossing) { borders.neighbors(crossing.from).has(crossing.to) }
  }
}

pub fn has_start(route: Route) -> Bool {
  claim result == starts_at_a_stop(route.entries)

  first = route.entries.first() else return false
  route.entries.any(entry => entry.is_stop() and entry.odometer == first.odometer)
}

pub fn has_end(route: Route) -> Bool {
  claim result == ends_at_a_stop(route.entries)

  (some(first), some(last)) = (route.entries.first(), route.entries.last()) else return false
  first.odometer < last.odometer
    and route.entries.any(entry => entry.is_stop() and entry.odometer == last.odometer)
}

fn breaks(waypoints: [Entry]) -> List<Blocker> {
  proved require every waypoint in waypoints { is_sighting(waypoint) }
  claim result.is_empty() == is_drivable(waypoints)

  var found = List<Blocker>()
  for at, waypoint in waypoints {
    if at > 0 and jump_between(waypoints[at - 1], waypoint) is some(jump) {
      found.push(:jump(jump))
    }

    if waypoint.paper is :crossing(crossing) and not borders.touch(crossing.from, crossing.to) {
      found.push(:impossible_crossing(waypoint))
    }
  }

  found
}

fn jump_between(previous: Entry, next: Entry) -> Jump? {
  (from, to) = (previous.state_after(), next.state_before())
  if from == to { return none }
  Jump { from, to, earliest: previous.odometer, latest: next.odometer, next_id: next.id }
}

// Receipts can't place the truck, but they do hint at where to look for the missing crossing.
pub fn Jump.narrowed(self, route: Route) -> Jump {
  claim if @earliest <= @latest { @earliest <= result.earliest <= result.latest <= @latest }

  var jump = self
  for entry in route.entries {
    receipt = entry.receipt() else continue
    if not (jump.earliest <= entry.odometer <= jump.latest) { continue }

    // Fuel that's bought at a state line may be from before the jump, or after it.
    if has_crossing_for(entry.odometer, receipt.state, route) { continue }
    if receipt.state == @from { jump.earliest = entry.odometer }
    if receipt.state == @to { jump.latest = entry.odometer }
  }

  jump
}

fn has_crossing_for(odometer: Odometer, state: State, route: Route) -> Bool {
  route.entries.any(entry => {
    entry.odometer == odometer
      and entry.paper is :crossing(crossing)
      and (crossing.from == state or crossing.to == state)
  })
}

// A driver who hands in every paper is never sent to look for another, however they're shuffled.
pub proof fn whole_drive_is_never_blocked(as_driven: List<Entry>, papers: [Entry]) {
  require is_in_order(as_driven) and is_drivable(sightings(as_driven))
  require starts_at_a_stop(as_driven) and ends_at_a_stop(as_driven)
  require is_permutation(as_driven, papers)
  claim find(Route(papers)).is_empty()

  spec entries = Route(papers).entries
  permutation_filter(as_driven, papers, entry => is_sighting(entry))
  prove has_no_jump(sightings(as_driven))
  prove has_no_jump(sightings(entries))
  prove is_permutation(as_driven, entries)
  prove every entry in sightings(entries) { sightings(as_driven).has(entry) }
  prove is_drivable(sightings(entries))
}
