// Puts a heap of papers in the order that the truck met them.
import time
import ./chain
import ./entry { Entry, Odometer }
import ./evidence { has_no_jump, is_in_order, is_sighting, sightings }
import ./states { State }

pub type Route { pub readonly entries: List<Entry> }
  claim is_in_order(@entries)

pub fn Route.new(papers: [Entry]) -> Route {
  claim is_permutation(result.entries, papers)

  // If the papers have any order with no jump, the one that's chosen has none.
  claim every order: List<Entry> {
    if is_permutation(order, sightings(papers)) and is_in_order(order) and has_no_jump(order) {
      has_no_jump(sightings(result.entries))
    }
  }

  sorted = papers.sorted_by(rank)
  var entries = chain.order(sorted.filter(entry => entry.is_waypoint()))
  spec chained = entries
  proof permutation_filter(sorted, papers, entry => is_sighting(entry))
  prove identical(sorted.filter(entry => entry.is_waypoint()), sightings(sorted))
  receipts = sorted.filter(entry => not entry.is_waypoint())
  proof permutation_partition(
    sorted,
    entry => entry.is_waypoint(),
    entry => not entry.is_waypoint(),
  )
  for at, receipt in receipts {
    invariant is_in_order(entries) and identical(sightings(entries), chained)
    invariant is_permutation(entries, chained + receipts[..at])

    entries.insert(place_for(receipt, entries), receipt)
  }

  Route { entries }
}

pub fn Route.waypoints(self) -> List<Entry> {
  claim identical(result, sightings(@entries))

  @entries.filter(entry => entry.is_waypoint())
}

// The states that the waypoints name, in order. One appears again if the truck comes back to it.
pub fn Route.states(self) -> List<State> {
  var states = List<State>()
  for waypoint in @waypoints() {
    for state in [waypoint.state_before(), waypoint.state_after()] {
      if states.last() != state { states.push(state) }
    }
  }

  states
}

pub data DatedPaper { id: Int, odometer: Odometer, day: time.Date }

// These go by reading and then by date, and otherwise stay in road order.
pub fn Route.dated_papers(self) -> List<DatedPaper> {
  claim are_dates_of(result, @entries)

  @entries
    .filter_map(entry => entry.day.map(day => DatedPaper {
      id: entry.id,
      odometer: entry.odometer,
      day,
    }))
    .sorted_by(dated => (dated.odometer, dated.day))
}

pub spec fn are_dates_of(dates: [DatedPaper], papers: [Entry]) -> Bool {
  (every later in 0..dates.size {
    every earlier in 0..later {
      (dates[earlier].odometer, dates[earlier].day) <= (dates[later].odometer, dates[later].day)
    }
  })
    and (every dated in dates {
      any paper in papers {
        paper.id == dated.id and paper.odometer == dated.odometer and paper.day == dated.day
      }
    })
    and every paper in papers {
      if paper.day is some(day) {
        dates.has(DatedPaper { id: paper.id, odometer: paper.odometer, day })
      }
    }
}

// The first paper that has both this reading and this date.
pub fn Route.paper_at(self, odometer: Odometer, day: time.Date) -> Entry? {
  @entries.first_where(entry => entry.odometer == odometer and entry.day == day)
}

// The earliest and the latest date on any paper.
pub fn Route.days(self) -> (time.Date, time.Date)? {
  days = @entries.filter_map(entry => entry.day)
  (try days.min(), try days.max())
}

// The id comes last, so the order of entry only matters for papers that tell the same story.
fn rank(entry: Entry) -> (Int, Bool, Int, Int, Bool, Int, Int) {
  is_fill_up = entry.receipt()?.is_fill_up else false
  bought = entry.receipt()?.gallons.units else 0
  (
    entry.odometer,
    not entry.is_stop(),
    Int(entry.state_before()),
    Int(entry.state_after()),
    is_fill_up,
    // Of two fill-ups, the smaller can only have topped off the larger.
    if is_fill_up { -bought } else { bought },
    entry.id,
  )
}

// Among the papers that share its reading, a receipt goes as soon as the truck is in its state, or
// else last.
fn place_for(receipt: Entry, entries: [Entry]) -> Size {
  proved require is_in_order(entries)
  claim result <= entries.size
  claim every at in 0..result { entries[at].odometer <= receipt.odometer }
  claim every at in result..entries.size { entries[at].odometer >= receipt.odometer }

  state = receipt.state_before()
  first = entries.partition_point(entry => entry.odometer < receipt.odometer)
  var truck_in = entries[..first].last_where(entry => entry.is_waypoint())?.state_after()
  for at in first..entries.size {
    next = entries[at]
    goes_before = match next.paper {
      :stop(_) => truck_in == state
      :crossing(crossing) => truck_in == state or crossing.from == state
      :fuel(other) => truck_in == state and other.state != state
    }

    if goes_before or next.odometer > receipt.odometer { return at }
    if next.is_waypoint() { truck_in = next.state_after() }
  }

  entries.size
}
