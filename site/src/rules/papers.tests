// Short ways for tests to write papers.
import time
import ./entry { Cost, Crossing, Entry, Odometer, Pumped, Receipt }
import ./states { State }

pub fn stop(odometer: Odometer, state: State) -> Entry { Entry { odometer, paper: :stop(state) } }

pub fn cross(odometer: Odometer, from: State, to: State) -> Entry {
  Entry { odometer, paper: :crossing(Crossing { from, to }) }
}

pub fn fuel(odometer: Odometer, state: State, gallons: Pumped) -> Entry {
  Entry { odometer, paper: :fuel(Receipt { state, gallons }) }
}

pub fn fill_up(odometer: Odometer, state: State, gallons: Pumped) -> Entry {
  Entry { odometer, paper: :fuel(Receipt { state, gallons, is_fill_up: true }) }
}

pub fn paid(odometer: Odometer, state: State, gallons: Pumped, cost: Cost) -> Entry {
  Entry { odometer, paper: :fuel(Receipt { state, gallons, cost }) }
}

pub fn on(month: Int, day: Int, paper: Entry, year: Int = 2026) -> Entry {
  Entry { ..paper, day: time.Date.of(year, month, day) else panic("there's such a day") }
}

// A whole trip, with 100 miles in Ohio and 150 in Indiana.
pub fn ohio_trip() -> List<Entry> {
  [stop(1000, :ohio), cross(1100, :ohio, :indiana), stop(1250, :indiana)]
}

// From Jacksonville to Boston.
pub const east_coast: List<State> = [
  :florida, :georgia, :south_carolina, :north_carolina, :virginia, :district_of_columbia, :maryland,
  :delaware, :new_jersey, :new_york, :connecticut, :rhode_island, :massachusetts,
]

// A whole trip, with 100 miles in each of these states.
pub fn trip_through(route: [State]) -> List<Entry> {
  crossings = List.filled_by(route.size - 1, at => cross(at * 100 + 100, route[at], route[at + 1]))
  crossings + [stop(0, route[0]), stop(route.size * 100, route[route.size - 1])]
}

// Gives the papers the ids 1, 2, 3 and so on.
pub fn numbered(papers: [Entry]) -> List<Entry> {
  List.filled_by(papers.size, at => Entry { ..papers[at], id: at + 1 })
}

// A generated paper. It has few readings and few states, so that ties and matches are common.
pub data Scrap { hundreds: Few, kind: Few, state: Few, other: Few }
pub type Few = Int where 0 <= it <= 3

// Each of these touches only the ones beside it.
pub const few_states: List<State> = [:illinois, :missouri, :oklahoma, :texas]

pub fn from_scraps(scraps: [Scrap]) -> List<Entry> { numbered(scraps.map(from_scrap)) }

fn from_scrap(scrap: Scrap) -> Entry {
  (odometer, state) = (scrap.hundreds * 100, few_states[scrap.state])
  match scrap.kind {
    0 => fuel(odometer, state, 25)
    1 | 2 if scrap.other != scrap.state => cross(odometer, state, few_states[scrap.other])
    else => stop(odometer, state)
  }
}

// A logbook as it was saved before a receipt that's entered twice was questioned. Trips 1 and 2 are
// finished, with 100 miles in Ohio and 150 in Indiana. Trip 2, which is Ben's, has such a receipt.
pub const saved_logbook: Str = embed "golden/logbook.json"
