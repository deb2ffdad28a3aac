// Turns a route into miles and fuel for each state.
import ./entry { Entry, Gallons, Odometer, Usd }
import ./route { Route }
import ./states { State }

// A stretch of road from one waypoint to the next. It's confirmed if both ends name the same state.
// Until then, its miles go to the state where the truck was last seen.
pub data Leg { from: Odometer, to: Odometer, state: State, is_confirmed: Bool } where from <= to

pub fn Leg.miles(self) -> Int { @to - @from }

// `miles` includes those that are unconfirmed.
pub data Totals { miles: Int = 0, unconfirmed_miles: Int = 0, gallons: Gallons = 0, cost: Usd = 0 }

// The last reading minus the first.
pub fn distance(route: Route) -> Int {
  (some(first), some(last)) = (route.entries.first(), route.entries.last()) else return 0
  last.odometer - first.odometer
}

pub fn legs(route: Route) -> List<Leg> {
  claim result.sum(leg => leg.miles()) == distance(route)
  claim every leg in result { leg.miles() > 0 }

  (some(first), some(last)) = (route.entries.first(), route.entries.last()) else return []

  // Receipts may lie before the first waypoint, and nothing confirms the miles back to them.
  var state = (route.entries.first_where(entry => entry.is_waypoint()) else first).state_before()
  var found = List<Leg>(), from = first.odometer, was_seen = false
  for at, entry in route.entries {
    invariant found.sum(leg => leg.miles()) == from - first.odometer
    invariant from <= route.entries[max(0, at - 1)].odometer

    if not entry.is_waypoint() { continue }
    is_confirmed = was_seen and state == entry.state_before()
    if entry.odometer > from {
      found.push(Leg { from, to: entry.odometer, state, is_confirmed })
    }

    (from, state, was_seen) = (entry.odometer, entry.state_after(), true)
  }

  if last.odometer > from {
    found.push(Leg { from, to: last.odometer, state, is_confirmed: false })
  }

  found
}

// The legs, joined up wherever only a stop divides them.
pub fn visits(route: Route) -> List<Leg> {
  var joined = List<Leg>()
  for leg in legs(route) {
    if joined.last() is some(last)
        and (last.state, last.is_confirmed) == (leg.state, leg.is_confirmed) {
      joined[joined.size - 1].to = leg.to
    } else {
      joined.push(leg)
    }
  }

  joined
}

// The states come in the order that the truck reached them, and then any that only sold it fuel.
pub fn by_state(route: Route) -> Map<State, Totals> {
  claim result.values().sum(totals => totals.miles) == distance(route)
  claim every _, totals in result { 0 <= totals.unconfirmed_miles <= totals.miles }
  claim has_fuel_of(route.entries, result)

  var states = Map<State, Totals>()
  for leg in legs(route) {
    invariant every _, totals in states { totals.gallons == 0 }

    edit totals = states.get_or_insert(leg.state, Totals {})
    totals.miles += leg.miles()
    if not leg.is_confirmed { totals.unconfirmed_miles += leg.miles() }
  }

  for at, entry in route.entries {
    invariant has_fuel_of(route.entries[..at], states)

    receipt = entry.receipt() else continue
    edit totals = states.get_or_insert(receipt.state, Totals {})
    totals.gallons += receipt.gallons
    totals.cost += receipt.cost else 0
  }

  states
}

pub fn grand_total(states: Map<State, Totals>) -> Totals {
  rows = states.values()
  Totals {
    miles: rows.sum(row => row.miles),
    unconfirmed_miles: rows.sum(row => row.unconfirmed_miles),
    gallons: rows.sum(row => row.gallons),
    cost: rows.sum(row => row.cost),
  }
}

// Each state has just the gallons of the receipts that name it.
spec fn has_fuel_of(entries: [Entry], states: Map<State, Totals>) -> Bool {
  every state: State {
    (states.get(state)?.gallons.units else 0) == entries.sum(entry => bought_in(state, entry))
  }
}

spec fn bought_in(state: State, entry: Entry) -> Int {
  if entry.paper is :fuel(receipt) and receipt.state == state { receipt.gallons.units } else { 0 }
}

// The brief's first rule, said of the papers in whatever order they were entered.
pub proof fn miles_add_up(papers: [Entry], first: Entry, last: Entry) {
  require papers.has(first) and papers.has(last)
  require every paper in papers { first.odometer <= paper.odometer <= last.odometer }
  claim by_state(Route(papers)).values().sum(totals => totals.miles)
    == last.odometer - first.odometer
}
