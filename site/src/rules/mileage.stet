// Turns a route into miles and fuel for each state.
import ./blockers
import ./entry { Entry, Gallons, Odometer, Receipt, Usd }
import ./evidence { arrives_in, is_in_order, is_sighting, last_seen_in, leaves_in, next_seen_in }
import ./measure { Measure, length }
import ./route { Route }
import ./states { State }

part proofs/mileage

// The road from one waypoint to the next. It's confirmed if both ends name the same state.
// Until then, its miles go to the state where the truck was last seen.
pub data Leg { from: Odometer, to: Odometer, state: State, is_confirmed: Bool } where from <= to

pub fn Leg.miles(self) -> Int { @to - @from }

// `distance` includes the part that is `unconfirmed`. `unpriced` counts the receipts that `cost`
// leaves out.
pub data Totals {
  distance: Int = 0,
  unconfirmed: Int = 0,
  gallons: Gallons = 0,
  cost: Usd = 0,
  unpriced: Int = 0,
}

pub fn Totals.add_receipt(edit self, receipt: Receipt) {
  @gallons += receipt.gallons
  @cost += receipt.cost else 0
  if receipt.cost is none { @unpriced += 1 }
}

// The last reading minus the first.
pub fn distance(route: Route, measure: Measure) -> Int {
  (some(first), some(last)) = (route.entries.first(), route.entries.last()) else return 0
  measure.between(first.odometer, last.odometer)
}

pub fn legs(route: Route) -> List<Leg> {
  claim every measure: Measure {
    result.sum(leg => length(measure, leg.from, leg.to)) == distance(route, measure)
  }

  claim every leg in result { leg.miles() > 0 }
  claim every leg in result { is_true_of(leg, route.entries) }
  claim cover(result, first_reading(route.entries), last_reading(route.entries))

  (some(first), some(last)) = (route.entries.first(), route.entries.last()) else return []

  // Receipts may lie before the first waypoint, and nothing confirms the miles back to them.
  var state = (route.entries.first_where(entry => entry.is_waypoint()) else first).state_before()
  var found = List<Leg>(), from = first.odometer, was_seen = false
  spec first_state = state
  spec var seen_at = -1
  for at, entry in route.entries {
    invariant every measure: Measure {
      found.sum(leg => length(measure, leg.from, leg.to)) == length(measure, first.odometer, from)
    }

    invariant cover(found, first.odometer, from)
    invariant every leg in found { is_true_of(leg, route.entries) }
    invariant is_latest(route.entries, at, seen_at) and was_seen == (seen_at >= 0)
    invariant if was_seen {
      from == route.entries[seen_at].odometer and state == route.entries[seen_at].state_after()
    } else {
      from == first.odometer and state == first_state
    }

    if not entry.is_waypoint() { continue }

    // Every mile of this leg lies between the same two sightings.
    proof between_sightings(route.entries, seen_at, at, from, entry.odometer)
    is_confirmed = was_seen and state == entry.state_before()
    if entry.odometer > from {
      found.push(Leg { from, to: entry.odometer, state, is_confirmed })
    }

    (from, state, was_seen) = (entry.odometer, entry.state_after(), true)
    spec seen_at = at
  }

  proof between_sightings(route.entries, seen_at, route.entries.size, from, last.odometer)
  if last.odometer > from {
    found.push(Leg { from, to: last.odometer, state, is_confirmed: false })
  }

  found
}

// The legs, joined up wherever only a stop divides them.
pub fn visits(route: Route) -> List<Leg> {
  var joined = List<Leg>()
  for leg in legs(route) {
    if joined.last() is some(last)
        and (last.state, last.is_confirmed) == (leg.state, leg.is_confirmed) {
      joined[joined.size - 1].to = leg.to
    } else {
      joined.push(leg)
    }
  }

  joined
}

// The states come in the order that the truck reached them, and then any that only sold it fuel.
pub fn by_state(route: Route, measure: Measure) -> Map<State, Totals> {
  claim result.values().sum(totals => totals.distance) == distance(route, measure)
  claim every _, totals in result { 0 <= totals.unconfirmed <= totals.distance }
  claim has_distances_of(route.entries, measure, result)
  claim has_fuel_of(route.entries, result) and fuel_adds_up(route.entries, result)
  claim counts_unpriced(route.entries, result)

  var states = Map<State, Totals>()
  driven = legs(route)
  for at, leg in driven {
    invariant every _, totals in states {
      totals.gallons == 0 and totals.cost == 0 and totals.unpriced == 0
    }

    invariant has_legs(driven[..at], measure, states)
    invariant states.values().sum(totals => totals.distance)
      == driven[..at].sum(it => length(measure, it.from, it.to))

    covered = measure.between(leg.from, leg.to)
    edit totals = states.get_or_insert(leg.state, Totals {})
    totals.distance += covered
    if not leg.is_confirmed { totals.unconfirmed += covered }
  }

  for at, entry in route.entries {
    invariant has_legs(driven, measure, states)
    invariant states.values().sum(totals => totals.distance) == distance(route, measure)
    invariant has_fuel_of(route.entries[..at], states)
    invariant fuel_adds_up(route.entries[..at], states)
    invariant counts_unpriced(route.entries[..at], states)

    receipt = entry.receipt() else continue
    states.get_or_insert(receipt.state, Totals {}).add_receipt(receipt)

    // This saves the prover a long search.
    prove every state: State {
      (states.get(state)?.gallons.units else 0)
          == route.entries[..at].sum(it => bought_in(state, it)) + bought_in(state, entry)
        and (states.get(state)?.cost.units else 0)
          == route.entries[..at].sum(it => paid_in(state, it)) + paid_in(state, entry)
        and (states.get(state)?.unpriced else 0)
          == route.entries[..at].count(it => is_unpriced_in(state, it))
            + Int(is_unpriced_in(state, entry))
    }
  }

  prove every state: State {
    counts_agree(driven, route.entries, last_reading(route.entries), measure, state)
  } by {
    legs_count_their_miles(driven, route.entries, last_reading(route.entries), measure, state)
  }

  states
}

pub fn grand_total(states: Map<State, Totals>) -> Totals {
  rows = states.values()
  Totals {
    distance: rows.sum(row => row.distance),
    unconfirmed: rows.sum(row => row.unconfirmed),
    gallons: rows.sum(row => row.gallons),
    cost: rows.sum(row => row.cost),
    unpriced: rows.sum(row => row.unpriced),
  }
}

// A mile goes to the state where the truck was last seen, or else to the one where it's first seen.
// If there's nothing but receipts, the first one's state stands in.
spec fn state_of(mile: Int, entries: [Entry]) -> State? {
  if last_seen_in(entries, mile) is some(state) { return state }
  if next_seen_in(entries, mile) is some(state) { return state }
  if entries.first() is some(first) and first.paper is :fuel(receipt) {
    receipt.state
  } else {
    none
  }
}

spec fn is_confirmed_mile(mile: Int, entries: [Entry]) -> Bool {
  last_seen_in(entries, mile) is some(state) and next_seen_in(entries, mile) == state
}

spec fn first_reading(entries: [Entry]) -> Int { entries.first()?.odometer else 0 }

spec fn last_reading(entries: [Entry]) -> Int { entries.last()?.odometer else 0 }

// Each state has just the miles that go to it, each of them in this measure.
spec fn has_distances_of(entries: [Entry], measure: Measure, states: Map<State, Totals>) -> Bool {
  miles = range_list(first_reading(entries), last_reading(entries))
  every state: State {
    (states.get(state)?.distance else 0)
        == miles.sum(mile => worth(measure, mile, state_of(mile, entries) == state))
      and (states.get(state)?.unconfirmed else 0) == miles.sum(
        mile => worth(
          measure,
          mile,
          state_of(mile, entries) == state and not is_confirmed_mile(mile, entries),
        )
      )
  }
}

// What a mile adds to a total, if it counts there. In miles, that's 1.
spec fn worth(measure: Measure, mile: Int, counts: Bool) -> Int {
  if counts { length(measure, mile, mile + 1) } else { 0 }
}

// Each state has just the gallons and the dollars of the receipts that name it.
spec fn has_fuel_of(entries: [Entry], states: Map<State, Totals>) -> Bool {
  every state: State {
    (states.get(state)?.gallons.units else 0) == entries.sum(entry => bought_in(state, entry))
      and (states.get(state)?.cost.units else 0) == entries.sum(entry => paid_in(state, entry))
  }
}

spec fn counts_unpriced(entries: [Entry], states: Map<State, Totals>) -> Bool {
  every state: State {
    (states.get(state)?.unpriced else 0) == entries.count(entry => is_unpriced_in(state, entry))
  }
}

spec fn fuel_adds_up(entries: [Entry], states: Map<State, Totals>) -> Bool {
  states.values().sum(totals => totals.gallons.units) == entries.sum(entry => bought(entry))
    and states.values().sum(totals => totals.cost.units) == entries.sum(entry => paid(entry))
}

spec fn bought(entry: Entry) -> Int {
  if entry.paper is :fuel(receipt) { receipt.gallons.units } else { 0 }
}

spec fn paid(entry: Entry) -> Int {
  if entry.paper is :fuel(receipt) and receipt.cost is some(cost) { cost.units } else { 0 }
}

spec fn bought_in(state: State, entry: Entry) -> Int {
  if entry.paper is :fuel(receipt) and receipt.state == state { bought(entry) } else { 0 }
}

spec fn paid_in(state: State, entry: Entry) -> Int {
  if entry.paper is :fuel(receipt) and receipt.state == state { paid(entry) } else { 0 }
}

spec fn is_unpriced_in(state: State, entry: Entry) -> Bool {
  entry.paper is :fuel(receipt) and receipt.state == state and receipt.cost is none
}

// The brief's first rule, said of the papers in whatever order they were entered.
pub proof fn miles_add_up(papers: [Entry], first: Entry, last: Entry, measure: Measure) {
  require papers.has(first) and papers.has(last)
  require every paper in papers { first.odometer <= paper.odometer <= last.odometer }
  claim by_state(Route(papers), measure).values().sum(totals => totals.distance)
    == measure.reading(last.odometer) - measure.reading(first.odometer)
}

// The report's Total row agrees with the papers themselves.
pub proof fn total_row_counts_every_paper(papers: [Entry], measure: Measure) {
  spec entries = Route(papers).entries
  spec states = by_state(Route(papers), measure)
  spec total = grand_total(states)
  claim total.distance == length(measure, first_reading(entries), last_reading(entries))
  claim total.unconfirmed == states.values().sum(totals => totals.unconfirmed)
  claim total.gallons.units == papers.sum(entry => bought(entry))
  claim total.cost.units == papers.sum(entry => paid(entry))
}

// Once nothing blocks a route, the papers on both sides of every mile agree on its state.
pub proof fn unblocked_miles_are_confirmed(route: Route, measure: Measure) {
  require blockers.find(route).is_empty()
  claim every _, totals in by_state(route, measure) { totals.unconfirmed == 0 }

  spec entries = route.entries
  spec miles = range_list(first_reading(entries), last_reading(entries))
  prove every mile in miles { is_confirmed_mile(mile, entries) } by {
    mile_is_confirmed(entries, mile)
  }
}
