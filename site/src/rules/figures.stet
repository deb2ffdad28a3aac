// Adds up one quarter of a unit.
import time
import ./counted { CountedTrip }
import ./ledger { Purchase, Stretch }
import ./measure { Measure, length, shown }
import ./mileage { Totals }
import ./problems
import ./quarter { Quarter, is_dated_in, quarter_of }
import ./states { State }
import ./unit { Unit }

part quarter_rules
part proofs/quarter_rules

pub type Economy = Decimal(2)

// What one counted trip gives to the quarter.
pub data Share { key trip_id: Int, driver: Text, distance: Int }

// The readings and the distances are in the measure that was asked for.
pub data Figures {
  // These are in the order of the states' names.
  states: Map<State, Totals>,
  total: Totals,
  // The lowest and the highest reading of its miles, if it has any.
  readings: (Int, Int)?,
  shares: List<Share>,
  // Miles per gallon come from these, whatever the measure.
  miles: Int,
}

pub fn add_up(unit: Unit, quarter: Quarter, measure: Measure) -> Figures {
  claim has_distances_of(stretches_in(quarter, unit), measure, result.states)
  claim has_fuel_of(purchases_in(quarter, unit), result.states)
  claim is_sum_of(stretches_in(quarter, unit), purchases_in(quarter, unit), measure, result.total)
  claim are_ends_of(result.readings, stretches_in(quarter, unit), measure)
  claim every share in result.shares {
    share.distance == driven_on(share.trip_id, stretches_in(quarter, unit), measure)
  }

  claim result.miles == stretches_in(quarter, unit).sum(it => it.to - it.from)

  driven = unit.stretches.filter(it => it.quarter == quarter)
  bought = ledger.without_repeats(unit.purchases).filter(it => it.quarter == quarter)
  states = by_state(driven, bought, measure)
  trips = unit.counted.filter(trip => is_dated_in(quarter, trip.route.entries))
  shares = trips.map(trip => Share {
    trip_id: trip.id,
    driver: trip.details.driver,
    distance: distance_of(trip.id, driven, measure),
  })

  Figures {
    states,
    total: mileage.grand_total(states),
    readings: readings_of(driven, measure),
    shares,
    miles: driven.sum(it => it.distance(:miles)),
  }
}

spec fn stretches_in(quarter: Quarter, unit: Unit) -> [Stretch] {
  unit.stretches.filter(it => it.quarter == quarter)
}

spec fn purchases_in(quarter: Quarter, unit: Unit) -> [Purchase] {
  unit.purchases
    .filter(it => not ledger.repeats_a_lower_trip(it, unit.purchases))
    .filter(it => it.quarter == quarter)
}

spec fn are_ends_of(readings: (Int, Int)?, driven: [Stretch], measure: Measure) -> Bool {
  (low, high) = readings else return driven.is_empty()
  driven.size > 0
    and shown(measure, driven[0].from) == low
    and shown(measure, driven[driven.size - 1].to) == high
    and every it in driven {
      low <= shown(measure, it.from) and shown(measure, it.to) <= high
    }
}

// Each state has just the distance of the stretches that name it, in this measure.
spec fn has_distances_of(driven: [Stretch], measure: Measure, states: Map<State, Totals>) -> Bool {
  states.values().sum(it => it.distance) == driven.sum(it => length(measure, it.from, it.to))
    and every state: State {
      (states.get(state)?.distance else 0)
        == driven.sum(it => if it.state == state { length(measure, it.from, it.to) } else { 0 })
    }
}

// Each state has just the gallons and the dollars of the receipts that name it.
spec fn has_fuel_of(bought: [Purchase], states: Map<State, Totals>) -> Bool {
  every state: State {
    (states.get(state)?.gallons.units else 0)
        == bought.sum(it => if it.receipt.state == state { it.receipt.gallons.units } else { 0 })
      and (states.get(state)?.cost.units else 0)
        == bought.sum(it => if it.receipt.state == state { cents(it) } else { 0 })
      and (states.get(state)?.unpriced else 0)
        == bought.count(it => it.receipt.state == state and it.receipt.cost is none)
  }
}

spec fn cents(purchase: Purchase) -> Int { purchase.receipt.cost?.units else 0 }

spec fn is_sum_of(driven: [Stretch], bought: [Purchase], measure: Measure, totals: Totals) -> Bool {
  totals.distance == driven.sum(it => length(measure, it.from, it.to))
    and totals.gallons.units == bought.sum(it => it.receipt.gallons.units)
    and totals.cost.units == bought.sum(it => cents(it))
    and totals.unpriced == bought.sum(it => Int(it.receipt.cost is none))
}

spec fn driven_on(trip_id: Int, driven: [Stretch], measure: Measure) -> Int {
  driven.sum(it => if it.trip_id == trip_id { length(measure, it.from, it.to) } else { 0 })
}

fn distance_of(trip_id: Int, driven: [Stretch], measure: Measure) -> Int {
  claim result == driven_on(trip_id, driven, measure)

  driven.sum(it => if it.trip_id == trip_id { it.distance(measure) } else { 0 })
}

fn readings_of(driven: [Stretch], measure: Measure) -> (Int, Int)? {
  (measure.reading((try driven.first()).from), measure.reading((try driven.last()).to))
}

fn by_state(driven: [Stretch], bought: [Purchase], measure: Measure) -> Map<State, Totals> {
  claim has_distances_of(driven, measure, result)
    and has_fuel_of(bought, result)
    and rows_add_up(bought, result)

  var found = Map<State, Totals>()
  named = driven.map(it => it.state) + bought.map(it => it.receipt.state)
  for state in named.sorted_by(state => state.label) {
    invariant every _, totals in found { totals == Totals {} }

    found[state] = Totals {}
  }

  for at, stretch in driven {
    invariant has_distances_of(driven[..at], measure, found)
    invariant every _, totals in found { totals == Totals { distance: totals.distance } }

    found.get_or_insert(stretch.state, Totals {}).distance += stretch.distance(measure)
  }

  for at, purchase in bought {
    invariant has_distances_of(driven, measure, found)
    invariant has_fuel_of(bought[..at], found)
    invariant rows_add_up(bought[..at], found)

    found.get_or_insert(purchase.receipt.state, Totals {}).add_receipt(purchase.receipt)
  }

  found
}

spec fn rows_add_up(bought: [Purchase], states: Map<State, Totals>) -> Bool {
  rows = states.values()
  rows.sum(it => it.gallons.units) == bought.sum(it => it.receipt.gallons.units)
    and rows.sum(it => it.cost.units) == bought.sum(it => cents(it))
    and rows.sum(it => it.unpriced) == bought.sum(it => Int(it.receipt.cost is none))
}

// This is none without fuel.
pub fn Figures.miles_per_gallon(self) -> Economy? {
  Economy.from_ratio(@miles * 1000, @total.gallons.units, :half_up)
}
