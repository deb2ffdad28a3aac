// Adds up one quarter of a unit.
import ./entry { Odometer }
import ./ledger { Purchase, Stretch }
import ./mileage { Totals }
import ./quarter { Quarter, is_dated_in }
import ./states { State }
import ./unit { Unit }

pub type Economy = Decimal(2)

// What one counted trip gives to the quarter.
pub data Share { key trip_id: Int, driver: Text, miles: Int }

pub data Figures {
  // These are in the order of the states' names.
  states: Map<State, Totals>,
  total: Totals,
  // The lowest and the highest reading of its miles, if it has any.
  readings: (Odometer, Odometer)?,
  shares: List<Share>,
}

pub fn add_up(unit: Unit, quarter: Quarter) -> Figures {
  driven = unit.stretches.filter(it => it.quarter == quarter)
  bought = ledger.without_repeats(unit.purchases).filter(it => it.quarter == quarter)
  states = by_state(driven, bought)
  trips = unit.counted.filter(trip => is_dated_in(quarter, trip.route.entries))
  shares = trips.map(trip => Share {
    trip_id: trip.id,
    driver: trip.details.driver,
    miles: driven.sum(it => if it.trip_id == trip.id { it.miles() } else { 0 }),
  })

  Figures { states, total: mileage.grand_total(states), readings: readings_of(driven), shares }
}

fn readings_of(driven: [Stretch]) -> (Odometer, Odometer)? {
  ((try driven.first()).from, (try driven.last()).to)
}

fn by_state(driven: [Stretch], bought: [Purchase]) -> Map<State, Totals> {
  var found = Map<State, Totals>()
  for stretch in driven {
    found.get_or_insert(stretch.state, Totals {}).miles += stretch.miles()
  }

  for purchase in bought {
    edit totals = found.get_or_insert(purchase.receipt.state, Totals {})
    totals.gallons += purchase.receipt.gallons
    totals.cost += purchase.receipt.cost else 0
    if purchase.receipt.cost is none { totals.unpriced += 1 }
  }

  Map.of(found.keys().sorted_by(state => state.label), state => (state, found[state]))
}

// This is none without fuel.
pub fn Figures.miles_per_gallon(self) -> Economy? {
  Economy.from_ratio(@total.miles * 1000, @total.gallons.units, :half_up)
}
