// Estimates the fuel in the tank along a route. Load, wind and hills all change a truck's economy,
// so the estimate is a range, and a receipt is a surprise only if no level in that range allows it.
import ./entry { Entry, Gallons, Odometer, Receipt }
import ./route { Route }

// The truck may burn this much more or less than it usually does.
pub const leeway_percent = 20

// A pump clicks off before the brim, so a tank that's at least this full counts as filled.
const filled_percent = 90

pub type TankSize = Int where 10 <= it <= 999, "Enter from 10 to 999 gallons."
pub type Mpg = Decimal(1) where 1 <= it <= 40, "Enter from 1 to 40, such as 6.5."

// What the fuel gauge showed, with the percentages of the tank that this could mean.
pub table Gauge  | label: Str       | least: Int     | likely: Int | most: Int {
  full           | "Full"           | filled_percent | 100         | 100
  three_quarters | "Three quarters" | 62             | 75          | 88
  half           | "Half"           | 37             | 50          | 63
  quarter        | "A quarter"      | 12             | 25          | 38
  unknown        | "Not known"      | 0              | 50          | 100
}

pub data Truck { tank_size: TankSize = 200, mpg: Mpg = 6.5, gauge_at_start: Gauge = :unknown }

// A figure below zero says that the truck would have run dry by now, and by how much.
pub data Level { least: Gallons, likely: Gallons, most: Gallons }

// `since` is the reading of the receipt before, or of the trip's start.
pub type Surprise =
  | ran_dry(since: Odometer, dry_by: Int, missing: Gallons)
  | too_little_to_fill(since: Odometer, bought: Gallons, missing: Gallons)
  | too_much_to_fit(bought: Gallons, room: Gallons)

// The tank at one entry of the route.
pub data Estimate { entry: Entry, arriving: Level, leaving: Level, surprises: List<Surprise> }

pub fn estimate(route: Route, truck: Truck) -> List<Estimate> {
  claim result.map(it => it.entry) == route.entries
  claim every here in result {
    if is_over_a_tankful(here.entry, truck) {
      any surprise in here.surprises { surprise is :too_much_to_fit(_, _) }
    }
  }

  var estimates = List<Estimate>()
  var since = route.entries.first()?.odometer else 0, level = truck.level(truck.gauge_at_start)
  for at, entry in route.entries {
    arriving = truck.after_driving(level, entry.odometer - since)
    var here = Estimate { entry, arriving, leaving: arriving, surprises: [] }

    // Running dry is reported once, at the next receipt or else at the last paper.
    is_checked_here = entry.receipt() is not none or at == route.entries.size - 1
    if is_checked_here and arriving.most < 0 {
      here.surprises.push(:ran_dry(since, since + truck.best_range(level.most), -arriving.most))
    }

    if entry.receipt() is some(receipt) {
      here.refuel(receipt, truck, since)
      (since, level) = (entry.odometer, here.leaving)
    }

    estimates.push(here)
  }

  estimates
}

// The last reading before this paper at which the tank may have been full, or else the trip's
// first. Fuel from any earlier can't be what the tank is short of.
pub fn last_full_before(entry_id: Int, route: Route, truck: Truck) -> Odometer {
  estimates = estimate(route, truck)
  at = estimates.find_where(here => here.entry.id == entry_id) else panic("it's on the route")
  full = estimates[..at].find_last_where(here => here.leaving.most == truck.capacity())
  estimates[full else 0].entry.odometer
}

pub spec fn is_over_a_tankful(entry: Entry, truck: Truck) -> Bool {
  entry.paper is :fuel(receipt) and receipt.gallons.units > truck.tank_size * 1000
}

fn Estimate.refuel(edit self, receipt: Receipt, truck: Truck, since: Odometer) {
  (capacity, full, bought) = (truck.capacity(), truck.level(:full), receipt.gallons)
  least = max(@arriving.least, 0)

  // A truck that should have run dry took on fuel that's not on paper, so it could hold any amount.
  most = if @arriving.most < 0 { capacity } else { @arriving.most }
  fits = least + bought <= capacity
  if not fits { @surprises.push(:too_much_to_fit(bought, capacity - least)) }
  if receipt.is_fill_up and most + bought < full.least {
    @surprises.push(:too_little_to_fill(since, bought, full.least - most - bought))
  }

  @leaving = if receipt.is_fill_up {
    full
  } else {
    Level {
      // Gallons that can't be right aren't held against the next receipt.
      least: if fits { least + bought } else { least },
      likely: min(max(@arriving.likely, 0) + bought, capacity),
      most: min(most + bought, capacity),
    }
  }
}

pub fn Truck.capacity(self) -> Gallons { Gallons.units(@tank_size * 1000) }

fn Truck.level(self, gauge: Gauge) -> Level {
  Level {
    least: percent_of(@capacity(), gauge.least),
    likely: percent_of(@capacity(), gauge.likely),
    most: percent_of(@capacity(), gauge.most),
  }
}

fn Truck.after_driving(self, level: Level, miles: Int) -> Level {
  // Gallons are counted in thousandths, and miles per gallon in tenths.
  usual = Gallons.units(miles * 10_000 / @mpg.units)
  Level {
    least: level.least - percent_of(usual, 100 + leeway_percent),
    likely: level.likely - usual,
    most: level.most - percent_of(usual, 100 - leeway_percent),
  }
}

// The most miles that this much fuel could last.
fn Truck.best_range(self, fuel: Gallons) -> Int {
  fuel.units * @mpg.units / (100 * (100 - leeway_percent))
}

fn percent_of(gallons: Gallons, percent: Int) -> Gallons { (gallons * percent).div(100, :half_up) }
