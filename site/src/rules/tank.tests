import ./entry { Pumped }
import ./papers { fill_up, fuel, stop }

// Each 100 miles takes 20 gallons, give or take 4.
const truck = Truck { tank_size: 100, mpg: 5, gauge_at_start: :full }

fn estimates_for(papers: [Entry]) -> List<Estimate> {
  estimate(Route([stop(1000, :ohio)] + papers), truck)
}

fn surprises_in(papers: [Entry]) -> List<Surprise> {
  estimates_for(papers).flat_map(it => it.surprises)
}

test "the range widens with the miles, and a receipt lifts it" {
  [start, pump, end] = estimates_for([fuel(1200, :ohio, 35), stop(1300, :ohio)]) else panic("three")
  expect start.leaving == Level { least: 90, likely: 100, most: 100 }
  expect pump.arriving == Level { least: 42, likely: 60, most: 68 }
  expect pump.leaving == Level { least: 77, likely: 95, most: 100 }
  expect end.arriving == Level { least: 53, likely: 75, most: 84 }
}

test "a receipt is impossible once it's over the most room that there could be" {
  expect surprises_in([fuel(1200, :ohio, 58)]).is_empty()
  expect surprises_in([fuel(1200, :ohio, 58.001)]) == [:too_much_to_fit(58.001, 58)]
}

test "one mistyped receipt doesn't cast doubt on the next" {
  expect surprises_in([fuel(1200, :ohio, 150), fuel(1300, :ohio, 60)]).size == 1
}

test "a stretch beyond the truck's best range is reported once" {
  expect surprises_in([stop(1625, :ohio)]).is_empty()
  expect surprises_in([stop(1700, :ohio), stop(1750, :ohio)]) == [:ran_dry(1000, 1625, 20)]
  papers = [fill_up(1100, :ohio, 20), fill_up(1850, :ohio, 30), stop(1900, :ohio)]
  expect surprises_in(papers) == [:ran_dry(1100, 1725, 20)]
}

test "a fill-up that took too little points to a missing receipt" {
  expect surprises_in([fill_up(1400, :ohio, 54)]).is_empty()
  expect surprises_in([fill_up(1400, :ohio, 30)]) == [:too_little_to_fill(1000, 30, 24)]
  expect surprises_in([fuel(1400, :ohio, 30)]).is_empty()
}

test "with no gauge reading, the first receipt may be as large as the tank" {
  unread = Truck { ..truck, gauge_at_start: :unknown }
  expect estimate(Route([fuel(0, :ohio, 100)]), unread)[0].surprises.is_empty()
  expect estimate(Route([fuel(0, :ohio, 101)]), unread)[0].surprises.size == 1
}

type Percent = Int where 1 <= it <= 100
type Thirst = Int where 160 <= it <= 240
data Run { distance: Percent, thousandths_a_mile: Thirst, refill: Percent }

test "a driver who hands in every receipt is never doubted" (runs: List<Run>) {
  var papers = List<Entry>(), odometer = 1000, in_tank = 95_000
  for run in runs {
    miles = in_tank / run.thousandths_a_mile * run.distance / 100
    if miles == 0 { continue }
    odometer += miles
    in_tank -= miles * run.thousandths_a_mile
    bought = Pumped.of(Gallons.units((100_000 - in_tank) * run.refill / 100)) else continue
    in_tank += bought.units
    receipt = Receipt { state: :ohio, gallons: bought, is_fill_up: in_tank >= 90_000 }
    papers.push(Entry { odometer, paper: :fuel(receipt) })
  }

  expect surprises_in(papers).is_empty()
}
