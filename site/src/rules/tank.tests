import ./entry { Pumped }
import ./papers { fill_up, fuel, numbered, stop }
import ./questions

// Each 100 miles takes 20 gallons, give or take 4.
const truck = Truck { tank_size: 100, mpg: 5, gauge_at_start: :full }

fn estimates_for(papers: [Entry], rig: Truck = truck) -> List<Estimate> {
  estimate(Route([stop(1000, :ohio)] + papers), rig)
}

fn surprises_in(papers: [Entry], rig: Truck = truck) -> List<Surprise> {
  estimates_for(papers, rig).flat_map(it => it.surprises)
}

test "the range widens with the miles, and a receipt lifts it" {
  [start, pump, end] = estimates_for([fuel(1200, :ohio, 35), stop(1300, :ohio)]) else panic("three")
  expect start.leaving == Level { least: 90, likely: 100, most: 100 }
  expect pump.arriving == Level { least: 42, likely: 60, most: 68 }
  expect pump.leaving == Level { least: 77, likely: 95, most: 100 }
  expect end.arriving == Level { least: 53, likely: 75, most: 84 }
}

test "the likely level after a receipt is at least what was bought, and at most a tankful" {
  expect estimates_for([fuel(1600, :ohio, 30)])[1].leaving.likely == 30
  expect estimates_for([fuel(1100, :ohio, 30)])[1].leaving.likely == 100
}

test "a receipt is impossible once it's over the most room that there could be" {
  expect surprises_in([fuel(1200, :ohio, 58)]).is_empty()
  expect surprises_in([fuel(1200, :ohio, 58.001)]) == [:too_much_to_fit(58.001, 58)]
}

test "one mistyped receipt doesn't cast doubt on the next" {
  expect surprises_in([fuel(1200, :ohio, 150), fuel(1300, :ohio, 60)]).size == 1
}

test "a drive beyond the truck's best range is reported once" {
  expect surprises_in([stop(1625, :ohio)]).is_empty()
  expect surprises_in([stop(1700, :ohio), stop(1750, :ohio)]) == [:ran_dry(1000, 1625, 20)]
  papers = [fill_up(1100, :ohio, 20), fill_up(1850, :ohio, 30), stop(1900, :ohio)]
  expect surprises_in(papers) == [:ran_dry(1100, 1725, 20)]
}

test "a fill-up that took too little points to a missing receipt" {
  expect surprises_in([fill_up(1400, :ohio, 54)]).is_empty()
  expect surprises_in([fill_up(1400, :ohio, 30)]) == [:too_little_to_fill(1000, 30, 24)]
  expect surprises_in([fuel(1400, :ohio, 30)]).is_empty()
}

test "the tank was last full at a fill-up, or at a receipt that may have been one" {
  (receipt, reading) = each(
    (fuel(1200, :ohio, 31.999), 1000),
    (fuel(1200, :ohio, 32), 1200),
    (fill_up(1200, :ohio, 30), 1200),
  )
  papers = numbered([stop(1000, :ohio), receipt, fuel(1400, :ohio, 5), fill_up(1400, :ohio, 5)])
  expect last_full_before(4, Route(papers), truck) == reading
}

test "with no gauge reading, the first receipt may be as large as the tank" {
  unread = Truck { ..truck, gauge_at_start: :unknown }
  expect estimate(Route([fuel(0, :ohio, 100)]), unread)[0].surprises.is_empty()
  expect estimate(Route([fuel(0, :ohio, 101)]), unread)[0].surprises.size == 1
}

// The least, the likely and the most percent that each reading means, written apart from `Gauge`.
table percents(gauge: Gauge) -> (Int, Int, Int) {
  :full           => (90, 100, 100)
  :three_quarters => (62, 75, 88)
  :half           => (37, 50, 63)
  :quarter        => (12, 25, 38)
  :unknown        => (0, 50, 100)
}

test "each reading of the gauge starts the tank in its own range" {
  for gauge in Gauge.all {
    Level { least, likely, most } =
      estimates_for([], Truck { ..truck, gauge_at_start: gauge })[0].leaving
    (low, middle, high) = percents(gauge)
    expect (least.units, likely.units, most.units) == (low * 1000, middle * 1000, high * 1000)
  }
}

test "a truck that starts with a quarter of a tank" {
  low = Truck { ..truck, gauge_at_start: :quarter }
  expect surprises_in([stop(1237, :ohio)], low).is_empty()
  expect surprises_in([stop(1238, :ohio)], low) == [:ran_dry(1000, 1237, 0.08)]
  expect surprises_in([fuel(1025, :ohio, 95)], low) == [:too_much_to_fit(95, 94)]
  expect surprises_in([fill_up(1025, :ohio, 55)], low) == [:too_little_to_fill(1000, 55, 1)]
}

test "a truck that starts with three quarters of a tank" {
  high = Truck { ..truck, gauge_at_start: :three_quarters }
  expect surprises_in([stop(1550, :ohio)], high).is_empty()
  expect surprises_in([stop(1551, :ohio)], high) == [:ran_dry(1000, 1550, 0.16)]
  expect surprises_in([fuel(1100, :ohio, 63)], high) == [:too_much_to_fit(63, 62)]
  expect surprises_in([fill_up(1100, :ohio, 17)], high) == [:too_little_to_fill(1000, 17, 1)]
}

test "a fill-up can be topped off at the same reading" {
  expect surprises_in([fill_up(1400, :ohio, 72), fill_up(1400, :ohio, 5)]).is_empty()
}

// A real drive, and the papers that it leaves. Its fuel is counted in thousandths of a gallon.
data Drive { rig: Truck, in_tank: Int, odometer: Int = 1000, papers: List<Entry> = [] }

fn Drive.new(rig: Truck, percent: Int) -> Drive {
  Drive { rig, in_tank: rig.tank_size * 10 * percent }
}

// What it would take to bring the tank up to this percent.
fn Drive.room_to(self, percent: Int) -> Int { @rig.tank_size * 10 * percent - @in_tank }

// `thirst` is the percent of its usual fuel that the truck burns.
fn Drive.burned(self, miles: Int, thirst: Int) -> Int {
  (miles * 10_000 / @rig.mpg.units * thirst + 50) / 100
}

fn Drive.miles_left(self, thirst: Int) -> Int { @in_tank * @rig.mpg.units / (100 * thirst) }

fn Drive.go(edit self, miles: Int, thirst: Int) {
  @papers.push(stop(@odometer + miles / 2, :ohio))
  @odometer += miles
  @in_tank -= @burned(miles, thirst)
}

fn Drive.buy(edit self, amount: Int, is_fill_up: Bool = false) {
  gallons = Pumped.of(Gallons.units(amount)) else return
  @in_tank += amount
  @papers.push(Entry {
    odometer: @odometer,
    paper: :fuel(Receipt { state: :ohio, gallons, is_fill_up }),
  })
}

fn Drive.surprises(self) -> List<Surprise> { surprises_in(@papers, @rig) }

type Percent = Int where 0 <= it <= 100
type Thirst = Int where 80 <= it <= 120

// `distance` is a share of the miles that are left in the tank, and `refill` of the room in it.
data Run { distance: Percent, thirst: Thirst, refill: Percent, ticks_box: Bool }

// A run is under 50,000 miles, so this many stay within an odometer's seven digits.
type Runs = List<Run> where it.size < 200

// It buys at least a drop if that fits, since what's burned is rounded once between two receipts.
fn Drive.refill(self, run: Run, up_to: Int) -> Int {
  max(@room_to(up_to) * run.refill / 100, min(1, @room_to(100)))
}

fn honest_drive(rig: Truck, start: Percent, runs: [Run]) -> Drive {
  (least, _, most) = percents(rig.gauge_at_start)
  var drive = Drive(rig, least + (most - least) * start / 100)
  for run in runs {
    drive.go(drive.miles_left(run.thirst) * run.distance / 100, run.thirst)
    amount = drive.refill(run, 100)
    drive.buy(amount, is_fill_up: run.ticks_box and amount >= drive.room_to(90))
  }

  drive
}

test "a driver who hands in every receipt is never doubted" (
  rig: Truck,
  start: Percent,
  runs: Runs,
) {
  expect honest_drive(rig, start, runs).surprises().is_empty()
}

test "a lost receipt is always where the driver is told to look" (
  rig: Truck,
  start: Percent,
  runs: Runs,
  choice: u8,
) {
  papers = numbered([stop(1000, :ohio)] + honest_drive(rig, start, runs).papers)
  receipts = papers.filter(paper => not paper.is_waypoint())
  if receipts.is_empty() { return }

  lost = receipts[Int(choice) % receipts.size]
  route = Route(papers.filter(paper => paper != lost))
  for question in questions.find(route, rig).filter(it => it.suggests_a_receipt()) {
    (from, to) = question.where_to_look(route, rig)
    expect from <= lost.odometer <= to
  }
}

// A drive that keeps to one edge of what's allowed, and so gets no benefit of the doubt. It ends at
// a reading that has no receipt yet.
fn edge_drive(rig: Truck, runs: [Run], start: Int, thirst: Int, filled: Int) -> Drive {
  var drive = Drive(rig, start)
  for run in runs {
    amount = drive.refill(run, filled)
    drive.buy(amount, is_fill_up: run.ticks_box and amount == drive.room_to(filled))
    drive.buy(drive.burned(1, thirst) - drive.in_tank)
    drive.go(max(1, drive.miles_left(thirst) * run.distance / 100), thirst)
  }

  expect drive.surprises().is_empty()
  drive
}

fn thriftiest_drive(rig: Truck, runs: [Run]) -> Drive {
  edge_drive(rig, runs, percents(rig.gauge_at_start).2, 80, 100)
}

test "a drop more than the thirstiest truck has room for is questioned" (rig: Truck, runs: Runs) {
  var drive = edge_drive(rig, runs, percents(rig.gauge_at_start).0, 120, 90)
  room = drive.room_to(100)
  drive.buy(room + 1)
  expect drive.surprises() == [:too_much_to_fit(Gallons.units(room + 1), Gallons.units(room))]
}

test "a drop less than would fill the thriftiest truck is questioned" (rig: Truck, runs: Runs) {
  var drive = thriftiest_drive(rig, runs)
  needed = drive.room_to(90)
  drive.buy(needed - 1, is_fill_up: true)
  if needed > 1 {
    expect drive.surprises() is [:too_little_to_fill(_, _, missing)] and missing == 0.001
  }
}

test "a mile more than the thriftiest truck could go is questioned" (rig: Truck, runs: Runs) {
  var drive = thriftiest_drive(rig, runs)
  drive.buy(min(1, drive.room_to(100)))
  (since, miles) = (drive.odometer, drive.miles_left(80))
  expect surprises_in(drive.papers + [stop(since + miles, :ohio)], rig).is_empty()

  // The first mile too many may need less than the thousandth of a gallon that can be counted.
  too_far = if drive.burned(miles + 1, 80) > drive.in_tank { miles + 1 } else { miles + 2 }
  missing = Gallons.units(drive.burned(too_far, 80) - drive.in_tank)
  expect surprises_in(drive.papers + [stop(since + too_far, :ohio)], rig)
    == [:ran_dry(since, since + miles, missing)]
}
