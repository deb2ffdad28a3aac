// A slow model of the quarters, which takes a mile at a time and shares nothing with the code.
import time
import ./entry { Entry, Gallons, Odometer }
import ./figures
import ./measure { Measure }
import ./mileage { Totals }
import ./papers { Few, cross, fuel, paid, stop }
import ./problems { Problem }
import ./quarter { Quarter }
import ./states { State }
import ./trips { book_of, drafted, finished }
import ./unit { Unit }

// There are few readings, states and days, so that trips often meet, overlap and disagree.
data Step { miles: Few, kind: Few, day: Few }
data Plan { start: Few, state: Few, day: Few, steps: [Step; 4], ending: Few }

// The papers are in the order that they were driven.
data Drive { id: Int, papers: List<Entry>, is_finished: Bool }

const end_of_road = 30

const days: List<time.Date?> = [
  none,
  time.Date.of(2026, 9, 30),
  time.Date.of(2026, 10, 1),
  time.Date.of(2027, 1, 1),
]

fn drive(id: Int, plan: Plan) -> Drive {
  var reading = plan.start * 4, state: State = if plan.state == 3 { :indiana } else { :ohio }
  var papers: List<Entry> = [Entry { ..stop(reading, state), day: days[plan.day] }]
  for step in plan.steps {
    reading += step.miles / 2
    other: State = if state == :ohio { :indiana } else { :ohio }
    has_crossed = papers.any(it => it.odometer == reading and it.paper is :crossing(_))
    paper = match step.kind {
      1 => fuel(reading, state, 5)
      2 => paid(reading, :ohio, 5, 20)
      3 if not has_crossed => cross(reading, state, other)
      else => stop(reading, state)
    }

    if paper.paper is :crossing(_) { state = other }
    papers.push(Entry { ..paper, day: days[step.day] })
  }

  end = max(reading, plan.start * 4 + if plan.ending == 1 { 8 } else { 4 })
  Drive { id, papers: papers + [stop(end, state)], is_finished: plan.ending != 3 }
}

fn Drive.low(self) -> Int { @papers[0].odometer }
fn Drive.high(self) -> Int { @papers[@papers.size - 1].odometer }

fn calendar(day: time.Date) -> Quarter {
  Quarter { year: day.year, number: [1, 1, 1, 2, 2, 2, 3, 3, 3, 4, 4, 4][day.month - 1] }
}

fn Drive.dated_in(self) -> List<Quarter> { @papers.filter_map(it => it.day.map(calendar)) }

fn Drive.days_at(self, reading: Int) -> List<time.Date> {
  @papers.filter(it => it.odometer == reading).filter_map(it => it.day)
}

fn Drive.quarter(self, reading: Int) -> Quarter {
  for below in reverse 0..reading + 1 {
    if @days_at(below).max() is some(day) { return calendar(day) }
  }

  for above in reading..end_of_road {
    if @days_at(above).min() is some(day) { return calendar(day) }
  }

  panic("a counted trip has a date")
}

fn Drive.state(self, mile: Int) -> State {
  :stop(start) = @papers[0].paper else panic("a drive begins at a stop")
  var state = start
  for it in @papers {
    if it.odometer <= mile and it.paper is :crossing(crossing) { state = crossing.to }
  }

  state
}

data Mile { reading: Int, trip: Drive, state: State, quarter: Quarter }
data Slip { trip_id: Int, what: (Odometer, State, Gallons), entry: Entry, quarter: Quarter }
data Model { drives: List<Drive>, counted: List<Drive>, miles: List<Mile>, slips: List<Slip> }

fn model_of(drives: [Drive]) -> Model {
  counted = drives.filter(it => it.is_finished and not it.dated_in().is_empty())
  var miles = List<Mile>(), slips = List<Slip>()
  for reading in 0..end_of_road {
    trip = counted.filter(it => it.low() <= reading < it.high()).min_by(it => it.id) else continue
    miles.push(Mile { reading, trip, state: trip.state(reading), quarter: trip.quarter(reading) })
  }

  for trip in counted {
    for entry in trip.papers {
      :fuel(receipt) = entry.paper else continue
      quarter = entry.day.map(calendar) else trip.quarter(entry.odometer)
      what = (entry.odometer, receipt.state, receipt.gallons)
      slips.push(Slip { trip_id: trip.id, what, entry, quarter })
    }
  }

  Model { drives, counted, miles, slips }
}

fn dial(reading: Int, measure: Measure) -> Int {
  if measure == :miles { return reading }
  (F64(reading) * 1.609344).round().to_int() else panic("a reading is small")
}

// How far the dial turns in this mile.
fn Mile.worth(self, measure: Measure) -> Int {
  dial(@reading + 1, measure) - dial(@reading, measure)
}

fn Model.states(self, quarter: Quarter, measure: Measure) -> Map<State, Totals> {
  var states = Map<State, Totals>()
  for mile in @miles {
    if mile.quarter == quarter {
      states.get_or_insert(mile.state, Totals {}).distance += mile.worth(measure)
    }
  }

  for slip in @slips {
    is_repeat = @slips.any(it => it.what == slip.what and it.trip_id < slip.trip_id)
    if is_repeat or slip.quarter != quarter { continue }
    :fuel(receipt) = slip.entry.paper else continue
    edit totals = states.get_or_insert(receipt.state, Totals {})
    totals.gallons += receipt.gallons
    if receipt.cost is some(cost) { totals.cost += cost } else { totals.unpriced += 1 }
  }

  states
}

fn either_gives(quarter: Quarter, one: Drive, other: Drive, from: Int, to: Int) -> Bool {
  List
    .filled_by(to - from + 1, at => from + at)
    .any(reading => one.quarter(reading) == quarter or other.quarter(reading) == quarter)
}

fn Model.is_driven(self, mile: Int) -> Bool { @drives.any(it => it.low() <= mile < it.high()) }

fn Model.problems(self, quarter: Quarter) -> Set<Text> {
  var found = Set<Text>()
  for at in 1..@miles.size {
    (lower, higher) = (@miles[at - 1], @miles[at])
    (from, to) = (lower.reading + 1, higher.reading)
    if from < to and either_gives(quarter, lower.trip, higher.trip, from, to) {
      found.add("gap {lower.trip.id} {higher.trip.id} {from}-{to}")
    }

    if higher.quarter.label() < lower.quarter.label() { found.add("back {to}") }
  }

  // From each end of the counted miles, this walks outward to the next trip of any kind.
  if @miles.first() is some(lowest) and lowest.trip.quarter(lowest.reading) == quarter {
    var reading = lowest.reading
    while reading > 0 and not @is_driven(reading - 1) { reading -= 1 }
    draft = @drives.first_where(it => not it.is_finished and it.high() == reading)
    if reading < lowest.reading and draft is some(next) {
      found.add("gap {next.id} {lowest.trip.id} {reading}-{lowest.reading} to draft {next.id}")
    }
  }

  if @miles.last() is some(highest) and highest.trip.quarter(highest.reading + 1) == quarter {
    var reading = highest.reading + 1
    while reading < end_of_road and not @is_driven(reading) { reading += 1 }
    draft = @drives.first_where(it => not it.is_finished and it.low() == reading)
    if reading > highest.reading + 1 and draft is some(next) {
      found.add(
        "gap {highest.trip.id} {next.id} {highest.reading + 1}-{reading} to draft {next.id}"
      )
    }
  }

  for one in @counted {
    for other in @counted {
      shared = @miles
        .map(it => it.reading)
        .filter(mile => one.low() <= mile < one.high() and other.low() <= mile < other.high())
      if one.id < other.id and shared.min() is some(from) and shared.max() is some(last) {
        if either_gives(quarter, one, other, from, last + 1) {
          found.add("overlap {one.id} {other.id} {from}-{last + 1}")
        }
      }

      (end, ends_in, begins_in) = (one.high(), one.state(end_of_road), other.state(-1))
      if end == other.low()
          and ends_in != begins_in
          and either_gives(quarter, one, other, end, end) {
        found.add("jump {one.id} {other.id} {end} {ends_in.code} {begins_in.code}")
      }
    }
  }

  for slip in @slips {
    having =
      @counted.filter(trip => @slips.any(it => (it.trip_id, it.what) == (trip.id, slip.what)))
    if having.size > 1 and slip.quarter == quarter {
      found.add("repeat {having.map(it => "{it.id}").join(" ")} {slip.what.0} {slip.what.1.code}")
    }
  }

  for trip in @drives {
    if not trip.is_finished and trip.dated_in().has(quarter) { found.add("draft {trip.id}") }
    if trip.dated_in().is_empty() { found.add("undated {trip.id}") }
  }

  found
}

fn describe(problem: Problem) -> Text {
  ids = problem.trip_ids().map(id => "{id}").join(" ")
  match problem {
    :gap(it) => "gap {ids} {it.from}-{it.to}"
    :gap_to_draft(it, side) => "gap {ids} {it.from}-{it.to} to draft {it.trip_on(side)}"
    :overlap(it) => "overlap {ids} {it.from}-{it.to}"
    :jump(at, ending, beginning) => "jump {ids} {at} {ending.state.code} {beginning.state.code}"
    :repeated(_, odometer, state, _) => "repeat {ids} {odometer} {state.code}"
    :draft(_) => "draft {ids}"
    :undated(_) => "undated {ids}"
    :goes_back(_, higher) => "back {higher.from}"
    :unread => "unread"
  }
}

test "a unit's quarters agree with the model" (plans: [Plan; 4], extra: Few) {
  drives = List.filled_by(1 + extra, at => drive(at + 1, plans[at]))
  book =
    book_of(drives.map(it => if it.is_finished { finished(it.papers) } else { drafted(it.papers) }))
  (unit, model) = (Unit("12", book.trips), model_of(drives))
  expect Set.of(unit.quarters()) == Set.of(drives.flat_map(it => it.dated_in()))
  for quarter in unit.quarters() {
    found = problems.find(unit, quarter, false).map(describe)
    expect Set.of(found) == model.problems(quarter) and Set.of(found).size == found.size

    miles = model.miles.filter(it => it.quarter == quarter)
    for measure in Measure.all {
      report = figures.add_up(unit, quarter, measure)
      distance = miles.sum(it => it.worth(measure))
      expect report.states == model.states(quarter, measure)
      expect report.total.distance == distance and report.miles == miles.size
      expect report.readings?.0 == miles.first().map(it => dial(it.reading, measure))
      expect report.readings?.1 == miles.last().map(it => dial(it.reading + 1, measure))
      expect report.shares.map(it => (it.trip_id, it.distance))
        == model.counted
          .filter(trip => trip.dated_in().has(quarter))
          .map(
            trip => (
              trip.id,
              miles.filter(it => it.trip.id == trip.id).sum(it => it.worth(measure)),
            )
          )
      if found.is_empty() and report.readings is some((low, high)) { expect distance == high - low }
    }
  }
}
