// Finds what keeps a unit's quarter from being Ready.
import ./counted { CountedTrip }
import ./entry { Gallons, Odometer }
import ./ledger { Purchase, Stretch }
import ./measure { Measure, length }
import ./quarter { Quarter, is_dated_in }
import ./states { State }
import ./trip { Trip }
import ./unit { Unit }

// Two trips by their numbers, and the readings that a problem between them runs over.
pub data Span { first: Int, second: Int, from: Odometer, to: Odometer }

pub type Problem =
  | gap(Span)
  | gap_to_draft(Span, draft_id: Int)
  | overlap(Span)
  | repeated(trip_ids: List<Int>, odometer: Odometer, state: State, gallons: Gallons)
  | jump(Span, ends_in: State, begins_in: State)
  | draft(trip_id: Int)
  | undated(trip_id: Int)
  | goes_back(lower: Stretch, higher: Stretch)
  | unread

pub fn Problem.trip_ids(self) -> List<Int> {
  match self {
    :gap(span) | :gap_to_draft(span, _) | :overlap(span) | :jump(span, _, _) => [
      span.first,
      span.second,
    ]
    :repeated(ids, _, _, _) => ids
    :draft(id) | :undated(id) => [id]
    :goes_back(lower, higher) if lower.trip_id == higher.trip_id => [lower.trip_id]
    :goes_back(lower, higher) => [lower.trip_id, higher.trip_id]
    :unread => []
  }
}

pub fn status(found: [Problem]) -> Text {
  if found.is_empty() { "Ready" } else { "Not ready" }
}

// A unit that has no quarter can still have problems.
pub fn find(unit: Unit, quarter: Quarter?, has_unread_text: Bool) -> List<Problem> {
  claim result.is_empty()
    == (not has_unread_text
      and is_sound(unit)
      and if quarter is some(chosen) { is_whole(chosen, unit) })
  claim if quarter is some(chosen) { reports_repeats(result, unit.purchases, chosen) }

  var found = List<Problem>()
  if quarter is some(chosen) {
    found += gaps(unit.stretches).filter(gap => is_shown(gap, unit, chosen)).map(gap => :gap(gap))

    // This saves the prover a long search.
    prove found.is_empty() == has_no_gap(chosen, unit)
    found += gaps_to_drafts(unit, chosen)
    found += clashes(unit.counted, chosen)
    found += repeats(unit.purchases, chosen)
    found += drafts(unit, chosen)
  }

  found += undated_trips(unit)
  found += steps_back(unit.stretches)
  if has_unread_text { found.push(:unread) }
  found
}

pub fn gaps(stretches: [Stretch]) -> List<Span> {
  claim every at in 1..stretches.size {
    if stretches[at - 1].to < stretches[at].from {
      result.has(span_between(stretches[at - 1], stretches[at]))
    }
  }

  claim every gap in result {
    gap.from < gap.to
      and any at in 1..stretches.size { gap == span_between(stretches[at - 1], stretches[at]) }
  }

  claim if ledger.is_in_line(stretches) and stretches.size > 0 {
    every measure: Measure {
      stretches.sum(it => length(measure, it.from, it.to))
          + result.sum(it => length(measure, it.from, it.to))
        == length(measure, stretches[0].from, stretches[stretches.size - 1].to)
    }
  }

  var found = List<Span>()
  for at in 1..stretches.size {
    (lower, higher) = (stretches[at - 1], stretches[at])
    if lower.to < higher.from {
      found.push(Span {
        first: lower.trip_id,
        second: higher.trip_id,
        from: lower.to,
        to: higher.from,
      })
    }
  }

  found
}

fn is_shown(gap: Span, unit: Unit, quarter: Quarter) -> Bool {
  unit.counted.any(trip => {
    (trip.id == gap.first or trip.id == gap.second) and trip.gives(quarter, gap.from, gap.to)
  })
}

// The gaps between the counted miles and the nearest draft on either side. If several drafts are as
// near, the lowest-numbered is named.
fn gaps_to_drafts(unit: Unit, quarter: Quarter) -> List<Problem> {
  claim result.is_empty() == has_no_gap_to_draft(quarter, unit)

  lowest = unit.stretches.first() else return []
  highest = unit.stretches[unit.stretches.size - 1]
  readings = readings_on_drafts(unit)
  var found = List<Problem>()
  if readings.filter(it => it.0 < lowest.from).min_by(it => (-it.0, it.1)) is some((from, id))
      and dates_in(quarter, lowest.trip_id, lowest.from, unit)
      and not unit.reaches_into(from, lowest.from) {
    prove is_on_draft(from, unit) and is_uncovered(from, lowest.from, unit)
    found.push(:gap_to_draft(Span { first: id, second: lowest.trip_id, from, to: lowest.from }, id))
  }

  if readings.filter(it => it.0 > highest.to).min() is some((to, id))
      and dates_in(quarter, highest.trip_id, highest.to, unit)
      and not unit.reaches_into(highest.to, to) {
    prove is_on_draft(to, unit) and is_uncovered(highest.to, to, unit)
    found.push(:gap_to_draft(Span { first: highest.trip_id, second: id, from: highest.to, to }, id))
  }

  found
}

// Each paper's reading, with its draft's number.
fn readings_on_drafts(unit: Unit) -> List<(Odometer, Int)> {
  claim every reading: Int {
    is_on_draft(reading, unit) == any it in result { it.0 == reading }
  }

  var found = List<(Odometer, Int)>()
  for id, trip in unit.trips {
    if not trip.is_finished() {
      found += trip.sheet.entries.map(paper => (paper.odometer, id))
    }
  }

  found
}

fn dates_in(quarter: Quarter, trip_id: Int, reading: Int, unit: Unit) -> Bool {
  unit.counted.any(trip => trip.id == trip_id and trip.quarter_at(reading) == quarter)
}

fn clashes(trips: [CountedTrip], quarter: Quarter) -> List<Problem> {
  claim result.is_empty() == has_no_clash(quarter, trips)

  var found = List<Problem>()
  for at, first in trips {
    invariant found.is_empty() == every one in trips[..at] {
      every other in trips { not clash_in(quarter, one, other) }
    }

    spec was_empty = found.is_empty()
    for next, second in trips {
      invariant found.is_empty()
        == (was_empty and every other in trips[..next] { not clash_in(quarter, first, other) })

      (from, to) = (max(first.from, second.from), min(first.to, second.to))
      overlaps = first.id < second.id and from < to
      jumps = first.to == second.from and first.ends_in != second.begins_in
      if not (overlaps or jumps) { continue }
      if not (first.gives(quarter, from, to) or second.gives(quarter, from, to)) { continue }

      span = Span { first: first.id, second: second.id, from, to }
      found.push(
        if overlaps { :overlap(span) } else { :jump(span, first.ends_in, second.begins_in) }
      )
    }
  }

  found
}

fn repeats(purchases: [Purchase], quarter: Quarter) -> List<Problem> {
  claim result.is_empty() == has_no_repeat(quarter, purchases)
  claim reports_repeats(result, purchases, quarter)

  var found = List<Problem>()
  groups = purchases.group_by(it => it.likeness())
  for likeness, alike in groups {
    invariant found.is_empty() or not has_no_repeat(quarter, purchases)
    invariant every it in purchases {
      if not _rest.has(it.likeness())
          and it.quarter == quarter
          and is_on_several_trips(it, purchases) {
        is_reported(it, found)
      }
    }

    prove every it in alike { purchases.has(it) and it.likeness() == likeness }
    trip_ids = trips_with(alike)
    if trip_ids.size > 1 and alike.any(it => it.quarter == quarter) {
      found.push(:repeated(trip_ids, likeness.0, likeness.1, likeness.2))
    }
  }

  found
}

// Each one's number comes once, with the lowest first.
fn trips_with(receipts: [Purchase]) -> List<Int> {
  claim every it in receipts { result.has(it.trip_id) }
  claim every it in receipts {
    (result.size > 1) == any other in receipts { other.trip_id != it.trip_id }
  }

  var trip_ids = receipts.map(it => it.trip_id).sorted()
  trip_ids.dedup()
  trip_ids
}

fn drafts(unit: Unit, quarter: Quarter) -> List<Problem> {
  claim result.is_empty() == has_no_draft(quarter, unit)

  var found = List<Problem>()
  for id, trip in unit.trips {
    if not trip.is_finished() and is_dated_in(quarter, trip.sheet.entries) {
      found.push(:draft(id))
    }
  }

  found
}

fn undated_trips(unit: Unit) -> List<Problem> {
  claim result.is_empty() == every _, trip in unit.trips { not is_undated(trip) }

  var found = List<Problem>()
  for id, trip in unit.trips {
    papers = trip.sheet.entries
    if not papers.is_empty() and papers.all(paper => paper.day is none) { found.push(:undated(id)) }
  }

  found
}

fn steps_back(stretches: [Stretch]) -> List<Problem> {
  claim result.is_empty() == never_goes_back(stretches)

  var found = List<Problem>()
  for at in 1..stretches.size {
    (lower, higher) = (stretches[at - 1], stretches[at])
    if higher.quarter < lower.quarter { found.push(:goes_back(lower, higher)) }
  }

  found
}

// What all of a unit's quarters need.
pub spec fn is_sound(unit: Unit) -> Bool {
  never_goes_back(unit.stretches) and every _, trip in unit.trips { not is_undated(trip) }
}

pub spec fn never_goes_back(driven: [Stretch]) -> Bool {
  every at in 1..driven.size { driven[at - 1].quarter <= driven[at].quarter }
}

spec fn is_undated(trip: Trip) -> Bool {
  trip.sheet.entries.size > 0 and every paper in trip.sheet.entries { paper.day is none }
}

// What this quarter needs besides.
pub spec fn is_whole(quarter: Quarter, unit: Unit) -> Bool {
  has_no_gap(quarter, unit)
    and has_no_gap_to_draft(quarter, unit)
    and has_no_clash(quarter, unit.counted)
    and has_no_repeat(quarter, unit.purchases)
    and has_no_draft(quarter, unit)
}

pub spec fn has_no_gap(quarter: Quarter, unit: Unit) -> Bool {
  every at in 1..unit.stretches.size {
    (lower, higher) = (unit.stretches[at - 1], unit.stretches[at])
    lower.to >= higher.from or every trip in unit.counted {
      if trip.id == lower.trip_id or trip.id == higher.trip_id {
        not trip.gives(quarter, lower.to, higher.from)
      }
    }
  }
}

pub spec fn has_no_gap_to_draft(quarter: Quarter, unit: Unit) -> Bool {
  if unit.stretches.size == 0 { return true }

  (lowest, highest) = (unit.stretches[0], unit.stretches[unit.stretches.size - 1])
  every trip in unit.counted {
    every reading: Int {
      if is_on_draft(reading, unit) {
        not (trip.id == lowest.trip_id
            and trip.quarter_at(lowest.from) == quarter
            and is_uncovered(reading, lowest.from, unit))
          and not (trip.id == highest.trip_id
            and trip.quarter_at(highest.to) == quarter
            and is_uncovered(highest.to, reading, unit))
      }
    }
  }
}

pub spec fn is_on_draft(reading: Int, unit: Unit) -> Bool {
  any _, trip in unit.trips { is_draft_at(reading, trip) }
}

spec fn is_draft_at(reading: Int, trip: Trip) -> Bool {
  trip.finished_on is none and any paper in trip.sheet.entries { paper.odometer == reading }
}

// There are miles between these readings, and every trip lies wholly to one side of them.
pub spec fn is_uncovered(from: Int, to: Int, unit: Unit) -> Bool {
  from < to and every _, trip in unit.trips {
    (every paper in trip.sheet.entries { paper.odometer <= from })
      or every paper in trip.sheet.entries { paper.odometer >= to }
  }
}

spec fn has_no_clash(quarter: Quarter, trips: [CountedTrip]) -> Bool {
  every one in trips {
    every other in trips { not clash_in(quarter, one, other) }
  }
}

// They share a mile, or one ends where the other begins but in a different state.
spec fn clash_in(quarter: Quarter, one: CountedTrip, other: CountedTrip) -> Bool {
  (from, to) = (max(one.from, other.from), min(one.to, other.to))
  ((one.id < other.id and one.from < other.to and other.from < one.to)
      or (one.to == other.from and one.ends_in != other.begins_in))
    and (one.gives(quarter, from, to) or other.gives(quarter, from, to))
}

spec fn has_no_repeat(quarter: Quarter, all: [Purchase]) -> Bool {
  every it in all { it.quarter != quarter or not is_on_several_trips(it, all) }
}

pub spec fn is_on_several_trips(purchase: Purchase, all: [Purchase]) -> Bool {
  any other in all {
    other.trip_id != purchase.trip_id and ledger.are_alike(purchase, other)
  }
}

spec fn has_no_draft(quarter: Quarter, unit: Unit) -> Bool {
  every _, trip in unit.trips {
    trip.finished_on is not none or not is_dated_in(quarter, trip.sheet.entries)
  }
}

spec fn reports_repeats(found: [Problem], all: [Purchase], quarter: Quarter) -> Bool {
  every it in all {
    if it.quarter == quarter and is_on_several_trips(it, all) { is_reported(it, found) }
  }
}

pub spec fn is_reported(purchase: Purchase, found: [Problem]) -> Bool {
  any problem in found {
    problem is :repeated(trip_ids, odometer, state, gallons)
      and trip_ids.has(purchase.trip_id)
      and (odometer, state, gallons)
        == (purchase.odometer, purchase.receipt.state, purchase.receipt.gallons)
  }
}

pub spec fn span_between(lower: Stretch, higher: Stretch) -> Span {
  Span { first: lower.trip_id, second: higher.trip_id, from: lower.to, to: higher.from }
}
