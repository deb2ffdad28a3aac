// Finds what keeps a unit's quarter from being Ready.
import ./counted { CountedTrip }
import ./entry { Gallons, Odometer }
import ./ledger { Purchase, Stretch }
import ./measure { Measure, length }
import ./quarter { Quarter, is_dated_in }
import ./states { State }
import ./trip { Trip }
import ./unit { Unit }

// Miles that no trip covers, and the numbers of the trips on either side of them.
pub data Gap { from: Odometer, to: Odometer, trip_below: Int, trip_above: Int }

pub type Side = below | above

pub fn Gap.trip_on(self, side: Side) -> Int {
  if side == :below { @trip_below } else { @trip_above }
}

// Miles that two counted trips both cover.
pub data Overlap { from: Odometer, to: Odometer, lower_number: Int, higher_number: Int }

// The state that a trip begins or ends in.
pub data TripEnd { trip_id: Int, state: State }

pub type Problem =
  | gap(Gap)
  | gap_to_draft(Gap, draft_is: Side)
  | overlap(Overlap)
  | jump(odometer: Odometer, ending: TripEnd, beginning: TripEnd)
  | repeated(trip_ids: List<Int>, odometer: Odometer, state: State, gallons: Gallons)
  | draft(trip_id: Int)
  | undated(trip_id: Int)
  | goes_back(lower: Stretch, higher: Stretch)
  | unread

pub fn Problem.trip_ids(self) -> List<Int> {
  match self {
    :gap(gap) | :gap_to_draft(gap, _) => [gap.trip_below, gap.trip_above]
    :overlap(overlap) => [overlap.lower_number, overlap.higher_number]
    :jump(_, ending, beginning) => [ending.trip_id, beginning.trip_id]
    :repeated(ids, _, _, _) => ids
    :draft(id) | :undated(id) => [id]
    :goes_back(lower, higher) if lower.trip_id == higher.trip_id => [lower.trip_id]
    :goes_back(lower, higher) => [lower.trip_id, higher.trip_id]
    :unread => []
  }
}

pub fn status(found: [Problem]) -> Text {
  if found.is_empty() { "Ready" } else { "Not ready" }
}

// A unit that has no quarter can still have problems.
pub fn find(unit: Unit, quarter: Quarter?, has_unread_text: Bool) -> List<Problem> {
  claim result.is_empty()
    == (not has_unread_text
      and is_sound(unit)
      and if quarter is some(chosen) { is_whole(chosen, unit) })
  claim if quarter is some(chosen) { reports_repeats(result, unit.purchases, chosen) }

  var found = List<Problem>()
  if quarter is some(chosen) {
    found += gaps(unit.stretches).filter(gap => is_shown(gap, unit, chosen)).map(gap => :gap(gap))

    // This saves the prover a long search.
    prove found.is_empty() == has_no_gap(chosen, unit)
    found += gaps_to_drafts(unit, chosen)
    found += overlaps_and_jumps(unit.counted, chosen)
    found += repeats(unit.purchases, chosen)
    found += drafts(unit, chosen)
  }

  found += undated_trips(unit)
  found += steps_back(unit.stretches)
  if has_unread_text { found.push(:unread) }
  found
}

pub fn gaps(stretches: [Stretch]) -> List<Gap> {
  claim every at in 1..stretches.size {
    if stretches[at - 1].to < stretches[at].from {
      result.has(gap_between(stretches[at - 1], stretches[at]))
    }
  }

  claim every gap in result {
    gap.from < gap.to
      and any at in 1..stretches.size { gap == gap_between(stretches[at - 1], stretches[at]) }
  }

  claim if ledger.is_in_line(stretches) and stretches.size > 0 {
    every measure: Measure {
      stretches.sum(it => length(measure, it.from, it.to))
          + result.sum(it => length(measure, it.from, it.to))
        == length(measure, stretches[0].from, stretches[stretches.size - 1].to)
    }
  }

  var found = List<Gap>()
  for at in 1..stretches.size {
    (lower, higher) = (stretches[at - 1], stretches[at])
    if lower.to < higher.from {
      found.push(Gap {
        from: lower.to,
        to: higher.from,
        trip_below: lower.trip_id,
        trip_above: higher.trip_id,
      })
    }
  }

  found
}

fn is_shown(gap: Gap, unit: Unit, quarter: Quarter) -> Bool {
  unit.counted.any(trip => {
    (trip.id == gap.trip_below or trip.id == gap.trip_above)
      and trip.gives(quarter, gap.from, gap.to)
  })
}

// A reading, and the number of the trip that has it.
data Mark { odometer: Odometer, trip_id: Int }

fn gaps_to_drafts(unit: Unit, quarter: Quarter) -> List<Problem> {
  claim result.is_empty()
    == (has_no_gap_to_draft(:below, quarter, unit) and has_no_gap_to_draft(:above, quarter, unit))

  on_drafts = marks_on_drafts(unit)
  var found = List<Problem>()
  if gap_to_draft(:below, on_drafts, unit, quarter) is some(gap) { found.push(gap) }
  if gap_to_draft(:above, on_drafts, unit, quarter) is some(gap) { found.push(gap) }
  found
}

// The gap from the counted miles to the nearest draft on this side of them. If several drafts are
// as near, the lowest-numbered is named.
fn gap_to_draft(side: Side, on_drafts: [Mark], unit: Unit, quarter: Quarter) -> Problem? {
  proved require has_draft_readings(on_drafts, unit)
  claim (result is none) == has_no_gap_to_draft(side, quarter, unit)

  edge = try edge_of(unit.stretches, side)
  beyond = on_drafts.filter(it => miles_beyond(edge, side, it) > 0)
  nearest = try beyond.min_by(it => (miles_beyond(edge, side, it), it.trip_id))
  (lower, higher) = if side == :below { (nearest, edge) } else { (edge, nearest) }
  (from, to) = (lower.odometer, higher.odometer)
  if not falls_in(quarter, edge, unit) or unit.reaches_into(from, to) { return none }

  prove is_on_draft(nearest.odometer, unit) and is_uncovered(from, to, unit)
  :gap_to_draft(Gap { from, to, trip_below: lower.trip_id, trip_above: higher.trip_id }, side)
}

// Where the counted miles end on this side.
fn edge_of(stretches: [Stretch], side: Side) -> Mark? {
  match side {
    :below => stretches.first().map(it => Mark { odometer: it.from, trip_id: it.trip_id })
    :above => stretches.last().map(it => Mark { odometer: it.to, trip_id: it.trip_id })
  }
}

fn miles_beyond(edge: Mark, side: Side, mark: Mark) -> Int {
  if side == :below { edge.odometer - mark.odometer } else { mark.odometer - edge.odometer }
}

fn marks_on_drafts(unit: Unit) -> List<Mark> {
  claim has_draft_readings(result, unit)

  var found = List<Mark>()
  for trip_id, trip in unit.trips {
    if not trip.is_finished() {
      found += trip.sheet.entries.map(paper => Mark { odometer: paper.odometer, trip_id })
    }
  }

  found
}

fn falls_in(quarter: Quarter, mark: Mark, unit: Unit) -> Bool {
  unit.counted.any(trip => trip.id == mark.trip_id and trip.quarter_at(mark.odometer) == quarter)
}

// The two kinds are listed together, in the order of their trips.
fn overlaps_and_jumps(trips: [CountedTrip], quarter: Quarter) -> List<Problem> {
  claim result.is_empty() == has_no_overlap_or_jump(quarter, trips)

  var found = List<Problem>()
  for at, one in trips {
    invariant found.is_empty() == every done in trips[..at] {
      every other in trips { not overlaps_or_jumps(quarter, done, other) }
    }

    spec was_empty = found.is_empty()
    for next, other in trips {
      invariant found.is_empty()
        == (was_empty and every it in trips[..next] { not overlaps_or_jumps(quarter, one, it) })

      if overlap_of(one, other, quarter) is some(overlap) { found.push(overlap) }
      if jump_between(one, other, quarter) is some(jump) { found.push(jump) }
    }
  }

  found
}

// A pair's overlap is found only with its lower-numbered trip first, so that it's listed once.
fn overlap_of(one: CountedTrip, other: CountedTrip, quarter: Quarter) -> Problem? {
  (from, to) = (max(one.from, other.from), min(one.to, other.to))
  if one.id >= other.id or from >= to { return none }
  if not (one.gives(quarter, from, to) or other.gives(quarter, from, to)) { return none }
  :overlap(Overlap { from, to, lower_number: one.id, higher_number: other.id })
}

fn jump_between(ending: CountedTrip, beginning: CountedTrip, quarter: Quarter) -> Problem? {
  odometer = ending.to
  if beginning.from != odometer or beginning.begins_in == ending.ends_in { return none }
  if ending.quarter_at(odometer) != quarter and beginning.quarter_at(odometer) != quarter {
    return none
  }

  :jump(
    odometer,
    TripEnd { trip_id: ending.id, state: ending.ends_in },
    TripEnd { trip_id: beginning.id, state: beginning.begins_in },
  )
}

fn repeats(purchases: [Purchase], quarter: Quarter) -> List<Problem> {
  claim result.is_empty() == has_no_repeat(quarter, purchases)
  claim reports_repeats(result, purchases, quarter)

  var found = List<Problem>()
  groups = purchases.group_by(it => it.likeness())
  for likeness, alike in groups {
    invariant found.is_empty() or not has_no_repeat(quarter, purchases)
    invariant every it in purchases {
      if not _rest.has(it.likeness())
          and it.quarter == quarter
          and is_on_several_trips(it, purchases) {
        is_reported(it, found)
      }
    }

    prove every it in alike { purchases.has(it) and it.likeness() == likeness }
    trip_ids = trips_with(alike)
    if trip_ids.size > 1 and alike.any(it => it.quarter == quarter) {
      found.push(:repeated(trip_ids, likeness.0, likeness.1, likeness.2))
    }
  }

  found
}

// Each one's number comes once, with the lowest first.
fn trips_with(receipts: [Purchase]) -> List<Int> {
  claim every it in receipts { result.has(it.trip_id) }
  claim every it in receipts {
    (result.size > 1) == any other in receipts { other.trip_id != it.trip_id }
  }

  var trip_ids = receipts.map(it => it.trip_id).sorted()
  trip_ids.dedup()
  trip_ids
}

fn drafts(unit: Unit, quarter: Quarter) -> List<Problem> {
  claim result.is_empty() == has_no_draft(quarter, unit)

  var found = List<Problem>()
  for id, trip in unit.trips {
    if not trip.is_finished() and is_dated_in(quarter, trip.sheet.entries) {
      found.push(:draft(id))
    }
  }

  found
}

fn undated_trips(unit: Unit) -> List<Problem> {
  claim result.is_empty() == every _, trip in unit.trips { not is_undated(trip) }

  var found = List<Problem>()
  for id, trip in unit.trips {
    papers = trip.sheet.entries
    if not papers.is_empty() and papers.all(paper => paper.day is none) { found.push(:undated(id)) }
  }

  found
}

fn steps_back(stretches: [Stretch]) -> List<Problem> {
  claim result.is_empty() == never_goes_back(stretches)

  var found = List<Problem>()
  for at in 1..stretches.size {
    (lower, higher) = (stretches[at - 1], stretches[at])
    if higher.quarter < lower.quarter { found.push(:goes_back(lower, higher)) }
  }

  found
}

// What all of a unit's quarters need.
pub spec fn is_sound(unit: Unit) -> Bool {
  never_goes_back(unit.stretches) and every _, trip in unit.trips { not is_undated(trip) }
}

pub spec fn never_goes_back(driven: [Stretch]) -> Bool {
  every at in 1..driven.size { driven[at - 1].quarter <= driven[at].quarter }
}

spec fn is_undated(trip: Trip) -> Bool {
  trip.sheet.entries.size > 0 and every paper in trip.sheet.entries { paper.day is none }
}

// What this quarter needs besides.
pub spec fn is_whole(quarter: Quarter, unit: Unit) -> Bool {
  has_no_gap(quarter, unit)
    and has_no_gap_to_draft(:below, quarter, unit)
    and has_no_gap_to_draft(:above, quarter, unit)
    and has_no_overlap_or_jump(quarter, unit.counted)
    and has_no_repeat(quarter, unit.purchases)
    and has_no_draft(quarter, unit)
}

pub spec fn has_no_gap(quarter: Quarter, unit: Unit) -> Bool {
  every at in 1..unit.stretches.size {
    (lower, higher) = (unit.stretches[at - 1], unit.stretches[at])
    lower.to >= higher.from or every trip in unit.counted {
      if trip.id == lower.trip_id or trip.id == higher.trip_id {
        not trip.gives(quarter, lower.to, higher.from)
      }
    }
  }
}

pub spec fn has_no_gap_to_draft(side: Side, quarter: Quarter, unit: Unit) -> Bool {
  if unit.stretches.size == 0 { return true }

  (lowest, highest) = (unit.stretches[0], unit.stretches[unit.stretches.size - 1])
  every trip in unit.counted {
    every reading: Int {
      if is_on_draft(reading, unit) {
        not match side {
          :below => trip.id == lowest.trip_id
            and trip.quarter_at(lowest.from) == quarter
            and is_uncovered(reading, lowest.from, unit)
          :above => trip.id == highest.trip_id
            and trip.quarter_at(highest.to) == quarter
            and is_uncovered(highest.to, reading, unit)
        }
      }
    }
  }
}

spec fn has_draft_readings(marks: [Mark], unit: Unit) -> Bool {
  every reading: Int {
    is_on_draft(reading, unit) == any it in marks { it.odometer == reading }
  }
}

pub spec fn is_on_draft(reading: Int, unit: Unit) -> Bool {
  any _, trip in unit.trips { is_draft_at(reading, trip) }
}

spec fn is_draft_at(reading: Int, trip: Trip) -> Bool {
  trip.finished_on is none and any paper in trip.sheet.entries { paper.odometer == reading }
}

// There are miles between these readings, and every trip lies wholly to one side of them.
pub spec fn is_uncovered(from: Int, to: Int, unit: Unit) -> Bool {
  from < to and every _, trip in unit.trips {
    (every paper in trip.sheet.entries { paper.odometer <= from })
      or every paper in trip.sheet.entries { paper.odometer >= to }
  }
}

spec fn has_no_overlap_or_jump(quarter: Quarter, trips: [CountedTrip]) -> Bool {
  every one in trips {
    every other in trips { not overlaps_or_jumps(quarter, one, other) }
  }
}

// They share a mile, or one ends where the other begins but in a different state.
spec fn overlaps_or_jumps(quarter: Quarter, one: CountedTrip, other: CountedTrip) -> Bool {
  (from, to) = (max(one.from, other.from), min(one.to, other.to))
  ((one.id < other.id and one.from < other.to and other.from < one.to)
      or (one.to == other.from and one.ends_in != other.begins_in))
    and (one.gives(quarter, from, to) or other.gives(quarter, from, to))
}

spec fn has_no_repeat(quarter: Quarter, all: [Purchase]) -> Bool {
  every it in all { it.quarter != quarter or not is_on_several_trips(it, all) }
}

pub spec fn is_on_several_trips(purchase: Purchase, all: [Purchase]) -> Bool {
  any other in all {
    other.trip_id != purchase.trip_id and ledger.are_alike(purchase, other)
  }
}

spec fn has_no_draft(quarter: Quarter, unit: Unit) -> Bool {
  every _, trip in unit.trips {
    trip.finished_on is not none or not is_dated_in(quarter, trip.sheet.entries)
  }
}

spec fn reports_repeats(found: [Problem], all: [Purchase], quarter: Quarter) -> Bool {
  every it in all {
    if it.quarter == quarter and is_on_several_trips(it, all) { is_reported(it, found) }
  }
}

pub spec fn is_reported(purchase: Purchase, found: [Problem]) -> Bool {
  any problem in found {
    problem is :repeated(trip_ids, odometer, state, gallons)
      and trip_ids.has(purchase.trip_id)
      and (odometer, state, gallons)
        == (purchase.odometer, purchase.receipt.state, purchase.receipt.gallons)
  }
}

pub spec fn gap_between(lower: Stretch, higher: Stretch) -> Gap {
  Gap { from: lower.to, to: higher.from, trip_below: lower.trip_id, trip_above: higher.trip_id }
}
