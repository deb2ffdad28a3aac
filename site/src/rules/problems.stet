// Finds what keeps a unit's quarter from being Ready.
import ./counted { CountedTrip }
import ./entry { Entry, Gallons, Odometer }
import ./ledger { Purchase, Stretch }
import ./measure { Measure, length }
import ./quarter { Quarter, is_dated_in }
import ./states { State }
import ./trip { Trip }
import ./unit { Unit }

part problem_rules
part proofs/problem_rules

// Miles that no trip covers, and the numbers of the trips on either side of them.
pub data Gap { from: Odometer, to: Odometer, trip_below: Int, trip_above: Int }

pub type Side = below | above

pub fn Gap.trip_on(self, side: Side) -> Int {
  if side == :below { @trip_below } else { @trip_above }
}

// Miles that two counted trips both cover.
pub data Overlap { from: Odometer, to: Odometer, lower_number: Int, higher_number: Int }

// The state that a trip begins or ends in.
pub data TripEnd { trip_id: Int, state: State }

pub type Problem =
  | gap(Gap)
  | gap_to_draft(Gap, draft_is: Side)
  | overlap(Overlap)
  | jump(odometer: Odometer, ending: TripEnd, beginning: TripEnd)
  | repeated(trip_ids: List<Int>, odometer: Odometer, state: State, gallons: Gallons)
  | draft(trip_id: Int)
  | undated(trip_id: Int)
  | goes_back(lower: Stretch, higher: Stretch)
  | unread

pub fn Problem.trip_ids(self) -> List<Int> {
  match self {
    :gap(gap) | :gap_to_draft(gap, _) => [gap.trip_below, gap.trip_above]
    :overlap(overlap) => [overlap.lower_number, overlap.higher_number]
    :jump(_, ending, beginning) => [ending.trip_id, beginning.trip_id]
    :repeated(ids, _, _, _) => ids
    :draft(id) | :undated(id) => [id]
    :goes_back(lower, higher) if lower.trip_id == higher.trip_id => [lower.trip_id]
    :goes_back(lower, higher) => [lower.trip_id, higher.trip_id]
    :unread => []
  }
}

pub fn status(found: [Problem]) -> Text {
  if found.is_empty() { "Ready" } else { "Not ready" }
}

// A unit that has no quarter can still have problems.
pub fn find(unit: Unit, quarter: Quarter?, has_unread_text: Bool) -> List<Problem> {
  claim result.is_empty()
    == (not has_unread_text
      and has_no_undated_trip(unit)
      and never_goes_back(unit.stretches)
      and if quarter is some(chosen) {
        has_no_gap(chosen, unit)
          and has_no_gap_to_draft(:below, chosen, unit)
          and has_no_gap_to_draft(:above, chosen, unit)
          and has_no_overlap_or_jump(chosen, unit.counted)
          and has_no_repeat(chosen, unit.purchases)
          and has_no_draft(chosen, unit)
      })

  claim if quarter is some(chosen) { reports_repeats(result, unit.purchases, chosen) }

  var found = List<Problem>()
  if quarter is some(chosen) {
    found += gaps(unit.stretches).filter(gap => is_shown(gap, unit, chosen)).map(gap => :gap(gap))

    // This saves the prover a long search.
    prove found.is_empty() == has_no_gap(chosen, unit)
    found += gaps_to_drafts(unit, chosen)
    found += overlaps_and_jumps(unit.counted, chosen)
    found += repeats(unit.purchases, chosen)
    found += drafts(unit, chosen)
  }

  found += undated_trips(unit)
  found += steps_back(unit.stretches)
  if has_unread_text { found.push(:unread) }
  found
}

pub fn gaps(stretches: [Stretch]) -> List<Gap> {
  claim every at in 1..stretches.size {
    if stretches[at - 1].to < stretches[at].from {
      result.has(gap_between(stretches[at - 1], stretches[at]))
    }
  }

  claim every gap in result {
    gap.from < gap.to
      and any at in 1..stretches.size { gap == gap_between(stretches[at - 1], stretches[at]) }
  }

  claim if ledger.is_in_line(stretches) and stretches.size > 0 {
    every measure: Measure {
      stretches.sum(it => length(measure, it.from, it.to))
          + result.sum(it => length(measure, it.from, it.to))
        == length(measure, stretches[0].from, stretches[stretches.size - 1].to)
    }
  }

  var found = List<Gap>()
  for at in 1..stretches.size {
    (lower, higher) = (stretches[at - 1], stretches[at])
    if lower.to < higher.from {
      found.push(Gap {
        from: lower.to,
        to: higher.from,
        trip_below: lower.trip_id,
        trip_above: higher.trip_id,
      })
    }
  }

  found
}

fn is_shown(gap: Gap, unit: Unit, quarter: Quarter) -> Bool {
  unit.counted.any(trip => {
    (trip.id == gap.trip_below or trip.id == gap.trip_above)
      and trip.gives(quarter, gap.from, gap.to)
  })
}

// A reading, and the number of the trip that has it.
data Mark { odometer: Odometer, trip_id: Int }

fn gaps_to_drafts(unit: Unit, quarter: Quarter) -> List<Problem> {
  claim result.is_empty()
    == (has_no_gap_to_draft(:below, quarter, unit) and has_no_gap_to_draft(:above, quarter, unit))

  on_drafts = marks_on_drafts(unit)
  var found = List<Problem>()
  if gap_to_draft(:below, on_drafts, unit, quarter) is some(gap) { found.push(gap) }
  if gap_to_draft(:above, on_drafts, unit, quarter) is some(gap) { found.push(gap) }
  found
}

// The gap from the counted miles to the nearest draft on this side of them. If several drafts are
// as near, the lowest-numbered is named.
fn gap_to_draft(side: Side, on_drafts: [Mark], unit: Unit, quarter: Quarter) -> Problem? {
  proved require has_draft_readings(on_drafts, unit)
  claim (result is none) == has_no_gap_to_draft(side, quarter, unit)

  edge = try edge_of(unit.stretches, side)
  beyond = on_drafts.filter(it => miles_beyond(edge, side, it) > 0)
  nearest = try beyond.min_by(it => (miles_beyond(edge, side, it), it.trip_id))
  (lower, higher) = if side == :below { (nearest, edge) } else { (edge, nearest) }
  (from, to) = (lower.odometer, higher.odometer)
  if not falls_in(quarter, edge, unit) or unit.reaches_into(from, to) { return none }

  prove is_on_draft(nearest.odometer, unit) and is_uncovered(from, to, unit)
  :gap_to_draft(Gap { from, to, trip_below: lower.trip_id, trip_above: higher.trip_id }, side)
}

// Where the counted miles end on this side.
fn edge_of(stretches: [Stretch], side: Side) -> Mark? {
  match side {
    :below => stretches.first().map(it => Mark { odometer: it.from, trip_id: it.trip_id })
    :above => stretches.last().map(it => Mark { odometer: it.to, trip_id: it.trip_id })
  }
}

fn miles_beyond(edge: Mark, side: Side, mark: Mark) -> Int {
  if side == :below { edge.odometer - mark.odometer } else { mark.odometer - edge.odometer }
}

fn marks_on_drafts(unit: Unit) -> List<Mark> {
  claim has_draft_readings(result, unit)

  var found = List<Mark>()
  for trip_id, trip in unit.trips {
    if not trip.is_finished() {
      found += trip.sheet.entries.map(paper => Mark { odometer: paper.odometer, trip_id })
    }
  }

  found
}

fn falls_in(quarter: Quarter, mark: Mark, unit: Unit) -> Bool {
  unit.counted.any(trip => trip.id == mark.trip_id and trip.quarter_at(mark.odometer) == quarter)
}

// The two kinds are listed together, in the order of their trips.
fn overlaps_and_jumps(trips: [CountedTrip], quarter: Quarter) -> List<Problem> {
  claim result.is_empty() == has_no_overlap_or_jump(quarter, trips)

  var found = List<Problem>()
  for at, one in trips {
    invariant found.is_empty() == every done in trips[..at] {
      every other in trips { not overlaps_or_jumps(quarter, done, other) }
    }

    spec was_empty = found.is_empty()
    for next, other in trips {
      invariant found.is_empty()
        == (was_empty and every it in trips[..next] { not overlaps_or_jumps(quarter, one, it) })

      if overlap_of(one, other, quarter) is some(overlap) { found.push(overlap) }
      if jump_between(one, other, quarter) is some(jump) { found.push(jump) }
    }
  }

  found
}

// A pair's overlap is found only with its lower-numbered trip first, so that it's listed once.
fn overlap_of(one: CountedTrip, other: CountedTrip, quarter: Quarter) -> Problem? {
  (from, to) = (max(one.from, other.from), min(one.to, other.to))
  if one.id >= other.id or from >= to { return none }
  if not (one.gives(quarter, from, to) or other.gives(quarter, from, to)) { return none }
  :overlap(Overlap { from, to, lower_number: one.id, higher_number: other.id })
}

fn jump_between(ending: CountedTrip, beginning: CountedTrip, quarter: Quarter) -> Problem? {
  odometer = ending.to
  if beginning.from != odometer or beginning.begins_in == ending.ends_in { return none }
  if ending.quarter_at(odometer) != quarter and beginning.quarter_at(odometer) != quarter {
    return none
  }

  :jump(
    odometer,
    TripEnd { trip_id: ending.id, state: ending.ends_in },
    TripEnd { trip_id: beginning.id, state: beginning.begins_in },
  )
}

fn repeats(purchases: [Purchase], quarter: Quarter) -> List<Problem> {
  claim result.is_empty() == has_no_repeat(quarter, purchases)
  claim reports_repeats(result, purchases, quarter)

  var found = List<Problem>()
  groups = purchases.group_by(it => it.likeness())
  for likeness, alike in groups {
    invariant found.is_empty() or not has_no_repeat(quarter, purchases)
    invariant every it in purchases {
      if not _rest.has(it.likeness())
          and it.quarter == quarter
          and is_on_several_trips(it, purchases) {
        is_reported(it, found)
      }
    }

    prove every it in alike { purchases.has(it) and it.likeness() == likeness }
    trip_ids = trips_with(alike)
    if trip_ids.size > 1 and alike.any(it => it.quarter == quarter) {
      found.push(:repeated(trip_ids, likeness.0, likeness.1, likeness.2))
    }
  }

  found
}

// Each one's number comes once, with the lowest first.
fn trips_with(receipts: [Purchase]) -> List<Int> {
  claim every it in receipts { result.has(it.trip_id) }
  claim every it in receipts {
    (result.size > 1) == any other in receipts { other.trip_id != it.trip_id }
  }

  var trip_ids = receipts.map(it => it.trip_id).sorted()
  trip_ids.dedup()
  trip_ids
}

fn drafts(unit: Unit, quarter: Quarter) -> List<Problem> {
  claim result.is_empty() == has_no_draft(quarter, unit)

  var found = List<Problem>()
  for id, trip in unit.trips {
    if not trip.is_finished() and is_dated_in(quarter, trip.sheet.entries) {
      found.push(:draft(id))
    }
  }

  found
}

fn undated_trips(unit: Unit) -> List<Problem> {
  claim result.is_empty() == has_no_undated_trip(unit)

  var found = List<Problem>()
  for id, trip in unit.trips {
    papers = trip.sheet.entries
    if not papers.is_empty() and papers.all(paper => paper.day is none) { found.push(:undated(id)) }
  }

  found
}

fn steps_back(stretches: [Stretch]) -> List<Problem> {
  claim result.is_empty() == never_goes_back(stretches)

  var found = List<Problem>()
  for at in 1..stretches.size {
    (lower, higher) = (stretches[at - 1], stretches[at])
    if higher.quarter < lower.quarter { found.push(:goes_back(lower, higher)) }
  }

  found
}
