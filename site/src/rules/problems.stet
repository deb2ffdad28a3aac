// Finds what keeps a unit's quarter from being Ready.
import ./counted { CountedTrip }
import ./entry { Gallons, Odometer }
import ./ledger { Purchase, Stretch }
import ./quarter { Quarter, is_dated_in }
import ./states { State }
import ./unit { Unit }

// Two trips by their numbers, and the readings that a problem between them runs over.
pub data Span { first: Int, second: Int, from: Odometer, to: Odometer }

pub type Problem =
  | gap(Span)
  | overlap(Span)
  | repeated(trip_ids: List<Int>, odometer: Odometer, state: State, gallons: Gallons)
  | jump(Span, ends_in: State, begins_in: State)
  | draft(trip_id: Int)
  | undated(trip_id: Int)
  | goes_back(lower: Stretch, higher: Stretch)
  | unread

pub fn Problem.trip_ids(self) -> List<Int> {
  match self {
    :gap(span) | :overlap(span) | :jump(span, _, _) => [span.first, span.second]
    :repeated(ids, _, _, _) => ids
    :draft(id) | :undated(id) => [id]
    :goes_back(lower, higher) if lower.trip_id == higher.trip_id => [lower.trip_id]
    :goes_back(lower, higher) => [lower.trip_id, higher.trip_id]
    :unread => []
  }
}

pub fn status(found: [Problem]) -> Text { if found.is_empty() { "Ready" } else { "Not ready" } }

// A unit that has no quarter can still have problems.
pub fn find(unit: Unit, quarter: Quarter?, has_unread_text: Bool) -> List<Problem> {
  var found = List<Problem>()
  if quarter is some(chosen) {
    found += gaps(unit.stretches).filter(gap => is_shown(gap, unit, chosen)).map(gap => :gap(gap))
    found += clashes(unit.counted, chosen)
    found += repeats(unit.purchases, chosen)
    found += drafts(unit, chosen)
  }

  found += undated_trips(unit)
  found += steps_back(unit.stretches)
  if has_unread_text { found.push(:unread) }
  found
}

fn gaps(stretches: [Stretch]) -> List<Span> {
  var found = List<Span>()
  for at in 1..stretches.size {
    (lower, higher) = (stretches[at - 1], stretches[at])
    if lower.to < higher.from {
      found.push(Span {
        first: lower.trip_id,
        second: higher.trip_id,
        from: lower.to,
        to: higher.from,
      })
    }
  }

  found
}

fn is_shown(gap: Span, unit: Unit, quarter: Quarter) -> Bool {
  unit.counted.any(trip => {
    (trip.id == gap.first or trip.id == gap.second) and trip.gives(quarter, gap.from, gap.to)
  })
}

fn clashes(trips: [CountedTrip], quarter: Quarter) -> List<Problem> {
  var found = List<Problem>()
  for first in trips {
    for second in trips {
      (from, to) = (max(first.from, second.from), min(first.to, second.to))
      overlaps = first.id < second.id and from < to
      jumps = first.to == second.from and first.ends_in != second.begins_in
      if not (overlaps or jumps) { continue }
      if not (first.gives(quarter, from, to) or second.gives(quarter, from, to)) { continue }

      span = Span { first: first.id, second: second.id, from, to }
      found.push(
        if overlaps { :overlap(span) } else { :jump(span, first.ends_in, second.begins_in) }
      )
    }
  }

  found
}

fn repeats(purchases: [Purchase], quarter: Quarter) -> List<Problem> {
  var found = List<Problem>()
  for likeness, alike in purchases.group_by(it => it.likeness()) {
    var trip_ids = alike.map(it => it.trip_id)
    trip_ids.dedup()
    if trip_ids.size > 1 and alike.any(it => it.quarter == quarter) {
      found.push(:repeated(trip_ids, likeness.0, likeness.1, likeness.2))
    }
  }

  found
}

fn drafts(unit: Unit, quarter: Quarter) -> List<Problem> {
  var found = List<Problem>()
  for id, trip in unit.trips {
    if not trip.is_finished() and is_dated_in(quarter, trip.sheet.entries) {
      found.push(:draft(id))
    }
  }

  found
}

fn undated_trips(unit: Unit) -> List<Problem> {
  var found = List<Problem>()
  for id, trip in unit.trips {
    papers = trip.sheet.entries
    if not papers.is_empty() and papers.all(paper => paper.day is none) { found.push(:undated(id)) }
  }

  found
}

fn steps_back(stretches: [Stretch]) -> List<Problem> {
  var found = List<Problem>()
  for at in 1..stretches.size {
    (lower, higher) = (stretches[at - 1], stretches[at])
    if higher.quarter < lower.quarter { found.push(:goes_back(lower, higher)) }
  }

  found
}
