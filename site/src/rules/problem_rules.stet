// The rules that a quarter's problems must keep, and then what it means to have none of each kind.
part of problems

// No trip covers any mile of a gap.
pub proof fn gaps_are_uncovered(unit: Unit) {
  claim every gap in gaps(unit.stretches) {
    every trip in unit.counted { trip.to <= gap.from or gap.to <= trip.from }
  }

  prove every at in 1..unit.stretches.size {
    every trip in unit.counted {
      misses_between(trip, unit.stretches[at - 1], unit.stretches[at])
    }
  } by {
    gap_is_uncovered(unit, at, trip)
  }
}

// No quarter is filed while the unit's own papers show that the miles just past its end are on no
// trip. `beyond` is on any of its trips, finished or not.
pub proof fn ready_quarter_leads_on(unit: Unit, last: CountedTrip, id: Int, beyond: Entry) {
  require unit.counted.has(last) and every it in unit.counted { it == last or it.to < last.to }
  require find(unit, last.quarter_at(last.to), false).is_empty()
  require unit.trips.get(id) is some(trip) and trip.sheet.entries.has(beyond)
  require beyond.odometer > last.to
  claim any _, trip in unit.trips { has_mile(trip.sheet.entries, last.to) }

  last_has_the_last_mile(unit, last)
  uncounted_papers_are_on_drafts(unit)
  reaches_up(unit, last.to, beyond.odometer)
}

// Nor while they show that of the miles just before its start.
pub proof fn ready_quarter_follows_on(unit: Unit, first: CountedTrip, id: Int, before: Entry) {
  require unit.counted.has(first)
    and every it in unit.counted { it == first or it.from > first.from }
  require find(unit, first.quarter_at(first.from), false).is_empty()
  require unit.trips.get(id) is some(trip) and trip.sheet.entries.has(before)
  require before.odometer < first.from
  claim any _, trip in unit.trips { has_mile(trip.sheet.entries, first.from - 1) }

  first_has_the_first_mile(unit, first)
  uncounted_papers_are_on_drafts(unit)
  reaches_down(unit, before.odometer, first.from)
}

spec fn has_mile(papers: [Entry], mile: Int) -> Bool {
  (any it in papers { it.odometer <= mile }) and any it in papers { it.odometer > mile }
}

pub spec fn never_goes_back(driven: [Stretch]) -> Bool {
  every at in 1..driven.size { driven[at - 1].quarter <= driven[at].quarter }
}

spec fn has_no_undated_trip(unit: Unit) -> Bool {
  every _, trip in unit.trips { not is_undated(trip) }
}

spec fn is_undated(trip: Trip) -> Bool {
  trip.sheet.entries.size > 0 and every paper in trip.sheet.entries { paper.day is none }
}

pub spec fn has_no_gap(quarter: Quarter, unit: Unit) -> Bool {
  every at in 1..unit.stretches.size {
    (lower, higher) = (unit.stretches[at - 1], unit.stretches[at])
    lower.to >= higher.from or every trip in unit.counted {
      if trip.id == lower.trip_id or trip.id == higher.trip_id {
        not trip.gives(quarter, lower.to, higher.from)
      }
    }
  }
}

spec fn has_no_gap_to_draft(side: Side, quarter: Quarter, unit: Unit) -> Bool {
  if unit.stretches.size == 0 { return true }

  (lowest, highest) = (unit.stretches[0], unit.stretches[unit.stretches.size - 1])
  every trip in unit.counted {
    every reading: Int {
      if is_on_draft(reading, unit) {
        not match side {
          :below => trip.id == lowest.trip_id
            and trip.quarter_at(lowest.from) == quarter
            and is_uncovered(reading, lowest.from, unit)
          :above => trip.id == highest.trip_id
            and trip.quarter_at(highest.to) == quarter
            and is_uncovered(highest.to, reading, unit)
        }
      }
    }
  }
}

spec fn has_draft_readings(marks: [Mark], unit: Unit) -> Bool {
  every reading: Int {
    is_on_draft(reading, unit) == any it in marks { it.odometer == reading }
  }
}

spec fn is_on_draft(reading: Int, unit: Unit) -> Bool {
  any _, trip in unit.trips { is_draft_at(reading, trip) }
}

spec fn is_draft_at(reading: Int, trip: Trip) -> Bool {
  trip.finished_on is none and any paper in trip.sheet.entries { paper.odometer == reading }
}

// There are miles between these readings, and every trip lies wholly to one side of them.
spec fn is_uncovered(from: Int, to: Int, unit: Unit) -> Bool {
  from < to and every _, trip in unit.trips {
    (every paper in trip.sheet.entries { paper.odometer <= from })
      or every paper in trip.sheet.entries { paper.odometer >= to }
  }
}

spec fn has_no_overlap_or_jump(quarter: Quarter, trips: [CountedTrip]) -> Bool {
  every one in trips {
    every other in trips { not overlaps_or_jumps(quarter, one, other) }
  }
}

// They share a mile, or one ends where the other begins but in a different state.
spec fn overlaps_or_jumps(quarter: Quarter, one: CountedTrip, other: CountedTrip) -> Bool {
  (from, to) = (max(one.from, other.from), min(one.to, other.to))
  ((one.id < other.id and one.from < other.to and other.from < one.to)
      or (one.to == other.from and one.ends_in != other.begins_in))
    and (one.gives(quarter, from, to) or other.gives(quarter, from, to))
}

spec fn has_no_repeat(quarter: Quarter, all: [Purchase]) -> Bool {
  every it in all { it.quarter != quarter or not is_on_several_trips(it, all) }
}

spec fn is_on_several_trips(purchase: Purchase, all: [Purchase]) -> Bool {
  any other in all {
    other.trip_id != purchase.trip_id and ledger.are_alike(purchase, other)
  }
}

spec fn has_no_draft(quarter: Quarter, unit: Unit) -> Bool {
  every _, trip in unit.trips {
    trip.finished_on is not none or not is_dated_in(quarter, trip.sheet.entries)
  }
}

spec fn reports_repeats(found: [Problem], all: [Purchase], quarter: Quarter) -> Bool {
  every it in all {
    if it.quarter == quarter and is_on_several_trips(it, all) { is_reported(it, found) }
  }
}

pub spec fn is_reported(purchase: Purchase, found: [Problem]) -> Bool {
  any problem in found {
    problem is :repeated(trip_ids, odometer, state, gallons)
      and trip_ids.has(purchase.trip_id)
      and (odometer, state, gallons)
        == (purchase.odometer, purchase.receipt.state, purchase.receipt.gallons)
  }
}

spec fn gap_between(lower: Stretch, higher: Stretch) -> Gap {
  Gap { from: lower.to, to: higher.from, trip_below: lower.trip_id, trip_above: higher.trip_id }
}
