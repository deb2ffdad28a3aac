// Why a gap is on no trip, and why a quarter with no problem has no missing miles next to it.
part of problems

proof fn covered_mile_is_in_a_stretch(unit: Unit, mile: Int) {
  claim (any trip in unit.counted { trip.from <= mile < trip.to })
    == any it in unit.stretches { it.from <= mile < it.to }
}

spec fn misses_between(trip: CountedTrip, lower: Stretch, higher: Stretch) -> Bool {
  lower.to >= higher.from or trip.to <= lower.to or higher.from <= trip.from
}

proof fn gap_is_uncovered(unit: Unit, at: Int, trip: CountedTrip) {
  require 1 <= at < unit.stretches.size and unit.counted.has(trip)
  claim misses_between(trip, unit.stretches[at - 1], unit.stretches[at])

  covered_mile_is_in_a_stretch(unit, max(trip.from, unit.stretches[at - 1].to))
}

proof fn last_has_the_last_mile(unit: Unit, last: CountedTrip) {
  require unit.counted.has(last) and every it in unit.counted { it == last or it.to < last.to }
  claim unit.stretches.last() is some(it) and it.to == last.to and it.trip_id == last.id

  covered_mile_is_in_a_stretch(unit, last.to - 1)
}

proof fn first_has_the_first_mile(unit: Unit, first: CountedTrip) {
  require unit.counted.has(first)
  require every it in unit.counted { it == first or it.from > first.from }
  claim unit.stretches.first() is some(it) and it.from == first.from and it.trip_id == first.id
}

proof fn uncounted_papers_are_on_drafts(unit: Unit) {
  require has_no_undated_trip(unit)
  claim every _, trip in unit.trips {
    every paper in trip.sheet.entries {
      is_on_draft(paper.odometer, unit)
        or any it in unit.counted { it.from <= paper.odometer <= it.to }
    }
  }
}

spec fn has_paper_at(reading: Int, unit: Unit) -> Bool {
  any _, trip in unit.trips {
    any paper in trip.sheet.entries { paper.odometer == reading }
  }
}

// Whichever trip reaches into those readings either has their first mile, or begins nearer.
proof fn reaches_up(unit: Unit, from: Int, to: Int) {
  require from < to and has_paper_at(to, unit)
  require every reading in from + 1..=to {
    not (has_paper_at(reading, unit) and is_uncovered(from, reading, unit))
  }

  claim any _, trip in unit.trips { has_mile(trip.sheet.entries, from) }
  decreases to - from

  if range_list(from + 1, to).first_where(it => has_paper_at(it, unit)) is some(nearer) {
    reaches_up(unit, from, nearer)
  } else {
    no_paper_between(unit, from, to)
  }
}

proof fn reaches_down(unit: Unit, from: Int, to: Int) {
  require from < to and has_paper_at(from, unit)
  require every reading in from..to {
    not (has_paper_at(reading, unit) and is_uncovered(reading, to, unit))
  }

  claim any _, trip in unit.trips { has_mile(trip.sheet.entries, to - 1) }
  decreases to - from

  if range_list(from + 1, to).first_where(it => has_paper_at(it, unit)) is some(nearer) {
    reaches_down(unit, nearer, to)
  } else {
    no_paper_between(unit, from, to)
  }
}

proof fn no_paper_between(unit: Unit, from: Int, to: Int) {
  require from < to and range_list(from + 1, to).first_where(it => has_paper_at(it, unit)) is none
  claim every _, trip in unit.trips {
    every paper in trip.sheet.entries { paper.odometer <= from or to <= paper.odometer }
  }
}
