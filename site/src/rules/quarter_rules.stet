// The rules that must hold of a unit's quarters, whatever its trips are.
part of figures

// A mile that counted trips cover is in one stretch of one of the unit's quarters, and any other
// mile is in none.
pub proof fn each_mile_counts_once(unit: Unit, mile: Int) {
  spec is_covered = any trip in unit.counted { trip.from <= mile < trip.to }
  claim unit.stretches.count(it => it.from <= mile < it.to) == Int(is_covered)
  claim every it in unit.stretches { unit.quarters().has(it.quarter) }

  in_one_at_most(unit.stretches, mile)
  stretches_have_quarters(unit)
}

// The quarters' miles and the gaps add up to the highest reading minus the lowest.
pub proof fn miles_and_gaps_add_up(unit: Unit, lowest: Int, highest: Int, measure: Measure) {
  require every trip in unit.counted { lowest <= trip.from and trip.to <= highest }
  require any trip in unit.counted { trip.from == lowest }
  require any trip in unit.counted { trip.to == highest }
  claim unit.quarters()
        .sum(quarter => stretches_in(quarter, unit).sum(it => length(measure, it.from, it.to)))
      + problems.gaps(unit.stretches).sum(gap => length(measure, gap.from, gap.to))
    == length(measure, lowest, highest)

  stretches_have_quarters(unit)
  quarters_share_out(unit.quarters(), unit.stretches, measure)
  stretches_reach_the_ends(unit, lowest, highest)
}

// No trip covers any mile of a gap.
pub proof fn gaps_are_uncovered(unit: Unit) {
  claim every gap in problems.gaps(unit.stretches) {
    every trip in unit.counted { trip.to <= gap.from or gap.to <= trip.from }
  }

  prove every at in 1..unit.stretches.size {
    every trip in unit.counted {
      misses_between(trip, unit.stretches[at - 1], unit.stretches[at])
    }
  } by {
    gap_is_uncovered(unit, at, trip)
  }
}

pub proof fn ready_quarter_adds_up(
  unit: Unit,
  quarter: Quarter,
  has_unread_text: Bool,
  measure: Measure,
) {
  require problems.find(unit, quarter, has_unread_text).is_empty()

  spec report = add_up(unit, quarter, measure)
  claim report.states.values().sum(it => it.distance)
    == if report.readings is some((low, high)) { high - low } else { 0 }

  gaps_lead_elsewhere(unit, quarter)
  runs_unbroken(unit.stretches, quarter, measure)
}

// A receipt's quarter is one of the unit's. It counts there and in no other, or else that quarter
// reports it as repeated.
pub proof fn each_receipt_counts_once(
  unit: Unit,
  receipt: Purchase,
  other: Quarter,
  has_unread_text: Bool,
) {
  require unit.purchases.has(receipt) and other != receipt.quarter
  claim unit.quarters().has(receipt.quarter) and not purchases_in(other, unit).has(receipt)
  claim purchases_in(receipt.quarter, unit).count(it => it == receipt)
      == unit.purchases.count(it => it == receipt)
    or problems.is_reported(receipt, problems.find(unit, receipt.quarter, has_unread_text))

  purchase_has_quarter(unit, receipt)
}

// No fuel is credited to two trips, in one quarter or in two.
pub proof fn no_receipt_counts_on_two_trips(unit: Unit, one: Purchase, other: Purchase) {
  require purchases_in(one.quarter, unit).has(one) and purchases_in(other.quarter, unit).has(other)
  claim one.trip_id == other.trip_id or not ledger.are_alike(one, other)
}

// No quarter is filed while the unit's own papers show that the miles just past its end are on no
// trip. `beyond` is on any of its trips, finished or not.
pub proof fn ready_quarter_leads_on(unit: Unit, last: CountedTrip, id: Int, beyond: Entry) {
  require unit.counted.has(last) and every it in unit.counted { it == last or it.to < last.to }
  require problems.find(unit, last.quarter_at(last.to), false).is_empty()
  require unit.trips.get(id) is some(trip) and trip.sheet.entries.has(beyond)
  require beyond.odometer > last.to
  claim any _, trip in unit.trips { has_mile(trip.sheet.entries, last.to) }

  last_has_the_last_mile(unit, last)
  uncounted_papers_are_on_drafts(unit)
  reaches_up(unit, last.to, beyond.odometer)
}

// Nor while they show that of the miles just before its start.
pub proof fn ready_quarter_follows_on(unit: Unit, first: CountedTrip, id: Int, before: Entry) {
  require unit.counted.has(first)
    and every it in unit.counted { it == first or it.from > first.from }
  require problems.find(unit, first.quarter_at(first.from), false).is_empty()
  require unit.trips.get(id) is some(trip) and trip.sheet.entries.has(before)
  require before.odometer < first.from
  claim any _, trip in unit.trips { has_mile(trip.sheet.entries, first.from - 1) }

  first_has_the_first_mile(unit, first)
  uncounted_papers_are_on_drafts(unit)
  reaches_down(unit, before.odometer, first.from)
}

spec fn has_mile(papers: [Entry], mile: Int) -> Bool {
  (any it in papers { it.odometer <= mile }) and any it in papers { it.odometer > mile }
}
