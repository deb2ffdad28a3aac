// The rules that a quarter's miles and fuel must keep, whatever the unit's trips are. Those about
// its problems are in problem_rules.
part of figures

// A mile that counted trips cover is in one stretch of one of the unit's quarters, and any other
// mile is in none.
pub proof fn each_mile_counts_once(unit: Unit, mile: Int) {
  spec is_covered = any trip in unit.counted { trip.from <= mile < trip.to }
  claim unit.stretches.count(it => it.from <= mile < it.to) == Int(is_covered)
  claim every it in unit.stretches { unit.quarters().has(it.quarter) }

  in_one_at_most(unit.stretches, mile)
  stretches_have_quarters(unit)
}

// The quarters' miles and the gaps add up to the highest reading minus the lowest.
pub proof fn miles_and_gaps_add_up(unit: Unit, lowest: Int, highest: Int, measure: Measure) {
  require every trip in unit.counted { lowest <= trip.from and trip.to <= highest }
  require any trip in unit.counted { trip.from == lowest }
  require any trip in unit.counted { trip.to == highest }
  claim unit.quarters()
        .sum(quarter => stretches_in(quarter, unit).sum(it => length(measure, it.from, it.to)))
      + problems.gaps(unit.stretches).sum(gap => length(measure, gap.from, gap.to))
    == length(measure, lowest, highest)

  stretches_have_quarters(unit)
  quarters_share_out(unit.quarters(), unit.stretches, measure)
  stretches_reach_the_ends(unit, lowest, highest)
}

pub proof fn ready_quarter_adds_up(
  unit: Unit,
  quarter: Quarter,
  has_unread_text: Bool,
  measure: Measure,
) {
  require problems.find(unit, quarter, has_unread_text).is_empty()

  spec report = add_up(unit, quarter, measure)
  claim report.states.values().sum(it => it.distance)
    == if report.readings is some((low, high)) { high - low } else { 0 }

  gaps_lead_elsewhere(unit, quarter)
  runs_unbroken(unit.stretches, quarter, measure)
}

// A receipt's quarter is one of the unit's. It counts there and in no other, or else that quarter
// reports it as repeated.
pub proof fn each_receipt_counts_once(
  unit: Unit,
  receipt: Purchase,
  other: Quarter,
  has_unread_text: Bool,
) {
  require unit.purchases.has(receipt) and other != receipt.quarter
  claim unit.quarters().has(receipt.quarter) and not purchases_in(other, unit).has(receipt)
  claim purchases_in(receipt.quarter, unit).count(it => it == receipt)
      == unit.purchases.count(it => it == receipt)
    or problems.is_reported(receipt, problems.find(unit, receipt.quarter, has_unread_text))

  purchase_has_quarter(unit, receipt)
}

// No fuel is credited to two trips, in one quarter or in two.
pub proof fn no_receipt_counts_on_two_trips(unit: Unit, one: Purchase, other: Purchase) {
  require purchases_in(one.quarter, unit).has(one) and purchases_in(other.quarter, unit).has(other)
  claim one.trip_id == other.trip_id or not ledger.are_alike(one, other)
}
