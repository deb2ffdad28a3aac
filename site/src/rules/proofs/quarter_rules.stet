// Why the quarters share out the miles and the receipts.
part of figures

proof fn in_one_at_most(driven: [Stretch], mile: Int) {
  require ledger.is_in_line(driven)
  claim driven.count(it => it.from <= mile < it.to)
    == Int(any it in driven { it.from <= mile < it.to })

  if driven.size > 0 { in_one_at_most(driven[..driven.size - 1], mile) }
}

// Every date that a counted trip gives is on one of its papers.
proof fn day_has_quarter(unit: Unit, trip: CountedTrip, day: time.Date) {
  require unit.counted.has(trip) and any paper in trip.route.entries { paper.day == day }
  claim unit.quarters().has(quarter_of(day))

  if unit.trips.get(trip.id) is some(logged) {
    permutation_has_same_items(trip.route.entries, logged.sheet.entries)
  }
}

proof fn stretches_have_quarters(unit: Unit) {
  claim every it in unit.stretches { unit.quarters().has(it.quarter) }

  prove every it in unit.stretches { unit.quarters().has(it.quarter) } by {
    if unit.counted.first_where(trip => ledger.owns(trip, it, unit.counted)) is some(trip) {
      day_has_quarter(unit, trip, trip.day_at(it.from))
    }
  }
}

proof fn purchase_has_quarter(unit: Unit, receipt: Purchase) {
  require unit.purchases.has(receipt)
  claim unit.quarters().has(receipt.quarter)

  prove every trip in unit.counted {
    every paper in trip.route.entries {
      if ledger.purchase_on(paper, trip) is some(it) { unit.quarters().has(it.quarter) }
    }
  } by {
    day_has_quarter(unit, trip, paper.day else trip.day_at(paper.odometer))
  }
}

spec fn share_of(quarter: Quarter, stretch: Stretch, measure: Measure) -> Int {
  if stretch.quarter == quarter { length(measure, stretch.from, stretch.to) } else { 0 }
}

spec fn is_ascending(quarters: [Quarter]) -> Bool {
  every later in 0..quarters.size {
    every earlier in 0..later { quarters[earlier] < quarters[later] }
  }
}

proof fn quarters_share_out(quarters: [Quarter], driven: [Stretch], measure: Measure) {
  require is_ascending(quarters) and every it in driven { quarters.has(it.quarter) }
  claim quarters.sum(
    quarter => driven.filter(it => it.quarter == quarter).sum(it => length(measure, it.from, it.to))
  ) == driven.sum(it => length(measure, it.from, it.to))

  sum_by_rows_or_columns(
    quarters,
    driven,
    (quarter, it) => share_of(quarter, it, measure),
    quarter => driven
      .filter(it => it.quarter == quarter)
      .sum(it => length(measure, it.from, it.to)),
    it => length(measure, it.from, it.to),
  )
}

proof fn stretches_reach_the_ends(unit: Unit, lowest: Int, highest: Int) {
  require every trip in unit.counted { lowest <= trip.from and trip.to <= highest }
  require any trip in unit.counted { trip.from == lowest }
  require any trip in unit.counted { trip.to == highest }

  spec driven = unit.stretches
  claim driven.size > 0 and driven[0].from == lowest and driven[driven.size - 1].to == highest

  each_mile_counts_once(unit, lowest)
}

spec fn has_no_gap_before(quarter: Quarter, driven: [Stretch]) -> Bool {
  every at in 1..driven.size {
    driven[at].quarter != quarter or driven[at - 1].to == driven[at].from
  }
}

// A gap shows in the quarter of the mile that follows it.
proof fn gaps_lead_elsewhere(unit: Unit, quarter: Quarter) {
  require problems.has_no_gap(quarter, unit)

  spec driven = unit.stretches
  claim has_no_gap_before(quarter, driven)

  prove every at in 1..driven.size {
    driven[at].quarter != quarter or driven[at - 1].to == driven[at].from
  } by {
    spec (lower, higher) = (driven[at - 1], driven[at])
    if unit.counted.first_where(
      trip => trip.id == higher.trip_id and ledger.owns(trip, higher, unit.counted)
    ) is some(trip) {
      prove trip.quarter_at(higher.from) == higher.quarter
    }
  }
}

// Since the quarters never go back, this one's stretches are side by side.
proof fn runs_unbroken(driven: [Stretch], quarter: Quarter, measure: Measure) {
  require problems.never_goes_back(driven) and has_no_gap_before(quarter, driven)

  spec own = driven.filter(it => it.quarter == quarter)
  claim if own.size > 0 {
    own.sum(it => length(measure, it.from, it.to))
        == length(measure, own[0].from, own[own.size - 1].to)
      and (driven[driven.size - 1] == own[own.size - 1]
        or driven[driven.size - 1].quarter > quarter)
  }

  if driven.size > 0 { runs_unbroken(driven[..driven.size - 1], quarter, measure) }
}
