import ./entry { Entry }
import ./logbook { Logbook }
import ./papers { cross, fuel, ohio_trip, on, stop }
import ./trips { autumn_and, book_of, drafted, finished, q3, q4 }

fn found(book: Logbook, quarter: Quarter?) -> List<Problem> {
  find(Unit("12", book.trips), quarter, false)
}

fn gap(trip_below: Int, trip_above: Int, from: Odometer, to: Odometer) -> Gap {
  Gap { from, to, trip_below, trip_above }
}

test "trips that follow on have no problem, and nor has one with no papers" {
  expect found(autumn_and([drafted([])]), each(q3, q4)).is_empty()
}

test "a gap shows in the quarters on both sides of it, and in no other" {
  book =
    autumn_and([finished([on(1, 5, stop(1680, :missouri), year: 2027), stop(1800, :missouri)])])
  expect found(book, q3).is_empty()
  expect found(book, each(q4, Quarter { year: 2027, number: 1 })) == [:gap(gap(2, 3, 1600, 1680))]
}

test "a gap shows in each quarter that's dated at the later trip's first reading" {
  book = book_of([
    finished([on(9, 30, stop(20, :ohio)), on(10, 1, fuel(20, :ohio, 5)), stop(30, :ohio)]),
    finished([on(6, 1, stop(0, :ohio)), stop(10, :ohio)]),
  ])
  expect found(book, each(q3, q4)) == [:gap(gap(2, 1, 10, 20))]
}

fn overlapping_to(end: Odometer) -> Logbook {
  autumn_and([finished([on(9, 30, stop(1300, :illinois)), stop(end, :illinois)])])
}

fn overlap_to(to: Odometer) -> Problem {
  :overlap(Overlap { from: 1300, to, lower_number: 2, higher_number: 3 })
}

test "an overlap shows in each quarter of its readings, with its last one" {
  expect found(overlapping_to(1399), q3) == [overlap_to(1399)]
  expect found(overlapping_to(1399), q4).is_empty()
  expect found(overlapping_to(1400), q4) == [overlap_to(1400)]
}

test "a receipt where two trips meet is repeated in the quarter that each gives it" {
  book = book_of([
    finished([on(9, 1, stop(0, :ohio)), stop(10, :ohio), fuel(10, :ohio, 5), fuel(10, :ohio, 5)]),
    finished([on(10, 1, stop(10, :ohio)), fuel(10, :ohio, 5), stop(20, :ohio)]),
  ])
  expect found(book, each(q3, q4)) == [:repeated([1, 2], 10, :ohio, 5)]
}

test "a trip has to begin in the state where the one before it ended" {
  kansas = [on(10, 3, stop(1600, :kansas)), stop(1700, :kansas)]
  expect found(autumn_and([finished(kansas)]), q4) == [
    :jump(1600, TripEnd { trip_id: 2, state: :missouri }, TripEnd { trip_id: 3, state: :kansas }),
  ]
  expect found(autumn_and([finished(kansas)]), q3).is_empty()
  expect found(autumn_and([finished(kansas + [cross(1600, :missouri, :kansas)])]), q4).is_empty()
}

test "a draft shows only in the quarters of its dated papers" {
  book = autumn_and([drafted([on(10, 3, stop(1600, :missouri)), stop(1, :missouri)])])
  expect found(book, q3).is_empty() and found(book, q4) == [:draft(3)]
}

fn in_january(readings: [Odometer]) -> List<Entry> {
  readings.map(reading => on(1, 5, stop(reading, :missouri), year: 2027))
}

test "a gap to a draft shows only in the quarter of the counted reading at its end" {
  book = autumn_and([drafted(in_january([1601, 1700])), drafted(in_january([0, 999]))])
  expect found(book, q3) == [:gap_to_draft(gap(4, 1, 999, 1000), :below)]
  expect found(book, q4) == [:gap_to_draft(gap(2, 3, 1600, 1601), :above)]
  expect found(book, Quarter { year: 2027, number: 1 }) == [:draft(3), :draft(4)]
}

test "that reading's quarter is its latest date's, though no mile may be in it" {
  papers = [
    on(6, 30, stop(10, :ohio)),
    on(7, 1, stop(10, :ohio)),
    on(9, 30, stop(20, :ohio)),
    on(10, 1, stop(20, :ohio)),
  ]
  book = book_of([finished(papers), drafted(in_january([5])), drafted(in_january([25]))])
  expect found(book, Quarter { year: 2026, number: 2 }).is_empty()
  expect found(book, q3) == [:gap_to_draft(gap(2, 1, 5, 10), :below)]
  expect found(book, q4) == [:gap_to_draft(gap(1, 3, 20, 25), :above)]
}

fn gaps_to_draft_at_1700(other: Trip) -> List<Problem> {
  problems = found(autumn_and([drafted(in_january([1700, 1800])), other]), q4)
  problems.filter(it => it is not :undated(_))
}

test "the gap runs to the nearest draft, even one with a single paper or no date" {
  nearer = each(in_january([1650]), in_january([1900, 1650]), [fuel(1650, :missouri, 5)].list())
  expect gaps_to_draft_at_1700(drafted(nearer)) == [:gap_to_draft(gap(2, 4, 1600, 1650), :above)]
}

test "it stays whatever lies outside it, and whatever another unit has" {
  other = each(
    drafted([]),
    drafted(in_january([1600])),
    drafted(in_january([1500, 1600])),
    drafted(in_january([1700, 1750])),
    drafted(in_january([1600, 1700]), unit: "13"),
    finished([stop(1700, :missouri), stop(1750, :missouri)]),
  )
  expect gaps_to_draft_at_1700(other) == [:gap_to_draft(gap(2, 3, 1600, 1700), :above)]
}

test "there's none if a trip has the next mile, or if a finished one comes first" {
  other = each(
    drafted(in_january([1600, 1601])),
    drafted(in_january([1500, 1900])),
    finished([stop(1600, :missouri), stop(1650, :missouri)]),
    finished([stop(1620, :missouri), stop(1650, :missouri)]),
  )
  expect gaps_to_draft_at_1700(other).is_empty()
}

test "drafts alone have no gaps" {
  book = book_of([drafted(in_january([0, 10])), drafted(in_january([20, 30]))])
  expect found(book, Quarter { year: 2027, number: 1 }) == [:draft(1), :draft(2)]
}

test "undated trips and unreadable text show even if there's no quarter" {
  unit = Unit("12", book_of([finished(ohio_trip()), drafted(ohio_trip())]).trips)
  expect find(unit, none, true) == [:undated(1), :undated(2), :unread]
}

test "a quarter that goes back shows in every quarter, even within one trip" {
  book = autumn_and([
    finished([
      on(10, 3, stop(1600, :missouri)), on(9, 1, stop(1650, :missouri)), stop(1700, :missouri),
    ]),
  ])
  [:goes_back(lower, higher)] = found(book, each(q3, q4)) else panic("there's one problem")
  expect (lower.quarter, higher.quarter, higher.from) == (q4, q3, 1650)
  expect found(book, q3)[0].trip_ids() == [3]
}

test "a last paper's date takes no miles back" {
  book = autumn_and([finished([on(10, 3, stop(1600, :missouri)), on(9, 1, stop(1700, :missouri))])])
  expect found(book, each(q3, q4)).is_empty()
}
