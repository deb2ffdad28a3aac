import ./logbook { Logbook }
import ./papers { cross, fuel, ohio_trip, on, stop }
import ./trips { autumn_and, book_of, drafted, finished, q3, q4 }

fn found(book: Logbook, quarter: Quarter?) -> List<Problem> {
  find(Unit("12", book.trips), quarter, false)
}

fn span(first: Int, second: Int, from: Odometer, to: Odometer) -> Span {
  Span { first, second, from, to }
}

test "trips that follow on have no problem, and nor has one with no papers" {
  expect found(autumn_and([drafted([])]), each(q3, q4)).is_empty()
}

test "a gap shows in the quarters on both sides of it, and in no other" {
  book =
    autumn_and([finished([on(1, 5, stop(1680, :missouri), year: 2027), stop(1800, :missouri)])])
  expect found(book, q3).is_empty()
  expect found(book, each(q4, Quarter { year: 2027, number: 1 })) == [:gap(span(2, 3, 1600, 1680))]
}

test "a gap shows in each quarter that's dated at the later trip's first reading" {
  book = book_of([
    finished([on(9, 30, stop(20, :ohio)), on(10, 1, fuel(20, :ohio, 5)), stop(30, :ohio)]),
    finished([on(6, 1, stop(0, :ohio)), stop(10, :ohio)]),
  ])
  expect found(book, each(q3, q4)) == [:gap(span(2, 1, 10, 20))]
}

fn overlapping_to(end: Odometer) -> Logbook {
  autumn_and([finished([on(9, 30, stop(1300, :illinois)), stop(end, :illinois)])])
}

test "an overlap shows in each quarter of its readings, with its last one" {
  expect found(overlapping_to(1399), q3) == [:overlap(span(2, 3, 1300, 1399))]
  expect found(overlapping_to(1399), q4).is_empty()
  expect found(overlapping_to(1400), q4) == [:overlap(span(2, 3, 1300, 1400))]
}

test "a receipt where two trips meet is repeated in the quarter that each gives it" {
  book = book_of([
    finished([on(9, 1, stop(0, :ohio)), stop(10, :ohio), fuel(10, :ohio, 5), fuel(10, :ohio, 5)]),
    finished([on(10, 1, stop(10, :ohio)), fuel(10, :ohio, 5), stop(20, :ohio)]),
  ])
  expect found(book, each(q3, q4)) == [:repeated([1, 2], 10, :ohio, 5)]
}

test "a trip has to begin in the state where the one before it ended" {
  kansas = [on(10, 3, stop(1600, :kansas)), stop(1700, :kansas)]
  expect found(autumn_and([finished(kansas)]), q4)
    == [:jump(span(2, 3, 1600, 1600), :missouri, :kansas)]
  expect found(autumn_and([finished(kansas)]), q3).is_empty()
  expect found(autumn_and([finished(kansas + [cross(1600, :missouri, :kansas)])]), q4).is_empty()
}

test "a draft shows only in the quarters of its dated papers" {
  book = autumn_and([drafted([on(10, 3, stop(1600, :missouri)), stop(1, :missouri)])])
  expect found(book, q3).is_empty() and found(book, q4) == [:draft(3)]
}

test "undated trips and unreadable text show even if there's no quarter" {
  unit = Unit("12", book_of([finished(ohio_trip()), drafted(ohio_trip())]).trips)
  expect find(unit, none, true) == [:undated(1), :undated(2), :unread]
}

test "a quarter that goes back shows in every quarter, even within one trip" {
  book = autumn_and([
    finished([
      on(10, 3, stop(1600, :missouri)), on(9, 1, stop(1650, :missouri)), stop(1700, :missouri),
    ]),
  ])
  [:goes_back(lower, higher)] = found(book, each(q3, q4)) else panic("there's one problem")
  expect (lower.quarter, higher.quarter, higher.from) == (q4, q3, 1650)
  expect found(book, q3)[0].trip_ids() == [3]
}

test "a last paper's date takes no miles back" {
  book = autumn_and([finished([on(10, 3, stop(1600, :missouri)), on(9, 1, stop(1700, :missouri))])])
  expect found(book, each(q3, q4)).is_empty()
}
