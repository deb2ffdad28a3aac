import time
import ./papers { cross, on, stop }
import ./tank { Truck }
import ./trip { Trip }
import ./trips { book_of, drafted, finished }

const truck = Truck { tank_size: 150, mpg: 7, gauge_at_start: :half }

// Trip 2 is Ben's and ends at 10, and trip 1 begins at 20.
fn offer_with(others: [Trip]) -> MissingTrip? {
  var bens = finished([on(6, 1, stop(0, :ohio)), stop(10, :ohio), cross(10, :ohio, :indiana)])
  bens.reopen()
  bens.apply(:set_details(bens.sheet.details, Details { driver: "Ben", unit: "t7", truck }))
  bens.finish(time.Date { year: 2027, month: 1, day: 8 })
  adas = [cross(20, :iowa, :missouri), stop(20, :missouri), on(7, 1, stop(30, :missouri))]
  unit = Unit("T7", book_of([finished(adas, unit: "T7"), bens] + others).trips)
  for_gap(Gap { from: 10, to: 20, trip_below: 2, trip_above: 1 }, unit)
}

test "the missing trip has the earlier one's driver and truck, and a stop at each end" {
  expect offer_with([]) == MissingTrip {
    details: Details { driver: "Ben", unit: "t7", truck: Truck { tank_size: 150, mpg: 7 } },
    papers: [on(6, 1, stop(10, :indiana)), on(7, 1, stop(20, :iowa))],
  }
}

test "it isn't offered if a draft or an undated trip reaches into the gap" {
  (from, to, is_offered) = each(
    (0, 10, true),
    (20, 30, true),
    (0, 11, false),
    (19, 30, false),
    (0, 30, false),
    (14, 15, false),
  )
  papers = [stop(from, :ohio), stop(to, :ohio)]
  other = each(drafted(papers, unit: "t7"), finished(papers, unit: "T7"))
  expect (offer_with([other]) is not none) == is_offered
}

test "an empty trip and another unit's don't reach into it, but a single paper can" {
  expect offer_with([drafted([], unit: "T7"), drafted([stop(15, :ohio)])]) is not none
  expect offer_with([drafted([stop(15, :ohio)], unit: "T7")]) is none
}
