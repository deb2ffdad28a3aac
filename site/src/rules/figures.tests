import ./entry { Entry }
import ./papers { cross, fuel, on, stop }
import ./trips { autumn_and, book_of, finished, q3, q4 }

fn rows(figures: Figures) -> List<Text> {
  figures.states.map(
    (state, it) => "{state.code} {it.distance} {it.gallons} {it.cost} {it.unpriced}"
  )
}

fn one_trip(papers: [Entry], quarter: Quarter) -> Figures {
  add_up(Unit("12", book_of([finished(papers)]).trips), quarter, :miles)
}

test "a trip over a quarter's end gives each quarter its part" {
  unit = Unit("12", autumn_and([]).trips)
  (third, fourth) = (add_up(unit, q3, :miles), add_up(unit, q4, :miles))
  expect rows(third) == ["IL 100 30.000 0.00 1", "IN 200 40.000 150.00 0", "OH 100 0.000 0.00 0"]
  expect third.total == Totals { distance: 400, gallons: 70, cost: 150, unpriced: 1 }
  expect third.readings == (1000, 1400) and third.miles_per_gallon() == 5.71
  expect third.shares.map(it => (it.trip_id, it.distance)) == [(1, 250), (2, 150)]
  expect rows(fourth) == ["IL 100 0.000 0.00 0", "MO 100 50.000 180.00 0"]
  expect fourth.readings == (1400, 1600) and fourth.miles_per_gallon() == 4.00
  expect fourth.shares == [Share { trip_id: 2, driver: "Ada", distance: 200 }]
}

test "in kilometers, one quarter takes up where the last left off, at the same miles per gallon" {
  unit = Unit("12", autumn_and([]).trips)
  (third, fourth) = (add_up(unit, q3, :kilometers), add_up(unit, q4, :kilometers))
  expect rows(third) == ["IL 161 30.000 0.00 1", "IN 322 40.000 150.00 0", "OH 161 0.000 0.00 0"]
  expect third.total == Totals { distance: 644, gallons: 70, cost: 150, unpriced: 1 }
  expect third.readings == (1609, 2253) and third.miles_per_gallon() == 5.71
  expect third.shares.map(it => (it.trip_id, it.distance)) == [(1, 403), (2, 241)]
  expect fourth.readings == (2253, 2575) and fourth.miles_per_gallon() == 4.00
}

test "the states go by their names, and not their codes" {
  papers = [on(7, 1, stop(0, :iowa)), cross(5, :iowa, :illinois), stop(9, :illinois)]
  expect one_trip(papers, q3).states.keys() == [:illinois, :iowa]
}

test "a quarter may have fuel and no miles, or miles and no fuel" {
  papers = [on(9, 30, stop(0, :ohio)), stop(50, :ohio), on(10, 1, fuel(50, :ohio, 5))]
  (third, fourth) = (one_trip(papers, q3), one_trip(papers, q4))
  expect third.readings == (0, 50) and third.miles_per_gallon() is none
  expect fourth.readings is none and fourth.miles_per_gallon() == 0
  expect rows(fourth) == ["OH 0 5.000 0.00 1"] and fourth.shares.map(it => it.distance) == [0]
}

test "miles per gallon round a half up, and hold the largest figure" {
  start = on(7, 1, stop(0, :ohio))
  expect one_trip([start, fuel(0, :ohio, 8), stop(1, :ohio)], q3).miles_per_gallon() == 0.13
  expect one_trip([start, fuel(0, :ohio, 0.001), stop(9_999_999, :ohio)], q3).miles_per_gallon()
    == 9_999_999_000
}
