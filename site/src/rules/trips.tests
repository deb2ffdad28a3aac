// Short ways for tests to write whole trips.
import time
import ./entry { Entry, Odometer }
import ./logbook { Logbook }
import ./papers { cross, fuel, on, paid, stop }
import ./quarter { Quarter }
import ./sheet { Details, Sheet }
import ./trip { Trip }

pub const q3 = Quarter { year: 2026, number: 3 }
pub const q4 = Quarter { year: 2026, number: 4 }

pub fn drafted(papers: [Entry], driver: Str = "Ada", unit: Str = "12") -> Trip {
  Trip(Sheet(Details { driver, unit }, papers))
}

// Any question is explained first.
pub fn finished(papers: [Entry], driver: Str = "Ada", unit: Str = "12") -> Trip {
  var trip = drafted(papers, driver, unit)
  for question in trip.sheet.open_questions() { trip.apply(:explain(question, none, "It's so.")) }
  trip.finish(time.Date { year: 2027, month: 1, day: 8 })
  trip
}

// From Sep 28 to Sep 29, with 100 miles in Ohio and the rest in Indiana.
pub fn ohio_in_september(ends_at: Odometer = 1250) -> List<Entry> {
  [
    on(9, 28, stop(1000, :ohio)),
    cross(1100, :ohio, :indiana),
    paid(1200, :indiana, 40, 150),
    on(9, 29, stop(ends_at, :indiana)),
  ]
}

// This goes on from 1,250 in Indiana, and the quarter changes at 1,400.
pub fn missouri_by_october() -> List<Entry> {
  [
    on(9, 30, stop(1250, :indiana)),
    cross(1300, :indiana, :illinois),
    fuel(1350, :illinois, 30),
    on(10, 1, stop(1400, :illinois)),
    cross(1500, :illinois, :missouri),
    paid(1550, :missouri, 50, 180),
    on(10, 2, stop(1600, :missouri)),
  ]
}

// A logbook that has these as trips 1, 2, 3 and so on.
pub fn book_of(trips: [Trip]) -> Logbook {
  var book = Logbook()
  for trip in trips {
    id = book.start_trip(trip.sheet.details)
    book.trips[id] = trip
  }

  book
}

// Trip 1 is `ohio_in_september`, trip 2 is `missouri_by_october`, and these come next.
pub fn autumn_and(more: [Trip]) -> Logbook {
  book_of([finished(ohio_in_september()), finished(missouri_by_october())] + more)
}
