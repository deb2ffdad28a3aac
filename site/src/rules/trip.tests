import ./logbook { sample_id }
import ./papers { Scrap, cross, from_scraps, fuel, on, stop }
import ./salvage
import ./sheet { Details }

const today = time.Date.of(2027, 1, 8) else panic("no such day")

fn trip_of(papers: [Entry]) -> Trip {
  var trip = Trip(Sheet(Details {}))
  for paper in papers { trip.apply(:add(paper)) }
  trip
}

test "a jump blocks finishing until each crossing is entered" {
  var trip = trip_of([stop(0, :ohio), stop(300, :illinois)])
  expect trip.finish(today) fails :not_ready
  trip.apply(:add(cross(250, :indiana, :illinois)))
  expect trip.finish(today) fails :not_ready
  trip.apply(:add(cross(100, :ohio, :indiana)))
  trip.finish(today)
}

test "a finished trip is locked until it's reopened" {
  var trip = trip_of([stop(0, :ohio), stop(30, :ohio)])
  trip.finish(today)
  expect trip.apply(:remove(1)) fails :finished
  trip.reopen()
  trip.apply(:remove(1))
  expect trip.sheet.entries.map(entry => entry.id) == [2]
}

test "an explained question is still asked, and its answer lapses if the facts change" {
  var trip = trip_of([stop(0, :ohio), stop(30, :ohio), fuel(10, :utah, 20)])
  expect trip.finish(today) fails :not_ready
  trip.apply(:explain(trip.sheet.questions()[0], none, "The card is billed from Utah."))
  expect trip.sheet.is_ready() and trip.sheet.questions().size == 1
  trip.apply(:correct(trip.sheet.entries[2], Entry { ..fuel(10, :utah, 90), id: 3 }))
  expect not trip.sheet.is_ready()
}

test "a paper can't be entered twice" {
  var trip = trip_of([fuel(10, :ohio, 20), cross(30, :ohio, :indiana)])
  expect trip.apply(:add(fuel(10, :ohio, 20))) fails :duplicate
  expect trip.apply(:add(Entry { ..cross(30, :ohio, :indiana), place: "I-70" })) fails :duplicate
  trip.apply(:add(Entry { ..fuel(10, :ohio, 20), place: "Second pump" }))
  trip.apply(:correct(trip.sheet.entries[0], trip.sheet.entries[0]))
  expect trip.apply(:add(trip.sheet.entries[0])) fails :duplicate
}

test "stops that differ only in date are all taken in any order, and none is taken twice" {
  toledo = Entry { ..stop(1400, :ohio), place: "Toledo" }
  var stops: List<Entry> = [on(9, 30, toledo), on(10, 1, toledo), toledo]
  stops.swap(0, each(0..3))
  stops.swap(1, each(1..3))
  var trip = trip_of(stops)
  for again in stops { expect trip.apply(:add(again)) fails :duplicate }

  [first, second, _] = copy trip.sheet.entries else panic("all three are taken")
  expect trip.apply(:correct(first, Entry { ..first, day: second.day })) fails :duplicate
  trip.apply(:correct(first, on(10, 2, first)))
  trip.apply(:remove(second.id))
  trip.apply(:restore(second))
  expect trip.sheet.entries.size == 3
}

test "a receipt or a crossing is a duplicate whatever its date" {
  paper = each(fuel(10, :ohio, 20), cross(30, :ohio, :indiana))
  var trip = trip_of([on(9, 30, paper)])
  expect trip.apply(:add(each(on(10, 1, paper), paper))) fails :duplicate
}

test "a line can be crossed three times in one mile" {
  (over, back) = (cross(50, :texas, :arkansas), cross(50, :arkansas, :texas))
  var trip = trip_of([stop(0, :texas), over, back, over, stop(90, :arkansas)])
  expect trip.apply(:add(over)) fails :duplicate
  trip.finish(today)
}

test "a crossing can't be entered again where the others at its reading only lead on" {
  bridge = [cross(9, :virginia, :district_of_columbia), cross(9, :district_of_columbia, :maryland)]
  var trip = trip_of(bridge)
  expect trip.apply(:add(bridge[each(0, 1)])) fails :duplicate
}

test "a removed paper can be restored once, but not corrected" {
  var trip = trip_of([stop(0, :ohio)])
  removed = copy trip.sheet.entries[0]
  trip.apply(:remove(removed.id))
  expect trip.apply(:correct(removed, removed)) fails :gone
  trip.apply(:restore(removed))
  trip.apply(:restore(removed))
  expect trip.sheet.entries == [removed]
}

test "a saved trip that shouldn't have been finished opens as a draft" {
  sheet = trip_of([stop(0, :ohio), stop(300, :texas)]).sheet
  expect Trip.from_stand_in(SavedTrip { sheet: sheet.saved(), finished_on: today })
    == Trip { ..Trip(sheet), lapsed_finish: today }
}

// The first release saved this, with an answer to every kind of question.
const saved_trip: Str = embed "golden/finished_trip.json"

fn loaded(trip: Str) -> Trip {
  book = salvage.read("\{\"trips\":[[{sample_id},{trip}]]}")
  expect book.unread.is_empty()
  book.trips.get(sample_id) else panic("the trip is in the logbook")
}

// A change to how any question's figures are rounded would lapse its answer, and reopen the trip.
test "a trip that the first release finished is still finished" {
  trip = loaded(saved_trip)
  expect trip.finished_on == today and trip.sheet.entries.size == 7
  expect trip.sheet.questions() == trip.sheet.answers.map(answer => answer.question)
}

test "papers that were saved under one id each get their own, and keep their explanations" {
  damaged = each(
    saved_trip.replace(`id":6`, `id":2`),
    saved_trip.replace(`"next_id":8`, `"next_id":7`),
    saved_trip.replace(`id":6`, "id\":{Int.max_value()}"),
  )
  expect damaged != saved_trip and loaded(damaged) == loaded(saved_trip)
}

test "a trip that can be finished has no unconfirmed miles" (scraps: List<Scrap>) {
  set_time_limit(120s)  // It orders the papers again as each one is added.
  papers = from_scraps(scraps)
  for count in 0..=papers.size {
    sheet = Sheet(Details {}, papers[..count])
    expect not sheet.is_ready() or mileage.legs(sheet.route()).all(leg => leg.is_confirmed)
  }
}
