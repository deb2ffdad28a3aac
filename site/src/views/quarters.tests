import json
import test_tabs { BrowserTab, css, open_tab, wait }
import ../readouts { distance, state_rows, stats, trip_rows, verdict }
import ../rules/entry { Entry, Odometer }
import ../rules/papers { cross, fuel, ohio_trip, on, paid, stop }
import ../rules/logbook { Logbook }
import ../rules/states { State }
import ../rules/trip { Trip }
import ../rules/trips { autumn_and, book_of, drafted, finished, ohio_in_september }
import ../steps {
  add_crossing, add_stop, download_csv, explain, open_trip, quarters_of, start_trip, tab_on_trip,
  tab_with,
}

with test_tabs

fn choices(tab: BrowserTab) -> List<Text> { tab.texts(css("option")) }

fn verdict_in(tab: BrowserTab, quarter: Str) -> List<Text> {
  tab.type("Quarter", quarter)
  verdict(tab)
}

fn both_say(tab: BrowserTab, words: [Text]) -> Bool {
  verdict_in(tab, "2026 Q3") == words and verdict_in(tab, "2026 Q4") == words
}

// A press that comes at once, where another button was, would be taken for a double click.
fn finish_and_return(tab: BrowserTab) {
  wait(1s)
  tab.click("Finish trip")
  tab.click("Quarters")
}

test "a trip over a quarter's end is divided, and its own report isn't" {
  tab = quarters_of(autumn_and([]))
  expect tab.texts(css("h2")) == ["Unit 12 · 2026 Q4"] and both_say(tab, ["Ready"])
  expect stats(tab) == "1,400 | 1,600 | 200 | 50.000 | 4.00"
  expect state_rows(tab) == [
    "Illinois | 100 | 0.000 | $0.00",
    "Missouri | 100 | 50.000 | $180.00",
    "Total | 200 | 50.000 | $180.00",
  ]
  tab.type("Quarter", "2026 Q3")
  expect stats(tab) == "1,000 | 1,400 | 400 | 70.000 | 5.71"
  expect state_rows(tab) == [
    "Illinois | 100 | 30.000 | $0.00",
    "Indiana | 200 | 40.000 | $150.00",
    "Ohio | 100 | 0.000 | $0.00",
    "Total | 400 | 70.000 | $150.00",
  ]
  expect tab.is_visible("“Paid” leaves out 1 receipt with no amount.")
  expect trip_rows(tab) == ["Trip 1 | Ada | 250", "Trip 2 | Ada | 150"]
  tab.click("Trips")
  expect not tab.is_visible("Reset the sample…")
  tab.click("Trip 2: Indiana → Missouri (finished)")
  expect distance(tab) == "350"
  tab.click("Quarters")
  expect tab.value("Quarter") == "2026 Q3"
}

test "the sample leaves nothing to total, even once it's finished" {
  var book = book_of([])
  book.trips[0] = finished([on(1, 4, stop(0, :ohio)), stop(9, :ohio)])
  tab = quarters_of(each(book, book_of([])))
  expect tab.has_text(css("main"), "There's nothing to total yet.") and choices(tab).is_empty()
  tab.click("Back to the sample")
  expect tab.has_text(css(".trip-heading"), "Sample")
}

test "a unit is one whatever its capitals, and another unit changes nothing" {
  adas = [
    stop(1000, :ohio),
    on(12, 31, fuel(1050, :ohio, 20)),
    on(1, 1, stop(1050, :ohio), year: 2027),
    stop(1200, :ohio),
  ]
  bens = [on(1, 2, stop(1200, :ohio), year: 2027), stop(1230, :ohio)]
  trips = [finished(adas, unit: "T7"), finished(bens, driver: "Ben", unit: "t7")]
  expect choices(quarters_of(book_of(trips))) == ["T7", "2027 Q1", "2026 Q4"]

  tab = quarters_of(book_of(each(trips.list(), trips + [finished(adas, unit: "T07")])))
  tab.type("Unit", "T7")
  expect verdict_in(tab, "2027 Q1") == ["Ready"]
  expect stats(tab) == "1,050 | 1,230 | 180 | 0.000 | —"
  expect trip_rows(tab) == ["Trip 1 | Ada | 150", "Trip 2 | Ben | 30"]
  expect verdict_in(tab, "2026 Q4") == ["Ready"]
  expect stats(tab) == "1,000 | 1,050 | 50 | 20.000 | 2.50"
}

test "the screen begins on the open trip's unit, and another can be chosen" {
  tab = tab_on_trip(3, autumn_and([finished(ohio_trip(), unit: "13")]))
  tab.click("Quarters")
  expect choices(tab) == ["12", "13"] and tab.has_text(css(".report"), "nothing to total yet")
  expect verdict(tab) == ["Trip 3 has no date"]
  tab.type("Unit", "12")
  expect tab.texts(css("h2")) == ["Unit 12 · 2026 Q4"]
}

test "a half-typed paper outlasts a look at the quarters" {
  tab = open_tab("/")
  tab.type("Odometer", "412000")
  tab.click("Quarters")
  tab.click("Back to the sample")
  expect tab.value("Odometer") == "412000"
}

test "overlapping miles and a repeated receipt count once, and deleting a trip leaves a gap" {
  third = [on(10, 2, stop(1450, :missouri)), fuel(1550, :missouri, 50), stop(1700, :missouri)]
  tab = quarters_of(autumn_and([finished(third)]))
  expect verdict_in(tab, "2026 Q3") == ["Ready"]
  expect verdict_in(tab, "2026 Q4") == [
    "Not ready",
    "Trips 2 and 3 overlap from 1,450 to 1,600",
    "The receipt at 1,550 is on trips 2 and 3",
  ]
  expect state_rows(tab)[..2]
    == ["Illinois | 100 | 0.000 | $0.00", "Missouri | 200 | 50.000 | $180.00"]
  tab.click(css(".problems li:first-child button", text: "Open trip 2"))
  tab.click("Trips")
  tab.click("Delete this trip…")
  tab.click("Delete")
  tab.click("Quarters")
  expect both_say(tab, [
    "Not ready",
    "There's a gap of 200 miles from 1,250 to 1,450, between trips 1 and 3",
  ])
  expect state_rows(tab) == ["Missouri | 250 | 50.000 | $0.00", "Total | 250 | 50.000 | $0.00"]
}

test "a trip that begins in another state needs its crossing" {
  tab = quarters_of(autumn_and([finished([on(10, 3, stop(1600, :kansas)), stop(1700, :kansas)])]))
  expect verdict_in(tab, "2026 Q4")
    == ["Not ready", "Trip 2 ends in Missouri at 1,600, but trip 3 begins there in Kansas"]
  tab.click("Open trip 3")
  tab.click("Reopen")
  add_stop(tab, "1600", "MO")
  add_crossing(tab, "1600", "MO", "KS")
  finish_and_return(tab)
  expect verdict_in(tab, "2026 Q4") == ["Ready"]
  expect state_rows(tab) == [
    "Illinois | 100 | 0.000 | $0.00",
    "Kansas | 100 | 0.000 | $0.00",
    "Missouri | 100 | 50.000 | $180.00",
    "Total | 300 | 50.000 | $180.00",
  ]
}

test "a reopened trip doesn't count until it's finished again" {
  tab = quarters_of(autumn_and([]))
  open_trip(tab, "Trip 2: Indiana → Missouri (finished)")
  tab.click("Reopen")
  tab.click("Quarters")
  expect both_say(tab, ["Not ready", "Trip 2 is a draft"])
  expect stats(tab) == "— | — | 0 | 0.000 | —" and tab.is_visible("No trip counts yet.")
  tab.type("Quarter", "2026 Q3")
  expect stats(tab) == "1,000 | 1,250 | 250 | 40.000 | 6.25"
  tab.click("Open trip 2")
  finish_and_return(tab)
  start_trip(tab)
  tab.click("Quarters")
  expect both_say(tab, ["Ready"])
}

test "a trip with no date is in every quarter's problems, and in none's figures" {
  papers = [stop(1600, :missouri), stop(1700, :missouri)]
  tab = quarters_of(autumn_and([each(drafted(papers), finished(papers))]))
  expect both_say(tab, ["Not ready", "Trip 3 has no date"])
  expect stats(tab) == "1,400 | 1,600 | 200 | 50.000 | 4.00"
  tab.type("Quarter", "2026 Q3")
  expect stats(tab) == "1,000 | 1,400 | 400 | 70.000 | 5.71"
}

test "a quarter that goes back, and then unreadable text, keep every quarter from being Ready" {
  last_year = [on(10, 3, stop(1600, :missouri), year: 2025), stop(1700, :missouri)]
  book = autumn_and([finished(last_year)])
  tab = quarters_of(book)
  expect choices(tab) == ["12", "2026 Q4", "2026 Q3", "2025 Q4"]
  goes_back: List<Text> = ["Not ready", "The quarter goes back at 1,600"]
  expect both_say(tab, goes_back) and verdict_in(tab, "2025 Q4") == goes_back
  expect stats(tab) == "1,600 | 1,700 | 100 | 0.000 | —"
  expect tab.texts(css(".problems :is(p, button)")) == [
    "Trip 2's miles up to 1,600 are in 2026 Q4, but trip 3's from 1,600 are in 2025 Q4.",
    "Open trip 2",
    "Open trip 3",
  ]
  tab.store(:unsent, "logbook", json.encode(book).replace("2025-10-03", "2025-13-03"))
  tab.reload()
  tab.click("Quarters")
  expect choices(tab) == ["12", "2026 Q4", "2026 Q3"]
  expect both_say(tab, ["Not ready", "Some saved text couldn't be read"])
  tab.click("Discard it…")
  tab.click("Discard")
  expect both_say(tab, ["Ready"])
}

test "a quarter downloads as a spreadsheet, which says whether it's Ready" {
  tab = quarters_of(autumn_and([drafted([on(10, 3, stop(1600, :missouri))])]))
  fourth = download_csv(tab)
  tab.type("Quarter", "2026 Q3")
  third = download_csv(tab)
  expect third.name == "Unit 12, 2026 Q3.csv"
  expect third.headings.ends_with(
    "Unit,Quarter,Status,State,Miles,Gallons,Paid,Receipts with no amount"
  )
  expect third.rows == [
    "12,2026 Q3,Ready,IL,100,30.000,0.00,1",
    "12,2026 Q3,Ready,IN,200,40.000,150.00,0",
    "12,2026 Q3,Ready,OH,100,0.000,0.00,0",
  ]
  expect fourth.rows
    == ["12,2026 Q4,Not ready,IL,100,0.000,0.00,0", "12,2026 Q4,Not ready,MO,100,50.000,180.00,0"]
}

const gap = "There's a gap of 80 miles from 1,600 to 1,680, between trips 2 and 3"

fn with_a_gap() -> Logbook {
  autumn_and([finished([on(10, 5, stop(1680, :missouri)), stop(1800, :missouri)])])
}

test "a gap's miles go to no state, until the missing trip is started and finished" {
  tab = quarters_of(with_a_gap())
  expect verdict_in(tab, "2026 Q3") == ["Ready"]
    and verdict_in(tab, "2026 Q4") == ["Not ready", gap]
  expect state_rows(tab)[1] == "Missouri | 220 | 50.000 | $180.00"
  tab.click("Start the missing trip")
  expect tab.is_visible("Trip 4 · 80 miles · Ada · Unit 12")
  expect tab.texts(css(".odometer, .paper :is(strong, small)"))
    == ["1,600", "Missouri", "Oct 2, 2026 · Stop", "1,680", "Missouri", "Oct 5, 2026 · Stop"]
  tab.click("Quarters")
  expect verdict_in(tab, "2026 Q4") == ["Not ready", gap, "Trip 4 is a draft"]
  expect not tab.is_visible("Start the missing trip")
  tab.click("Open trip 4")
  finish_and_return(tab)
  expect verdict_in(tab, "2026 Q4") == ["Ready"]
    and stats(tab) == "1,400 | 1,800 | 400 | 50.000 | 8.00"
  expect state_rows(tab)[1] == "Missouri | 300 | 50.000 | $180.00"
}

test "once one tab has started the missing trip, another doesn't offer it" {
  (first, second) = (quarters_of(with_a_gap()), open_tab("/"))
  second.click("Quarters")
  expect second.is_visible("Start the missing trip")
  first.click("Start the missing trip")
  expect not second.is_visible("Start the missing trip") and second.is_visible("Trip 4 is a draft")
  first.click("Finish trip")
  expect second.texts(css(".stamp")) == ["Ready"]
}

test "a quarter fits a phone, and prints with its problems and none of the controls" {
  tab = quarters_of(with_a_gap())
  tab.resize(360, 740)
  expect ["html", ".by-state", ".by-trip"].all(part => not tab.overflows_horizontally(css(part)))
  controls = ["New trip", "Print", "Back to the sample", "Open trip 2", "Start the missing trip"]
  expect controls.all(control => tab.is_visible(control)) and tab.is_visible(css(".quarter-choice"))
  tab.set_printing(true)
  expect tab.is_visible(gap) and tab.is_visible("Not ready") and tab.is_visible("Unit 12 · 2026 Q4")
  expect not controls.any(control => tab.is_visible(control))
  expect not tab.is_visible(css(".quarter-choice"))
}

test "a trip that's opened from far down a phone's screen shows from its top" {
  tab = quarters_of(with_a_gap())
  tab.resize(360, 400)
  tab.click(each("Open trip 2", "Start the missing trip"))
  wait(1s)
  expect tab.bounding_box(css(".masthead")).y == 0.0
}

// Chooses a quarter, and reads its stamp, its problems and its miles.
fn outcome(tab: BrowserTab, quarter: Str) -> List<Text> {
  verdict_in(tab, quarter) + [distance(tab)]
}

fn add_stop_in_toledo(tab: BrowserTab, day: Str) {
  tab.type("Town", "Toledo")
  tab.type("Date", day)
  add_stop(tab, "1400", "OH")
}

test "a truck that parks over a quarter's end has a stop for each day, and gives each its miles" {
  tab = tab_with([on(9, 29, stop(1000, :ohio)), on(10, 2, stop(1900, :ohio))])
  for day in ["2026-09-30", "2026-10-01", ""] { add_stop_in_toledo(tab, day) }
  expect tab.count(css(".paper")) == 5
  add_stop_in_toledo(tab, each("2026-10-01", ""))
  expect tab.is_visible("That paper is already on this trip.") and tab.count(css(".paper")) == 5
  tab.click("Finish trip")
  tab.click("Finish anyway")
  tab.click("Quarters")
  expect outcome(tab, "2026 Q3") == ["Ready", "400"] and outcome(tab, "2026 Q4") == ["Ready", "500"]
}

test "the stop that the missing trip begins with doesn't shut out the real one" {
  later = [on(10, 5, stop(1700, :indiana)), stop(1800, :indiana)]
  tab = quarters_of(book_of([finished(ohio_in_september(ends_at: 1300)), finished(later)]))
  tab.click("Start the missing trip")
  tab.type("Date", "2026-10-02")
  add_stop(tab, "1300", "IN")
  expect tab.count(css(".paper")) == 3
  finish_and_return(tab)
  expect outcome(tab, "2026 Q3") == ["Ready", "300"] and outcome(tab, "2026 Q4") == ["Ready", "500"]
}

test "a quarter isn't Ready while a later draft shows that miles are missing" {
  later = [on(10, 1, stop(1700, :indiana)), stop(1800, :indiana)]
  tab = quarters_of(book_of([finished(ohio_in_september(ends_at: 1300)), drafted(later)]))
  expect verdict_in(tab, "2026 Q4") == ["Not ready", "Trip 2 is a draft"]
  expect outcome(tab, "2026 Q3") == [
    "Not ready",
    "There's a gap of 400 miles from 1,300 to 1,700, next to trip 2, which is a draft",
    "300",
  ]
  expect tab.texts(css(".problems button")) == ["Open trip 1", "Open trip 2"]
  tab.click("Open trip 2")
  tab.type("Date", "2026-10-01")
  add_stop(tab, "1300", "IN")
  tab.click("Quarters")
  expect outcome(tab, "2026 Q3") == ["Ready", "300"]
}

test "nor while an earlier draft does" {
  tab = quarters_of(book_of([
    finished([on(10, 1, stop(1000, :ohio)), stop(1300, :ohio)]),
    drafted([on(9, 28, stop(500, :ohio)), stop(600, :ohio)]),
  ]))
  expect verdict_in(tab, "2026 Q3") == ["Not ready", "Trip 2 is a draft"]
  expect outcome(tab, "2026 Q4") == [
    "Not ready",
    "There's a gap of 400 miles from 600 to 1,000, next to trip 2, which is a draft",
    "300",
  ]
  expect tab.texts(css(".problems button")) == ["Open trip 2", "Open trip 1"]
}

// A trip between two stops in one state, with these receipts. Its first stop is on this day of
// July.
fn in_july(day: Int, state: State, from: Odometer, to: Odometer, receipts: [Entry] = []) -> Trip {
  finished([on(7, day, stop(from, state)), stop(to, state)] + receipts)
}

test "a quarter with many kinds of problem lists them in order" {
  tab = quarters_of(book_of([
    in_july(1, :ohio, 1000, 1200, [fuel(1150, :ohio, 20)]),
    in_july(2, :ohio, 1100, 1300, [fuel(1150, :ohio, 20)]),
    in_july(3, :indiana, 1300, 1400),
    in_july(4, :indiana, 1401, 1500),
    drafted([on(7, 5, stop(1600, :indiana))]),
    drafted([stop(900, :ohio)]),
  ]))
  expect verdict_in(tab, "2026 Q3") == [
    "Not ready",
    "There's a gap of 1 mile from 1,400 to 1,401, between trips 3 and 4",
    "There's a gap of 100 miles from 900 to 1,000, next to trip 6, which is a draft",
    "There's a gap of 100 miles from 1,500 to 1,600, next to trip 5, which is a draft",
    "Trips 1 and 2 overlap from 1,100 to 1,200",
    "Trip 2 ends in Ohio at 1,300, but trip 3 begins there in Indiana",
    "The receipt at 1,150 is on trips 1 and 2",
    "Trip 5 is a draft",
    "Trip 6 has no date",
  ]
  expect state_rows(tab) == [
    "Indiana | 199 | 0.000 | $0.00",
    "Ohio | 300 | 20.000 | $0.00",
    "Total | 499 | 20.000 | $0.00",
  ]
  expect tab.count(css(".problems button"), showing: "Start the missing trip") == 1
  expect tab.texts(css(".problems li:first-child button"))[0] == "Start the missing trip"
}

test "overlaps and changes of state are listed together, by their trips' numbers" {
  tab = quarters_of(book_of([
    in_july(2, :ohio, 100, 200),
    in_july(3, :indiana, 200, 300),
    in_july(3, :indiana, 250, 400),
    in_july(1, :kentucky, 0, 100),
  ]))
  expect verdict(tab)[1..] == [
    "Trip 1 ends in Ohio at 200, but trip 2 begins there in Indiana",
    "Trips 2 and 3 overlap from 250 to 300",
    "Trip 4 ends in Kentucky at 100, but trip 1 begins there in Ohio",
  ]
}

test "a trip that's entered three times counts once, with the first one's receipt" {
  receipts = [fuel(1100, :ohio, 20), paid(1100, :ohio, 20, 75), paid(1100, :ohio, 20, 80)]
  tab = quarters_of(book_of(receipts.map(receipt => in_july(1, :ohio, 1000, 1100, [receipt]))))
  expect verdict_in(tab, "2026 Q3") == [
    "Not ready",
    "Trips 1 and 2 overlap from 1,000 to 1,100",
    "Trips 1 and 3 overlap from 1,000 to 1,100",
    "Trips 2 and 3 overlap from 1,000 to 1,100",
    "The receipt at 1,100 is on trips 1, 2, and 3",
  ]
  expect tab.texts(css(".problems li:last-child button"))
    == ["Open trip 1", "Open trip 2", "Open trip 3"]
  expect trip_rows(tab) == ["Trip 1 | Ada | 100", "Trip 2 | Ada | 0", "Trip 3 | Ada | 0"]
  expect download_csv(tab).rows == ["12,2026 Q3,Not ready,OH,100,20.000,0.00,1"]
}

test "a state that only sold fuel comes last for the trip, and by its name for the quarter" {
  tab = tab_with([
    on(7, 1, stop(1000, :ohio)),
    paid(1050, :alabama, 10, 0),
    cross(1100, :ohio, :indiana),
    fuel(1200, :indiana, 40),
    stop(1300, :indiana),
  ])
  explain(tab, "The card is billed from Alabama.")
  tab.click("Finish trip")
  expect state_rows(tab) == [
    "Ohio | 100 | 0.000 | $0.00",
    "Indiana | 200 | 40.000 | $0.00",
    "Alabama | 0 | 10.000 | $0.00",
    "Total | 300 | 50.000 | $0.00",
  ]
  expect download_csv(tab).rows.map(row => Text(row.split(',').list()[7])) == ["OH", "IN", "AL"]
  left_out = "“Paid” leaves out 1 receipt with no amount."
  expect tab.is_visible(left_out)
  tab.click("Quarters")
  expect verdict(tab) == ["Ready"] and stats(tab) == "1,000 | 1,300 | 300 | 50.000 | 6.00"
  expect download_csv(tab).rows == [
    "12,2026 Q3,Ready,AL,0,10.000,0.00,0",
    "12,2026 Q3,Ready,IN,200,40.000,0.00,1",
    "12,2026 Q3,Ready,OH,100,0.000,0.00,0",
  ]
  expect tab.is_visible(left_out)
}

test "a unit that lacks the chosen quarter shows its latest, and the choice is kept" {
  tab = tab_on_trip(3, book_of([
    finished([on(4, 1, stop(0, :ohio)), stop(100, :ohio)]),
    finished([on(7, 1, stop(100, :ohio)), stop(300, :ohio)]),
    finished([on(1, 5, stop(0, :ohio)), stop(50, :ohio)], unit: "9"),
    finished([on(10, 1, stop(50, :ohio)), stop(90, :ohio)], unit: "9"),
  ]))
  tab.click("Quarters")
  expect choices(tab)[..2] == ["9", "12"] and tab.texts(css("h2")) == ["Unit 9 · 2026 Q4"]
  for (field, choice, shown) in [
    ("Unit", "12", "Unit 12 · 2026 Q3"),
    ("Quarter", "2026 Q2", "Unit 12 · 2026 Q2"),
    ("Unit", "9", "Unit 9 · 2026 Q4"),
    ("Unit", "12", "Unit 12 · 2026 Q2"),
  ] {
    tab.type(field, choice)
    expect tab.texts(css("h2")) == [shown]
  }
}
