import test_tabs { BrowserTab, css, open_tab }
import ../rules/papers { fuel, ohio_trip, on, stop }
import ../rules/trips { autumn_and, book_of, drafted, finished }
import ../steps { add_stop, quarters_of, table_rows }

with test_tabs

fn stats(tab: BrowserTab) -> Text { tab.texts(css(".stats dd")).join(" | ") }

fn states(tab: BrowserTab) -> List<Text> { table_rows(tab, ".by-state", 4) }

fn shares(tab: BrowserTab) -> List<Text> { table_rows(tab, ".by-trip", 3) }

fn choices(tab: BrowserTab) -> List<Text> { tab.texts(css("option")) }

test "a trip over a quarter's end is divided, and its own report isn't" {
  tab = quarters_of(autumn_and([]))
  expect tab.texts(css("h2")) == ["Unit 12 · 2026 Q4"]
  expect stats(tab) == "1,400 | 1,600 | 200 | 50.000 | 4.00"
  expect states(tab) == [
    "Illinois | 100 | 0.000 | $0.00",
    "Missouri | 100 | 50.000 | $180.00",
    "Total | 200 | 50.000 | $180.00",
  ]
  tab.type("Quarter", "2026 Q3")
  expect stats(tab) == "1,000 | 1,400 | 400 | 70.000 | 5.71"
  expect states(tab) == [
    "Illinois | 100 | 30.000 | $0.00",
    "Indiana | 200 | 40.000 | $150.00",
    "Ohio | 100 | 0.000 | $0.00",
    "Total | 400 | 70.000 | $150.00",
  ]
  expect tab.is_visible("“Paid” leaves out 1 receipt with no amount.")
  expect shares(tab) == ["Trip 1 | Ada | 250", "Trip 2 | Ada | 150"]
  tab.click("Trips")
  expect not tab.is_visible("Reset the sample…")
  tab.click("Trip 2: Indiana → Missouri (finished)")
  expect tab.texts(css(".stats dd"))[2] == "350"
  tab.click("Quarters")
  expect tab.value("Quarter") == "2026 Q3"
}

test "the sample leaves nothing to total, even once it's finished" {
  var book = book_of([])
  book.trips[0] = finished([on(1, 4, stop(0, :ohio)), stop(9, :ohio)])
  tab = quarters_of(each(book, book_of([])))
  expect tab.has_text(css("main"), "There's nothing to total yet.") and choices(tab).is_empty()
  tab.click("Back to the sample")
  expect tab.has_text(css(".trip-heading"), "Sample")
}

test "a unit is one whatever its capitals, and another unit changes nothing" {
  adas = [
    stop(1000, :ohio),
    on(12, 31, fuel(1050, :ohio, 20)),
    on(1, 1, stop(1050, :ohio), year: 2027),
    stop(1200, :ohio),
  ]
  bens = [on(1, 2, stop(1200, :ohio), year: 2027), stop(1230, :ohio)]
  trips = [finished(adas, unit: "T7"), finished(bens, driver: "Ben", unit: "t7")]
  expect choices(quarters_of(book_of(trips))) == ["T7", "2027 Q1", "2026 Q4"]

  tab = quarters_of(book_of(each(trips.list(), trips + [finished(adas, unit: "T07")])))
  tab.type("Unit", "T7")
  expect stats(tab) == "1,050 | 1,230 | 180 | 0.000 | —"
  expect shares(tab) == ["Trip 1 | Ada | 150", "Trip 2 | Ben | 30"]
  tab.type("Quarter", "2026 Q4")
  expect stats(tab) == "1,000 | 1,050 | 50 | 20.000 | 2.50"
}

test "the screen begins on the open trip's unit, and another can be chosen" {
  var book = autumn_and([finished(ohio_trip(), unit: "13")])
  book.last_opened = 3
  tab = quarters_of(book)
  expect choices(tab) == ["12", "13"] and tab.has_text(css(".report"), "nothing to total yet")
  tab.type("Unit", "12")
  expect tab.texts(css("h2")) == ["Unit 12 · 2026 Q4"]
}

test "a half-typed paper outlasts a look at the quarters" {
  tab = open_tab("/")
  tab.type("Odometer", "412000")
  tab.click("Quarters")
  tab.click("Back to the sample")
  expect tab.value("Odometer") == "412000"
}
