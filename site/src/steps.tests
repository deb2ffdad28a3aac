// What a driver does on the page, for the page tests to share.
//
// Each run of a test has 30 seconds. Only those that could come near that on a slow machine call
// `set_time_limit`, which can't go in a helper.
import json
import test_tabs { BrowserTab, css, open_tab }
import ./rules/entry { Entry }
import ./rules/logbook { Logbook }
import ./rules/sheet { Details }

// Opens the page on a saved trip that has these papers.
pub fn tab_with(entries: [Entry]) -> BrowserTab {
  var book = Logbook()
  id = book.start_trip(Details { driver: "Ada", unit: "12" })
  for entry in entries { book.change_trip(id, trip => trip.apply(:add(entry))) }

  tab_on_trip(id, book)
}

pub fn tab_on_trip(id: Int, book: Logbook) -> BrowserTab { tab_on(saved_on_trip(id, book)) }

// The text that's saved for this logbook while that trip is open.
pub fn saved_on_trip(id: Int, book: Logbook) -> Text {
  json.encode(Logbook { ..book, last_opened: id })
}

pub fn tab_on(saved: Str) -> BrowserTab {
  tab = open_tab("/")
  tab.store(:unsent, "logbook", saved)
  tab.reload()
  tab
}

pub fn quarters_of(book: Logbook) -> BrowserTab {
  tab = tab_on(json.encode(book))
  tab.click("Quarters")
  tab
}

pub fn new_trip() -> BrowserTab {
  tab = open_tab("/")
  start_trip(tab)
  tab
}

// A whole trip, with 100 miles in Ohio and 150 in Indiana.
pub fn ohio_to_indiana() -> BrowserTab {
  tab = new_trip()
  add_stop(tab, "1250", "IN")
  add_stop(tab, "1000", "OH")
  add_crossing(tab, "1100", "OH", "IN")
  tab
}

// This truck starts with 100 gallons, and each 100 miles takes 20 of them, give or take 4.
pub fn start_trip(tab: BrowserTab) {
  tab.click("New trip")
  tab.type("Driver", "Ada")
  tab.type("Unit number", "12")
  tab.type("Tank size (gal)", "100")
  tab.type("Usual mpg", "5")
  tab.type("Fuel gauge at the start", "Full")
  tab.click("Start trip")
}

// `name` is the trip's line in the menu.
pub fn open_trip(tab: BrowserTab, name: Str) {
  tab.click("Trips")
  tab.click(name)
}

pub fn reset_the_sample(tab: BrowserTab) {
  tab.click("Trips")
  tab.click("Reset the sample…")
  tab.click("Reset")
}

pub fn add_stop(tab: BrowserTab, odometer: Str, state: Str) {
  begin(tab, "Stop", odometer)
  type_state(tab, "State", state)
  tab.click("Add stop")
}

pub fn add_crossing(tab: BrowserTab, odometer: Str, from: Str, to: Str) {
  begin(tab, "Crossing", odometer)
  type_state(tab, "Leaving", from)
  type_state(tab, "Entering", to)
  tab.click("Add crossing")
}

pub fn add_fuel(tab: BrowserTab, odometer: Str, state: Str, gallons: Str, cost: Str = "") {
  begin(tab, "Fuel", odometer)
  type_state(tab, "State", state)
  tab.type("Gallons", gallons)
  tab.type("Total paid", cost)
  tab.click("Add receipt")
}

// Tab closes the list of states, which would otherwise cover the button.
pub fn type_state(tab: BrowserTab, field: Str, state: Str) {
  tab.type(field, state)
  tab.press("tab")
}

// Presses these digits in the date field, from its month on.
pub fn key_in_date(tab: BrowserTab, digits: Str) {
  tab.focus("Town")
  tab.press("tab")
  for digit in digits.chars { tab.press("{digit}") }
}

pub const explanation_field = "Your explanation, for the report"

// Answers the one question that's open.
pub fn explain(tab: BrowserTab, words: Str) {
  tab.click("Explain it")
  save_explanation(tab, words)
}

pub fn save_explanation(tab: BrowserTab, words: Str) {
  tab.type(explanation_field, words)
  tab.press("enter")
}

pub data Download { name: Text, text: Text }

// Presses a button, which has to download just one file.
pub fn download(tab: BrowserTab, button: Str) -> Download {
  earlier = tab.downloads().size
  tab.click(button)
  [file] = tab.downloads()[earlier..] else panic("one file is downloaded")
  Download { name: file.name, text: file.text() }
}

pub data Csv { name: Text, headings: Text, rows: List<Text> }

pub fn download_csv(tab: BrowserTab) -> Csv {
  file = download(tab, "Download CSV")
  lines = file.text.lines().map(line => Text(line))
  Csv { name: file.name, headings: lines[0], rows: lines[1..] }
}

fn begin(tab: BrowserTab, kind: Str, odometer: Str) {
  tab.click(kind)
  tab.type("Odometer", odometer)
}
