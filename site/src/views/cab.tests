import test_tabs { BrowserTab, css, open_tab }
import ../readouts { state_rows }
import ../steps { add_crossing, download_csv, start_trip }

with test_tabs

fn with_an_empty_cab() -> BrowserTab {
  tab = open_tab("/")
  for slip in ["Tulsa, OK", "OK → TX", "Effingham, IL", "MO → OK"] {
    expect tab.is_disabled("Finish trip")
    tab.click(css(".slip strong", text: slip))
    tab.press("enter")
  }

  tab
}

test "the papers in the cab make the sample ready to finish" {
  tab = with_an_empty_cab()
  expect tab.count(css(".slip, .finding")) == 0 and tab.count(css(".paper")) == 13
  expect not tab.is_disabled("Finish trip")
  expect tab.texts(css(".tally dd:not(.bar)")).join(" ") == "100 157 162 293 365 178 217 1,472"
}

test "the finished sample has its totals, in miles and in kilometers" {
  tab = with_an_empty_cab()
  tab.click("Finish trip")
  expect state_rows(tab).last() == "Total | 1,472 | 182.370 | $627.69"
  expect download_csv(tab).name == "Sample, unit 4417.csv"
  tab.click("Kilometers")
  expect state_rows(tab) == [
    "Ohio | 160 | 0.000 | $0.00",
    "Indiana | 253 | 0.000 | $0.00",
    "Illinois | 261 | 49.200 | $184.01",
    "Missouri | 471 | 0.000 | $0.00",
    "Oklahoma | 588 | 77.690 | $255.60",
    "Texas | 286 | 55.480 | $188.08",
    "New Mexico | 349 | 0.000 | $0.00",
    "Total | 2,368 | 182.370 | $627.69",
  ]
}

test "a crossing that's typed by hand takes its slip out of the cab" {
  tab = open_tab("/")
  add_crossing(tab, "413000", "MO", "OK")
  expect tab.count(css(".slip")) == 3
  start_trip(tab)
  expect tab.count(css(".slip")) == 0
}
