import test_tabs { css, open_tab }
import ../steps { add_crossing, start_trip }

with test_tabs

test "the papers in the cab make the sample ready to finish" {
  tab = open_tab("/")
  for slip in ["Tulsa, OK", "OK → TX", "Effingham, IL", "MO → OK"] {
    expect tab.is_disabled("Finish trip")
    tab.click(css(".slip strong", text: slip))
    tab.press("enter")
  }

  expect tab.count(css(".slip, .finding")) == 0 and tab.count(css(".paper")) == 13
  expect not tab.is_disabled("Finish trip")
  expect tab.texts(css(".tally dd:not(.bar)")).join(" ") == "100 157 162 293 365 178 217 1,472"
}

test "a crossing that's typed by hand takes its slip out of the cab" {
  tab = open_tab("/")
  add_crossing(tab, "413000", "MO", "OK")
  expect tab.count(css(".slip")) == 3
  start_trip(tab)
  expect tab.count(css(".slip")) == 0
}
