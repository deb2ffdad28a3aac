import test_tabs { BrowserTab, css, open_tab }
import ../rules/trips { ohio_in_september }
import ../steps { add_crossing, add_fuel, add_stop, key_in_date, tab_with, type_state }

with test_tabs

test "papers entered in any order are sorted, and outlast a reload" {
  set_time_limit(120s)  // It types in three papers, and each redraws the sample.
  tab = open_tab("/")
  add_fuel(tab, "412,150", "oh", "40.5")
  add_stop(tab, "412000", "west v")
  add_crossing(tab, "412100", "WV", "Ohio")
  expect tab.value("Odometer") == "" and tab.is_focused("Odometer")
  tab.reload()
  expect tab.texts(css(".odometer"))[..4] == ["412,000", "412,100", "412,150", "412,300"]
  expect tab.texts(css(".paper strong"))[..3]
    == ["West Virginia", "West Virginia → Ohio", "40.500 gal in Ohio"]
}

test "a state can be picked from the list" {
  tab = open_tab("/")
  tab.type("State", "miss")
  tab.click("Missouri (MO)")
  expect tab.value("State") == "Missouri"
  type_state(tab, "State", "ms")
  expect tab.value("State") == "Mississippi"
}

test "mistakes are pointed out, and what was typed stays" {
  tab = open_tab("/")
  add_fuel(tab, "412150", "new", "84,250")
  expect tab.texts(css(".field small")) == ["Choose a state.", "Enter gallons, such as 84.250."]
  expect tab.is_focused("State") and tab.value("Odometer") == "412150"
  expect tab.count(css(".paper")) == 10
}

test "a paper that's entered twice is refused" {
  tab = open_tab("/")
  add_crossing(tab, "412400", "OH", "IN")
  expect tab.is_visible("That paper is already on this trip.") and tab.count(css(".paper")) == 10
}

test "a half-typed paper comes back after a correction" {
  tab = open_tab("/")
  tab.type("Odometer", "4137")
  tab.click("Edit the stop at 412,935")
  tab.click("Edit the receipt at 412,519")
  expect tab.value("Gallons") == "49.200" and tab.is_checked("I filled the tank")
  tab.type("Odometer", "412619")
  tab.click("Save changes")
  expect tab.texts(css(".odometer"))[1..5] == ["412,400", "412,557", "412,619", "412,719"]
  expect tab.value("Odometer") == "4137" and tab.is_visible("Add stop")
}

test "a half-typed receipt that the page suggested comes back after a look at another paper" {
  tab = open_tab("/")
  tab.click("Add the receipt")
  tab.type("Odometer", "413124")
  tab.click("Edit the stop at 412,935")
  tab.click("Cancel")
  expect tab.value("Odometer") == "413124" and tab.is_visible("Add receipt")
}

test "opening a paper again goes on with its correction" {
  tab = open_tab("/")
  tab.click("Edit the stop at 412,300")
  tab.type("Town", "Dayton")
  tab.click("Edit the stop at 412,935")
  tab.click("Edit the stop at 412,300")
  expect tab.value("Town") == "Dayton"
  tab.click("Cancel")
  expect tab.is_visible("Add a paper")
}

test "a canceled correction changes nothing" {
  tab = open_tab("/")
  tab.click("Edit the stop at 412,300")
  tab.type("Odometer", "1")
  tab.click("Cancel")
  expect tab.texts(css(".odometer"))[0] == "412,300" and tab.value("Odometer") == ""
}

test "removing a paper ends its correction, and can be undone" {
  tab = open_tab("/")
  tab.click("Edit the stop at 412,300")
  tab.click("Remove the stop at 412,300")
  expect tab.is_visible("Add a paper") and tab.count(css(".paper")) == 9
  tab.click("Undo")
  expect tab.texts(css(".paper strong"))[0] == "Columbus, OH"
}

test "two tabs add to one trip, and one can't correct what the other has removed" {
  set_time_limit(120s)  // Each change redraws the sample in both tabs.
  (first, second) = (open_tab("/"), open_tab("/"))
  first.click("Edit the stop at 412,935")
  second.click("Remove the stop at 412,935")
  first.click("Save changes")
  expect first.is_visible("That has been removed, perhaps in another tab.")
  first.click("Cancel")
  add_stop(first, "412000", "OH")
  add_stop(second, "412001", "OH")
  expect first.count(css(".paper")) == 11 and second.count(css(".paper")) == 11
}

test "a correction doesn't undo one that another tab has made meanwhile" {
  (first, second) = (open_tab("/"), open_tab("/"))
  first.click("Edit the receipt at 412,519")
  second.click("Edit the receipt at 412,519")
  second.type("Gallons", "44")
  second.click("Save changes")
  first.type("Town", "Altamont")
  first.click("Save changes")
  expect first.texts(css(".paper strong"))[2] == "44.000 gal in Effingham, IL"
  expect first.is_visible("That has changed since you opened it. Cancel, and open it again.")
  expect first.value("Town") == "Altamont"
}

test "Tab takes the state that an arrow key has moved to, and goes on to the next field" {
  tab = open_tab("/")
  (kind, field, next) = each(
    ("Stop", "State", "Town"),
    ("Crossing", "Leaving", "Entering"),
    ("Crossing", "Entering", "Highway"),
  )
  tab.click(kind)
  tab.type(field, "mi")
  for key in ["down", "tab"] { tab.press(key) }
  expect tab.value(field) == "Minnesota" and tab.is_focused(next)
  for (typed, left) in [("mi", "Michigan"), ("new", "new"), ("", "")] {
    type_state(tab, field, typed)
    expect tab.value(field) == left and tab.is_focused(next)
  }
}

const lost_date = "The date that you began couldn't be kept. Type it again."

fn small_print(tab: BrowserTab) -> List<Text> { tab.texts(css(".paper small")) }

fn clear_date(tab: BrowserTab) {
  key_in_date(tab, "")
  for key in ["backspace", "right", "backspace", "right", "backspace"] { tab.press(key) }
}

fn with_a_stop_that_has_no_year() -> BrowserTab {
  tab = tab_with(ohio_in_september(ends_at: 1300))
  tab.type("Odometer", "1050")
  type_state(tab, "State", "OH")
  key_in_date(tab, "0928")
  tab
}

test "a date with no year has to be typed again after a look at the report" {
  tab = with_a_stop_that_has_no_year()
  for control in ["Report", "Worksheet", "Add stop"] { tab.click(control) }
  expect tab.count(css(".paper")) == 4 and tab.is_visible(lost_date) and tab.is_focused("Date")
  key_in_date(tab, "09282026")
  expect not tab.is_visible(lost_date)
  tab.click("Add stop")
  expect small_print(tab)[..3] == ["Sep 28, 2026 · Stop", "Sep 28, 2026 · Stop", "Crossing"]
}

test "a short year doesn't erase a stop's date, though clearing the field does" {
  tab = tab_with(ohio_in_september(ends_at: 1300))
  tab.click("Edit the stop at 1,000")
  key_in_date(tab, "092726")
  for control in ["Report", "Worksheet", "Save changes"] { tab.click(control) }
  expect small_print(tab)[0] == "Sep 28, 2026 · Stop" and tab.value("Date") == "0026-09-27"
  expect tab.texts(css(".field small")) == ["Enter a whole date, or clear it."]
  clear_date(tab)
  tab.click("Save changes")
  expect small_print(tab)[0] == "Stop"
}

test "a half-typed date doesn't turn up on another paper, and holds up its own" {
  tab = with_a_stop_that_has_no_year()
  tab.click("Edit the crossing at 1,100")
  expect tab.value("Date") == "" and tab.count(css("#day:invalid, .field small")) == 0
  if each(false, true) { tab.press_in("Date", "enter") } else { tab.click("Save changes") }
  expect tab.is_visible("Saved the crossing at 1,100.") and small_print(tab)[1] == "Crossing"
  expect tab.value("Odometer") == "1050" and tab.is_visible(lost_date)
  tab.click("Add stop")
  expect tab.count(css(".paper")) == 4
  tab.click("Go without a date")
  tab.click("Add stop")
  expect small_print(tab)[..3] == ["Sep 28, 2026 · Stop", "Stop", "Crossing"]
}

test "a half-typed date that's cleared is given up, but passing through a lost one isn't" {
  tab = with_a_stop_that_has_no_year()
  for control in ["Report", "Worksheet"] { tab.click(control) }
  key_in_date(tab, "")
  for key in ["right", "left", "shift+tab", "enter"] { tab.press(key) }
  expect tab.count(css(".paper")) == 4 and tab.is_visible(lost_date)
  key_in_date(tab, "09")
  tab.press("enter")
  expect tab.count(css(".paper")) == 4
  key_in_date(tab, "")
  for key in ["backspace", "enter"] { tab.press(key) }
  expect small_print(tab)[..3] == ["Sep 28, 2026 · Stop", "Stop", "Crossing"]
}

test "the date field starts afresh for the next paper, and a whole date comes back" {
  tab = with_a_stop_that_has_no_year()
  key_in_date(tab, "09272026")
  tab.click("Edit the stop at 1,300")
  expect tab.value("Date") == "2026-09-29"
  for control in ["Cancel", "Report", "Worksheet"] { tab.click(control) }
  expect tab.value("Date") == "2026-09-27"
  if each(false, true) { tab.press_in("Date", "enter") } else { tab.click("Add stop") }
  expect tab.value("Date") == ""
  add_stop(tab, "1060", "OH")
  expect small_print(tab)[1..3] == ["Sep 27, 2026 · Stop", "Stop"]
}

test "a short year that's cleared on the spot leaves the stop undated" {
  tab = tab_with(ohio_in_september(ends_at: 1300))
  tab.click("Edit the stop at 1,000")
  key_in_date(tab, "092726")
  tab.click("Save changes")
  expect small_print(tab)[0] == "Sep 28, 2026 · Stop"
  clear_date(tab)
  tab.click("Save changes")
  expect small_print(tab)[0] == "Stop"
}
