import test_tabs { css, open_tab }
import ../steps { add_stop, new_trip, open_trip, reset_the_sample, start_trip }

with test_tabs

test "a new trip is empty, and is the one that a reload opens" {
  tab = new_trip()
  tab.reload()
  expect tab.texts(css("h1")) == ["No stops yet"]
  expect tab.is_visible("Trip 1 · 0 miles · Ada · Unit 12")
  expect tab.is_visible("No papers yet. Start with whichever is on top of the pile.")
}

test "a trip needs a driver and a tank that makes sense" {
  tab = open_tab("/")
  tab.click("New trip")
  tab.type("Driver", "Ada")
  tab.type("Unit number", "12")
  (field, text) = each(("Driver", "  "), ("Tank size (gal)", "0"), ("Usual mpg", ""))
  tab.type(field, text)
  tab.click("Start trip")
  tab.click("Cancel")
  expect tab.count(css(".paper")) == 10
}

test "the next trip keeps the driver and the truck, but not the gauge" {
  tab = new_trip()
  tab.click("New trip")
  expect tab.value("Driver") == "Ada" and tab.value("Tank size (gal)") == "100"
  expect tab.value("Fuel gauge at the start") == "unknown"
}

test "changing the truck changes the estimate" {
  tab = new_trip()
  add_stop(tab, "0", "OH")
  add_stop(tab, "100", "OH")
  expect tab.texts(css(".tank-level")) == ["≈ 100 gal", "≈ 80 gal"]
  tab.click("Driver and truck")
  tab.type("Usual mpg", "10")
  tab.type("Fuel gauge at the start", "Half")
  tab.click("Save")
  expect tab.texts(css(".tank-level")) == ["≈ 50 gal", "≈ 40 gal"]
  expect tab.attribute(css("li:last-child .tank-level .bar span"), "style") == "width: 40%;"
}

test "a correction doesn't follow the driver into another trip" {
  tab = new_trip()
  add_stop(tab, "5", "UT")
  tab.click("Edit the stop at 5")
  open_trip(tab, "Sample: Columbus, OH → Albuquerque, NM")
  expect tab.is_visible("Add a paper") and tab.value("Odometer") == ""
}

test "a trip is deleted only on a yes, and its number isn't used again" {
  tab = new_trip()
  for answer in ["Cancel", "Delete"] {
    tab.click("Trips")
    tab.click("Delete this trip…")
    tab.click(answer)
  }

  expect tab.texts(css("h1")) == ["Columbus, OH → Albuquerque, NM"]
  start_trip(tab)
  expect tab.is_visible("Trip 2 · 0 miles · Ada · Unit 12")
}

test "the sample can be reset" {
  tab = open_tab("/")
  tab.click("Remove the stop at 412,300")
  reset_the_sample(tab)
  expect tab.count(css(".paper")) == 10
}

test "papers that were typed into the sample aren't erased without a yes" {
  tab = open_tab("/")
  add_stop(tab, "412000", "OH")
  tab.click("Trips")
  tab.click("Reset the sample…")
  tab.press("escape")
  expect tab.count(css(".paper")) == 11
}

test "each tab stays on its own trip" {
  first = new_trip()
  second = new_trip()
  add_stop(first, "5", "UT")
  expect first.texts(css("h1")) == ["Utah"] and second.texts(css("h1")) == ["No stops yet"]
}

test "the truck's details don't undo what another tab has saved meanwhile" {
  (first, second) = (open_tab("/"), open_tab("/"))
  first.click("Driver and truck")
  second.click("Driver and truck")
  second.type("Unit number", "9")
  second.click("Save")
  first.type("Driver", "Ada")
  first.click("Save")
  expect second.is_visible("Sample · 1,472 miles · Dana Whitfield · Unit 9")
  expect first.value("Driver") == "Ada"
}
