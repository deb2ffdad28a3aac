import test_tabs { css, open_tab, wait }
import ../steps { add_fuel, add_stop, new_trip, ohio_to_indiana }

with test_tabs

test "one reading draws nothing" {
  tab = new_trip()
  add_stop(tab, "5", "OH")
  expect tab.is_visible("Two different readings will draw the trip here.")
}

test "the road is to scale, and a stop doesn't break it" {
  tab = ohio_to_indiana()
  add_stop(tab, "1020", "OH")
  add_stop(tab, "1500", "IL")
  expect tab.texts(css(".visit")) == ["OH", "IN", "?"]
  expect tab.texts(css(".ends span")) == ["1,000", "1,500"]
  tip = tab.attribute(css(".visit", text: "IN"), "data-tip")
  expect tip == "Indiana: 150 miles, between 1,100 and 1,250"
  for (text, percent) in [("OH", 20), ("IN", 30), ("?", 50)] {
    expect tab.attribute(css(".visit", text: text), "style") == "width: {percent}%;"
  }
}

test "the tank's line falls with the miles, and steps up at a receipt" {
  tab = ohio_to_indiana()
  add_fuel(tab, "1200", "IN", "25")

  // It holds 100 gallons, then 60 at the pump, 85 after it, and 75 at the end.
  expect tab.attribute(css(".tank > svg polyline"), "points")
    == "0.0,0.0 40.0,20.0 80.0,40.0 80.0,15.0 100.0,25.0"
  expect tab.attribute(css(".tank > svg polygon"), "points")
    == "0.0,0.0 40.0,16.0 80.0,32.0 80.0,7.0 100.0,15.0 "
      + "100.0,45.0 80.0,33.0 80.0,58.0 40.0,34.0 0.0,10.0"
  expect tab.attribute(css(".pump"), "style") == "left: 80%; top: 15%;"

  add_fuel(tab, "1210", "UT", "1")
  expect tab.attribute(css(".pump.questioned"), "data-tip") == "1.000 gal in Utah"
}

test "the keyboard can read the miles of each visit to a state" {
  tab = open_tab("/")
  tab.focus("Add stop")
  tab.press("tab")
  wait(1s)
  expect tab.is_visible("Ohio: 100 miles, between 412,300 and 412,400")
}
