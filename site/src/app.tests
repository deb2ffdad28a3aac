import test_tabs { css, open_tab }

with test_tabs

test "a first visit shows the sample trip" {
  tab = open_tab("/")
  expect tab.texts(css("h1")) == ["Columbus, OH → Albuquerque, NM"]
  expect tab.is_visible("Sample · 1,472 miles · Dana Whitfield · Unit 4417")
  expect tab.texts(css(".paper strong"))[..3]
    == ["Columbus, OH", "Ohio → Indiana", "49.200 gal in Effingham, IL"]
  expect tab.texts(css(".paper small"))[..3]
    == ["Jan 4 · Stop", "Jan 4 · I-70", "Jan 4 · Filled up · $184.01"]

  // A full tank of 120 gallons loses 15.4 in 100 miles, and is then filled again.
  expect tab.texts(css(".tank-level"))[..3] == ["≈ 120 gal", "≈ 105 gal", "≈ 120 gal"]
}

test "both screens fit a phone" {
  tab = open_tab("/")
  tab.resize(360, 740)
  expect not tab.overflows_horizontally(css("html"))
  tab.click("Report")
  expect not tab.overflows_horizontally(css("html"))
  expect not tab.overflows_horizontally(css(".by-state"))
}

test "a printout has the report and none of the controls" {
  tab = open_tab("/")
  tab.click("Report")
  controls = ["New trip", "Finish trip", "Worksheet", "Print"]
  expect controls.all(control => tab.is_visible(control))
  tab.set_printing(true)
  expect tab.is_visible("Draft") and not controls.any(control => tab.is_visible(control))
}
