import test_tabs { css, open_tab, wait }
import ../rules/papers { east_coast, trip_through }
import ../steps { new_trip, tab_with }

with test_tabs

test "the map shows the states driven, the jump, and the ways across it" {
  tab = open_tab("/")
  expect tab.texts(css(".shield:not(.maybe) text")) == ["IL", "IN", "MO", "NM", "OH", "TX"]
  expect tab.texts(css(".maybe text")) == ["AR", "OK"]
  expect tab.count(css("polygon.visited")) == 6 and tab.count(css(".route-map line")) == 5
  expect tab.attribute(css("line.broken"), "x1") == "{shape_of(:missouri).center.x}"
  expect tab.attribute(css("line.broken"), "y2") == "{shape_of(:texas).center.y}"
}

test "the running totals add up even while a crossing is missing" {
  tab = open_tab("/")
  expect tab.texts(css(".tally :is(dt, dd:not(.bar))")).join(", ")
    == "Ohio, 100, Indiana, 157, Illinois, 162, Missouri 547 unconfirmed, 763, "
      + "Texas, 73, New Mexico, 217, Total, 1,472"
  expect tab.attribute(css(".bar.state-1 span:first-child"), "style") == "width: 13%;"
}

test "an empty trip has a blank map" {
  tab = new_trip()
  expect tab.count(css(".shield")) == 0 and tab.texts(css(".tally dd")) == ["0"]
}

test "from Jacksonville to Boston, every label is whole and apart, on a desktop and on a phone" {
  tab = tab_with(trip_through(east_coast))
  tab.resize(each(1280, 360), 800)
  expect tab.texts(css(".shield text"))
    == east_coast.sorted_by(it => it.label).map(it => Text(it.code))
  map = tab.bounding_box(css(".route-map svg"))
  boxes = east_coast.map(state => tab.bounding_box(css(".shield", text: state.code)))
  for at, box in boxes {
    expect box.width > 20 and map.x < box.x and box.x + box.width < map.x + map.width
    expect map.y < box.y and box.y + box.height < map.y + map.height
    for other in boxes[..at] {
      (across, down) = (box.x - other.x, box.y - other.y)
      expect (across * across + down * down).sqrt() > box.width - 1.5
    }
  }

  // DC's leader runs from its center to its label.
  (home, label) =
    (shape_of(:district_of_columbia).center, css(".shield:nth-child(3 of .shield) circle"))
  (x, y) = (tab.attribute(label, "cx") else "", tab.attribute(label, "cy") else "")
  expect tab.count(css("path[d='M {home.x} {home.y} L {x} {y}']")) == 1
}

const pennsylvania = css("polygon[data-tip=Pennsylvania]")

test "a tap names a state, on its shape or its label, until the next touch" {
  tab = tab_with(trip_through(east_coast))
  tab.resize(360, 800)
  tab.tap(pennsylvania)
  wait(1s)
  expect tab.texts(css(".floating-panel")) == ["Pennsylvania"]

  // That name covers Virginia's label.
  tab.tap(css(".shield", text: "VA"))
  expect tab.texts(css(".floating-panel")) == ["Virginia"]
  tab.tap(css(".shield", text: "DC"))
  wait(1s)
  expect tab.texts(css(".floating-panel")) == ["District of Columbia"]
  tab.tap(css("#map-title"))
  expect tab.texts(css(".floating-panel")).is_empty()
}

test "the mouse names a state, on its shape or its label" {
  tab = tab_with(trip_through(east_coast))
  tab.resize(1280, 800)
  tab.hover(pennsylvania)
  wait(1s)
  expect tab.texts(css(".floating-panel")) == ["Pennsylvania"]
  tab.hover(css(".shield", text: "DC"))
  wait(1s)
  expect tab.texts(css(".floating-panel")) == ["District of Columbia"]
}
