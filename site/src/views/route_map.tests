import test_tabs { css, open_tab }
import ../steps { new_trip }

with test_tabs

test "the map shows the states driven, the jump, and the ways across it" {
  tab = open_tab("/")
  expect tab.texts(css(".shield:not(.maybe) text")) == ["IL", "IN", "MO", "NM", "OH", "TX"]
  expect tab.texts(css(".maybe text")) == ["AR", "OK"]
  expect tab.count(css("polygon.visited")) == 6 and tab.count(css(".route-map line")) == 5
  expect tab.attribute(css("line.broken"), "x1") == "{shape_of(:missouri).center.x}"
  expect tab.attribute(css("line.broken"), "y2") == "{shape_of(:texas).center.y}"
}

test "the running totals add up even while a crossing is missing" {
  tab = open_tab("/")
  expect tab.texts(css(".tally :is(dt, dd:not(.bar))")).join(", ")
    == "Ohio, 100, Indiana, 157, Illinois, 162, Missouri 547 unconfirmed, 763, "
      + "Texas, 73, New Mexico, 217, Total, 1,472"
  expect tab.attribute(css(".bar.state-1 span:first-child"), "style") == "width: 13%;"
}

test "an empty trip has a blank map" {
  tab = new_trip()
  expect tab.count(css(".shield")) == 0 and tab.texts(css(".tally dd")) == ["0"]
}
