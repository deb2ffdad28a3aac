import test_tabs { BrowserTab, css, open_tab }
import ../steps { type_state }

with test_tabs

fn highlighted(tab: BrowserTab) -> Text? {
  id = try tab.attribute("State", "aria-activedescendant")
  Text(tab.texts(css("[id='{id}']"))[0].cut_text(" (").0)
}

type Step = down | up | left | escape | retype

test "after any two steps, Tab takes the row that the arrows chose, or else reads what was typed" {
  set_time_limit(10m)  // Each run tries 25 pairs of steps in Chromium.
  (tab, way_out) = (open_tab("/"), each("tab", "shift+tab"))
  (typed, read_as) = each(("mi", "Michigan"), ("new", "new"), ("", ""), ("zz", "zz"))
  for steps in Step.all.flat_map(first => Step.all.map(second => [first, second])) {
    tab.type("State", typed)
    var was_moved = false
    for step in steps {
      if step == :retype { tab.type("State", "{typed} ") } else { tab.press(step.name) }
      if step != :left { was_moved = step is :down | :up }
    }

    expected = if was_moved { highlighted(tab) else read_as } else { read_as }
    tab.press(way_out)
    expect tab.value("State").trim() == expected
    expect tab.is_focused(if way_out == "tab" { "Town" } else { "Odometer" })
    expect tab.count(css("[role=option]")) == 0
  }
}

test "a click opens the list of states, Enter picks from it, and a miss is explained" {
  tab = open_tab("/")
  tab.click("State")
  expect tab.attribute("State", "aria-expanded") == "true" and tab.count(css("[role=option]")) == 51
  tab.type("State", "zz")
  expect tab.is_visible("No state has that name")
    and tab.attribute("State", "aria-expanded") == "false"
  tab.type("State", "new")
  tab.press("enter")
  expect tab.value("State") == "New Hampshire" and tab.is_focused("State")
  expect tab.count(css("[role=option], .field small")) == 0
}

test "a later word of a state's name is offered nothing, stays as typed, and is refused" {
  set_time_limit(10m)  // Each run tries 12 names and ways out in Chromium.
  tab = open_tab("/")
  (kind, field, button) = each(
    ("Stop", "State", "Add stop"),
    ("Crossing", "Leaving", "Add crossing"),
    ("Crossing", "Entering", "Add crossing"),
  )
  tab.click(kind)
  tab.type("Odometer", "413500")
  if kind == "Crossing" {
    for other in ["Leaving", "Entering"] { type_state(tab, other, "TX") }
  }

  for typed in ["Mexico", "mex", "York", "Columbia"] {
    for way_out in ["tab", "enter", "button"] {
      tab.type(field, typed)
      expect tab.count(css("[role=option]")) == 0
      if way_out == "button" { tab.click(button) } else { tab.press(way_out) }
      expect tab.value(field) == typed and tab.count(css(".paper")) == 10
      if way_out != "tab" { expect tab.texts(css(".field small")) == ["Choose a state."] }
    }
  }
}

test "a code or the start of a whole name still gives its state" {
  (tab, way_out) = (open_tab("/"), each("tab", "enter"))
  for (typed, state) in [
    ("NM", "New Mexico"),
    ("new m", "New Mexico"),
    ("New Mexico", "New Mexico"),
    ("tex", "Texas"),
    ("Virginia", "Virginia"),
  ] {
    tab.type("State", typed)
    tab.press(way_out)
    expect tab.value("State") == state
  }
}

test "a blank field names no state, so Enter takes one only after an arrow key" {
  tab = open_tab("/")
  tab.type("Odometer", "413500")
  tab.type("State", each("", " "))
  tab.click("State")
  tab.press("enter")
  expect tab.value("State").is_blank() and tab.texts(css(".field small")) == ["Choose a state."]
  for key in ["down", "enter"] { tab.press(key) }
  expect tab.value("State") == "Alabama"
}
