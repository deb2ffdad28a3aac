import test_tabs { BrowserTab, css, open_tab }

with test_tabs

fn highlighted(tab: BrowserTab) -> Text? {
  id = try tab.attribute("State", "aria-activedescendant")
  Text(tab.texts(css("[id='{id}']"))[0].cut_text(" (").0)
}

type Step = down | up | left | escape | retype

test "after any two steps, Tab takes the row that the arrows chose, or else reads what was typed" {
  set_time_limit(10m)
  (tab, way_out) = (open_tab("/"), each("tab", "shift+tab"))
  (typed, read_as) = each(("mi", "Michigan"), ("new", "new"), ("", ""), ("zz", "zz"))
  for steps in Step.all.flat_map(first => Step.all.map(second => [first, second])) {
    tab.type("State", typed)
    var was_moved = false
    for step in steps {
      if step == :retype { tab.type("State", "{typed} ") } else { tab.press(step.name) }
      if step != :left { was_moved = step is :down | :up }
    }

    expected = if was_moved { highlighted(tab) else read_as } else { read_as }
    tab.press(way_out)
    expect tab.value("State").trim() == expected
    expect tab.is_focused(if way_out == "tab" { "Town" } else { "Odometer" })
    expect tab.count(css("[role=option]")) == 0
  }
}

test "a click opens the list of states, Enter picks from it, and a miss is explained" {
  tab = open_tab("/")
  tab.click("State")
  expect tab.attribute("State", "aria-expanded") == "true" and tab.count(css("[role=option]")) == 51
  tab.type("State", "zz")
  expect tab.is_visible("No state has that name")
    and tab.attribute("State", "aria-expanded") == "false"
  tab.type("State", "new")
  tab.press("enter")
  expect tab.value("State") == "New Hampshire" and tab.is_focused("State")
  expect tab.count(css("[role=option], .field small")) == 0
}
