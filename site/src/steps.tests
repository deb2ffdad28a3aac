// What a driver does on the page, for the page tests to share.
import test_tabs { BrowserTab }

pub fn add_stop(tab: BrowserTab, odometer: Str, state: Str) {
  begin(tab, "Stop", odometer)
  type_state(tab, "State", state)
  tab.click("Add stop")
}

pub fn add_crossing(tab: BrowserTab, odometer: Str, from: Str, to: Str) {
  begin(tab, "Crossing", odometer)
  type_state(tab, "Leaving", from)
  type_state(tab, "Entering", to)
  tab.click("Add crossing")
}

pub fn add_fuel(tab: BrowserTab, odometer: Str, state: Str, gallons: Str, cost: Str = "") {
  begin(tab, "Fuel", odometer)
  type_state(tab, "State", state)
  tab.type("Gallons", gallons)
  tab.type("Total paid", cost)
  tab.click("Add receipt")
}

// Tab closes the list of states, which would otherwise cover the button.
pub fn type_state(tab: BrowserTab, field: Str, state: Str) {
  tab.type(field, state)
  tab.press("tab")
}

fn begin(tab: BrowserTab, kind: Str, odometer: Str) {
  tab.click(kind)
  tab.type("Odometer", odometer)
}
