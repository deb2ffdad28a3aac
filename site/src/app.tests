import test_tabs { BrowserTab, css, open_tab }
import ./readouts { state_rows }
import ./rules/papers { cross, stop }
import ./rules/states { State }
import ./steps { add_stop, reset_the_sample, tab_with }

with test_tabs

// Asking about layout moves a test to Chromium, where a click lands on whatever is under it.
fn lay_out(tab: BrowserTab) {
  tab.resize(1280, 900)
  expect not tab.overflows_horizontally(css("html"))
}

test "a first visit shows the sample trip" {
  tab = open_tab("/")
  expect tab.texts(css("h1")) == ["Columbus, OH → Albuquerque, NM"]
  expect tab.is_visible("Sample · 1,472 miles · Dana Whitfield · Unit 4417")
  expect tab.texts(css(".paper strong"))[..3]
    == ["Columbus, OH", "Ohio → Indiana", "49.200 gal in Effingham, IL"]
  expect tab.texts(css(".paper small"))[..3]
    == ["Jan 4, 2027 · Stop", "Jan 4, 2027 · I-70", "Jan 4, 2027 · Filled up · $184.01"]

  // A full tank of 120 gallons loses 15.4 in 100 miles, and is then filled again.
  expect tab.texts(css(".tank-level"))[..3] == ["≈ 120 gal", "≈ 105 gal", "≈ 120 gal"]
}

// A pump's tip repeats its paper's title, and the map's only name the states.
test "the keyboard can reach every tooltip that says something new about the trip" {
  tab = open_tab("/")
  tips = "[data-tip]:not(.pump, .route-map polygon, .shield)"
  expect tab.count(css(tips)) > 0 and tab.count(css("{tips}:not(button, [tabindex='0'])")) == 0
}

test "both screens fit a phone" {
  tab = open_tab("/")
  tab.resize(360, 740)
  expect not tab.overflows_horizontally(css("html"))
  tab.click("Report")
  expect not tab.overflows_horizontally(css("html"))
  expect not tab.overflows_horizontally(css(".by-state"))
}

test "a printout has the report and none of the controls" {
  tab = open_tab("/")
  tab.click("Report")
  controls = ["New trip", "Finish trip", "Worksheet", "Print"]
  expect controls.all(control => tab.is_visible(control))
  tab.set_printing(true)
  expect tab.is_visible("Draft") and not controls.any(control => tab.is_visible(control))
}

test "a double click removes one paper, and not the one that takes its place" {
  tab = tab_with([stop(0, :ohio), stop(10, :ohio), stop(20, :ohio), stop(30, :ohio)])
  lay_out(tab)
  tab.double_click("Remove the stop at 10")
  expect tab.texts(css(".odometer")) == ["0", "20", "30"]
}

test "a paper that's restored after the sample is reset doesn't share an id with the next" {
  tab = open_tab("/")
  add_stop(tab, "412000", "OH")
  tab.click("Remove the stop at 412,000")
  reset_the_sample(tab)
  tab.click("Undo")
  add_stop(tab, "412001", "OH")
  tab.click("Remove the stop at 412,001")
  expect tab.texts(css(".odometer"))[..2] == ["412,000", "412,300"]
}

test "Undo brings a paper back even if the sample has been reset and added to since" {
  tab = open_tab("/")
  add_stop(tab, "412000", "OH")
  tab.click("Remove the stop at 412,000")
  reset_the_sample(tab)
  add_stop(tab, "412001", "OH")
  tab.click("Undo")
  expect tab.texts(css(".odometer"))[..2] == ["412,000", "412,001"]
}

test "a double click on Finish doesn't reopen the trip" {
  tab = tab_with([stop(0, :ohio), stop(50, :ohio)])
  lay_out(tab)
  tab.double_click("Finish trip")
  expect tab.is_visible("Reopen")
}

test "a trip that starts on both sides of Texarkana can be finished" {
  tab = tab_with([
    stop(1000, :texas),
    stop(1000, :arkansas),
    cross(1000, :texas, :arkansas),
    cross(1000, :arkansas, :texas),
    stop(1100, :texas),
  ])
  expect tab.count(css(".finding")) == 0
  tab.click("Finish trip")
  expect state_rows(tab)[0] == "Texas | 100 | 0.000 | $0.00"
}

test "a long trip's report has every paper" {
  tab = tab_with(List.filled_by(120, at => stop(at * 5, :ohio)))
  tab.click("Finish trip")
  expect tab.count(css(".log tbody tr")) == 120
  expect state_rows(tab).last() == "Total | 595 | 0.000 | $0.00"
}

test "a report has every state, however it's sorted" {
  tab = tab_with(State.all.map(state => stop(Int(state) * 10, state)) + [stop(600, :wyoming)])
  tab.click("Report")
  tab.click(css("th button", text: "Miles"))
  expect state_rows(tab).count(row => not row.starts_with("Total")) == 51
}

test "saved trips that can't be read are reported" {
  tab = open_tab("/")
  tab.store(:unsent, "logbook", "\{broken")
  tab.reload()
  expect tab.has_text(css(".alert"), "couldn't be read") and tab.count(css(".paper")) == 10
}

test "a paper that can't be stored isn't called saved" {
  tab = open_tab("/")
  add_stop(tab, "412000", "OH")
  expect tab.is_visible("Saved the stop at 412,000.")
  tab.set_storage_full(true)
  add_stop(tab, "412001", "OH")
  expect tab.has_text(css(".alert"), "couldn't save")
  expect not tab.is_visible("Saved the stop at 412,001.") and tab.count(css(".paper")) == 12
}

test "the browser asks before leaving with papers that couldn't be stored" {
  tab = open_tab("/")
  tab.set_storage_full(true)
  add_stop(tab, "412000", "OH")
  tab.reload()
  expect tab.browser_messages() == ["Leave site?"]
}

test "random use never breaks the page" {
  set_time_limit(120s)  // It takes 120 steps in Chromium.
  open_tab("/").run_random_steps(120)
}
