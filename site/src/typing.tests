// Tries each thing that a driver can type against each way to be drawn away from it. Most of these
// tests run many times over in Chromium, so they have more time.
import test_tabs { BrowserTab, css, open_tab }
import ./steps { explanation_field, key_in_date, open_trip, start_trip, type_state }

with test_tabs

table Work        | field: Str {
  new_paper       | "Town"
  suggested_paper | "Town"
  correction      | "Town"
  explanation     | explanation_field
}

type Interruption =
  | report
  | quarters
  | another_paper
  | a_suggestion
  | a_removal
  | another_trip
  | new_figures

fn begin(tab: BrowserTab, work: Work) {
  match work {
    :new_paper => {}
    :suggested_paper => tab.click("Add the receipt")
    :correction => tab.click("Edit the stop at 412,300")
    :explanation => tab.click(css("li:nth-child(8) button", text: "Explain it"))
  }
}

fn interrupt(tab: BrowserTab, interruption: Interruption) {
  match interruption {
    :report => for control in ["Report", "Worksheet"] { tab.click(control) }
    :quarters => for control in ["Quarters", "Back to the sample"] { tab.click(control) }
    :a_removal => for control in ["Remove the crossing at 413,555", "Undo"] { tab.click(control) }
    :another_paper => for control in ["Edit the stop at 412,935", "Cancel"] { tab.click(control) }
    :a_suggestion => for control in ["Add MO → OK", "Cancel"] { tab.click(control) }
    :another_trip => {
      start_trip(tab)
      open_trip(tab, "Sample: Columbus, OH → Albuquerque, NM")
    }
    :new_figures => {
      tab.click("Driver and truck")
      tab.type("Usual mpg", "6.6")
      tab.click("Save")
    }
  }
}

test "what's being typed outlasts any interruption" {
  set_time_limit(10m)
  (tab, work) = (open_tab("/"), Work.all[each(0..Work.all.size)])
  begin(tab, work)
  tab.type(work.field, "Joplin")
  interrupt(tab, Interruption.all[each(0..Interruption.all.size)])
  expect tab.value(work.field) == "Joplin"
}

// A paper on the sample that would be saved, but for any date that's typed next.
fn ready_but_for_its_date(work: Work) -> BrowserTab {
  tab = open_tab("/")
  begin(tab, work)
  tab.type("Odometer", "412310")
  type_state(tab, "State", "OH")
  if work == :suggested_paper { tab.type("Gallons", "5") }
  tab
}

fn is_saved(tab: BrowserTab) -> Bool {
  tab.click(css(".entry-form .primary"))
  tab.texts(css(".odometer")).has("412,310")
}

// Backspace takes out the year, which a correction has already.
test "after any interruption, a date that isn't whole keeps its paper from being saved" {
  set_time_limit(10m)
  tab = ready_but_for_its_date(each(Work.new_paper, Work.suggested_paper, Work.correction))
  has_short_year = each(false, true)
  for interruption in Interruption.all {
    key_in_date(tab, "092826")
    if not has_short_year { tab.press("backspace") }
    interrupt(tab, interruption)

    // It's still as it was typed, or else the form says that it has gone.
    is_kept = if has_short_year {
      tab.value("Date") == "0026-09-28"
    } else {
      tab.count(css("#day:invalid")) == 1
    }

    expect is_kept != tab.is_visible("Go without a date")
    expect not is_saved(tab)
  }

  key_in_date(tab, "01032027")
  expect is_saved(tab) and tab.count(css(".paper"), showing: "Jan 3, 2027") == 1
}

test "the browser asks before leaving with nothing typed but part of a date" {
  tab = open_tab("/")
  key_in_date(tab, each("09", "092826"))
  tab.reload()
  expect tab.browser_messages() == ["Leave site?"]
}

test "the browser asks before leaving just when something typed would be lost" {
  set_time_limit(10m)
  (tab, work) = (open_tab("/"), Work.all[each(0..Work.all.size)])
  begin(tab, work)
  tab.reload()
  expect tab.browser_messages().is_empty()

  begin(tab, work)
  tab.type(work.field, "Joplin")
  if each(false, true) { start_trip(tab) }
  tab.reload()
  expect tab.browser_messages() == ["Leave site?"]
}

const new_details = [
  ("Driver", "Ada"),
  ("Unit number", "9"),
  ("Tank size (gal)", "150"),
  ("Tank size (gal)", "1"),
  ("Usual mpg", "7"),
  ("Usual mpg", ""),
  ("Fuel gauge at the start", "Half"),
]

test "the browser asks before leaving a dialog in which any field has been changed" {
  set_time_limit(10m)
  tab = open_tab("/")
  tab.click(each("Driver and truck", "New trip"))
  (field, text) = new_details[each(0..new_details.size)]
  tab.type(field, text)
  tab.reload()
  expect tab.browser_messages() == ["Leave site?"]
}

type Ending = untouched | changed_back | canceled | saved

test "it doesn't ask once a dialog has nothing to lose" {
  set_time_limit(10m)
  tab = open_tab("/")
  (opener, accept) = each(("Driver and truck", "Save"), ("New trip", "Start trip"))
  tab.click(opener)
  (ending, driver, unit) =
    (Ending.all[each(0..Ending.all.size)], tab.value("Driver"), tab.value("Unit number"))
  if ending != :untouched {
    for field in ["Driver", "Unit number"] { tab.type(field, "9") }
  }

  match ending {
    :untouched => {}
    :changed_back => {
      tab.type("Driver", driver)
      tab.type("Unit number", unit)
    }
    :canceled => tab.click("Cancel")
    :saved => tab.click(accept)
  }

  tab.reload()
  expect tab.browser_messages().is_empty()
}

test "another tab's new trip doesn't count as typing in this one's dialog" {
  tab = open_tab("/")
  tab.click("New trip")
  start_trip(open_tab("/"))
  tab.reload()
  expect tab.browser_messages().is_empty()
}
