import test_tabs { BrowserTab, css, open_tab }
import ../readouts { badges, state_rows, stats }
import ../rules/papers { cross, fuel, ohio_trip, on, stop }
import ../steps {
  add_crossing, add_fuel, add_stop, download_csv, explain, explanation_field, new_trip,
  ohio_to_indiana, save_explanation, tab_with,
}

with test_tabs

fn notes(tab: BrowserTab) -> List<Text> { tab.texts(css(".finding h3, .finding p")) }

test "a jump is mended one suggested crossing at a time" {
  tab = new_trip()
  add_stop(tab, "1400", "TX")
  add_stop(tab, "1000", "MO")
  expect notes(tab) == [
    "Missouri and Texas don't touch",
    "It takes at least 2 crossings, starting with Arkansas or Oklahoma. Look between 1,000 and 1,400.",
  ]
  tab.click("Add MO → OK")
  expect tab.is_focused("Odometer")
  expect tab.attribute("Odometer", "placeholder") == "between 1,000 and 1,400"
  tab.type("Odometer", "1070")
  tab.press("enter")
  expect tab.texts(css(".paper strong, .finding h3")) == [
    "Missouri",
    "Missouri → Oklahoma",
    "The crossing from Oklahoma to Texas is missing",
    "Texas",
  ]
  tab.click("Add OK → TX")
  tab.type("Odometer", "1330")
  tab.press("enter")
  expect notes(tab).is_empty()
}

test "a crossing between states that don't touch is kept, and pointed out" {
  tab = new_trip()
  add_crossing(tab, "50", "WA", "AK")
  expect tab.texts(css(".finding h3"))
    == ["Where did the trip start?", "Washington and Alaska don't touch", "Where did the trip end?"]
  expect tab.is_visible("No chain of states joins them.")
  tab.click("Correct it")
  expect tab.value("Entering") == "Alaska"
}

test "fuel from the wrong state stays questioned once it's explained" {
  tab = ohio_to_indiana()
  add_fuel(tab, "1050", "IN", "5")
  asked = notes(tab)
  expect asked == [
    "Was this fuel bought in Indiana?",
    "At 1,050 the readings place the truck in Ohio. It was in Indiana between 1,100 and 1,250.",
  ]
  explain(tab, "I guessed the reading.")
  tab.reload()
  expect notes(tab) == asked and tab.texts(css("q")) == ["I guessed the reading."]
  expect badges(tab) == ["Ready to finish"]
  tab.click("Change explanation")
  save_explanation(tab, " \u{a0}")
  expect tab.is_visible("Explain it") and tab.count(css("q")) == 0
}

test "a half-typed explanation is still there after a look at the report" {
  tab = open_tab("/")
  tab.click(css("li:nth-child(3) button", text: "Explain it"))
  tab.type(explanation_field, "The pump")
  tab.click("Report")
  tab.click("Worksheet")
  expect tab.value(explanation_field) == "The pump"
}

test "an explanation doesn't replace one that another tab has given meanwhile" {
  (first, second) = (open_tab("/"), open_tab("/"))
  for tab in [first, second] { tab.click(css("li:nth-child(3) button", text: "Explain it")) }
  for (tab, words) in [(second, "It's smudged."), (first, "I guessed.")] {
    save_explanation(tab, words)
  }

  expect second.texts(css("q")) == ["It's smudged."]
  expect first.value(explanation_field) == "I guessed."
}

test "a receipt in a jump is questioned, and narrows the search" {
  tab = ohio_to_indiana()
  add_fuel(tab, "1200", "IN", "5")
  expect notes(tab).is_empty()
  tab.click("Remove the crossing at 1,100")
  expect tab.texts(css(".finding p")) == [
    "The readings don't show which state the truck was in at 1,200.",
    "Look between 1,000 and 1,200.",
  ]
}

test "fuel that's bought on the way out of a state says nothing of where the truck came back" {
  tab = ohio_to_indiana()
  add_fuel(tab, "1100", "OH", "5")
  tab.click("Remove the stop at 1,250")
  add_stop(tab, "1400", "OH")
  expect notes(tab)
    == ["The crossing from Indiana to Ohio is missing", "Look between 1,100 and 1,400."]
}

test "more fuel than the tank had room for is questioned" {
  tab = ohio_to_indiana()
  add_fuel(tab, "1200", "IN", "70")
  expect notes(tab)[1]
    == "The receipt is for 70.000 gal, but the tank had room for about 58 at most."
}

test "a dry tank says where to look for the receipt" {
  tab = ohio_to_indiana()
  add_crossing(tab, "1700", "IN", "IL")
  add_stop(tab, "1750", "IL")
  expect notes(tab)[1]
    == "Even at its best, the truck would have run dry by 1,625. "
      + "About 20 gal or more is unaccounted for. Look between 1,000 and 1,625, in Ohio or Indiana."
  tab.click("Add the receipt")
  expect tab.attribute("Odometer", "placeholder") == "between 1,000 and 1,625"
  add_fuel(tab, "1400", "IN", "60")
  expect notes(tab).is_empty()
}

test "a fill-up that took too little says how much is missing" {
  tab = ohio_to_indiana()
  tab.click("Fuel")
  tab.click("I filled the tank")
  add_fuel(tab, "1250", "IN", "12")

  // At most 60 gallons were left, and a filled tank has at least 90.
  expect notes(tab)[1]
    == "After 250 miles, 12.000 gal is too little to fill the tank. "
      + "About 18 gal or more is unaccounted for. Look between 1,000 and 1,250, in Ohio or Indiana."
  tab.click("Add the receipt")
  expect tab.attribute("Odometer", "placeholder") == "between 1,000 and 1,250"
}

test "a lost receipt may be from before one that didn't fill the tank" {
  tab = ohio_to_indiana()
  add_fuel(tab, "1240", "IN", "5")
  tab.click("I filled the tank")
  add_fuel(tab, "1250", "IN", "12")
  expect notes(tab)[1]
    == "After 250 miles, 12.000 gal is too little to fill the tank, even with the fuel on the way. "
      + "About 13 gal or more is unaccounted for. Look between 1,000 and 1,250, in Ohio or Indiana."
  tab.click("Add the receipt")
  expect tab.attribute("Odometer", "placeholder") == "between 1,000 and 1,250"
  tab.click("Remove the receipt at 1,250")
  expect notes(tab).is_empty()
}

test "a date that goes back is questioned" {
  tab = new_trip()
  tab.type("Date", "2027-01-05")
  add_stop(tab, "10", "OH")
  tab.type("Date", "2027-01-04")
  add_stop(tab, "20", "OH")
  expect notes(tab)[1]
    == "It's dated Jan 4, 2027, but the lower reading of 10 is dated Jan 5, 2027."
}

fn january_trip_with(receipt: Entry) -> BrowserTab {
  tab_with([
    on(1, 5, stop(1000, :ohio), year: 2027),
    on(1, 6, stop(1400, :ohio), year: 2027),
    receipt,
  ])
}

fn with_last_years_fuel() -> BrowserTab { january_trip_with(on(1, 5, fuel(1000, :ohio, 100))) }

const far_apart = "Is one of these dates wrong?"

const last_year_to_this = "The papers run from Jan 5, 2026 at 1,000 to Jan 6, 2027 at 1,400, "
  + "which is more than 60 days."

test "the worksheet shows each date's year" {
  expect with_last_years_fuel().texts(css(".paper small"))
    == ["Jan 5, 2027 · Stop", "Jan 5, 2026 · Fuel", "Jan 6, 2027 · Stop"]
}

test "a receipt with last year's date is questioned until it's corrected" {
  tab = with_last_years_fuel()
  expect notes(tab) == [far_apart, last_year_to_this] and tab.is_disabled("Finish trip")
  tab.click("Correct Jan 5, 2026")
  expect tab.value("Gallons") == "100.000"
  tab.type("Date", "2027-01-05")
  tab.click("Save changes")
  tab.click("Finish trip")
  tab.click("Quarters")
  expect tab.texts(css("option, .stamp")) == ["12", "2027 Q1", "Ready"]
  expect stats(tab) == "1,000 | 1,400 | 400 | 100.000 | 4.00"
}

test "dates that are far apart can be explained, and the fuel then goes by its own date" {
  tab = with_last_years_fuel()
  explain(tab, "It's as printed.")
  tab.click("Finish trip")
  tab.reload()
  expect tab.has_text(css(".stamp"), "Finished")
  expect tab.texts(css(".questions :is(strong, p, em)"))
    == ["At 1,400: {far_apart}", last_year_to_this, "The driver says: It's as printed."]
  tab.click("Quarters")
  tab.type("Quarter", "2026 Q1")
  expect stats(tab) == "— | — | 0 | 100.000 | 0.00"
}

test "a last receipt that's dated years ahead is questioned" {
  tab = january_trip_with(on(1, 6, fuel(1400, :ohio, 100), year: 2062))
  expect notes(tab) == [
    far_apart,
    "The papers run from Jan 5, 2027 at 1,000 to Jan 6, 2062 at 1,400, which is more than 60 days.",
  ]
  tab.click("Correct Jan 6, 2062")
  expect tab.value("Date") == "2062-01-06" and tab.value("Gallons") == "100.000"
}

test "a half-typed explanation of the dates outlasts a later paper" {
  tab = with_last_years_fuel()
  tab.click("Explain it")
  tab.type(explanation_field, "It's as")
  tab.type("Date", "2027-01-07")
  add_stop(tab, "1500", "OH")
  expect tab.has_text(css(".finding p"), "Jan 7, 2027 at 1,500")
  expect tab.value(explanation_field) == "It's as"
}

// The questions that stand at the paper in this row of the worksheet, counting from 1.
fn asked_at(tab: BrowserTab, row: Int) -> List<Text> {
  tab.texts(css("li:nth-child({row}) .finding h3"))
}

test "two receipts can raise seven questions, which the report lists in order" {
  tab = tab_with([
    on(7, 1, stop(1000, :ohio)),
    stop(1200, :ohio),
    on(7, 1, fuel(1100, :utah, 250)),
    Entry { ..on(4, 1, fuel(1100, :utah, 250)), place: "Provo" },
  ])
  (in_utah, twice) = ("Was this fuel bought in Utah?", "Was this receipt entered twice?")
  (too_much, goes_back) = ("Where did this fuel go?", "Is this date or this reading wrong?")
  expect badges(tab) == ["7 to answer"]
  expect tab.texts(css(".paper strong"))[1..3]
    == ["250.000 gal in Utah", "250.000 gal in Provo, UT"]
  expect asked_at(tab, 2) == [in_utah, too_much, far_apart]
  expect asked_at(tab, 3) == [in_utah, twice, too_much, goes_back]
  tab.click("Report")
  expect tab.texts(css(".questions strong"))
    == [in_utah, in_utah, twice, too_much, too_much, goes_back, far_apart].map(
      it => "At 1,100: {it}"
    )
  expect download_csv(tab).rows.map(row => Text(row.split(',').list()[6])) == ["7", "7"]
}

fn from_july_to_september() -> BrowserTab {
  tab_with([
    on(7, 1, stop(1000, :ohio)),
    on(7, 1, stop(1100, :ohio)),
    on(9, 15, stop(1200, :ohio)),
    on(9, 15, stop(1300, :ohio)),
  ])
}

test "of the papers that share a far-off date, the one nearest the trip's end is corrected" {
  tab = from_july_to_september()
  for (button, reading) in [("Correct Jul 1, 2026", "1000"), ("Correct Sep 15, 2026", "1300")] {
    tab.click(button)
    expect tab.value("Odometer") == reading
  }
}

fn add_stop_on_september_15(tab: BrowserTab, odometer: Str) {
  tab.type("Date", "2026-09-15")
  add_stop(tab, odometer, "OH")
}

test "an explanation of the dates lapses while a paper lies beyond them, and then comes back" {
  tab = from_july_to_september()
  explain(tab, "It was in the shop.")
  expect badges(tab) == ["Ready to finish"]
  add_stop_on_september_15(tab, "1250")
  expect badges(tab) == ["Ready to finish"] and tab.count(css(".paper")) == 5
  add_stop_on_september_15(tab, "1400")
  expect badges(tab) == ["1 to answer"] and tab.count(css("q")) == 0
  tab.click("Remove the stop at 1,400")
  expect badges(tab) == ["Ready to finish"] and tab.texts(css("q")) == ["It was in the shop."]
}

fn with_dayton_twice() -> BrowserTab {
  tab = tab_with(ohio_trip())
  for town in ["Dayton", "dayton"] {
    tab.type("Town", town)
    add_fuel(tab, "1050", "OH", "40", cost: "150.00")
  }

  tab
}

test "a receipt that's entered twice is questioned, and counts until it's removed" {
  tab = with_dayton_twice()
  expect tab.texts(css(".finding h3")) == ["Was this receipt entered twice?"]
  expect tab.is_disabled("Finish trip")
  tab.click("Report")
  expect state_rows(tab)[0] == "Ohio | 100 | 80.000 | $300.00"
  tab.click("Worksheet")
  tab.click(css("li:nth-child({each(2, 3)}) [data-tip=Remove]"))
  expect notes(tab).is_empty()
  tab.click("Finish trip")
  expect state_rows(tab)[0] == "Ohio | 100 | 40.000 | $150.00"
}

test "two receipts that are alike can be explained, and the report has both question and answer" {
  tab = with_dayton_twice()
  explain(tab, "Two tanks, 40 each.")
  tab.click("Finish trip")
  tab.reload()
  expect tab.has_text(css(".stamp"), "Finished")
  expect state_rows(tab)[0] == "Ohio | 100 | 80.000 | $300.00"
  expect tab.texts(css(".questions :is(strong, p, em)")) == [
    "At 1,050: Was this receipt entered twice?",
    "Another receipt at 1,050 is also for 40.000 gal in Ohio. Each one counts unless it's removed.",
    "The driver says: Two tanks, 40 each.",
  ]
}

test "a third receipt is questioned too, until its gallons are corrected" {
  tab = with_dayton_twice()
  add_fuel(tab, "1050", "OH", "40")
  expect tab.texts(css(".finding h3"))
    == ["Was this receipt entered twice?", "Was this receipt entered twice?"]
  tab.click(css("li:nth-child(4) button", text: "Correct it"))
  expect tab.value("Town") == ""
  tab.type("Gallons", "40.001")
  tab.click("Save changes")
  expect tab.texts(css(".finding h3")) == ["Was this receipt entered twice?"]
}

test "stops on both sides of a line ask for the one crossing between them" {
  var papers: List<Entry> = [stop(1000, :texas), stop(1000, :arkansas), stop(1020, :arkansas)]
  papers.swap(0, each(0..3))
  papers.swap(1, each(1..3))
  tab = tab_with(papers)
  expect notes(tab) == ["The crossing from Texas to Arkansas is missing", "Look at 1,000."]
  tab.click("Report")
  expect state_rows(tab) == ["Arkansas | 20 | 0.000 | $0.00", "Total | 20 | 0.000 | $0.00"]
}

test "a crossing that's lost from a loop at one reading is the one thing to fix" {
  tab = tab_with([
    stop(1000, :west_virginia),
    cross(1050, :west_virginia, :virginia),
    cross(1050, :maryland, :west_virginia),
    cross(1050, :west_virginia, :pennsylvania),
    stop(1100, :pennsylvania),
  ])
  expect notes(tab) == ["The crossing from Virginia to Maryland is missing", "Look at 1,050."]
  tab.click("Report")
  expect state_rows(tab)[..2]
    == ["West Virginia | 50 | 0.000 | $0.00", "Pennsylvania | 50 | 0.000 | $0.00"]
}
