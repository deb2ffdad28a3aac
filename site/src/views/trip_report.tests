import test_tabs { BrowserTab, css, open_blank_tab, open_tab }
import ../readouts { badges, distance, paper_rows, state_rows, stats }
import ../rules/papers { ohio_trip }
import ../steps {
  add_crossing, add_fuel, add_stop, download_csv, explain, explanation_field, new_trip,
  ohio_to_indiana, tab_with,
}

with test_tabs

test "a finished report has each state's miles and fuel" {
  set_time_limit(120s)  // It types in eight papers.
  tab = ohio_to_indiana()
  add_stop(tab, "1425", "OH")
  add_fuel(tab, "1410", "OH", "10.125", cost: "39.99")
  add_crossing(tab, "1400", "IN", "OH")
  add_fuel(tab, "1200", "IN", "20.5", cost: "75.03")
  add_fuel(tab, "1050", "OH", "7")
  tab.click("Finish trip")
  tab.reload()
  expect state_rows(tab) == [
    "Ohio | 125 | 17.125 | $39.99",
    "Indiana | 300 | 20.500 | $75.03",
    "Total | 425 | 37.625 | $115.02",
  ]
  expect stats(tab) == "1,000 | 1,425 | 425 | 37.625"
  expect tab.is_visible("“Paid” leaves out 1 receipt with no amount.")
  expect tab.has_text(css(".stamp"), "Finished") and not tab.is_visible("Add a paper")
  tab.click("Reopen")
  expect tab.is_visible("Add a paper")
}

test "a draft says what's unconfirmed, and lists every paper" {
  tab = open_tab("/")
  expect badges(tab) == ["1 to fix", "2 to answer"]
  tab.click("Report")
  expect tab.texts(css(".stamp, .to-fix strong")) == ["Draft", "Missouri and Texas don't touch"]
  expect tab.texts(css(".byline")) == ["Dana Whitfield · Unit 4417 · Jan 4, 2027 to Jan 6, 2027"]
  expect state_rows(tab)[3] == "Missouri | 763 (547 unconfirmed) | 0.000 | $0.00"
  expect state_rows(tab)[6] == "Total | 1,472 (547 unconfirmed) | 104.680 | $372.09"
  expect paper_rows(tab).size == 10
  expect paper_rows(tab)[1..3] == [
    "412,400 | Jan 4, 2027 | Crossing | Ohio → Indiana · I-70",
    "412,519 | Jan 4, 2027 | Fuel | 49.200 gal in Effingham, IL · Filled up · $184.01",
  ]
}

test "a comma marks thousands and never a fraction, whatever the browser's region" {
  tab = open_blank_tab()
  tab.set_language(each("en-DE", "en-ZA", "es"))
  tab.visit("/")
  tab.click("Report")

  // This moves the test to Chromium, which knows each region's numbers.
  tab.set_printing(true)
  expect state_rows(tab)[6] == "Total | 1,472 (547 unconfirmed) | 104.680 | $372.09"
}

test "sorting the states leaves the total last" {
  tab = open_tab("/")
  tab.click("Report")
  tab.click(css("th button", text: "Miles"))
  sorted = state_rows(tab).map(row => Text(row.cut(' ').0))
  expect sorted == ["Texas", "Ohio", "Indiana", "Illinois", "New", "Missouri", "Total"]
}

test "an empty trip has an empty report, and can't be finished" {
  tab = new_trip()
  tab.click("Report")
  expect tab.is_visible("There are no miles yet.") and tab.is_disabled("Finish trip")
}

test "a move between states that don't touch blocks finishing, even with a crossing for it" {
  tab = ohio_to_indiana()
  expect tab.is_visible("Ready to finish") and not tab.is_disabled("Finish trip")
  add_stop(tab, "1400", "MO")
  expect tab.is_disabled("Finish trip")
  add_crossing(tab, "1300", "IN", "MO")
  expect tab.is_disabled("Finish trip") and not tab.is_visible("Explain it")
}

test "questioned fuel needs an explanation, and the report has both" {
  tab = ohio_to_indiana()
  add_fuel(tab, "1050", "UT", "5")
  expect tab.is_disabled("Finish trip")
  explain(tab, "The card is billed from Utah.")
  tab.click("Finish trip")
  expect tab.texts(css(".questions :is(strong, em)"))
    == ["At 1,050: Was this fuel bought in Utah?", "The driver says: The card is billed from Utah."]
}

test "finishing asks about a paper that's still in the form" {
  tab = ohio_to_indiana()
  tab.type("Odometer", "1300")
  tab.click("Finish trip")
  tab.click("Cancel")
  expect tab.value("Odometer") == "1300"
  tab.click("Finish trip")
  tab.click("Finish anyway")
  expect tab.is_visible("Reopen")
}

test "finishing asks about an explanation that's being reworded" {
  tab = ohio_to_indiana()
  add_fuel(tab, "1050", "UT", "5")
  explain(tab, "No idea.")
  tab.click("Change explanation")
  tab.type(explanation_field, "The card is billed from Utah.")
  tab.click("Finish trip")
  expect tab.is_visible("Finish without it?")
}

test "a trip that another tab breaks at the last moment isn't finished" {
  set_time_limit(120s)  // It types in a whole trip, and opens a second tab.
  tab = ohio_to_indiana()
  tab.type("Odometer", "1300")
  tab.click("Finish trip")
  add_stop(open_tab("/"), "1400", "TX")
  tab.click("Finish anyway")
  expect tab.is_visible("This trip still has something to fix.") and tab.is_disabled("Finish trip")
}

test "Undo can't change a trip that's been finished since" {
  tab = ohio_to_indiana()
  add_stop(tab, "1400", "TX")
  tab.click("Remove the stop at 1,400")
  tab.click("Finish trip")
  tab.click("Undo")
  expect tab.is_visible("That trip is finished. Reopen it to make changes.")
  expect distance(tab) == "250"
}

test "a finished trip downloads as a spreadsheet" {
  tab = ohio_to_indiana()
  tab.click("Finish trip")
  csv = download_csv(tab)
  expect csv.name == "Trip 1, unit 12.csv"
  expect csv.rows == [
    "Trip 1,Finished,Ada,12,,,0,OH,100,0,0.000,0.00,0",
    "Trip 1,Finished,Ada,12,,,0,IN,150,0,0.000,0.00,0",
  ]
}

fn with_a_huge_tank() -> BrowserTab {
  tab = tab_with(ohio_trip())
  tab.click("Driver and truck")
  tab.type("Tank size (gal)", "999")
  tab.click("Save")
  add_fuel(tab, "1050", "OH", "40", cost: "150.00")
  add_fuel(tab, "1060", "OH", "10")
  add_fuel(tab, "1200", "IN", "20", cost: "75.00")
  tab
}

test "the report shows the truck's figures, as a draft and finished, on screen and in print" {
  set_time_limit(120s)  // It types in three receipts, and prints in Chromium.
  tab = with_a_huge_tank()
  tab.click(each("Report", "Finish trip"))
  line = "Tank: 999 gallons · Usually 6.5 mpg · Gauge at the start: Not known"
  expect tab.is_visible(line)
  tab.set_printing(true)
  expect tab.is_visible(line)
}

test "the report's figures for the truck are the trip's own" {
  tab = new_trip()
  tab.click("Report")
  expect tab.is_visible("Tank: 100 gallons · Usually 5.0 mpg · Gauge at the start: Full")
}

test "the spreadsheet counts each state's receipts with no amount" {
  tab = with_a_huge_tank()
  tab.click("Finish trip")
  csv = download_csv(tab)
  [ohio, indiana] = csv.rows else panic("there are two states")
  expect csv.headings.ends_with(",Gallons,Paid,Receipts with no amount")
  expect ohio.ends_with(",OH,100,0,50.000,150.00,1")
    and indiana.ends_with(",IN,150,0,20.000,75.00,0")
}

fn right_edges(tab: BrowserTab, selector: Str) -> List<F64> {
  tab.bounding_boxes(css(selector)).map(box => box.x + box.width)
}

test "in print, each heading of the states' figures ends where they do" {
  tab = open_tab("/")
  tab.click("Report")
  tab.set_printing(true)
  cells = right_edges(tab, ".by-state .total td")
  headings = right_edges(tab, ".by-state th.numeric span")

  // Only the unconfirmed part has a box of its own, which shows how far in a cell's text ends.
  padding = cells[0] - right_edges(tab, ".by-state .total small")[0]
  expect headings.size == 3
  for at, heading in headings { expect (cells[at] - padding - heading).abs() < 0.5 }
}
