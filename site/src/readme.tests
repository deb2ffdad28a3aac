// The example in README.md, step by step.
import test_tabs { css, open_tab }
import ./readouts { state_rows, stats, verdict }
import ./steps { add_fuel, add_stop, download_csv }

with test_tabs

test "three papers and a crossing make a finished report and a Ready quarter" {
  tab = open_tab("/")
  tab.click("New trip")
  tab.type("Driver", "Ada")
  tab.type("Unit number", "12")
  tab.click("Start trip")

  tab.type("Date", "2026-09-29")
  add_stop(tab, "1300", "IN")
  add_fuel(tab, "1200", "IN", "40", cost: "150.00")
  tab.type("Date", "2026-09-28")
  add_stop(tab, "1000", "OH")
  expect tab.texts(css(".blocker h3")) == ["The crossing from Ohio to Indiana is missing"]
  expect tab.texts(css(".question h3")) == ["Was this fuel bought in Indiana?"]

  tab.click("Add OH → IN")
  tab.type("Odometer", "1100")
  tab.click("Add crossing")
  expect tab.count(css(".finding")) == 0

  tab.click("Finish trip")
  expect tab.has_text(css(".stamp"), "Finished")
  expect state_rows(tab) == [
    "Ohio | 100 | 0.000 | $0.00",
    "Indiana | 200 | 40.000 | $150.00",
    "Total | 300 | 40.000 | $150.00",
  ]

  tab.click("Quarters")
  expect tab.texts(css("h2")) == ["Unit 12 · 2026 Q3"] and verdict(tab) == ["Ready"]
  expect stats(tab) == "1,000 | 1,300 | 300 | 40.000 | 7.50"
  csv = download_csv(tab)
  expect csv.headings.ends_with(
    "Unit,Quarter,Status,State,Miles,Gallons,Paid,Receipts with no amount"
  )
  expect csv.rows
    == ["12,2026 Q3,Ready,IN,200,40.000,150.00,0", "12,2026 Q3,Ready,OH,100,0.000,0.00,0"]
}
