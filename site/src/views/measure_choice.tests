import test_tabs { BrowserTab, css, open_tab }
import ../readouts { state_rows, stats, trip_rows, verdict }
import ../rules/logbook { Logbook }
import ../rules/papers { cross, on, paid, stop }
import ../rules/trip { Trip }
import ../rules/trips { book_of, drafted, finished, ohio_in_september }
import ../steps { download_csv, open_trip, tab_on_trip }

with test_tabs

fn two_trips_and(more: [Trip]) -> Logbook {
  second = [
    on(9, 30, stop(1300, :indiana)),
    on(10, 1, stop(1400, :indiana)),
    cross(1500, :indiana, :illinois),
    paid(1550, :illinois, 50, 180),
    on(10, 2, stop(1600, :illinois)),
  ]
  book_of([finished(ohio_in_september(ends_at: 1300)), finished(second)] + more)
}

fn choose(tab: BrowserTab, label: Str) { tab.click(css(".segmented button", text: label)) }

fn chosen(tab: BrowserTab) -> List<Text> { tab.texts(css(".report-buttons [aria-pressed=true]")) }

fn labels(tab: BrowserTab) -> Text { tab.texts(css(".stats dt")).join(" | ") }

test "a trip's screen, CSV and printout have the same kilometers" {
  tab = tab_on_trip(1, two_trips_and([]))
  choose(tab, "Kilometers")
  csv = download_csv(tab)
  [ohio, indiana] = csv.rows else panic("there are two states")
  expect csv.headings.ends_with(
    "State,Kilometers,Unconfirmed kilometers,Gallons,Paid,Receipts with no amount"
  )
  expect ohio.ends_with(",OH,161,0,0.000,0.00,0") and indiana.ends_with(",IN,322,0,40.000,150.00,0")
  for is_printing in [false, true] {
    tab.set_printing(is_printing)
    expect labels(tab)
      == "First reading (km) | Last reading (km) | Kilometers driven | Gallons bought"
    expect stats(tab) == "1,609 | 2,092 | 483 | 40.000"
      and tab.is_visible("Kilometers and fuel by state")
    expect tab.texts(css(".by-state thead th")) == ["State", "Kilometers", "Gallons", "Paid"]
    expect state_rows(tab) == [
      "Ohio | 161 | 0.000 | $0.00",
      "Indiana | 322 | 40.000 | $150.00",
      "Total | 483 | 40.000 | $150.00",
    ]
    expect tab.texts(css(".log tr > :first-child"))
      == ["Reading (miles)", "1,000", "1,100", "1,200", "1,300"]
    expect tab.has_text(
      css(".report"),
      "The list of papers, the notes and the questions stay in miles",
    )
    expect tab.is_visible("Finished Jan 8, 2027")
    expect tab.is_visible(css(".segmented")) != is_printing
  }
}

test "a quarter's screen, CSV and printout have the same kilometers" {
  tab = tab_on_trip(1, two_trips_and([]))
  tab.click("Quarters")
  choose(tab, "Kilometers")
  expect tab.texts(css("h2, .stamp")) == ["Unit 12 · 2026 Q4", "Ready"]
  expect stats(tab) == "2,253 | 2,575 | 322 | 50.000 | 4.00"
  expect state_rows(tab)[..2]
    == ["Illinois | 161 | 50.000 | $180.00", "Indiana | 161 | 0.000 | $0.00"]
  tab.type("Quarter", "2026 Q3")
  csv = download_csv(tab)
  expect csv.headings.ends_with(
    "Unit,Quarter,Status,State,Kilometers,Gallons,Paid,Receipts with no amount"
  )
  expect csv.rows
    == ["12,2026 Q3,Ready,IN,483,40.000,150.00,0", "12,2026 Q3,Ready,OH,161,0.000,0.00,0"]
  for is_printing in [false, true] {
    tab.set_printing(is_printing)
    expect labels(tab)
      == "Lowest reading (km) | Highest reading (km) | Kilometers counted | Gallons bought | Miles per gallon"
    expect stats(tab) == "1,609 | 2,253 | 644 | 40.000 | 10.00" and tab.is_visible("Ready")
    expect tab.texts(css("thead th"))
      == ["State", "Kilometers", "Gallons", "Paid", "Trip", "Driver", "Kilometers"]
    expect state_rows(tab) == [
      "Indiana | 483 | 40.000 | $150.00",
      "Ohio | 161 | 0.000 | $0.00",
      "Total | 644 | 40.000 | $150.00",
    ]
    expect trip_rows(tab) == ["Trip 1 | Ada | 483", "Trip 2 | Ada | 161"]
    expect tab.is_visible(css(".segmented")) != is_printing
  }
}

test "a quarter's problems and its missing trip stay in miles" {
  tab = tab_on_trip(1, two_trips_and([
    finished([on(10, 5, stop(1700, :illinois)), stop(1800, :illinois)]),
  ]))
  tab.click("Quarters")
  choose(tab, "Kilometers")
  expect verdict(tab)
    == ["Not ready", "There's a gap of 100 miles from 1,600 to 1,700, between trips 2 and 3"]
  expect tab.has_text(css(".report"), "A quarter's problems stay in miles")
  expect state_rows(tab)[..2]
    == ["Illinois | 322 | 50.000 | $180.00", "Indiana | 161 | 0.000 | $0.00"]
  tab.click("Start the missing trip")
  expect tab.texts(css(".odometer")) == ["1,600", "1,700"]
}

test "it's one choice for both reports, which begins as Miles and outlasts a reload" {
  tab = tab_on_trip(1, two_trips_and([]))
  expect chosen(tab) == ["Miles"] and stats(tab) == "1,000 | 1,300 | 300 | 40.000"
  expect labels(tab) == "First reading | Last reading | Miles driven | Gallons bought"
  expect not tab.has_text(css(".report"), "stay in miles")
  choose(tab, "Kilometers")
  tab.click("Quarters")
  expect chosen(tab) == ["Kilometers"] and stats(tab) == "2,253 | 2,575 | 322 | 50.000 | 4.00"
  tab.reload()
  open_trip(tab, "Trip 2: Indiana → Illinois (finished)")
  expect stats(tab) == "2,092 | 2,575 | 483 | 50.000"
  expect state_rows(tab)[..2]
    == ["Indiana | 322 | 0.000 | $0.00", "Illinois | 161 | 50.000 | $180.00"]
  choose(tab, "Miles")
  expect state_rows(tab)[..2]
    == ["Indiana | 200 | 0.000 | $0.00", "Illinois | 100 | 50.000 | $180.00"]
  tab.click("Quarters")
  tab.type("Quarter", "2026 Q3")
  expect stats(tab) == "1,000 | 1,400 | 400 | 40.000 | 10.00"
}

test "a draft's unconfirmed part is in kilometers, and its notes and worksheet aren't" {
  tab = tab_on_trip(1, book_of([drafted([stop(1000, :ohio), stop(1200, :indiana)])]))
  worksheet = tab.screen()
  tab.click("Report")
  choose(tab, "Kilometers")
  expect state_rows(tab) == [
    "Ohio | 322 (322 unconfirmed) | 0.000 | $0.00",
    "Total | 322 (322 unconfirmed) | 0.000 | $0.00",
  ]
  expect tab.is_visible("Look between 1,000 and 1,200.")
  tab.click("Worksheet")
  expect tab.screen() == worksheet and tab.texts(css(".sum dd")) == ["200"]
  expect tab.is_disabled("Finish trip")
}

test "choosing in one tab shows in another, and leaves the logbook as it was" {
  (first, second) = (tab_on_trip(1, two_trips_and([])), open_tab("/"))
  saved = first.stored(:unsent, "logbook")
  choose(second, "Kilometers")
  expect chosen(first) == ["Kilometers"] and stats(first) == "1,609 | 2,092 | 483 | 40.000"
  expect saved is not none and first.stored(:unsent, "logbook") == saved
}

test "a saved choice that can't be read is Miles, and one that can't be saved still shows" {
  tab = tab_on_trip(1, two_trips_and([]))
  choose(tab, "Kilometers")
  tab.store(:local, "measure", `"leagues"`)
  tab.reload()
  tab.click("Quarters")
  expect chosen(tab) == ["Miles"] and tab.is_visible("Ready")
  tab.set_storage_full(true)
  choose(tab, "Kilometers")
  expect stats(tab) == "2,253 | 2,575 | 322 | 50.000 | 4.00"
}

test "the largest readings can be read on a phone, on either report" {
  start = each(9_999_899, 1)
  tab = tab_on_trip(1, book_of([
    finished([on(10, 5, stop(start, :texas)), stop(9_999_999, :texas)]),
  ]))
  tab.resize(each(320, 360), 740)
  choose(tab, "Kilometers")
  figures = if start == 1 { "2 | 16,093,438 | 16,093,436" } else { "16,093,277 | 16,093,438 | 161" }
  parts = [
    "html",
    ".by-state",
    ".stats > :nth-child(1)",
    ".stats > :nth-child(2)",
    ".stats > :nth-child(3)",
  ]
  expect stats(tab) == "{figures} | 0.000"
  expect parts.filter(part => tab.overflows_horizontally(css(part))).is_empty()
  tab.click("Quarters")
  expect stats(tab) == "{figures} | 0.000 | —"
  expect (parts[..] + [".by-trip"]).filter(part => tab.overflows_horizontally(css(part))).is_empty()
}
