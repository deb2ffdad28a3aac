// What the page makes of saved text that is damaged, or that an earlier release wrote.
import test_tabs { BrowserTab, css, open_tab, wait }
import ./readouts { badges, state_rows, verdict }
import ./rules/papers { on, saved_logbook, stop }
import ./rules/trips { book_of, finished }
import ./steps { download, explain, open_trip, saved_on_trip, start_trip, tab_on }

with test_tabs

fn with_trip_2_damaged() -> Text {
  (before, some(after)) = saved_logbook.cut_text("Ben") else panic("trip 2 is Ben's")
  before + "Ben" + after.replace(`"stop":"ohio"`, `"stop":"ohi"`)
}

fn notices(tab: BrowserTab) -> List<Text> { tab.texts(css(".alert strong")) }

test "a damaged trip hides no other, and is still reported after a save and a reload" {
  tab = tab_on(with_trip_2_damaged())
  expect tab.is_visible("Trip 1 · 250 miles · Ada · Unit 12")
  expect state_rows(tab)[..2] == ["Ohio | 100 | 0.000 | $0.00", "Indiana | 150 | 0.000 | $0.00"]
  expect notices(tab) == ["1 trip couldn't be read."]
  start_trip(tab)
  tab.reload()
  expect tab.is_visible("Trip 3 · 0 miles · Ada · Unit 12")
  expect notices(tab) == ["1 trip couldn't be read."]
}

fn saved_text(tab: BrowserTab) -> Text { download(tab, "Download the saved text").text }

fn trips_listed(tab: BrowserTab) -> List<Text> {
  tab.click("Trips")
  names = tab.texts(css("[role=menuitemradio]")).map(it => Text(it.cut(':').0))
  tab.press("escape")
  names
}

test "a damaged trip's text can be downloaded, and is discarded only on a yes" {
  text = with_trip_2_damaged()
  tab = tab_on(text)
  start_trip(tab)
  tab.click("Discard it…")
  tab.click("Cancel")
  tab.reload()
  expect saved_text(tab) == "[2," + (text.cut_text("[2,").1 else "").cut_text(`],"next_id":3`).0
  expect saved_text(tab).contains(`"stop":"ohi"`)
  tab.click("Discard it…")
  tab.click("Discard")
  expect notices(tab).is_empty()
  tab.reload()
  expect notices(tab).is_empty() and trips_listed(tab) == ["Trip 3", "Trip 1", "Sample"]
}

test "text that can't be read at all is kept whole, and later damage is added to it" {
  tab = tab_on("\{broken")
  start_trip(tab)
  tab.reload()
  expect notices(tab) == ["Some of what was saved couldn't be read."]
  expect saved_text(tab) == "\{broken"
  tab.store(:unsent, "logbook", (tab.stored(:unsent, "logbook") else "").replace(`"Ada"`, "7"))
  expect notices(tab) == ["1 trip and more of what was saved couldn't be read."]
  expect saved_text(tab).starts_with("\{broken\n[1,")
}

test "a yes doesn't discard a trip that was found damaged after the question" {
  set_time_limit(120s)  // It keeps two tabs drawn in Chromium.
  first = tab_on(with_trip_2_damaged())
  second = open_tab("/")
  start_trip(second)
  first.click("Discard it…")
  saved = second.stored(:unsent, "logbook") else panic("the logbook is saved")
  second.store(:unsent, "logbook", saved.replace(`"mpg":5.0`, `"mpg":0`))
  expect notices(second) == ["2 trips couldn't be read."]
  first.click("Discard")
  expect notices(second) == ["1 trip couldn't be read."] and saved_text(second).starts_with("[3,")
}

test "a logbook that an earlier release moved aside is offered too, and keeps its numbers" {
  tab = open_tab("/")
  tab.store(:unsent, "logbook.unread", with_trip_2_damaged())
  tab.reload()
  start_trip(tab)
  tab.reload()
  expect notices(tab) == ["Some of what was saved couldn't be read."]
  expect saved_text(tab) == with_trip_2_damaged() and trips_listed(tab) == ["Trip 3", "Sample"]
  tab.click("Discard it…")
  tab.click("Discard")
  expect notices(tab).is_empty()
  tab.reload()
  expect notices(tab).is_empty() and tab.stored(:unsent, "logbook.unread") is none
}

const bens_trip = "Trip 2: Ohio → Indiana"

test "a finished trip that no longer passes the checks says so, until it's finished again" {
  tab = tab_on(saved_logbook)
  expect tab.is_visible("Finished Jan 8, 2027") and notices(tab).is_empty()
  open_trip(tab, bens_trip)
  expect badges(tab) == ["1 to answer"] and tab.count(css(".paper")) == 5
  notice = "This trip had been finished on Jan 8, 2027."
  expect notices(tab) == [notice]
  expect tab.has_text(css(".alert"), "It was reopened because it no longer passes the checks.")
  start_trip(tab)
  tab.reload()
  expect notices(tab).is_empty()
  open_trip(tab, bens_trip)
  explain(tab, "Two tanks, 40 each.")
  tab.reload()
  expect notices(tab) == [notice]
  tab.click("Finish trip")
  expect notices(tab).is_empty()
  wait(1s)
  tab.click("Reopen")
  tab.reload()
  expect notices(tab).is_empty() and tab.is_visible("Ready to finish")
}

// A trip from Jul 1 to this day in August, as it was saved before its dates could be questioned.
fn finished_in_august(day: Int) -> BrowserTab {
  book = book_of([finished([on(7, 1, stop(1000, :ohio)), on(8, 1, stop(1400, :ohio))])])
  tab_on(saved_on_trip(1, book).replace("2026-08-01", "2026-08-{day}"))
}

test "a finished trip of 60 days is still finished" {
  tab = finished_in_august(30)
  expect tab.has_text(css(".byline"), "Jul 1, 2026 to Aug 30, 2026")
  expect tab.is_visible("Finished Jan 8, 2027") and tab.count(css(".questions, .alert")) == 0
}

test "one of 61 days is a draft, and its quarter isn't Ready, until it's explained and finished" {
  tab = finished_in_august(31)
  expect notices(tab) == ["This trip had been finished on Jan 8, 2027."]
  expect badges(tab) == ["1 to answer"] and tab.count(css(".paper")) == 2
  tab.click("Quarters")
  expect verdict(tab) == ["Not ready", "Trip 1 is a draft"]
  tab.click("Open trip 1")
  explain(tab, "It was in the shop.")
  tab.click("Finish trip")
  tab.click("Quarters")
  expect verdict(tab) == ["Ready"]
}

// The release that first asked about dates saved this. Its stops are on Jul 1 and Sep 15.
const saved_with_far_dates: Str = embed "rules/golden/far_dates.json"

test "a trip whose dates were explained in an earlier release is still finished" {
  tab = tab_on(saved_with_far_dates)
  expect tab.is_visible("Finished Jan 8, 2027") and notices(tab).is_empty()
  expect tab.texts(css(".questions :is(strong, em)"))
    == ["At 1,300: Is one of these dates wrong?", "The driver says: It's so."]
}
