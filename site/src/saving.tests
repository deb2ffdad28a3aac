// What the page makes of saved text that is damaged, or that an earlier release wrote.
import test_tabs { BrowserTab, css }
import ./rules/papers { saved_logbook }
import ./steps { start_trip, tab_on }

with test_tabs

fn with_trip_2_damaged() -> Text {
  (before, some(after)) = saved_logbook.cut_text("Ben") else panic("trip 2 is Ben's")
  before + "Ben" + after.replace(`"stop":"ohio"`, `"stop":"ohi"`)
}

fn notices(tab: BrowserTab) -> List<Text> { tab.texts(css(".alert strong")) }

test "a damaged trip hides no other, and is still reported after a save and a reload" {
  tab = tab_on(with_trip_2_damaged())
  expect tab.is_visible("Trip 1 · 250 miles · Ada · Unit 12")
  expect tab.texts(css(".by-state tbody td")).filter(it => not it.is_empty())[..6]
    == ["Ohio", "100", "0.000", "$0.00", "Indiana", "150"]
  expect notices(tab) == ["1 trip couldn't be read."]
  start_trip(tab)
  tab.reload()
  expect tab.is_visible("Trip 3 · 0 miles · Ada · Unit 12")
  expect notices(tab) == ["1 trip couldn't be read."]
}
