// What the page shows, read back as text, for the page tests to share.
import test_tabs { BrowserTab, css }

// The badges beside Finish trip, such as "1 to answer".
pub fn badges(tab: BrowserTab) -> List<Text> { tab.texts(css("#readiness .badge")) }

// The figures at the top of either report, as in "1,000 | 1,250 | 250 | 0.000".
pub fn stats(tab: BrowserTab) -> Text { tab.texts(css(".stats dd")).join(" | ") }

// The third of those, which is the miles or the kilometers.
pub fn distance(tab: BrowserTab) -> Text { tab.texts(css(".stats dd"))[2] }

// A quarter's stamp, and then its problems.
pub fn verdict(tab: BrowserTab) -> List<Text> { tab.texts(css(".stamp, .problems strong")) }

// Each table is read a row at a time, as in "Ohio | 100 | 0.000 | $0.00".
pub fn state_rows(tab: BrowserTab) -> List<Text> { table_rows(tab, ".by-state", 4) }

pub fn trip_rows(tab: BrowserTab) -> List<Text> { table_rows(tab, ".by-trip", 3) }

// This skips blank cells, so every paper needs a date.
pub fn paper_rows(tab: BrowserTab) -> List<Text> { table_rows(tab, ".log", 4) }

fn table_rows(tab: BrowserTab, table: Str, columns: Int) -> List<Text> {
  cells = tab.texts(css("{table} tbody :is(th, td)")).filter(it => not it.is_empty())
  cells.chunks(columns).map(row => row.join(" | "))
}
