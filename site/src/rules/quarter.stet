// A quarter of the calendar year, by which fuel tax is filed.
import time
import ./entry { Entry }

pub type QuarterNumber = Int where 1 <= it <= 4
pub data Quarter { year: time.Year, number: QuarterNumber }
pub Quarter is Ordered

pub fn quarter_of(day: time.Date) -> Quarter {
  claim result.year == day.year and 3 * result.number - 2 <= day.month <= 3 * result.number

  Quarter { year: day.year, number: (day.month + 2) / 3 }
}

pub fn quarters_of(papers: [Entry]) -> List<Quarter> {
  claim every quarter: Quarter { result.has(quarter) == is_dated_in(quarter, papers) }

  papers.filter_map(paper => paper.day.map(day => quarter_of(day)))
}

pub fn is_dated_in(quarter: Quarter, papers: [Entry]) -> Bool {
  papers.any(paper => paper.day is some(day) and quarter_of(day) == quarter)
}

pub fn Quarter.label(self) -> Text { "{@year} Q{@number}" }

expect Quarter { year: 2025, number: 4 } < Quarter { year: 2026, number: 1 }
