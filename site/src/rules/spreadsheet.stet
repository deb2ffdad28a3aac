// The reports as CSV files. Each row says which trip or quarter it's from and there's no total row,
// so that an office can stack many in one sheet and add them up.
import csv
import ./entry { Gallons, Usd }
import ./measure { Measure }
import ./mileage { Totals }
import ./problems { Problem }
import ./quarter { Quarter }
import ./route { Route }
import ./states { State }
import ./trip { Trip }

fn text_of(rows: [List<Text>]) -> Text {
  proved require every row in rows { row.size > 0 }
  claim reads_back(csv.rows(result, ','), rows)

  var out = csv.Writer.for_people(',')
  for at, row in rows {
    // The text so far holds just the rows so far.
    invariant csv.is_written_table(out.pending_text(), rows[..at], ',', true)

    spec before = out
    out.write_row(row)
    proof csv.written_table_grows(out.pending_text(), before.pending_text(), rows, at, before)
  }

  proof csv.written_table_reads_back(out.pending_text(), rows, ',', true)

  // Excel needs this mark to read accents in a name.
  "\u{feff}{out.take_text()}"
}

spec fn reads_back(found: [List<Text>], rows: [List<Text>]) -> Bool {
  found.size == rows.size and every at, row in rows {
    found[at].size == row.size
      and every column, cell in row { csv.reads_back_as(found[at][column], cell, true) }
  }
}

fn trip_headings(measure: Measure) -> List<Text> {
  [
    "Trip", "Status", "Driver", "Unit", "First day", "Last day", "Questions on trip", "State",
    measure.label, "Unconfirmed {measure.noun}", "Gallons", "Paid", "Receipts with no amount",
  ]
}

pub fn write_trip(name: Str, trip: Trip, measure: Measure) -> Text {
  claim reads_back(csv.rows(result, ','), trip_cells(name, trip, measure))

  text_of(trip_cells(name, trip, measure))
}

fn trip_cells(name: Str, trip: Trip, measure: Measure) -> List<List<Text>> {
  spec states = mileage.by_state(Route(trip.sheet.entries), measure).entry_list()
  claim result.size == 1 + states.size and every row in result { row.size == 13 }
  claim result[0][7..]
    == if measure == :miles {
      ["State", "Miles", "Unconfirmed miles", "Gallons", "Paid", "Receipts with no amount"]
    } else {
      [
        "State",
        "Kilometers",
        "Unconfirmed kilometers",
        "Gallons",
        "Paid",
        "Receipts with no amount",
      ]
    }

  claim every at, state in states { has_trip_figures(result[at + 1], state.key, state.value) }
  claim every row in result[1..] { (row[1] == "Finished") == (trip.finished_on is not none) }

  shared = about_trip(name, trip)
  var rows: List<List<Text>> = [trip_headings(measure)]
  for state, totals in mileage.by_state(trip.sheet.route(), measure) {
    rows.push(trip_row(shared, state, totals))
  }

  rows
}

spec fn has_trip_figures(row: [Text], state: State, totals: Totals) -> Bool {
  row.size == 13
    and row[7] == state.code
    and row[8].to_int() == totals.distance
    and row[9].to_int() == totals.unconfirmed
    and Gallons.read(row[10]) == totals.gallons
    and Usd.read(row[11]) == totals.cost
    and row[12].to_int() == totals.unpriced
}

fn trip_row(shared: [Text], state: State, it: Totals) -> List<Text> {
  claim if shared.size == 7 {
    has_trip_figures(result, state, it) and result[..7] == shared
  }

  shared + [
    Text(state.code),
    "{it.distance}",
    "{it.unconfirmed}",
    "{it.gallons}",
    "{it.cost}",
    "{it.unpriced}",
  ]
}

// The cells that are the same in each of its rows.
fn about_trip(name: Str, trip: Trip) -> List<Text> {
  days = trip.sheet.route().days()
  [
    name,
    if trip.is_finished() { "Finished" } else { "Draft" },
    trip.sheet.details.driver,
    trip.sheet.details.unit,
    days.map(((first, _)) => "{first}") else "",
    days.map(((_, last)) => "{last}") else "",
    "{trip.sheet.questions().size}",
  ]
}

fn quarter_headings(measure: Measure) -> List<Text> {
  [
    "Unit",
    "Quarter",
    "Status",
    "State",
    measure.label,
    "Gallons",
    "Paid",
    "Receipts with no amount",
  ]
}

pub fn write_quarter(
  unit: Str,
  quarter: Quarter,
  found: [Problem],
  states: Map<State, Totals>,
  measure: Measure,
) -> Text {
  claim reads_back(csv.rows(result, ','), quarter_cells(unit, quarter, found, states, measure))

  text_of(quarter_cells(unit, quarter, found, states, measure))
}

fn quarter_cells(
  unit: Str,
  quarter: Quarter,
  found: [Problem],
  states: Map<State, Totals>,
  measure: Measure,
) -> List<List<Text>> {
  claim result.size == 1 + states.size and every row in result { row.size == 8 }
  claim result[0][3..]
    == if measure == :miles {
      ["State", "Miles", "Gallons", "Paid", "Receipts with no amount"]
    } else {
      ["State", "Kilometers", "Gallons", "Paid", "Receipts with no amount"]
    }

  claim every at, state in states.entry_list() {
    has_quarter_figures(result[at + 1], state.key, state.value)
  }

  claim every row in result[1..] { (row[2] == "Ready") == found.is_empty() }

  shared: List<Text> = [unit, quarter.label(), problems.status(found)]
  var rows: List<List<Text>> = [quarter_headings(measure)]
  for state, totals in states { rows.push(quarter_row(shared, state, totals)) }
  rows
}

spec fn has_quarter_figures(row: [Text], state: State, totals: Totals) -> Bool {
  row.size == 8
    and row[3] == state.code
    and row[4].to_int() == totals.distance
    and Gallons.read(row[5]) == totals.gallons
    and Usd.read(row[6]) == totals.cost
    and row[7].to_int() == totals.unpriced
}

fn quarter_row(shared: [Text], state: State, it: Totals) -> List<Text> {
  claim if shared.size == 3 {
    has_quarter_figures(result, state, it) and result[..3] == shared
  }

  shared + [Text(state.code), "{it.distance}", "{it.gallons}", "{it.cost}", "{it.unpriced}"]
}
