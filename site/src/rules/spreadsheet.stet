// The report as a CSV file. Each row says whose trip it's from and there's no total row, so that an
// office can stack many trips in one sheet and add them up.
import csv
import ./mileage
import ./trip { Trip }

const headings: List<Text> = [
  "Trip", "Status", "Driver", "Unit", "First day", "Last day", "Questions on trip", "State",
  "Miles", "Unconfirmed miles", "Gallons", "Paid",
]

pub fn write(name: Str, trip: Trip) -> Text {
  var out = csv.Writer.for_people(',')
  out.write_row(headings)
  shared = trip_cells(name, trip)
  for state, it in mileage.by_state(trip.sheet.route()) {
    figures = ["{it.miles}", "{it.unconfirmed_miles}", "{it.gallons}", "{it.cost}"]
    for cell in shared { out.write_cell(cell) }
    out.write_cell(state.code)
    for cell in figures { out.write_cell(cell) }
    out.end_row()
  }

  // Excel needs this mark to read accents in a name.
  "\u{feff}{out.take_text()}"
}

fn trip_cells(name: Str, trip: Trip) -> List<Text> {
  days = trip.sheet.route().days()
  [
    name,
    if trip.is_finished() { "Finished" } else { "Draft" },
    trip.sheet.details.driver,
    trip.sheet.details.unit,
    days.map(((first, _)) => "{first}") else "",
    days.map(((_, last)) => "{last}") else "",
    "{trip.sheet.questions().size}",
  ]
}
