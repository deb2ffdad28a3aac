import ./entry { Entry, Receipt }
import ./papers { fuel, stop }
import ./sample
import ./sheet { Details, Sheet }

test "there's a row for each state" {
  rows = write_trip("Sample", Trip(sample.sheet()), :miles).lines()
  expect rows.size == 7
  expect rows[3..5] == [
    "Sample,Draft,Dana Whitfield,4417,2027-01-04,2027-01-06,2,IL,162,0,49.200,184.01,0",
    "Sample,Draft,Dana Whitfield,4417,2027-01-04,2027-01-06,2,MO,763,547,0.000,0.00,0",
  ]
}

test "in kilometers, only the distances and their headings change" {
  rows = write_trip("Sample", Trip(sample.sheet()), :kilometers).lines()
  expect rows.size == 7
  expect rows[0].ends_with(
    ",State,Kilometers,Unconfirmed kilometers,Gallons,Paid,Receipts with no amount"
  )
  expect rows[3..5] == [
    "Sample,Draft,Dana Whitfield,4417,2027-01-04,2027-01-06,2,IL,261,0,49.200,184.01,0",
    "Sample,Draft,Dana Whitfield,4417,2027-01-04,2027-01-06,2,MO,1228,881,0.000,0.00,0",
  ]
}

test "a driver's name can't run as a formula" {
  var sheet = sample.sheet()
  sheet.apply(:set_details(sheet.details, Details { driver: "=1+1" }))
  expect csv.rows(write_trip("Sample", Trip(sheet), :miles), ',')[1][2] == "'=1+1"
}

test "each cell stays under its heading, with the largest figures and an awkward name" {
  var trip = Trip(Sheet(Details { driver: "Núñez, \"Red\"", unit: "7" }))
  receipt = Receipt { state: :ohio, gallons: 9999.999, cost: 99_999.99 }
  for paper in [
    stop(0, :ohio),
    stop(1000, :ohio),
    Entry { odometer: 9_999_999, paper: :fuel(receipt) },
  ] {
    trip.apply(:add(paper))
  }

  [names, row] = csv.rows(write_trip("Trip 3", trip, :miles), ',') else panic("there's one state")
  expect List.filled_by(names.size, at => "{names[at]}: {row[at]}") == [
    "Trip: Trip 3",
    "Status: Draft",
    "Driver: Núñez, \"Red\"",
    "Unit: 7",
    "First day: ",
    "Last day: ",
    "Questions on trip: 3",
    "State: OH",
    "Miles: 9999999",
    "Unconfirmed miles: 9998999",
    "Gallons: 9999.999",
    "Paid: 99999.99",
    "Receipts with no amount: 0",
  ]
}

test "a receipt with no amount counts for its own state, and one for nothing doesn't" {
  free = Entry { odometer: 4, paper: :fuel(Receipt { state: :ohio, gallons: 1, cost: 0 }) }
  papers = [stop(0, :ohio), fuel(1, :ohio, 1), fuel(2, :utah, 1), fuel(3, :ohio, 1), free]
  rows = csv.rows(write_trip("Trip 1", Trip(Sheet(Details {}, papers)), :miles), ',')
  expect rows[1..].map(row => "{row[7]} {row[12]}") == ["OH 2", "UT 1"]
}

test "a quarter's figures have no commas, and its unit can't run as a formula" {
  states =
    Map.of([State.ohio], state => (state, Totals { distance: 12_000, gallons: 2000, cost: 7000 }))
  text = write_quarter("=1,2", Quarter { year: 2026, number: 3 }, [:unread], states, :miles)
  expect csv.rows(text, ',')[1].join("|") == "'=1,2|2026 Q3|Not ready|OH|12000|2000.000|7000.00|0"
}
