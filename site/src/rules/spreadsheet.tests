import ./sample

test "there's a row for each state" {
  rows = write("Sample", Trip(sample.sheet())).lines()
  expect rows.size == 7
  expect rows[3..5] == [
    "Sample,Draft,Dana Whitfield,4417,2027-01-04,2027-01-06,2,IL,162,0,49.200,184.01",
    "Sample,Draft,Dana Whitfield,4417,2027-01-04,2027-01-06,2,MO,763,547,0.000,0.00",
  ]
}

test "a driver's name can't run as a formula" {
  var sheet = sample.sheet()
  sheet.details.driver = "=1+1"
  expect csv.rows(write("Sample", Trip(sheet)), ',')[1][2] == "'=1+1"
}
