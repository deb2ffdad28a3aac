test "numbers are read as they're printed" {
  expect read_odometer(" 412,300 ") == 412_300 and read_odometer("0") == 0
  expect read_odometer("012,300") == 12_300
  expect read_gallons("84.25") == 84.25
  expect read_cost("$1,310.45") == 1310.45
}

test "a reading that could be misread is refused" {
  expect read_odometer(each("", "-5", "412300.5", "41,23", "10000000", "12 mi")) is none
}

test "gallons that could be misread are refused" {
  expect read_gallons(each("", "0", "-3", "84,250", "1.2345", "10000")) is none
}

expect read_cost("310,45") is none and read_cost("3.4,5") is none
expect read_odometer("4123,300") is none and read_odometer(",300") is none

test "a reading is read just when it has all of its commas in their places, or none" {
  digits = "1234567".first_bytes(each(1..8))
  var typed = ""
  for digit in digits.chars { typed += "{each("", ",")}{digit}" }
  typed += each("", ",")

  reading = digits.to_int() else panic("those are digits")
  is_well_written = typed == digits or typed == reading.with_commas()
  expect read_odometer(typed) == if is_well_written { Odometer.of(reading) } else { none }
}

test "a date needs a year of four digits" {
  expect read_day(each("0002-09-27", "0999-12-31", "20266-09-27")) is none
  expect read_day("1000-01-01")?.year == 1000 and read_day("9999-12-31")?.year == 9999
}

test "only the fields of the chosen kind are checked" {
  typed = TypedPaper { odometer: "5", state: "oh", to_state: "Ohio", gallons: "lots", cost: "?" }
  expect typed.problems().is_empty()
  expect TypedPaper { ..typed, kind: :crossing }.problems().keys() == [:to_state]
  expect TypedPaper { ..typed, kind: :fuel }.problems().keys() == [:gallons, :cost]
}

test "a typed paper has either an entry or a problem" {
  typed = TypedPaper {
    kind: each(Kind.stop, Kind.crossing, Kind.fuel),
    odometer: each("", "5"),
    state: each("", "OH"),
    to_state: each("", "OH", "IN"),
    gallons: each("", "5"),
    cost: each("", "?", "5"),
    day: each("", "0026-09-27", "2026-09-27"),
    is_day_half_typed: each(false, true),
  }

  expect typed.problems().is_empty() == (typed.entry() is not none)
}

test "opening an entry and saving it changes nothing" (odometer: Odometer, paper: Paper) {
  entry = Entry { odometer, paper, place: "Gary", day: time.Date.of(2027, 1, 8) }
  expect TypedPaper.from_entry(entry).entry() == entry
}
