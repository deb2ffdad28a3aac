test "a reading goes to the nearest kilometer, up or down" {
  readings: List<Odometer> = [0, 1, 4, 1000, 1600, 15_625, 9_999_899, 9_999_999]
  expect readings.map(it => Measure.kilometers.reading(it))
    == [0, 2, 6, 1609, 2575, 25_146, 16_093_277, 16_093_438]
}

test "a distance is the difference between its rounded readings" {
  expect Measure.kilometers.between(1000, 1100) == 161
  expect Measure.kilometers.between(2200, 2300) == 160
  expect Measure.miles.between(2200, 2300) == 100
}
