// What a report's readings and distances are shown in. The papers themselves are always in miles.
import json { Json }
import ./entry { Odometer }

const millimeters_in_a_mile = 1_609_344
const millimeters_in_a_kilometer = 1_000_000

pub table Measure | label: Str   | noun: Str {
  miles           | "Miles"      | "miles"
  kilometers      | "Kilometers" | "kilometers"
}

pub Measure is Json

pub fn Measure.reading(self, odometer: Odometer) -> Int {
  claim result == shown(self, odometer)

  if self == :miles { return odometer }
  (odometer * millimeters_in_a_mile + millimeters_in_a_kilometer / 2) / millimeters_in_a_kilometer
}

// Only readings are rounded, and never a distance, so the parts of a drive add up to the whole of
// it however it's divided.
pub fn Measure.between(self, from: Odometer, to: Odometer) -> Int { @reading(to) - @reading(from) }

// A reading as the claims have it.
pub spec fn shown(measure: Measure, reading: Int) -> Int {
  if measure == :miles { reading } else { (reading * 1_609_344 + 500_000) / 1_000_000 }
}

pub spec fn length(measure: Measure, from: Int, to: Int) -> Int {
  shown(measure, to) - shown(measure, from)
}

pub proof fn readings_are_nearest(odometer: Odometer) {
  claim Measure.miles.reading(odometer) == odometer
  claim -500_000 < Measure.kilometers.reading(odometer) * 1_000_000 - odometer * 1_609_344 < 500_000
}

// No run of road is out by a whole kilometer, and none is rounded away.
pub proof fn distances_are_close(from: Odometer, to: Odometer) {
  require from <= to

  spec kilometers = Measure.kilometers.between(from, to)
  claim Measure.miles.between(from, to) == to - from
  claim -1_000_000 < kilometers * 1_000_000 - (to - from) * 1_609_344 < 1_000_000
  claim kilometers >= to - from and (kilometers == 0) == (from == to)
}
