// The trip that a first visit opens with. It has a misread receipt, two missing crossings and a
// missing receipt, and the papers that mend them are still in the cab.
import time
import ./entry { Cost, Crossing, Entry, Odometer, Paper, Pumped, Receipt }
import ./sheet { Details, Sheet }
import ./states { State }
import ./tank { Truck }

pub fn sheet() -> Sheet {
  papers = [
    on(4, 412_300, "Columbus", :stop(:ohio)),
    on(4, 412_400, "I-70", crossing(:ohio, :indiana)),
    on(4, 412_519, "Effingham", fill_up(:illinois, 49.2, 184.01)),
    on(4, 412_557, "I-70", crossing(:indiana, :illinois)),
    on(4, 412_719, "I-55", crossing(:illinois, :missouri)),
    on(5, 412_935, "Springfield", :stop(:missouri)),
    on(6, 413_482, "Amarillo", :stop(:texas)),
    on(6, 413_485, "Amarillo", fill_up(:texas, 55.48, 188.08)),
    on(6, 413_555, "I-40", crossing(:texas, :new_mexico)),
    on(6, 413_772, "Albuquerque", :stop(:new_mexico)),
  ]
  truck = Truck { tank_size: 120, mpg: 6.5, gauge_at_start: :full }
  Sheet(Details { driver: "Dana Whitfield", unit: "4417", truck }, papers)
}

// The papers that would mend the sample, less any that this sheet already has.
pub fn still_in_cab(current: Sheet) -> List<Entry> {
  misread = sheet().entries[2]
  papers = [
    Entry { ..misread, odometer: 412_619 },
    on(6, 413_377, "I-40", crossing(:oklahoma, :texas)),
    on(5, 413_012, "I-44", crossing(:missouri, :oklahoma)),
    on(5, 413_124, "Tulsa", fill_up(:oklahoma, 77.69, 255.60)),
  ]
  papers.filter(paper => not current.entries.any(entry => stands_for(entry, paper)))
}

// A visitor may guess a crossing's reading, or type only part of a receipt.
fn stands_for(entry: Entry, paper: Entry) -> Bool {
  if paper.is_waypoint() { return entry.paper == paper.paper }
  not entry.is_waypoint() and entry.odometer == paper.odometer
}

fn on(day_in_january: Int, odometer: Odometer, place: Str, paper: Paper) -> Entry {
  Entry { odometer, paper, place, day: time.Date.of(2027, 1, day_in_january) }
}

fn crossing(from: State, to: State) -> Paper { :crossing(Crossing { from, to }) }

fn fill_up(state: State, gallons: Pumped, cost: Cost) -> Paper {
  :fuel(Receipt { state, gallons, cost, is_fill_up: true })
}
