// The three kinds of paper that come out of the cab.
import time
import ./states { State }

// A truck's odometer has seven digits of whole miles.
pub type Odometer = Int where 0 <= it <= 9_999_999

pub type Gallons = Decimal(3)
pub type Usd = Decimal(2)

// These are as much as a pump's display can show. That's far more than a tank holds, so that a
// receipt which is too large can be entered as it's printed, and then questioned.
pub type Pumped = Gallons where 0 < it < 10_000
pub type Cost = Usd where 0 <= it < 100_000

pub data Crossing { from: State, to: State } where from != to
pub data Receipt { state: State, gallons: Pumped, cost: Cost? = none, is_fill_up: Bool = false }
pub type Paper = stop(State) | crossing(Crossing) | fuel(Receipt)

pub data Entry {
  key id: Int = 0,
  odometer: Odometer,
  paper: Paper,
  place: Text = "",
  day: time.Date? = none,
}

pub table Kind | label: Str | noun: Str {
  stop         | "Stop"     | "stop"
  crossing     | "Crossing" | "crossing"
  fuel         | "Fuel"     | "receipt"
}

pub fn Entry.kind(self) -> Kind {
  match @paper {
    :stop(_) => :stop
    :crossing(_) => :crossing
    :fuel(_) => :fuel
  }
}

// A waypoint is a stop or a crossing. Only waypoints say where the truck was. A receipt never
// does, or it could vouch for itself.
pub fn Entry.is_waypoint(self) -> Bool { @paper is not :fuel(_) }

pub fn Entry.is_stop(self) -> Bool { @paper is :stop(_) }

pub fn Entry.receipt(self) -> Receipt? {
  if @paper is :fuel(receipt) { receipt } else { none }
}

// The state that this paper has the truck in as it arrives.
pub fn Entry.state_before(self) -> State {
  match @paper {
    :stop(state) => state
    :crossing(crossing) => crossing.from
    :fuel(receipt) => receipt.state
  }
}

// The state that this paper has the truck in as it drives on.
pub fn Entry.state_after(self) -> State {
  if @paper is :crossing(crossing) { crossing.to } else { @state_before() }
}
