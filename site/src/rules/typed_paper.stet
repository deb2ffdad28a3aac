// A paper as it's being typed, and how that text becomes an entry.
import time
import unicode
import ./entry { Cost, Crossing, Entry, Gallons, Kind, Odometer, Paper, Pumped, Receipt, Usd }
import ./states

pub type Field = odometer | state | to_state | gallons | cost | day

// For a crossing, `state` is the one that's left.
pub data TypedPaper {
  kind: Kind = :stop,
  odometer: Text = "",
  state: Text = "",
  to_state: Text = "",
  gallons: Text = "",
  cost: Text = "",
  is_fill_up: Bool = false,
  place: Text = "",
  // This is what a date field gives, such as "2026-09-28". It gives "" for a date that lacks a
  // part.
  day: Text = "",
  is_day_half_typed: Bool = false,
}

pub fn TypedPaper.from_entry(entry: Entry) -> TypedPaper {
  receipt = entry.receipt()
  TypedPaper {
    kind: entry.kind(),
    odometer: "{entry.odometer}",
    state: entry.state_before().label,
    to_state: if entry.paper is :crossing(crossing) { crossing.to.label } else { "" },
    gallons: receipt?.gallons.text() else "",
    cost: receipt?.cost?.text() else "",
    is_fill_up: receipt?.is_fill_up else false,
    place: entry.place,
    day: entry.day?.text() else "",
  }
}

pub fn TypedPaper.is_blank(self) -> Bool { self == TypedPaper { kind: @kind } }

// This is none exactly when a field has a problem.
pub fn TypedPaper.entry(self) -> Entry? {
  // A paper has the date that was typed, and goes without only if none of one was.
  claim if result is some(entry) {
    not @is_day_half_typed
      and if entry.day is some(day) { time.Date.parse(@day) == day } else { @day == "" }
  }

  odometer = try read_odometer(@odometer)
  if @has_bad_day() { return none }
  Entry { odometer, paper: try @paper(), place: unicode.trim(@place), day: read_day(@day) }
}

fn TypedPaper.has_bad_day(self) -> Bool {
  @is_day_half_typed or (not @day.is_empty() and read_day(@day) is none)
}

fn TypedPaper.paper(self) -> Paper? {
  state = try states.read(@state)
  match @kind {
    :stop => :stop(state)
    :crossing => {
      to = try states.read(@to_state)
      if to == state { none } else { :crossing(Crossing { from: state, to }) }
    }
    :fuel => {
      cost = if @cost.is_blank() { none } else { some(try read_cost(@cost)) }
      :fuel(Receipt { state, gallons: try read_gallons(@gallons), cost, is_fill_up: @is_fill_up })
    }
  }
}

// What to tell the driver about each field that can't be read, in the order of the form.
pub fn TypedPaper.problems(self) -> Map<Field, Text> {
  var found = Map<Field, Text>()
  (state, to_state) = (states.read(@state), states.read(@to_state))
  if read_odometer(@odometer) is none { found[:odometer] = "Enter whole miles, up to 7 digits." }
  if state is none { found[:state] = "Choose a state." }
  if @kind == :crossing and to_state is none {
    found[:to_state] = "Choose a state."
  } else if @kind == :crossing and to_state == state {
    found[:to_state] = "Choose a different state."
  }

  if @kind == :fuel and read_gallons(@gallons) is none {
    found[:gallons] = "Enter gallons, such as 84.250."
  }

  if @kind == :fuel and not @cost.is_blank() and read_cost(@cost) is none {
    found[:cost] = "Enter dollars, such as 310.45."
  }

  if @has_bad_day() { found[:day] = "Enter a whole date, or clear it." }

  found
}

fn read_odometer(typed: Str) -> Odometer? { Odometer.of(try (try without_commas(typed)).to_int()) }

fn read_gallons(typed: Str) -> Pumped? {
  // A comma isn't accepted here, since 84,250 could be meant as 84.250.
  Pumped.of(try Gallons.read(typed.trim()))
}

fn read_cost(typed: Str) -> Cost? {
  Cost.of(try Usd.read(try without_commas(typed.trim().strip_prefix("$") else typed)))
}

// A date field takes 09/27/26 for the year 26, but that year isn't whole yet.
fn read_day(typed: Str) -> time.Date? {
  day = try time.Date.parse(typed)
  if day.year < 1000 { none } else { day }
}

// A comma may only mark thousands. Anywhere else it's probably a slip, and the result is none.
fn without_commas(typed: Str) -> Text? {
  (whole, fraction) = typed.trim().cut('.')
  groups = whole.split(',').list()
  if groups.size > 1 and not (1 <= groups[0].size <= 3) { return none }
  if groups[1..].any(group => group.size != 3) or (fraction else "").has(',') { return none }
  typed.trim().replace(",", "")
}
