// How the page names papers, trips and amounts.
import locale
import ./rules/entry { Entry, Gallons }
import ./rules/logbook { sample_id }
import ./rules/route { Route }

// A pump's own three decimals, for a figure that's exact.
pub fn gallons(amount: Gallons) -> Text { locale.number(amount, decimals: 3) }

// An estimate isn't good to better than a gallon, and a tank doesn't hold less than none.
pub fn whole_gallons(estimate: Gallons) -> Int { max(0, estimate.to_int(:half_up)) }

pub fn title(entry: Entry) -> Text {
  match entry.paper {
    :stop(_) => location(entry)
    :crossing(crossing) => "{crossing.from.label} → {crossing.to.label}"
    :fuel(receipt) => "{gallons(receipt.gallons)} gal in {location(entry)}"
  }
}

// Names a paper in the middle of a sentence, as in "the stop at 412,300".
pub fn mention(entry: Entry) -> Text { "the {entry.kind().noun} at {entry.odometer.with_commas()}" }

pub fn location(entry: Entry) -> Text {
  state = entry.state_before()
  if entry.place.is_empty() { state.label } else { "{entry.place}, {state.code}" }
}

// What a paper says besides its title and its date.
pub fn particulars(entry: Entry) -> List<Text> {
  var parts = List<Text>()
  match entry.paper {
    :stop(_) => {}
    :crossing(_) => if not entry.place.is_empty() { parts.push(entry.place) }
    :fuel(receipt) => {
      if receipt.is_fill_up { parts.push("Filled up") }
      if receipt.cost is some(cost) { parts.push(locale.money(cost, "USD")) }
    }
  }

  parts
}

pub fn small_print(entry: Entry) -> Text {
  var parts = particulars(entry)
  if parts.is_empty() { parts.push(entry.kind().label) }
  if entry.day is some(day) { parts.insert(0, locale.date(day)) }
  parts.join(" · ")
}

pub fn dates(route: Route) -> Text? {
  (first, last) = try route.days()
  if first == last { locale.date(first) } else { "{locale.date(first)} to {locale.date(last)}" }
}

pub fn trip_number(id: Int) -> Text {
  if id == sample_id { "Sample" } else { "Trip {id}" }
}

pub fn trip_name(route: Route) -> Text {
  match route.entries.filter(entry => entry.is_stop()) {
    [] => "No stops yet"
    [only] => location(only)
    [first, .., last] => "{location(first)} → {location(last)}"
  }
}
