// Finds the papers that an auditor would ask about. The driver can either correct one or explain
// it.
import time
import ./entry { Entry, Gallons, Odometer }
import ./evidence { arrives_in, is_sighting, leaves_in, sightings }
import ./route { DatedPaper, Route }
import ./states { State }
import ./tank { Surprise, Truck }

// A trip whose dates are further apart than this probably has a wrong year or month.
pub const most_days_apart = 60

pub type Doubt =
  // `truck_in` is none if the readings don't place the truck in any state.
  | misplaced_fuel(bought: Gallons, bought_in: State, truck_in: State?)
  | tank(Surprise)
  | early_date(day: time.Date, previous_day: time.Date, previous_odometer: Odometer)
  | entered_twice(bought: Gallons, bought_in: State)
  // This is asked of the paper with the latest date.
  | far_apart(day: time.Date, earliest_day: time.Date, earliest_odometer: Odometer)

// A question holds all of its facts, so an answer to it lapses if any of them changes.
pub data Question { entry_id: Int, odometer: Odometer, doubt: Doubt }

// What a question is about, whatever its figures. Most are about one paper, which they name by its
// id. Dates that are far apart are about the whole trip, whichever paper has the latest.
pub type Topic =
  | state_on(entry_id: Int)
  | receipt_missing_before(entry_id: Int)
  | gallons_on(entry_id: Int)
  | date_on(entry_id: Int)
  | second_entry_of(entry_id: Int)
  | dates_of_the_trip

pub fn Question.topic(self) -> Topic {
  match @doubt {
    :misplaced_fuel(_, _, _) => :state_on(@entry_id)
    :tank(:ran_dry(_, _, _) | :too_little_to_fill(_, _, _)) => :receipt_missing_before(@entry_id)
    :tank(:too_much_to_fit(_, _)) => :gallons_on(@entry_id)
    :early_date(_, _, _) => :date_on(@entry_id)
    :entered_twice(_, _) => :second_entry_of(@entry_id)
    :far_apart(_, _, _) => :dates_of_the_trip
  }
}

pub fn Question.suggests_a_receipt(self) -> Bool { @topic() is :receipt_missing_before(_) }

// The readings between which a lost receipt would answer this.
pub fn Question.where_to_look(self, route: Route, truck: Truck) -> (Int, Int) {
  latest = if @doubt is :tank(:ran_dry(_, dry_by, _)) { dry_by } else { @odometer }
  (tank.last_full_before(@entry_id, route, truck), latest)
}

fn ask(entry: Entry, doubt: Doubt) -> Question {
  Question { entry_id: entry.id, odometer: entry.odometer, doubt }
}

fn ask_about_date(paper: DatedPaper, doubt: Doubt) -> Question {
  Question { entry_id: paper.id, odometer: paper.odometer, doubt }
}

pub fn find(route: Route, truck: Truck) -> List<Question> {
  misplaced_fuel(route)
    + receipts_entered_twice(route)
    + tank_surprises(route, truck)
    + early_dates(route)
    + far_apart_dates(route)
}

// The readings place the truck in a state if a waypoint at that very reading names it, or if the
// waypoints just before and just after both do.
pub spec fn places_truck(waypoints: [Entry], odometer: Int, state: State) -> Bool {
  any at in 0..waypoints.size {
    (waypoints[at].odometer == odometer and names(waypoints[at], state))
      or (at > 0
        and waypoints[at - 1].odometer < odometer < waypoints[at].odometer
        and leaves_in(waypoints[at - 1]) == state
        and arrives_in(waypoints[at]) == state)
  }
}

spec fn names(entry: Entry, state: State) -> Bool {
  arrives_in(entry) == state or leaves_in(entry) == state
}

pub spec fn is_misplaced(entry: Entry, route: Route) -> Bool {
  entry.paper is :fuel(receipt)
    and not places_truck(sightings(route.entries), entry.odometer, receipt.state)
}

pub spec fn doubts_state_of(question: Question, entry: Entry) -> Bool {
  question.entry_id == entry.id
    and question.odometer == entry.odometer
    and entry.paper is :fuel(receipt)
    and question.doubt is :misplaced_fuel(gallons, state, _)
    and (gallons, state) == (receipt.gallons, receipt.state)
}

fn misplaced_fuel(route: Route) -> List<Question> {
  claim every entry in route.entries {
    if is_misplaced(entry, route) {
      any question in result { doubts_state_of(question, entry) }
    }
  }

  claim result.size == route.entries.count(entry => is_misplaced(entry, route))
  claim every question in result { question.doubt is :misplaced_fuel(_, _, _) }

  waypoints = route.waypoints()
  var found = List<Question>()
  for entry in route.entries {
    receipt = entry.receipt() else continue
    placed_in = states_at(waypoints, entry.odometer)
    if not placed_in.has(receipt.state) {
      found.push(ask(entry, :misplaced_fuel(receipt.gallons, receipt.state, placed_in.first())))
    }
  }

  found
}

// Where the readings place the truck. That's two states on a border, and none in a jump.
fn states_at(waypoints: [Entry], odometer: Odometer) -> List<State> {
  proved require every waypoint in waypoints { is_sighting(waypoint) }
  claim every state: State {
    result.has(state) == places_truck(waypoints, odometer, state)
  }

  var states = List<State>()
  for at, next in waypoints {
    if next.odometer == odometer {
      states.push(next.state_before())
      states.push(next.state_after())
    } else if at > 0 and waypoints[at - 1].odometer < odometer < next.odometer {
      if waypoints[at - 1].state_after() == next.state_before() { states.push(next.state_before()) }
    }
  }

  states
}

// Ids go up as papers are entered, so this is any but the first of the receipts that are alike.
pub spec fn is_entered_twice(entry: Entry, entries: [Entry]) -> Bool {
  entry.paper is :fuel(receipt) and any earlier in entries {
    earlier.id < entry.id
      and earlier.odometer == entry.odometer
      and earlier.paper is :fuel(other)
      and (other.state, other.gallons) == (receipt.state, receipt.gallons)
  }
}

pub spec fn asks_if_entered_twice(question: Question, entry: Entry) -> Bool {
  entry.paper is :fuel(receipt)
    and question.entry_id == entry.id
    and question.odometer == entry.odometer
    and question.doubt == :entered_twice(receipt.gallons, receipt.state)
}

fn receipts_entered_twice(route: Route) -> List<Question> {
  claim every entry in route.entries {
    if is_entered_twice(entry, route.entries) {
      any question in result { asks_if_entered_twice(question, entry) }
    }
  }

  claim result.size == route.entries.count(entry => is_entered_twice(entry, route.entries))
  claim every question in result { question.doubt is :entered_twice(_, _) }

  var first_ids = Map<(Odometer, State, Gallons), Int>()
  for at, entry in route.entries {
    // Each purchase so far is listed, with the lowest id of the receipts for it.
    invariant every seen in route.entries[..at] {
      if purchase_on(seen) is some(purchase) {
        first_ids.get(purchase) is some(id) and id <= seen.id
      }
    }

    invariant every purchase, id in first_ids {
      any seen in route.entries { seen.id == id and purchase_on(seen) == purchase }
    }

    receipt = entry.receipt() else continue
    edit first_id =
      first_ids.get_or_insert((entry.odometer, receipt.state, receipt.gallons), entry.id)
    first_id = min(first_id, entry.id)
  }

  var found = List<Question>()
  for at, entry in route.entries {
    invariant found.size == route.entries[..at].count(seen => is_entered_twice(seen, route.entries))

    receipt = entry.receipt() else continue
    if first_ids.get((entry.odometer, receipt.state, receipt.gallons)) != entry.id {
      found.push(ask(entry, :entered_twice(receipt.gallons, receipt.state)))
    }
  }

  found
}

spec fn purchase_on(entry: Entry) -> (Odometer, State, Gallons)? {
  if entry.paper is :fuel(receipt) {
    (entry.odometer, receipt.state, receipt.gallons)
  } else {
    none
  }
}

fn tank_surprises(route: Route, truck: Truck) -> List<Question> {
  claim every here in tank.estimate(route, truck) {
    every surprise in here.surprises { result.has(ask(here.entry, :tank(surprise))) }
  }

  claim every question in result { question.doubt is :tank(_) }

  tank.estimate(route, truck).flat_map(here => here.surprises.map(it => ask(here.entry, :tank(it))))
}

// An odometer only goes up, so a date that goes back means that one of the two was mistyped.
fn early_dates(route: Route) -> List<Question> {
  claim every question in result { question.doubt is :early_date(_, _, _) }

  dated = route.dated_papers()
  var found = List<Question>()
  for at in 1..dated.size {
    (previous, paper) = (dated[at - 1], dated[at])
    if paper.day < previous.day {
      found.push(ask_about_date(paper, :early_date(paper.day, previous.day, previous.odometer)))
    }
  }

  found
}

pub spec fn are_far_apart(one: Entry, other: Entry) -> Bool {
  one.day is some(earlier)
    and other.day is some(later)
    and later.day_number() - earlier.day_number() > 60
}

spec fn has_far_apart_dates(papers: [Entry]) -> Bool {
  any one in papers {
    any other in papers { are_far_apart(one, other) }
  }
}

// It gives the earliest date and the latest, each with the reading of a paper that has it.
pub spec fn asks_about_dates(question: Question, papers: [Entry]) -> Bool {
  question.doubt is :far_apart(latest, earliest, earliest_odometer)
    and (any it in papers { it.day == earliest and it.odometer == earliest_odometer })
    and (any it in papers {
      it.day == latest and it.odometer == question.odometer and it.id == question.entry_id
    })
    and every it in papers {
      if it.day is some(day) {
        earliest.day_number() <= day.day_number() <= latest.day_number()
      }
    }
}

// Of the papers that share a date, this names the ones nearest the trip's ends. The id breaks a
// tie, so that a new paper doesn't take over the question and lapse its answer.
fn far_apart_dates(route: Route) -> List<Question> {
  claim result.size == Int(has_far_apart_dates(route.entries))
  claim every question in result { asks_about_dates(question, route.entries) }

  dated = route.dated_papers()
  earliest = dated.min_by(it => (it.day.day_number(), it.odometer)) else return []
  latest = dated.min_by(it => (-it.day.day_number(), -it.odometer, it.id)) else return []
  if latest.day.day_number() - earliest.day.day_number() <= most_days_apart { return [] }

  [ask_about_date(latest, :far_apart(latest.day, earliest.day, earliest.odometer))]
}

// The brief's third rule, said of the papers in whatever order they were entered.
pub proof fn misplaced_fuel_is_questioned(papers: [Entry], truck: Truck, paper: Entry) {
  require papers.has(paper) and is_misplaced(paper, Route(papers))
  claim any question in find(Route(papers), truck) { doubts_state_of(question, paper) }
}

pub proof fn receipt_entered_twice_is_questioned(route: Route, truck: Truck, paper: Entry) {
  require route.entries.has(paper) and is_entered_twice(paper, route.entries)
  claim any question in find(route, truck) { asks_if_entered_twice(question, paper) }
}

pub proof fn far_apart_dates_are_questioned(route: Route, truck: Truck, one: Entry, other: Entry) {
  require route.entries.has(one) and route.entries.has(other) and are_far_apart(one, other)
  claim any question in find(route, truck) { asks_about_dates(question, route.entries) }
}

// No other trip gets that question, so it reopens no other, and none gets it twice.
pub proof fn only_far_apart_dates_are_questioned(route: Route, truck: Truck) {
  claim find(route, truck).count(question => question.doubt is :far_apart(_, _, _))
    == Int(has_far_apart_dates(route.entries))
}

// Nobody gets credit, unasked, for fuel from a state that the trip never went near.
pub proof fn fuel_from_off_the_route_is_questioned(papers: [Entry], truck: Truck, paper: Entry) {
  require papers.has(paper)
  require paper.paper is :fuel(receipt)
    and every other in papers { not names(other, receipt.state) }

  claim any question in find(Route(papers), truck) { doubts_state_of(question, paper) }

  misplaced_fuel_is_questioned(papers, truck, paper)
}

// Nor for more fuel than the tank holds, whatever the other papers say.
pub proof fn more_than_a_tankful_is_questioned(papers: [Entry], truck: Truck, paper: Entry) {
  require papers.has(paper) and tank.is_over_a_tankful(paper, truck)
  claim any question in find(Route(papers), truck) {
    question.entry_id == paper.id and question.doubt is :tank(:too_much_to_fit(_, _))
  }
}
