// Puts each blocker, question and problem into words, with a hint at where to look.
import locale
import ./rules/blockers { Blocker, Jump }
import ./rules/borders
import ./rules/entry { Gallons }
import ./rules/mileage
import ./rules/problems { Gap, Problem }
import ./rules/questions { Question }
import ./rules/route { Route }
import ./rules/states { State }
import ./rules/tank { Surprise, Truck }
import ./wording

pub data Advice { title: Text, detail: Text }

fn advice(title: Str, sentences: [Text]) -> Advice {
  Advice { title, detail: sentences.filter(sentence => not sentence.is_empty()).join(" ") }
}

pub fn on_blocker(blocker: Blocker, route: Route) -> Advice {
  match blocker {
    :no_start => advice("Where did the trip start?", ["Its lowest reading has to be a stop's."])
    :no_end => advice("Where did the trip end?", ["Add the last stop, with the highest reading."])
    :jump(jump) => on_jump(jump.narrowed(route))
    :impossible_crossing(entry) => {
      (from, to) = (entry.state_before(), entry.state_after())
      advice("{from.label} and {to.label} don't touch", [way_between(from, to)])
    }
  }
}

fn on_jump(jump: Jump) -> Advice {
  look = "Look {between(jump.earliest, jump.latest)}."
  if borders.touch(jump.from, jump.to) {
    advice("The crossing from {jump.from.label} to {jump.to.label} is missing", [look])
  } else {
    advice("{jump.from.label} and {jump.to.label} don't touch", [
      way_between(jump.from, jump.to),
      look,
    ])
  }
}

fn way_between(from: State, to: State) -> Text {
  crossings = borders.fewest_crossings(from, to) else return "No chain of states joins them."
  next = locale.list(borders.next_states(from, to).map(state => Text(state.label)), :disjunction)
  "It takes at least {crossings} crossings, starting with {next}."
}

pub fn on_question(question: Question, route: Route, truck: Truck) -> Advice {
  here = question.odometer.with_commas()
  match question.doubt {
    :misplaced_fuel(_, state, truck_in) => advice("Was this fuel bought in {state.label}?", [
      match truck_in {
        some(other) => "At {here} the readings place the truck in {other.label}."
        none => "The readings don't show which state the truck was in at {here}."
      },
      readings_in(state, route),
    ])
    :entered_twice(bought, state) => advice("Was this receipt entered twice?", [
      "Another receipt at {here} is also for {wording.gallons(bought)} gal in {state.label}.",
      "Each one counts unless it's removed.",
    ])
    :tank(surprise) => on_surprise(surprise, question.where_to_look(route, truck), route)
    :early_date(day, previous_day, odometer) => advice("Is this date or this reading wrong?", [
      "It's dated {locale.date(day)},",
      "but the lower reading of {odometer.with_commas()} is dated {locale.date(previous_day)}.",
    ])
    :far_apart(day, earliest_day, odometer) => advice("Is one of these dates wrong?", [
      "The papers run from {locale.date(earliest_day)} at {odometer.with_commas()}",
      "to {locale.date(day)} at {here}, which is more than {questions.most_days_apart} days.",
    ])
  }
}

fn on_surprise(surprise: Surprise, readings: (Int, Int), route: Route) -> Advice {
  (from, to) = readings
  match surprise {
    :ran_dry(_, dry_by, missing) => advice("Is a fuel receipt missing?", [
      "Even at its best, the truck would have run dry by {dry_by.with_commas()}.",
      where_to_look(missing, from, to, route),
    ])
    :too_little_to_fill(since, bought, missing) => {
      despite = if from < since { ", even with the fuel on the way" } else { "" }
      advice("Is a fuel receipt missing?", [
        "After {(to - from).with_noun("mile", "miles")},",
        "{wording.gallons(bought)} gal is too little to fill the tank{despite}.",
        where_to_look(missing, from, to, route),
      ])
    }
    :too_much_to_fit(bought, room) => advice("Where did this fuel go?", [
      "The receipt is for {wording.gallons(bought)} gal,",
      "but the tank had room for about {room.to_int(:down)} at most.",
    ])
  }
}

fn where_to_look(missing: Gallons, from: Int, to: Int, route: Route) -> Text {
  visits = mileage.visits(route).filter(visit => visit.from < to and from < visit.to)
  names = Map.of(visits, visit => (visit.state, Text(visit.state.label))).values()
  is_known = not visits.is_empty() and visits.all(visit => visit.is_confirmed)
  states = if is_known { ", in {locale.list(names, :disjunction)}" } else { "" }
  "About {missing.to_int(:up)} gal or more is unaccounted for. Look {between(from, to)}{states}."
}

fn readings_in(state: State, route: Route) -> Text {
  visits = mileage.visits(route).filter(visit => visit.is_confirmed and visit.state == state)
  if visits.is_empty() { return "" }
  "It was in {state.label} {locale.list(visits.map(visit => between(visit.from, visit.to)))}."
}

pub fn on_problem(problem: Problem) -> Advice {
  trips = locale.list(problem.trip_ids().map(id => "{id}"))
  match problem {
    :gap(gap) => advice("{gap_of(gap)}, between trips {trips}", [
      "No counted trip covers those readings, so their miles go to no state.",
    ])
    :gap_to_draft(gap, side) => advice(
      "{gap_of(gap)}, next to trip {gap.trip_on(side)}, which is a draft",
      ["No trip covers those readings, finished or not, so their miles go to no state."],
    )
    :overlap(overlap) => advice("Trips {trips} overlap {from_to(overlap.from, overlap.to)}", [
      "Each of those miles counts only for the lowest-numbered trip that has it.",
    ])
    :repeated(trip_ids, odometer, state, bought) => advice(
      "The receipt at {odometer.with_commas()} is on trips {trips}",
      [
        "It's for {wording.gallons(bought)} gal in {state.label},",
        "and counts only for trip {trip_ids[0]}.",
      ],
    )
    :jump(odometer, ending, beginning) => {
      ends = "Trip {ending.trip_id} ends in {ending.state.label} at {odometer.with_commas()}"
      advice("{ends}, but trip {beginning.trip_id} begins there in {beginning.state.label}", [
        "A crossing is missing, or one of the states is wrong.",
      ])
    }
    :draft(id) => advice("Trip {id} is a draft", ["It doesn't count until it's finished."])
    :undated(id) => advice("Trip {id} has no date", [
      "It counts once it's finished with a date on at least one paper.",
    ])
    :goes_back(lower, higher) => advice("The quarter goes back at {higher.from.with_commas()}", [
      "Trip {lower.trip_id}'s miles up to {lower.to.with_commas()} are in {lower.quarter.label()},",
      "but trip {higher.trip_id}'s from {higher.from.with_commas()} are in {higher.quarter.label()}.",
    ])
    :unread => advice("Some saved text couldn't be read", ["It may hold one of this unit's trips."])
  }
}

fn gap_of(gap: Gap) -> Text {
  "There's a gap of {(gap.to - gap.from).with_noun("mile", "miles")} {from_to(gap.from, gap.to)}"
}

fn from_to(from: Int, to: Int) -> Text { "from {from.with_commas()} to {to.with_commas()}" }

pub fn between(from: Int, to: Int) -> Text {
  if from == to { return "at {from.with_commas()}" }
  "between {from.with_commas()} and {to.with_commas()}"
}
