// Why adding up legs gives the same as counting one mile at a time.
part of mileage

spec fn is_true_of(leg: Leg, entries: [Entry]) -> Bool {
  every mile in leg.from..leg.to {
    state_of(mile, entries) == leg.state and is_confirmed_mile(mile, entries) == leg.is_confirmed
  }
}

// The legs run end to end, from one reading to the other.
spec fn cover(driven: [Leg], from: Int, to: Int) -> Bool {
  (driven.first()?.from else to) == from
    and (driven.last()?.to else from) == to
    and every at in 1..driven.size { driven[at - 1].to == driven[at].from }
}

spec fn distance_in(state: State, driven: [Leg], measure: Measure) -> Int {
  driven.sum(leg => if leg.state == state { length(measure, leg.from, leg.to) } else { 0 })
}

spec fn unconfirmed_in(state: State, driven: [Leg], measure: Measure) -> Int {
  driven.sum(leg => if leg.state == state and not leg.is_confirmed {
    length(measure, leg.from, leg.to)
  } else {
    0
  })
}

spec fn has_legs(driven: [Leg], measure: Measure, states: Map<State, Totals>) -> Bool {
  every state: State {
    (states.get(state)?.distance else 0) == distance_in(state, driven, measure)
      and (states.get(state)?.unconfirmed else 0) == unconfirmed_in(state, driven, measure)
  }
}

// `seen_at` is the position of the last sighting before `end`, or -1 if there's none.
spec fn is_latest(entries: [Entry], end: Int, seen_at: Int) -> Bool {
  -1 <= seen_at < end <= entries.size
    and (seen_at < 0 or is_sighting(entries[seen_at]))
    and every at in seen_at + 1..end { not is_sighting(entries[at]) }
}

proof fn between_sightings(entries: [Entry], seen_at: Int, next_at: Int, from: Int, to: Int) {
  require is_in_order(entries) and is_latest(entries, next_at, seen_at)
  require seen_at < 0 or entries[seen_at].odometer == from
  require next_at == entries.size
    or (is_sighting(entries[next_at]) and entries[next_at].odometer == to)
  claim every mile in from..to {
    last_seen_in(entries, mile) == if seen_at < 0 { none } else { leaves_in(entries[seen_at]) }
  }

  claim every mile in from..to {
    next_seen_in(entries, mile)
      == if next_at == entries.size { none } else { arrives_in(entries[next_at]) }
  }
}

spec fn counts_agree(
  driven: [Leg],
  entries: [Entry],
  to: Int,
  measure: Measure,
  state: State,
) -> Bool {
  miles = range_list(first_reading(entries), to)
  distance_in(state, driven, measure)
      == miles.sum(mile => worth(measure, mile, state_of(mile, entries) == state))
    and unconfirmed_in(state, driven, measure) == miles.sum(
      mile => worth(
        measure,
        mile,
        state_of(mile, entries) == state and not is_confirmed_mile(mile, entries),
      )
    )
}

proof fn legs_count_their_miles(
  driven: [Leg],
  entries: [Entry],
  to: Int,
  measure: Measure,
  state: State,
) {
  require cover(driven, first_reading(entries), to)
  require every leg in driven { is_true_of(leg, entries) }
  claim first_reading(entries) <= to and counts_agree(driven, entries, to, measure, state)

  if driven.last() is some(leg) {
    legs_count_their_miles(driven[..driven.size - 1], entries, leg.from, measure, state)
    spec (start, is_here) = (first_reading(entries), leg.state == state)
    count_run(measure, start, leg.from, to, is_here, mile => state_of(mile, entries) == state)
    count_run(
      measure,
      start,
      leg.from,
      to,
      is_here and not leg.is_confirmed,
      mile => state_of(mile, entries) == state and not is_confirmed_mile(mile, entries),
    )
  }
}

// A run of miles that are all alike counts in full, or not at all.
proof fn count_run(
  measure: Measure,
  start: Int,
  from: Int,
  to: Int,
  counts: Bool,
  f: fn(Int) -> Bool,
) {
  require start <= from <= to and every mile in from..to { f(mile) == counts }
  claim range_list(start, to).sum(mile => worth(measure, mile, f(mile)))
    == range_list(start, from).sum(mile => worth(measure, mile, f(mile)))
      + if counts { length(measure, from, to) } else { 0 }
  decreases to - from

  if from < to { count_run(measure, start, from, to - 1, counts, f) }
}

proof fn mile_is_confirmed(entries: [Entry], mile: Int) {
  require is_in_order(entries) and evidence.has_no_jump(evidence.sightings(entries))
  require evidence.starts_at_a_stop(entries) and evidence.ends_at_a_stop(entries)
  require first_reading(entries) <= mile < last_reading(entries)
  claim is_confirmed_mile(mile, entries)

  if entries.find_last_where(entry => is_sighting(entry) and entry.odometer <= mile)
        is some(seen_at)
      and entries.find_where(entry => is_sighting(entry) and entry.odometer > mile)
        is some(next_at) {
    sightings_are_adjacent(entries, seen_at, next_at)
  }
}

proof fn sightings_are_adjacent(entries: [Entry], seen_at: Int, next_at: Int) {
  require evidence.has_no_jump(evidence.sightings(entries)) and is_latest(entries, next_at, seen_at)
  require 0 <= seen_at and next_at < entries.size and is_sighting(entries[next_at])
  claim leaves_in(entries[seen_at]) == arrives_in(entries[next_at])

  spec earlier = evidence.sightings(entries[..seen_at])
  prove every end in seen_at + 1..next_at + 1 {
    identical(evidence.sightings(entries[..end]), earlier + [entries[seen_at]])
  }

  prove identical(
    evidence.sightings(entries[..next_at + 1]),
    earlier + [entries[seen_at], entries[next_at]],
  )
  filter_join(entries[..next_at + 1], entries[next_at + 1..], entry => is_sighting(entry))
  prove evidence.sightings(entries)[earlier.size] == entries[seen_at]
  prove evidence.sightings(entries)[earlier.size + 1] == entries[next_at]
}
