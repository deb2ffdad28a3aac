// What the papers show about where the truck was, in the words that the claims use. Nothing here
// calls the code and no code calls this, so a slip in one can't change both.
import ./entry { Entry }
import ./states { State }

// The state in which the truck comes up to this paper. A receipt shows none.
pub spec fn arrives_in(entry: Entry) -> State? {
  match entry.paper {
    :stop(state) => state
    :crossing(crossing) => crossing.from
    :fuel(_) => none
  }
}

// The state in which the truck drives away from this paper.
pub spec fn leaves_in(entry: Entry) -> State? {
  match entry.paper {
    :stop(state) => state
    :crossing(crossing) => crossing.to
    :fuel(_) => none
  }
}

pub spec fn is_sighting(entry: Entry) -> Bool { entry.paper is :stop(_) | :crossing(_) }

pub spec fn sightings(entries: [Entry]) -> [Entry] { entries.filter(entry => is_sighting(entry)) }

pub spec fn is_in_order(entries: [Entry]) -> Bool {
  every later in 0..entries.size {
    every earlier in 0..later { entries[earlier].odometer <= entries[later].odometer }
  }
}

// A jump is a change of state with no crossing. Here the truck comes up to each waypoint in the
// state in which it left the one before.
pub spec fn has_no_jump(waypoints: [Entry]) -> Bool {
  every at in 1..waypoints.size { leaves_in(waypoints[at - 1]) == arrives_in(waypoints[at]) }
}

// A mile is named by the reading at which it begins. This is where the truck was last seen by then.
pub spec fn last_seen_in(entries: [Entry], mile: Int) -> State? {
  leaves_in(try entries.last_where(entry => is_sighting(entry) and entry.odometer <= mile))
}

pub spec fn next_seen_in(entries: [Entry], mile: Int) -> State? {
  arrives_in(try entries.first_where(entry => is_sighting(entry) and entry.odometer > mile))
}

// The lowest reading is a stop's.
pub spec fn starts_at_a_stop(papers: [Entry]) -> Bool {
  any stop in papers {
    stop.paper is :stop(_) and every other in papers { stop.odometer <= other.odometer }
  }
}

// The highest reading is a stop's, and the truck has moved.
pub spec fn ends_at_a_stop(papers: [Entry]) -> Bool {
  any stop in papers {
    stop.paper is :stop(_)
      and (every other in papers { other.odometer <= stop.odometer })
      and (any other in papers { other.odometer < stop.odometer })
  }
}
