// Which states touch, and the ways between those that don't.
import ./states { State }

// States touch if they share a border on land or a river. So the pairs that meet only at the Four
// Corners aren't here, and nor are those that meet only in a Great Lake or at sea.
pub table neighbors(state: State) -> List<State> {
  :alabama              => [:florida, :georgia, :mississippi, :tennessee]
  :alaska               => []
  :arizona              => [:california, :nevada, :new_mexico, :utah]
  :arkansas             => [:louisiana, :mississippi, :missouri, :oklahoma, :tennessee, :texas]
  :california           => [:arizona, :nevada, :oregon]
  :colorado             => [:kansas, :nebraska, :new_mexico, :oklahoma, :utah, :wyoming]
  :connecticut          => [:massachusetts, :new_york, :rhode_island]
  :delaware             => [:maryland, :new_jersey, :pennsylvania]
  :district_of_columbia => [:maryland, :virginia]
  :florida              => [:alabama, :georgia]
  :georgia              => [:alabama, :florida, :north_carolina, :south_carolina, :tennessee]
  :hawaii               => []
  :idaho                => [:montana, :nevada, :oregon, :utah, :washington, :wyoming]
  :illinois             => [:indiana, :iowa, :kentucky, :missouri, :wisconsin]
  :indiana              => [:illinois, :kentucky, :michigan, :ohio]
  :iowa                 => [:illinois, :minnesota, :missouri, :nebraska, :south_dakota, :wisconsin]
  :kansas               => [:colorado, :missouri, :nebraska, :oklahoma]
  :kentucky             => [:illinois, :indiana, :missouri, :ohio, :tennessee, :virginia, :west_virginia]
  :louisiana            => [:arkansas, :mississippi, :texas]
  :maine                => [:new_hampshire]
  :maryland             => [:delaware, :district_of_columbia, :pennsylvania, :virginia, :west_virginia]
  :massachusetts        => [:connecticut, :new_hampshire, :new_york, :rhode_island, :vermont]
  :michigan             => [:indiana, :ohio, :wisconsin]
  :minnesota            => [:iowa, :north_dakota, :south_dakota, :wisconsin]
  :mississippi          => [:alabama, :arkansas, :louisiana, :tennessee]
  :missouri             => [:arkansas, :illinois, :iowa, :kansas, :kentucky, :nebraska, :oklahoma, :tennessee]
  :montana              => [:idaho, :north_dakota, :south_dakota, :wyoming]
  :nebraska             => [:colorado, :iowa, :kansas, :missouri, :south_dakota, :wyoming]
  :nevada               => [:arizona, :california, :idaho, :oregon, :utah]
  :new_hampshire        => [:maine, :massachusetts, :vermont]
  :new_jersey           => [:delaware, :new_york, :pennsylvania]
  :new_mexico           => [:arizona, :colorado, :oklahoma, :texas]
  :new_york             => [:connecticut, :massachusetts, :new_jersey, :pennsylvania, :vermont]
  :north_carolina       => [:georgia, :south_carolina, :tennessee, :virginia]
  :north_dakota         => [:minnesota, :montana, :south_dakota]
  :ohio                 => [:indiana, :kentucky, :michigan, :pennsylvania, :west_virginia]
  :oklahoma             => [:arkansas, :colorado, :kansas, :missouri, :new_mexico, :texas]
  :oregon               => [:california, :idaho, :nevada, :washington]
  :pennsylvania         => [:delaware, :maryland, :new_jersey, :new_york, :ohio, :west_virginia]
  :rhode_island         => [:connecticut, :massachusetts]
  :south_carolina       => [:georgia, :north_carolina]
  :south_dakota         => [:iowa, :minnesota, :montana, :nebraska, :north_dakota, :wyoming]
  :tennessee            => [:alabama, :arkansas, :georgia, :kentucky, :mississippi, :missouri, :north_carolina, :virginia]
  :texas                => [:arkansas, :louisiana, :new_mexico, :oklahoma]
  :utah                 => [:arizona, :colorado, :idaho, :nevada, :wyoming]
  :vermont              => [:massachusetts, :new_hampshire, :new_york]
  :virginia             => [:district_of_columbia, :kentucky, :maryland, :north_carolina, :tennessee, :west_virginia]
  :washington           => [:idaho, :oregon]
  :west_virginia        => [:kentucky, :maryland, :ohio, :pennsylvania, :virginia]
  :wisconsin            => [:illinois, :iowa, :michigan, :minnesota]
  :wyoming              => [:colorado, :idaho, :montana, :nebraska, :south_dakota, :utah]
}

pub fn touch(a: State, b: State) -> Bool { neighbors(a).has(b) }

// Each border is listed from both of its sides, so a slip in one row breaks this.
claim every a: State {
  every b: State { touch(a, b) == touch(b, a) }
}

claim every state: State { not touch(state, state) }

// The fewest crossings that lead from `start` to each state that a truck can reach from there.
fn distances_from(start: State) -> Map<State, Int> {
  var distances = Map<State, Int>(), waiting = Deque<(State, Int)>()
  waiting.push_back((start, 0))
  while waiting.pop_front() is some((state, distance)) {
    if distances.has(state) { continue }
    distances[state] = distance
    for next in neighbors(state) { waiting.push_back((next, distance + 1)) }
  }

  distances
}

// This is none if no chain of states joins the two, as for Alaska and Hawaii.
pub fn fewest_crossings(from: State, to: State) -> Int? { distances_from(from).get(to) }

// The neighbors of `from` that begin a way to `to` with the fewest crossings.
pub fn next_states(from: State, to: State) -> List<State> {
  claim every next in result { touch(from, next) }

  distances = distances_from(to)
  distance = distances.get(from) else return []
  neighbors(from).filter(next => distances.get(next) == distance - 1)
}
