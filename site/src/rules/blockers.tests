import random
import ./papers { Few, Scrap, cross, few_states, from_scraps, fuel, numbered, stop }
import ./sheet { Details, Sheet }

fn found_in(papers: [Entry]) -> List<Blocker> { find(Route(numbered(papers))) }

test "a whole route has nothing in its way" {
  expect found_in([stop(90, :indiana), stop(0, :ohio), cross(50, :ohio, :indiana)]).is_empty()
}

test "a trip begins and ends with a stop" {
  expect found_in([]) == [:no_start, :no_end]
  expect found_in([stop(5, :ohio), stop(5, :ohio)]) == [:no_end]
  expect found_in([fuel(4, :ohio, 9), stop(5, :ohio), stop(9, :ohio)]) == [:no_start]
  expect found_in([stop(5, :ohio), cross(9, :ohio, :indiana)]) == [:no_end]
  expect found_in([fuel(5, :ohio, 9), stop(5, :ohio), stop(9, :ohio), fuel(9, :ohio, 1)]).is_empty()
}

test "a change of state with no crossing is a jump" {
  jump = Jump { from: :ohio, to: :indiana, earliest: 10, latest: 90, next_id: 1 }
  expect found_in([stop(90, :indiana), stop(10, :ohio)]) == [:jump(jump)]
}

test "a crossing that's written backward leaves a jump on each side" {
  found = found_in([stop(0, :ohio), cross(50, :indiana, :ohio), stop(90, :indiana)])
  expect found is [:jump(Jump { next_id: 2, .. }), :jump(Jump { next_id: 3, .. })]
}

test "a crossing can't join states that don't touch" {
  found = found_in([stop(0, :ohio), cross(50, :ohio, :illinois), stop(90, :illinois)])
  expect found is [:impossible_crossing(Entry { id: 2, .. })]
}

test "receipts narrow the search for a crossing, unless they contradict each other" {
  jump = Jump { from: :ohio, to: :indiana, earliest: 10, latest: 90, next_id: 1 }
  receipts = [
    fuel(5, :indiana, 1),
    fuel(30, :ohio, 1),
    fuel(40, :utah, 1),
    fuel(60, :indiana, 1),
    fuel(70, :ohio, 1),
  ]
  expect jump.narrowed(Route(receipts)) == Jump { ..jump, earliest: 30, latest: 60 }
}

// The road through a state and the crossing that ends it, with the fuel that's bought along the
// way.
data Hop { way: Few, fuels_midway: Bool, fuels_before_line: Bool, fuels_after_line: Bool }

test "a lost crossing is always where the driver is told to look" (first: Hop, rest: List<Hop>) {
  var state = State.ohio, odometer = 0, papers: List<Entry> = [stop(0, :ohio)]
  for hop in [first] + rest {
    neighbors = borders.neighbors(state)
    next = neighbors[hop.way % neighbors.size]
    odometer += 10
    if hop.fuels_midway { papers.push(fuel(odometer - 5, state, 1)) }
    if hop.fuels_before_line { papers.push(fuel(odometer, state, 1)) }
    papers.push(cross(odometer, state, next))
    if hop.fuels_after_line { papers.push(fuel(odometer, next, 1)) }
    state = next
  }

  papers.push(stop(odometer + 10, state))
  for lost in papers.filter(paper => paper.paper is :crossing(_)) {
    route = Route(papers.filter(paper => paper != lost))
    [:jump(jump)] = find(route) else panic("one lost crossing leaves one jump")
    hint = jump.narrowed(route)
    expect (hint.from, hint.to) == (lost.state_before(), lost.state_after())
    expect hint.earliest <= lost.odometer <= hint.latest
    expect not route.entries.any(paper => hint.earliest < paper.odometer < hint.latest)
  }
}

data Move { miles: Few, way: Few }

// Most moves take no miles, and these states meet closely, so a reading often has loops in it.
fn shuffled_drive(start: Few, moves: [Move], seed: u64) -> List<Entry> {
  corner: List<State> = [:arkansas, :louisiana, :oklahoma, :texas]
  var state = corner[start], odometer = 0, papers: List<Entry> = [stop(0, corner[start])]
  for at, move in moves {
    if move.miles == 3 or at == moves.size / 2 { odometer += 10 }
    next = corner[move.way]
    if borders.touch(state, next) {
      papers.push(cross(odometer, state, next))
      state = next
    } else {
      papers.push(stop(odometer, state))
    }
  }

  papers.push(stop(max(odometer, 10), state))
  var rng = random.new(seed)
  rng.shuffle(edit papers)
  papers
}

test "a drive that left all its papers is never blocked" (
  start: Few,
  moves: List<Move>,
  seed: u64,
) {
  expect found_in(shuffled_drive(start, moves, seed)).is_empty()
}

test "a sheet takes every crossing of a real drive, if those that it refuses are tried again" (
  start: Few,
  moves: List<Move>,
  seed: u64,
) {
  var sheet = Sheet(Details {})
  var left = shuffled_drive(start, moves, seed).filter(paper => not paper.is_stop())
  while not left.is_empty() {
    var refused = List<Entry>()
    for paper in left {
      sheet.apply(:add(paper)) catch :duplicate { refused.push(paper) }
    }

    expect refused.size < left.size
    left = refused
  }
}

// Trying the orders one by one would never end here.
test "every border in the country can be crossed both ways at one reading" {
  crossings = State.all.flat_map(from => borders.neighbors(from).map(to => cross(0, from, to)))
  stops = [stop(0, :utah), stop(9, :maine)]
  expect found_in(crossings + stops).is_empty()
  expect not found_in(crossings[1..] + stops).is_empty()
}

fn jumps_in(papers: [Entry]) -> List<Jump> {
  found_in(papers).filter_map(blocker => if blocker is :jump(jump) { some(jump) } else { none })
}

// The page asks for one crossing between neighbors, and it's enough at either end of the jump.
fn expect_one_crossing_asked(papers: [Entry]) {
  jumps = jumps_in(papers)
  expect jumps.size == 1 and borders.touch(jumps[0].from, jumps[0].to)
  for odometer in [jumps[0].earliest, jumps[0].latest] {
    expect jumps_in(papers + [cross(odometer, jumps[0].from, jumps[0].to)]).is_empty()
  }
}

test "a drive that lost any one crossing is asked for one at most" (
  start: Few,
  moves: List<Move>,
  seed: u64,
) {
  set_time_limit(120s)  // It orders the whole drive again for each lost crossing.
  papers = shuffled_drive(start, moves, seed)
  for at, lost in papers {
    left = papers[..at] + papers[at + 1..]
    if not lost.is_stop() and not jumps_in(left).is_empty() { expect_one_crossing_asked(left) }
  }
}

// This tries every crossing at every reading, on papers that may come from no real drive.
test "whenever one crossing would mend every jump, just one is asked for" (scraps: List<Scrap>) {
  set_time_limit(120s)  // It orders the papers again for each crossing that it tries.
  for count in 0..=min(scraps.size, 10) {
    papers = from_scraps(scraps[..count])
    would_do = [0, 100, 200, 300].any(odometer => few_states.any(from => {
      borders.neighbors(from).any(to => jumps_in(papers + [cross(odometer, from, to)]).is_empty())
    }))

    if would_do and not jumps_in(papers).is_empty() { expect_one_crossing_asked(papers) }
  }
}

test "any crossing that's lost from all the country's at one reading is asked for alone" {
  set_time_limit(120s)  // Over 200 crossings share one reading.
  crossings = State.all.flat_map(from => borders.neighbors(from).map(to => cross(5, from, to)))
  for at in 0..crossings.size by 7 {
    expect_one_crossing_asked(
      crossings[..at] + crossings[at + 1..] + [stop(0, :utah), stop(9, :utah)]
    )
  }
}
