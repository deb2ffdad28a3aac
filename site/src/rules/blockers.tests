import random
import ./papers { Few, cross, fuel, numbered, stop }
import ./sheet { Details, Sheet }

fn found_in(papers: [Entry]) -> List<Blocker> { find(Route(numbered(papers))) }

test "a whole route has nothing in its way" {
  expect found_in([stop(90, :indiana), stop(0, :ohio), cross(50, :ohio, :indiana)]).is_empty()
}

test "a trip begins and ends with a stop" {
  expect found_in([]) == [:no_start, :no_end]
  expect found_in([stop(5, :ohio), stop(5, :ohio)]) == [:no_end]
  expect found_in([fuel(4, :ohio, 9), stop(5, :ohio), stop(9, :ohio)]) == [:no_start]
  expect found_in([stop(5, :ohio), cross(9, :ohio, :indiana)]) == [:no_end]
  expect found_in([fuel(5, :ohio, 9), stop(5, :ohio), stop(9, :ohio), fuel(9, :ohio, 1)]).is_empty()
}

test "a change of state with no crossing is a gap" {
  gap = Gap { from: :ohio, to: :indiana, earliest: 10, latest: 90, next_id: 1 }
  expect found_in([stop(90, :indiana), stop(10, :ohio)]) == [:gap(gap)]
}

test "a crossing that's written backward leaves a gap on each side" {
  found = found_in([stop(0, :ohio), cross(50, :indiana, :ohio), stop(90, :indiana)])
  expect found is [:gap(Gap { next_id: 2, .. }), :gap(Gap { next_id: 3, .. })]
}

test "a crossing can't join states that don't touch" {
  found = found_in([stop(0, :ohio), cross(50, :ohio, :illinois), stop(90, :illinois)])
  expect found is [:impossible_crossing(Entry { id: 2, .. })]
}

test "receipts narrow the search for a crossing, unless they contradict each other" {
  gap = Gap { from: :ohio, to: :indiana, earliest: 10, latest: 90, next_id: 1 }
  receipts = [
    fuel(5, :indiana, 1),
    fuel(30, :ohio, 1),
    fuel(40, :utah, 1),
    fuel(60, :indiana, 1),
    fuel(70, :ohio, 1),
  ]
  expect gap.narrowed(Route(receipts)) == Gap { ..gap, earliest: 30, latest: 60 }
}

// A stretch of road and the crossing that ends it, with the fuel that's bought along the way.
data Hop { way: Few, fuels_midway: Bool, fuels_before_line: Bool, fuels_after_line: Bool }

test "a lost crossing is always where the driver is told to look" (first: Hop, rest: List<Hop>) {
  var state = State.ohio, odometer = 0, papers: List<Entry> = [stop(0, :ohio)]
  for hop in [first] + rest {
    neighbors = borders.neighbors(state)
    next = neighbors[hop.way % neighbors.size]
    odometer += 10
    if hop.fuels_midway { papers.push(fuel(odometer - 5, state, 1)) }
    if hop.fuels_before_line { papers.push(fuel(odometer, state, 1)) }
    papers.push(cross(odometer, state, next))
    if hop.fuels_after_line { papers.push(fuel(odometer, next, 1)) }
    state = next
  }

  papers.push(stop(odometer + 10, state))
  for lost in papers.filter(paper => paper.paper is :crossing(_)) {
    route = Route(papers.filter(paper => paper != lost))
    [:gap(gap)] = find(route) else panic("one lost crossing leaves one gap")
    hint = gap.narrowed(route)
    expect (hint.from, hint.to) == (lost.state_before(), lost.state_after())
    expect hint.earliest <= lost.odometer <= hint.latest
    expect not route.entries.any(paper => hint.earliest < paper.odometer < hint.latest)
  }
}

data Move { miles: Few, way: Few }

// Most moves take no miles, and these states meet closely, so a reading often has loops in it.
fn shuffled_drive(start: Few, moves: [Move], seed: u64) -> List<Entry> {
  corner: List<State> = [:arkansas, :louisiana, :oklahoma, :texas]
  var state = corner[start], odometer = 0, papers: List<Entry> = [stop(0, corner[start])]
  for at, move in moves {
    if move.miles == 3 or at == moves.size / 2 { odometer += 10 }
    next = corner[move.way]
    if borders.touch(state, next) {
      papers.push(cross(odometer, state, next))
      state = next
    } else {
      papers.push(stop(odometer, state))
    }
  }

  papers.push(stop(max(odometer, 10), state))
  var rng = random.new(seed)
  rng.shuffle(edit papers)
  papers
}

test "a drive that left all its papers is never blocked" (
  start: Few,
  moves: List<Move>,
  seed: u64,
) {
  expect found_in(shuffled_drive(start, moves, seed)).is_empty()
}

test "a sheet takes every crossing of a real drive, if those that it refuses are tried again" (
  start: Few,
  moves: List<Move>,
  seed: u64,
) {
  var sheet = Sheet(Details {})
  var left = shuffled_drive(start, moves, seed).filter(paper => not paper.is_stop())
  while not left.is_empty() {
    var refused = List<Entry>()
    for paper in left {
      sheet.apply(:add(paper)) catch :duplicate { refused.push(paper) }
    }

    expect refused.size < left.size
    left = refused
  }
}

// Trying the orders one by one would never end here.
test "every border in the country can be crossed both ways at one reading" {
  crossings = State.all.flat_map(from => borders.neighbors(from).map(to => cross(0, from, to)))
  stops = [stop(0, :utah), stop(9, :maine)]
  expect found_in(crossings + stops).is_empty()
  expect not found_in(crossings[1..] + stops).is_empty()
}
