import random
import ./papers { Scrap, cross, fill_up, from_scraps, fuel, numbered, stop }

// Shuffles the papers, and says whether they come back in the order given.
fn is_restored(papers: [Entry], seed: u64) -> Bool {
  var shuffled = papers.map(paper => paper), rng = random.new(seed)
  rng.shuffle(edit shuffled)
  Route(numbered(shuffled)).entries.map(entry => Entry { ..entry, id: 0 }) == papers
}

test "papers go in the order of their readings" (seed: u64) {
  expect is_restored([stop(99, :ohio), fuel(100, :ohio, 20), stop(1000, :ohio)], seed)
}

test "papers at a state line go on their own side of the crossing" (seed: u64) {
  papers = [
    stop(0, :texas),
    stop(50, :texas),
    cross(50, :texas, :arkansas),
    fuel(50, :arkansas, 90),
    fill_up(50, :arkansas, 20),
    stop(50, :arkansas),
  ]
  expect is_restored(papers, seed)
  expect is_restored(papers[1..], seed)
}

test "two crossings within a mile are chained, as on the Woodrow Wilson Bridge" (seed: u64) {
  papers = [
    stop(0, :virginia),
    cross(9, :virginia, :district_of_columbia),
    cross(9, :district_of_columbia, :maryland),
  ]
  expect is_restored(papers, seed)
  expect is_restored(papers[1..], seed)
}

test "a road can dip into one state and leave by another within a mile" (seed: u64) {
  papers = [
    stop(0, :virginia),
    cross(9, :virginia, :west_virginia),
    cross(9, :west_virginia, :virginia),
    cross(9, :virginia, :maryland),
  ]
  expect is_restored(papers, seed)
}

test "a trip that starts with a dip over a state line starts on the side that it goes on in" (
  seed: u64,
) {
  (home, away) = each((State.texas, State.arkansas), (State.arkansas, State.texas))
  papers = [
    stop(1000, home),
    cross(1000, home, away),
    stop(1000, away),
    cross(1000, away, home),
    stop(1100, home),
  ]
  expect is_restored(papers, seed)

  // It's the same after a jump, and when only a later reading settles it.
  expect is_restored([stop(900, :oklahoma)] + papers + [stop(1200, :louisiana)], seed)
  second_dip = [cross(1050, home, away), cross(1050, away, home)]
  expect is_restored(papers[..4] + second_dip + papers[4..], seed)
}

test "a loop through three states goes before the crossing that leaves for good" (seed: u64) {
  papers = [
    stop(0, :texas),
    cross(9, :texas, :oklahoma),
    cross(9, :oklahoma, :arkansas),
    cross(9, :arkansas, :texas),
    cross(9, :texas, :louisiana),
  ]
  expect is_restored(papers, seed)
}

test "a reading that lacks a crossing still goes on from where the truck was" (seed: u64) {
  papers = [
    stop(0, :oklahoma),
    fuel(9, :oklahoma, 5),
    stop(9, :oklahoma),
    cross(9, :texas, :arkansas),
    stop(9, :arkansas),
    fuel(9, :alabama, 5),
  ]
  expect is_restored(papers, seed)
}

test "fuel goes before the crossing out of its state, even if that's the first waypoint" (
  seed: u64,
) {
  expect is_restored([fuel(9, :texas, 5), cross(9, :texas, :arkansas), stop(9, :arkansas)], seed)
}

test "of two receipts at one reading, the one from the truck's state goes first" (seed: u64) {
  expect is_restored([stop(0, :texas), fuel(9, :texas, 5), fuel(9, :alabama, 5)], seed)
}

test "the order of entry never changes the route" (scraps: List<Scrap>, seed: u64) {
  papers = Route(from_scraps(scraps)).entries.map(entry => Entry { ..entry, id: 0 })
  expect is_restored(papers, seed)
}
