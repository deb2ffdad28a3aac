import random
import ./papers { Scrap, cross, fill_up, from_scraps, fuel, numbered, stop }

// Shuffles the papers, and says whether they come back in the order given.
fn is_restored(papers: [Entry], seed: u64) -> Bool {
  var shuffled = papers.map(paper => paper), rng = random.new(seed)
  rng.shuffle(edit shuffled)
  Route(numbered(shuffled)).entries.map(entry => Entry { ..entry, id: 0 }) == papers
}

test "papers go in the order of their readings" (seed: u64) {
  expect is_restored([stop(99, :ohio), fuel(100, :ohio, 20), stop(1000, :ohio)], seed)
}

test "papers at a state line go on their own side of the crossing" (seed: u64) {
  papers = [
    stop(0, :texas),
    stop(50, :texas),
    cross(50, :texas, :arkansas),
    fuel(50, :arkansas, 90),
    fill_up(50, :arkansas, 20),
    stop(50, :arkansas),
  ]
  expect is_restored(papers, seed)
  expect is_restored(papers[1..], seed)
}

test "two crossings within a mile are chained, as on the Woodrow Wilson Bridge" (seed: u64) {
  papers = [
    stop(0, :virginia),
    cross(9, :virginia, :district_of_columbia),
    cross(9, :district_of_columbia, :maryland),
  ]
  expect is_restored(papers, seed)
  expect is_restored(papers[1..], seed)
}

test "a road can dip into one state and leave by another within a mile" (seed: u64) {
  papers = [
    stop(0, :virginia),
    cross(9, :virginia, :west_virginia),
    cross(9, :west_virginia, :virginia),
    cross(9, :virginia, :maryland),
  ]
  expect is_restored(papers, seed)
}

test "the order of entry never changes the route" (scraps: List<Scrap>, seed: u64) {
  papers = Route(from_scraps(scraps)).entries.map(entry => Entry { ..entry, id: 0 })
  expect is_restored(papers, seed)
}
