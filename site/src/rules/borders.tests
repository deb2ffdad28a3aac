test "the lower 48 states have 105 borders, and the District of Columbia adds two" {
  expect State.all.sum(state => neighbors(state).size) == 2 * 107
}

test "a corner or open water isn't a border" {
  expect not touch(:arizona, :colorado) and not touch(:utah, :new_mexico)
  expect not touch(:michigan, :illinois) and not touch(:new_york, :rhode_island)
}

test "every shortest way is offered" {
  expect next_states(:illinois, :missouri) == [:missouri]
  expect next_states(:missouri, :texas) == [:arkansas, :oklahoma]
  expect fewest_crossings(:missouri, :texas) == 2
  expect fewest_crossings(:maine, :new_jersey) == 4
}

test "no way leads to Alaska or Hawaii" {
  expect fewest_crossings(:washington, :alaska) is none
  expect next_states(:hawaii, :california).is_empty()
}

test "from any state, each suggested crossing leads one nearer to any other" {
  joined = State.all.filter(state => state is not :alaska | :hawaii)
  for from in joined {
    for to in joined.filter(state => state != from) {
      crossings = fewest_crossings(from, to) else panic("a way joins them")
      expect (crossings == 1) == touch(from, to) and not next_states(from, to).is_empty()
      expect next_states(from, to).all(next => fewest_crossings(next, to) == crossings - 1)
    }
  }
}
