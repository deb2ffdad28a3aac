test "the lower 48 states have 105 borders, and the District of Columbia adds two" {
  expect State.all.sum(state => neighbors(state).size) == 2 * 107
}

test "a corner or open water isn't a border" {
  expect not touch(:arizona, :colorado) and not touch(:utah, :new_mexico)
  expect not touch(:michigan, :illinois) and not touch(:new_york, :rhode_island)
}

test "every shortest way is offered" {
  expect next_states(:illinois, :missouri) == [:missouri]
  expect next_states(:missouri, :texas) == [:arkansas, :oklahoma]
  expect fewest_crossings(:missouri, :texas) == 2
  expect fewest_crossings(:maine, :new_jersey) == 4
}

test "no way leads to Alaska or Hawaii" {
  expect fewest_crossings(:washington, :alaska) is none
  expect next_states(:hawaii, :california).is_empty()
}
