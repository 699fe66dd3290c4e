test "the check refuses a cycle that's empty, open, broken or not negative" {
  there = Bound { from: 2, to: 1, most: -5 }
  expect demonstrates_conflict([there, Bound { from: 1, to: 2, most: 4 }])
  expect not demonstrates_conflict([])
  expect not demonstrates_conflict([there])
  expect not demonstrates_conflict([there, Bound { from: 1, to: 3, most: 4 }])
  expect not demonstrates_conflict([there, Bound { from: 1, to: 2, most: 5 }])
}
